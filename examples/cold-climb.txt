From 0 s to 120 s, the driver got less than requested in 2 stretches.

10 s to 14 s: missed 49,200 J of 360,000 J
  40,000 J  was above the battery's peak power
   8,000 J  went to heater, which was in its minimum run
   1,200 J  went to steering, which is essential
  The worst was at 10 s, with 77,700 W of 90,000 W.
  At 50% and 0 C, the tables allow 50,000 W sustained and 80,000 W peak.

44.7 s to 100 s: missed 454,000 J of 3,207,400 J
  329,230 J  needed more burst allowance than was left
   75,000 J  went to heater, which had grown urgent from waiting
   27,650 J  went to cooling, which is essential
   22,120 J  went to steering, which is essential
  The worst was at 61 s, with 46,431 W of 58,000 W.
  At 48.9% and 2 C, the tables allow 52,331 W sustained and 83,246 W peak.

load            asked      granted  short for
steering     58,540 J     58,540 J        0 s
cooling      35,000 J     35,000 J        0 s
drive     4,890,000 J  4,386,800 J     59.3 s
heater      600,000 J    313,000 J       59 s
