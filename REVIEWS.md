# Reviews

## 2027-01-07, after the step-up delay (e49b07d)
No bug was found in the program.

### What was tried
- 4,000 random cars and drives against a separate model in Python, comparing every grant, stretch,
  cause and total. All 320,000 slices agreed, including 7,600 in which a delay gave way.
- Odd policies and drives: each bad form of `step_up_delay_ms`, the largest numbers, the edges of the
  tables and of the 24-hour gap, odd load names, a BOM, CRLF, a row quoted inside a cell, and files
  that were doubled or cut short.
- `--grants` through links, onto an input, from two runs at once, and with the run killed or its drive
  replaced partway. No input or earlier grants file was damaged.
- A program that imports the library, with a negative start and refused slices during a delay.
- Size: 24 hours in 1 ms slices took 11 s, and 2,000,000 rows with 1,000,000 stretches took 2.4 s and
  830 MB. 10,000 tied loads with delays, and tables of 1,001 by 1,001, each took under a second.

### For the owner to decide
Each of these follows NOTES.md or README.md, but could hurt a user. They use examples/policy.json,
with the changes given, at 50% and 0 C. Demands that aren't given are 0.

1. **A delay doesn't calm an essential load while the pedal is floored.** Give cooling a 60 s delay,
   and let its demand swap between 2,000 W and 500 W every 100 ms for a minute. With the driver asking
   for 20,000 W, it changes step once. At 90,000 W it changes 599 times, just as with no delay, and the
   report doesn't say that the delay gave way. The ticket has no such exception. This is the open
   question in NOTES.md.
2. **A delay on cooling can cut the heater with power to spare.** Give cooling a 3 s delay. It asks
   for 2,000 W, but for 500 W in the one slice at 1 s. The heater, asking for 5,000 W, is off from 1.1 s
   to 11.1 s while 48,000 W lie unused. With no delay, it stays on.
3. **When delays give way, a lower priority can win.** Set both tables to 3,000 W, but 2,600 W at 100%.
   Give steering (priority 100) steps of 500 W and 1,000 W, and give it and cooling (90) 60 s delays.
   Let both fall from their top steps to 500 W. Then, at 100%, both ask for their top steps, and the
   driver for 1,000 W. Steering gets 500 W, cooling 2,000 W and the driver 100 W. With no delays they
   get 1,000 W, 500 W and 1,000 W, so here it's the delays that make cooling move up.
4. **A delay alone doesn't calm a load that's pushed right off.** Give the heater a 60 s delay, and no
   run, rest or urgency. It asks for 5,000 W, while the driver swaps between 44,000 W and 49,000 W every
   100 ms. It's switched 599 times in a minute. The ticket asks for this.

These gaps were settled by earlier tickets, and still show:
- Cooling that asks for 2,001 W, a watt above its top step, keeps the heater off for a whole drive.
- If cooling's demand stops for one slice after its minimum run, it goes 4.9 s without the power that
  it asks for, and the heater goes 10 s without.
- A heater of priority 60 beside a driver at 50,000 W spends the whole allowance in 40 s. What the
  driver misses later is put down to the allowance, and only `--burst` names the heater.
- With no reserve, at -30 C, a driver at 16,000 W empties the allowance in 50 s. Steering that then
  asks for 13,000 W gets 12,000 W.

### Small things
- A drive that isn't UTF-8 exits with 2, as a file that can't be read, but such a policy exits with 1.
- A drive that's cut inside its very last number is played with the shorter number.
- A run that's killed while saving leaves its hidden partial file beside the grants file.
