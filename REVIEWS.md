# Reviews

## 2027-01-07, after the step-up delay (e49b07d)
No bug was found in the program.

### What was tried
- 4,000 random cars and drives against a separate model in Python, comparing every grant, stretch,
  cause and total. All 320,000 slices agreed, including 7,600 in which a delay gave way.
- Odd policies and drives: each bad form of `step_up_delay_ms`, the largest numbers, the edges of the
  tables and of the 24-hour gap, odd load names, a BOM, CRLF, a row quoted inside a cell, and files
  that were doubled or cut short.
- `--grants` through links, onto an input, from two runs at once, and with the run killed or its drive
  replaced partway. No input or earlier grants file was damaged.
- A program that imports the library, with a negative start and refused slices during a delay.
- Size: 24 hours in 1 ms slices took 11 s, and 2,000,000 rows with 1,000,000 stretches took 2.4 s and
  830 MB. 10,000 tied loads with delays, and tables of 1,001 by 1,001, each took under a second.

### For the owner to decide
Each of these follows NOTES.md or README.md, but could hurt a user. They use examples/policy.json,
with the changes given, at 50% and 0 C. Demands that aren't given are 0.

1. **A delay doesn't calm an essential load while the pedal is floored.** Give cooling a 60 s delay,
   and let its demand swap between 2,000 W and 500 W every 100 ms for a minute. With the driver asking
   for 20,000 W, it changes step once. At 90,000 W it changes 599 times, just as with no delay, and the
   report doesn't say that the delay gave way. The ticket has no such exception. This is the open
   question in NOTES.md.
2. **A delay on cooling can cut the heater with power to spare.** Give cooling a 3 s delay. It asks
   for 2,000 W, but for 500 W in the one slice at 1 s. The heater, asking for 5,000 W, is off from 1.1 s
   to 11.1 s while 48,000 W lie unused. With no delay, it stays on.
3. **When delays give way, a lower priority can win.** Set both tables to 3,000 W, but 2,600 W at 100%.
   Give steering (priority 100) steps of 500 W and 1,000 W, and give it and cooling (90) 60 s delays.
   Let both fall from their top steps to 500 W. Then, at 100%, both ask for their top steps, and the
   driver for 1,000 W. Steering gets 500 W, cooling 2,000 W and the driver 100 W. With no delays they
   get 1,000 W, 500 W and 1,000 W, so here it's the delays that make cooling move up.
4. **A delay alone doesn't calm a load that's pushed right off.** Give the heater a 60 s delay, and no
   run, rest or urgency. It asks for 5,000 W, while the driver swaps between 44,000 W and 49,000 W every
   100 ms. It's switched 599 times in a minute. The ticket asks for this.

These gaps were settled by earlier tickets, and still show:
- Cooling that asks for 2,001 W, a watt above its top step, keeps the heater off for a whole drive.
- If cooling's demand stops for one slice after its minimum run, it goes 4.9 s without the power that
  it asks for, and the heater goes 10 s without.
- A heater of priority 60 beside a driver at 50,000 W spends the whole allowance in 40 s. What the
  driver misses later is put down to the allowance, and only `--burst` names the heater.
- With no reserve, at -30 C, a driver at 16,000 W empties the allowance in 50 s. Steering that then
  asks for 13,000 W gets 12,000 W.

### Small things
- A drive that isn't UTF-8 exits with 2, as a file that can't be read, but such a policy exits with 1.
- A drive that's cut inside its very last number is played with the shorter number.
- A run that's killed while saving leaves its hidden partial file beside the grants file.

## 2027-01-08, a second look at the same code (f62f95f)
No bug was found in the program. This review looked where the one above didn't.

### What was tried
- Delays giving way, judged from the grants by README.md's words, on 5,000 random cars. They gave way
  in 30,484 of 476,849 slices, and for several loads at once in 3,932. None took from an essential load
  that asks, stopped short of a step that fitted, broke rule 5, or gave way with no other load cut.
- The same cars with their loads and columns shuffled, an idle load added, calendar times, and a row
  for every slice. No grant changed. With no delays, or delays of 1 ms, the report and the grants were
  just those of the build from before the ticket (e27d843). All 24 given cases pass.
- Streams: inputs from pipes, a writer or a reader that stalls for 35 s, `--grants` to the standard
  streams or to a drive that's read as /dev/stdin, a full or closed output, a save that hits a file size
  limit, file names that aren't UTF-8, and the program piped into itself.
- 33 spellings of a number in each kind of column, blank lines, stray quotes and CRs, and 30 odd policies.
- A program that imports the library: README.md's example, a policy written to JSON and read back, a
  copied and an empty `Replay`, a callback that fails or calls `play`, and 1,000 slices at the largest
  numbers. 30,000,000 slices through an `Arbiter` took 14 MB. `stet prove deps` passes there.
- Size: a 4.5 GB drive with 1,507 columns took 5.4 s and 4.3 GB. Ten hours with a load of 5,000 steps
  took 1.4 s, and a 100 MB cell 0.3 s.

### For the owner to decide
Each of these follows a ticket, NOTES.md or README.md, but could hurt a user. As above, they use
examples/policy.json at 50% and 0 C unless they say otherwise, and demands that aren't given are 0.

1. **The sharpest drop can show half of a cliff.** Steering asks for 300 W and the driver for 70,000 W.
   When the allowance runs out, the driver falls by 20,300 W over two slices, and `--burst` reports
   10,600 W. With `capacity_j` at 198,940, the same fall lands on a slice's edge, and it reports
   20,300 W. So a team that compares policies by this figure can see a twofold gain that isn't there.
2. **A delay can cost the driver power.** Give the heater a 60 s delay. It asks for 5,000 W, but for
   2,000 W in the one slice at 1 s. The driver asks for 20,000 W, and then for 80,000 W from 61 s to
   66 s. The heater has grown urgent while it was held with power to spare, so the driver misses
   25,000 J. With no delay, the driver misses nothing.
3. **A delay leaves short blips on the upper step.** Give the heater a 3 s delay. It asks for 5,000 W,
   while the driver swaps between 44,000 W and 47,000 W every 100 ms. Its changes fall from 599 to 29
   in a minute, but each move up lasts just 100 ms, since nothing delays a move down.
4. **A load can hunt with a steady pedal, as fast as the slices go.** Make the heater `normal`. At -30 C
   it asks for 5,000 W and the driver for 8,000 W. From 200 s, each slice's refill buys two slices on
   the upper step. In ten minutes it changes step 242 times at `--slice-ms 1000`, 2,372 times at 100,
   and 23,672 times at 10.
5. **One delay giving way ends another's hold.** At -30 C, make the heater `normal`, asking for 5,000 W.
   Give steering steps of 500 W and 1,000 W, and give it and cooling 60 s delays. Let both fall from
   their top steps to 500 W and then ask for them again, with the driver at 9,500 W. Cooling's step
   pushes the heater down to 2,000 W, which leaves 2,000 W unused. Steering moves up too, though its
   500 W takes nothing from any load.
6. **A night's parking is played as driving.** With rows at 0, 0.1 s and 8 hours, the second row's
   60,000 W holds throughout, and the driver misses 343 MJ. Only a gap above 24 hours gets a message.

### Small things
- `--grants out.txt > out.txt` exits with 0 and loses the report. `--grants /dev/stdout` keeps both.
- One reading of -0.2 W from a load other than the driver refuses the whole drive, as does a time
  that's written as `1000.0`. The message gives the line and the column.
- A missing column is said to be on line 1 even when blank lines come before the header.
