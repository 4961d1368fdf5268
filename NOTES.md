# Notes

## Rules that must always hold
1. The grants, in whole watts, never add up to more than the available power.
2. The burst allowance never goes negative. It pays for every watt above the sustained power, and the
   loads' burst spent adds up to exactly what it paid.
3. Comfort loads get nothing while an essential load is short. Together they never take more than the
   essential loads left of the sustained power.
4. A load that has been switched off stays off for its minimum rest.
5. Outside its minimum rest, an essential load never goes without power that it could use and that
   was given in that slice to a non-essential load, or to a load that asks for nothing.
6. When the grants exceed the open power, they all go to essential loads that ask for power. Nothing
   else ever spends the reserve.
7. A load gets no more than the level that covers its demand, and no power with no demand, apart from
   its minimum run. That alone never gives a load with no steps more than it started with.
8. No priority or urgency cuts a minimum run short for a load that's neither essential nor in a
   minimum run of its own.
9. A load that has moved down a step doesn't move up during its step-up delay, unless it goes off
   first, or it's essential and the essential loads' delays give way to rule 5. Even then, it never
   moves up on power that a held essential load of higher rank could have used. A delay never stops a
   load from staying on its step, moving down or going off.
10. The driver never gets more power than requested, and gets less only when no open power is left.
    Every stretch in which the driver got less is reported, with causes that add up to what was missed.
11. A fall in the driver's power that spans two slices counts in full, and lifting the pedal is never
    a drop.

## Other rules
These are the ones that neither SPEC.md nor README.md gives.

### Playing a drive
- A drive starts with a full burst allowance, and with every load off and rested.
- The charge and the temperature come from the recording, and don't respond to the grants. Nor is
  a demand that wasn't met carried over to later slices.
- Braking neither feeds other loads nor refills the burst allowance.

### Runs, rests, delays and urgency
- A load is on while it gets any power. Its rest begins whatever switched it off, even the end of
  its own demand. Changing steps restarts neither its run nor its rest.
- Nothing cuts a rest, even for an essential load, so cooling whose demand stops for one slice may sit
  out its whole rest.
- A minimum run gives an essential load no place ahead of another essential load. If its lowest step
  doesn't fit at its turn, it goes off.
- A load that falls to its lowest step because its demand stopped during its minimum run has moved
  down, so its delay begins.
- A load is waiting while it gets less than the level that covers its demand, even during a rest. Its
  urgency is gone from the first slice in which it asks for nothing.

### The reserve
- An essential load that asks for any power may take its whole step, even from the reserve. What the
  essential loads take counts against the open power, even while the reserve is untouched.
- A reserve that has been spent refills like the rest of the allowance. No load is cut below the
  sustained power to refill it.

### The report
- What the peak power and the allowance don't explain of the driver's missed power is put down to the
  loads that were served before the driver, lowest ranked first. It's by the slice, so a load that
  helped to spend the allowance earlier isn't named for that.
- Burst spent goes by a load's rank, and not by the round in which it was served. So a load of low
  priority answers first even during its minimum run.
- The driver's drop counts whatever caused it, such as the tables or another load's turn. It spans at
  most two slices, so a fading burst shows smaller drops in shorter slices.

### The files
- A policy is refused if it has an unknown field, or a peak below the sustained power. The driver's
  load can't be a comfort load, or have steps, a minimum run or a minimum rest, since the motor has to
  follow the pedal.
- No message about a policy gives its line more than once. A mistake in the policy as a whole, such as
  two loads with one name or no `driver`, gives no line.
- In a drive, a demand is rounded down to a whole watt, and a charge or a temperature to the nearest
  thousandth.
- A drive has to be UTF-8 and well-formed CSV throughout, even in the columns that are ignored. One that
  isn't UTF-8 is refused at its first bad byte's line, before any other mistake in it.
- A missing or repeated column, or a drive with no rows, is put at the header's line, or at line 1 if
  there's no header.
- To keep the arithmetic exact, a power is at most 10^9 W, a slice 10^9 ms, a burst capacity
  10^15 J and a temperature 10^6 C, and a priority fits in 32 bits.
- The grants file is replaced only once the whole drive has been played, and can't be an input. But if
  standard output goes to it, the grants are printed as they're made, so a drive that fails partway
  leaves some.
