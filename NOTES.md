# Notes

## Open questions about the spec
- Should a driver's reading that's too far below 0 to fit in 64 bits, such as -3.4e38, count as
  braking? It may be a logger's mark for a missing value, so it's refused. But the message for that
  column gives only the upper limit.

## Rules that must always hold
1. The grants, in whole watts, never add up to more than the available power.
2. The burst allowance never goes negative, and every watt above the sustained power is paid for
   from it.
3. Comfort loads get nothing while an essential load is short.
4. A load that has been switched off stays off for its minimum rest.
5. Outside its minimum rest, an essential load never goes without power that it could use and that
   was given in that slice to a non-essential load, or to a load that asks for nothing.
6. The driver never gets more power than requested, and gets less only when no open power is left.
7. Every stretch in which the driver got less is reported, with causes that add up to what was
   missed.
8. A load gets no more than the level that covers its demand, and no power with no demand, apart from
   its minimum run.
9. No priority or urgency cuts a minimum run short for a load that's neither essential nor in a
   minimum run of its own.
10. Comfort loads together take no more than the essential loads left of the sustained power.
11. A minimum run alone never gives a load with no steps more than it started with.
12. When the grants exceed the open power, they all go to essential loads that ask for power. Nothing
    else ever spends the reserve.
13. The loads' burst spent adds up to exactly what the allowance paid.
14. A policy with no reserve and no taper opens all of the available power. `--burst` changes no
    grant, and only adds to the report and the grants file.
15. A load that has moved down a step doesn't move up during its step-up delay, unless it goes off
    first, or it's essential and the essential loads' delays give way to rule 5.
16. A load's delay only keeps it from moving up. It may always stay on its step, move down or go off.
17. A fall in the driver's power that spans two slices counts in full, and lifting the pedal is never
    a drop.
18. When delays give way, no held essential load moves up on power that a held one of higher rank
    could have used.

## Other rules
- A drive starts with a full burst allowance, and with every load off and rested.
- The charge and the temperature come from the recording, and don't respond to the grants. Nor is
  a demand that wasn't met carried over to later slices.
- A charge or a temperature beyond a table's edge is refused.
- Braking adds no power. A negative demand from the driver counts as none, and neither feeds other
  loads nor refills the burst allowance.
- The policy says whether driving is essential, which it can't be with a reserve or a taper. If it
  isn't, heating or cooling that has waited long enough can take power from the driver.
- A load is short whenever it gets less than it asks for. So comfort loads are also cut while an
  essential load asks during its rest, is held down by its delay, or asks for more than its top step.
- The battery's limit, the open power and essential loads can cut a minimum run. Nothing cuts a rest,
  even for an essential load, so cooling whose demand stops for one slice may sit out its whole rest.
- An essential load that asks for nothing may spend the allowance, but only within the open power.
  One that asks for any power may take its whole step, even from the reserve.
- What the essential loads take counts against the open power, even while the reserve is untouched.
- A reserve that has been spent refills like the rest of the allowance, from sustained power that
  nobody used. No load is held below the sustained power to refill it.
- A load is on while it gets any power. Its rest begins whatever switched it off, even the end of
  its own demand. Changing steps restarts neither its run nor its rest.
- A load that falls to its lowest step because its demand stopped during its minimum run has moved
  down, so its delay begins.
- While all that a held essential load leaves lies unused, or goes to essential loads that ask, rule 5
  is met, and its delay holds unless another's gives way.
- An essential load that asks for nothing ranks below every essential load that asks for power. If
  its lowest step then doesn't fit, it goes off and its rest begins. Otherwise only priority and
  urgency count among essential loads, so a minimum run gives no place ahead of another one. No
  priority or urgency puts another class ahead of them, even when they ask for nothing.
- A load is waiting while it gets less than the level that covers its demand, even during a rest.
  Its urgency is gone from the first slice in which it asks for nothing, or once it has been served
  in full, without a break, for a whole turn. A turn is its minimum run, or its urgency's `every_ms`
  if it has none, and one that ends inside a slice lasts to the end of it.
- Comfort loads only take what's left of the sustained power when their turn comes. One that goes
  before the driver can push the driver into a burst, and so spend the allowance.
- The driver's load can't be a comfort load, or have steps, a minimum run or a minimum rest, since
  the motor has to follow the pedal.
- The driver's missed power is put down first to the peak power and then to the burst allowance,
  as far as it would have been missed with no other load. The rest is put down to the loads that
  were served before the driver, lowest ranked first. It's by the slice, so a load that helped to
  spend the allowance earlier isn't named for that. Demand between the open power and the peak is put
  down to the allowance, even if a reserve or a taper is all that held it back.
- Burst spent goes by a load's rank in that slice, with its urgency, and not by the round in which it
  was served. So a load of low priority answers first even during its minimum run.
- The driver's drop counts whatever caused it, such as the tables or another load's turn. It spans at
  most two slices, so a fading burst shows smaller drops in shorter slices.
- A load that went before the driver for several reasons is named for the first of these: being
  essential, its own priority, its urgency, and its minimum run. But one that asks for nothing is
  always named for its minimum run, since nothing else keeps it on.
- In a drive, a demand is rounded down to a whole watt, and a charge or a temperature to the nearest
  thousandth. Times are whole milliseconds from 0 up, and have to rise.
- A drive has to be UTF-8 and well-formed CSV throughout, even in the columns that are ignored. One that
  isn't UTF-8 is refused at its first bad byte's line, before any other mistake in it.
- A missing or repeated column, or a drive with no rows, is put at the header's line, or at line 1 if
  there's no header.
- A policy is refused if it has an unknown field, or a peak below the sustained power. No message
  about a policy gives its line more than once. A mistake in the policy as a whole, such as two loads
  with one name or no `driver`, gives no line.
- To keep the arithmetic exact, a power is at most 10^9 W, a slice 10^9 ms, a burst capacity
  10^15 J and a temperature 10^6 C, and a priority fits in 32 bits.
- The grants file is replaced only once the whole drive has been played, and can't be an input. But if
  standard output goes to it, the grants are printed as they're made, so a drive that fails partway
  leaves some.
