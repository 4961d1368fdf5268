# Notes

## Open questions about the spec
- **Is driving essential?** The spec doesn't say, so the policy chooses. If it isn't, heating or
  cooling that has waited long enough can take power from the driver.
- **Is an essential load "short" when more power wouldn't help it?** Here it's short whenever it
  gets less than it asks for. So comfort loads are also cut while it rests, and while it asks for
  more than its top step.
- **Which wins when the rules collide?** The battery's limit and the essential loads win over a
  minimum run, which is then cut short. Nothing wins over a minimum rest, even for an essential load.
- **What's allowed outside the tables?** Nothing is guessed: a charge or a temperature beyond a
  table's edge is refused.
- **Does regenerative braking add power?** Not here. A negative demand from the driver counts as
  none, and neither feeds other loads nor refills the burst allowance.

## Rules that must always hold
1. The grants, in whole watts, never add up to more than the available power.
2. The burst allowance never goes negative, and every watt above the sustained power is paid for
   from it.
3. Comfort loads get nothing while an essential load is short.
4. A load that has been switched off stays off for its minimum rest.
5. An essential load never goes without power that a non-essential load was given.
6. The driver never gets more power than requested, and gets less only when none is left.
7. Every stretch in which the driver got less is reported, with causes that add up to what was
   missed.
