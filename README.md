# powershare

An electric car's battery can't always power driving, steering, cooling and cabin comfort all at once.
powershare lets a battery team try out a policy for sharing that power against a recorded drive. It
decides what each load gets in each slice of time, and explains every stretch in which the driver got
less than requested. It's a Stet [library](#the-library), with a small command that drives it.

## Replaying a drive
In this folder, build the command, and give it a policy and a drive:

    stet build -o tmp/powershare
    tmp/powershare examples/policy.json examples/cold-climb.csv

It prints this report, which ends with totals for each load, by which to compare policies:

    From 0 s to 120 s, the driver got less than requested in 2 stretches.

    10 s to 14 s: missed 49,200 J of 360,000 J
      40,000 J  was above the battery's peak power
       8,000 J  went to heater, which was in its minimum run
       1,200 J  went to steering, which is essential
      The worst was at 10 s, with 77,700 W of 90,000 W.
      At 50% and 0 C, the tables allow 50,000 W sustained and 80,000 W peak.

    44.7 s to 100 s: missed 454,000 J of 3,207,400 J
      329,230 J  needed more burst allowance than was left
       75,000 J  went to heater, which had grown urgent from waiting
       27,650 J  went to cooling, which is essential
       22,120 J  went to steering, which is essential
      The worst was at 61 s, with 46,431 W of 58,000 W.
      At 48.9% and 2 C, the tables allow 52,331 W sustained and 83,246 W peak.

    load            asked      granted  short for
    steering     58,540 J     58,540 J        0 s
    cooling      35,000 J     35,000 J        0 s
    drive     4,890,000 J  4,386,800 J     59.3 s
    heater      600,000 J    313,000 J       59 s

| Option | What it does |
|-|-|
| `--grants FILE` | It saves a CSV row for each slice, with its limits, each load's grant, and the burst allowance left at its end. If standard output goes to that file too, it gets the grants and then the report. |
| `--slice-ms N` | It sets the longest slice, which is 100 ms by default. |
| `--burst` | It says [who spent the burst allowance](#who-spent-it). |

The exit code is 1 for a mistake in the policy or the drive, and 2 for a wrong option or a file that
can't be read or written.

## The drive
A drive is a CSV file, such as [examples/cold-climb.csv](examples/cold-climb.csv), which begins:

    time_ms,charge_percent,temperature_c,drive_w,steering_w,cooling_w,heater_w
    0,50,0,15000,300,0,5000
    10000,50,0,90000,300,0,5000

It needs the columns `time_ms`, `charge_percent`, `temperature_c`, and `NAME_w` for each load's demand.
Each has to be there just once, and other columns are ignored. A row lasts until the next one's time,
and the last row lasts for one slice.

- Times are whole milliseconds from 0 up, and have to rise. They needn't start at 0, so they may be by
  the calendar. One may end in a point and one or more zeros, as in `1000.0`.
- A row that's more than 24 hours (86,400,000 ms) after the row before is refused, and that gap isn't
  played.
- A charge or a temperature beyond the edge of the policy's tables is refused.
- The driver's demand may be negative, as in braking, and then counts as none. But a reading that's too
  far below 0 for 64 bits (below about -9.22e18), such as -3.4e38, is refused, since it's more likely a
  missing value.
- For any other load, a reading from -100 W to 0 is noise, and counts as no demand. A lower one is
  refused, since its sign may be reversed.

## The policy
A policy is a JSON file, such as [examples/policy.json](examples/policy.json).

| Field | Meaning |
|-|-|
| `battery` | The axes `charge_percent` and `temperature_c`, and the tables `sustained_w` and `peak_w`, with a row for each charge. Values in between are interpolated, and rounded down. |
| `burst` | `capacity_j` is the energy that may be drawn above the sustained power, at no more than the peak. Unused sustained power refills it, at up to `refill_w`. It may also have a [`reserve_j` and a `taper_ms`](#managing-the-burst-allowance). |
| `driver` | The name of the load that follows the pedal. |
| `loads` | The consumers. Each has a `name`, a `class` and a `priority`, and may have the rest of the fields below. |

| A load's field | Meaning |
|-|-|
| `class` | `essential`, `normal` or `comfort`. A comfort load takes only what's left of the sustained power at its turn. But if it goes before the driver, it can push the driver into a burst, and so spend the allowance. |
| `priority` | A higher number goes first, and a tie goes to the load that's listed first. |
| `steps_w` | The only levels that it can run at. It wants the lowest that covers its demand, and takes a lower one if that doesn't fit. |
| `min_run_ms` | Once on, it keeps its lowest step this long, even if its demand stops. With no steps, it keeps the lesser of its present demand and the grant that switched it on, and competes for any more by its rank. |
| `min_rest_ms` | Once off, it stays off this long. |
| `step_up_delay_ms` | Once it has moved down a step, it [doesn't move up](#calming-a-load-with-steps) for this long. |
| `urgency` | It gains a point of priority for each `every_ms` that it's kept waiting, `up_to` that priority. It keeps them until its demand stops, or it has been served in full, without a break, for its minimum run, or for `every_ms` if it has none. |

## How a slice is shared
The battery can give its *sustained* power for any length of time, and up to its *peak* power in a
burst. A slice's *available* power is the sustained power, and as much more, up to the peak, as the
burst allowance can pay for. What a load gets is its *grant*, and it's *short* whenever that's less than
it asks for.

The power is given out in three rounds:

1. The essential loads are served.
2. The other loads get what their minimum runs keep.
3. The other loads get the rest of what they want.

Each round goes by *rank*. Essential loads rank above the others, and among them, those that ask for
power rank above those that ask for nothing. After that it's by priority, as urgency has raised it. So
unless the policy makes driving essential, a heater that has waited long enough can take power from the
driver.

A run, a rest, a delay or an urgent turn that ends inside a slice lasts to the end of it.
[NOTES.md](NOTES.md) has the finer rules.

## What may surprise you
- An essential load is short if it asks while it's resting, is held by its
  [step-up delay](#calming-a-load-with-steps), or asks above its top step. It then cuts the comfort
  loads, even with power to spare.
- A load that's held by its delay grows urgent, and can later take power from the driver. A delay can
  also leave brief blips on the upper step, since nothing delays a move down.
- With the allowance empty, a normal load with steps can hunt between them under a steady pedal, as
  each refill buys it a moment on the upper step. A delay calms it.
- A gap of up to 24 hours between two rows, such as a night's parking, is played as driving.

## What's proved
The rules in [SPEC.md](SPEC.md) are proved for every policy and every series of slices:

1. **The grants are whole watts, and never add up to more than the available power.**
2. **The burst allowance never goes negative.**
3. **Comfort loads get nothing while an essential load is short.**
4. **A load that has been switched off stays off for its minimum rest.**

It's also proved that a replay finds every stretch in which the driver got less than requested, with
causes that add up to what was missed. [The other proved rules](#the-other-proved-rules) are listed at
the end of this page.

The proofs start from a `Policy` and its `Slice`s, and stop at the `Settlement`s and the `Replay`.
They're about calls that return, so they don't rule out a panic.

## What's only tested
- Reading the policy and the drive is only tested. So are refusing a long gap, cutting the rows into
  slices, and passing each settlement on to the caller of `play`.
- Writing the report and the grants is only tested. A script checks the built program's output for a
  ten-hour drive, including that the causes printed for each stretch add up, that the figures of
  `--burst` agree with the grants, that no delay is broken, and that `--burst` changes no grant. Another
  sends the grants and the report to one file.
- It isn't proved how the missed power is split when several loads were served before the driver, or
  that a slice names none of them twice. That's compared with a slow model on random cars and drives,
  as are the limits, the grants and the allowance.
- It isn't proved that an essential load's delay gives way only when it has to, or that it then takes
  nothing from another essential load that asks. That's compared with the same model.
- A test checks that shorter slices give the same grants, for a car with no burst allowance whose timers
  all end on a slice's edge.

A few things are checked at run time. A policy's own rules, such as that its axes rise, are checked when
it's read or built, and the number of demands is checked on each slice. Overflow is checked wherever it
isn't ruled out.

## Calming a load with steps
A noisy pedal can make a load jump down a step and straight back up. `step_up_delay_ms` stops that.
It's a whole number from 0 up, and 0 if it's left out. Only a load with steps can have one above 0.

    {"name": "heater", "class": "comfort", "priority": 20, "steps_w": [2000, 5000], "step_up_delay_ms": 3000}

If this heater falls to 2,000 W in the slice that starts at 1 s, for any reason, even its own demand,
it can't have 5,000 W again until 4 s.

- The load may still stay on its step, move down or go off. Moving down starts the delay afresh.
- Going off ends the delay, and after its minimum rest the load may start on any step. Neither
  starting nor moving up begins one. To calm a load that's pushed right off, use `min_rest_ms`.
- A load that's held below what it asks for is short and waiting. Its urgency grows, but doesn't end
  the delay.
- The power that it leaves goes to the other loads at their turns, or refills the allowance.

**An essential load's delay can give way,** since it never goes without power for the sake of a
non-essential load, or one that asks for nothing. It's held while its step up would take nothing from
those loads, and comfort loads then get nothing, because it's short. But in a slice where they would
be given some of what it leaves, as when the pedal is floored, it moves up. It goes as far toward its
demand as it can without taking from an essential load that asks, and its delay runs on at that step.

If several essential loads are held, their delays all give way when any one's step up alone, or all of
their steps together, would take from those loads. They then move up by rank alone. So a higher
priority's small step can leave no room for the step that ended the hold, even if no other load is
then cut after all.

## Managing the burst allowance
Left alone, the allowance is spent flat out until it's gone. Two more fields of `burst` change that.
Each is a whole number, and 0 if it's left out. If either is above 0, the driver can't be essential.

| Field | Meaning |
|-|-|
| `reserve_j` | This much, from 0 to `capacity_j`, is kept for essential loads that ask for power. |
| `taper_ms` | From 0 to 1,000,000,000. The rest is given out as if it had to last this long, so a burst fades. |

They set each slice's *open power*. Take the allowance that's left above the reserve at the slice's
start, if any. Spread it over `taper_ms` or the slice, whichever is longer, and round down to a whole
watt. Add the sustained power, and stop at the peak.

Essential loads that ask for power may use all of the available power, untapered, and the reserve
too. Every other load, the driver included, gets only what's left of the open power at its turn. That
can cut a minimum run, and the load's rest then begins.

[examples/tapered.json](examples/tapered.json) is the example policy with a reserve and a taper:

    "burst": {"capacity_j": 200000, "refill_w": 2000, "reserve_j": 20000, "taper_ms": 10000}

When the pedal is floored at 10 s, the tables allow 50,000 W sustained and 80,000 W peak. Of the full
allowance, 180,000 J is above the reserve, which is 18,000 W for 10 s, so 68,000 W is open. The
driver's demand between that and the peak "needed more burst allowance than was left". If a stretch's
worst slice had less open power than available power, the stretch ends with the whole allowance at
that slice's start:

      With 141,632.5 J of allowance left, 62,163 W was open to the driver.

### Who spent it
`--burst` works with any policy, and changes no grant. It adds the column `open_w` to the grants
file, just after `available_w`, and makes the report longer:

    tmp/powershare examples/tapered.json examples/cold-climb.csv --burst

ends with

    load            asked        granted  short for  burst spent
    steering     58,540 J       58,540 J        0 s     13,600 J
    cooling      35,000 J       35,000 J        0 s   17,364.8 J
    drive     4,890,000 J  4,366,611.5 J     63.9 s  165,645.7 J
    heater      600,000 J      313,000 J       59 s     15,201 J

    The burst allowance was never below 20,188.5 J.
    The driver's sharpest drop was 5,019 W, at 61 s.

In each slice, the driver has spent whatever its own grant is above the sustained power. The rest of
the draw above the sustained power is put down to the other loads, lowest ranked in that slice first,
each up to its grant. So a heater that pushes the driver into a burst is named. Refilling takes
nothing off.

The last two lines give the least allowance left at the end of any slice, and the greatest drop with
its slice's start, the earliest on a tie. A slice's drop is the greater of these:

- The lesser of the driver's previous grant and present demand, less the present grant.
- From the third slice on, the least of the driver's grant two slices before, previous demand and
  present demand, less the present grant.

So a fall that spans two slices counts in full, and lifting the pedal is no drop. If none is above 0,
the last line is "The driver had no drop."

## The library
[powershare.stet](powershare.stet) lists what it offers. It reads and writes nothing itself. Add it
to a Stet program with `stet add DIR team/powershare`, where DIR is this folder, and then write:

    import team/powershare { Replay, Slice }

    pub fn floor_it(policy_json: Str) -> Text {
      var replay = Replay.new(powershare.parse_policy(policy_json))
      slice = Slice { duration_ms: 100, charge: 50, temperature: 0, demands_w: [300, 0, 90_000, 0] }
      settled = replay.settle(slice)
      "The motor got {settled.grants_w[2]} W.\n{powershare.describe(replay)}"
    }

Demands and grants are in the order of the policy's loads. `replay.stretches` has the explanations
as data, and `powershare.play` replays a whole CSV text. To settle slices with no record kept, use
an `Arbiter`. A policy's fields can be set in code too, as in `policy.loads[3].step_up_delay_ms = 3000`.

`powershare.describe(replay, with_burst: true)` is the longer report. Its figures are always kept:

| In | Fields |
|-|-|
| A `Settlement` | `open_w`, each load's `burst_spent_w`, and `burst_before_mj`, the allowance at the slice's start. |
| A stretch's `worst` | `available_w`, `open_w` and `burst_before_mj`. |
| A `Replay` | `totals[i].burst_spent_mj`, `least_burst_mj`, and `sharpest_drop`, which is none if there was no drop. |

## Working on the code
`stet test --fix` runs the tests. A change has to pass `stet prove --thorough`, and then
`stet test --thorough --scripts`. Start reading at `Arbiter.settle` in
[src/arbiter.stet](src/arbiter.stet). [src/requests.stet](src/requests.stet) defines the code's words.

| To see | Look in src/ at |
|-|-|
| What a policy holds | policy.stet, battery.stet, burst.stet and loads.stet |
| What a load remembers between slices | memory.stet, and then switches.stet, waits.stet and delays.stet |
| How one slice's power is shared | sharing.stet and giving_way.stet |
| How a slice and a drive are explained | causes.stet, spending.stet and replay.stet |
| How the command reads and writes | main.stet, drive.stet, report.stet and grant_log.stet |
| What's claimed | rules.stet, in terms from history.stet and rounds.stet, and for a replay, ledger.stet |
| The longer proofs | lemmas/ |
| The tests | the .tests file beside each module, command/, and the slow model in model.tests |

The scripts in test/ try the built command and the library from outside. Keep the spec functions and
the slow model apart from the code that they check, even where they look alike, so that one slip can't
change both.

## The other proved rules
These too hold for every policy and every series of slices, whether they're settled by `Arbiter.settle`,
`Replay.settle` or `play`. The proofs work out each run, rest, delay and urgent turn from the demands and
grants so far, and don't trust the library's own timers.

### The battery
- A slice's limits are the weighted means of the four table values around its charge and temperature,
  rounded down, and lie between the least and the greatest of those. Settling a slice fails just when
  it's outside the tables, and then changes nothing.
- The available power is exactly as much as the peak power and the burst allowance permit.
- The allowance pays for just what's drawn above the sustained power, and refills by all that's left
  unused, up to `refill_w` and its capacity.
- The open power is exactly as described above. With no reserve or taper, it's the available power.
- If a slice's grants exceed the open power, or spend any of the reserve, then they all go to
  essential loads that ask for power.
- The loads' burst spent adds up to exactly what the allowance paid, in each slice and over a whole
  replay. It's put down to the driver and then by rank, exactly as described above.

### The loads
- Comfort loads together take no more than the essential loads left of the sustained power.
- A load takes its turn again as soon as its minimum rest is over.
- A load with steps is on one of them, or off. A load gets more than it asks for only on the lowest
  step that covers its demand, and gets power with no demand only during its minimum run.
- Outside its minimum rest and its step-up delay, an essential load never goes without power that it
  could use for the sake of a non-essential load, or one that asks for nothing. This is slice by slice,
  so those loads may have spent burst allowance earlier that it could have used.
- A load gets what its minimum run keeps, unless the essential loads and other minimum runs leave
  too little of the power that it may use, or it's a comfort load and an essential load is short.
- A load with no steps gets more than the grant that switched it on only by its rank: no load ahead
  of it could have used the extra.
- Unless a delay gives way, each grant is exactly what the three rounds give, in order of priority as
  waiting has raised it, with the essential loads that ask for nothing last in their round.

### The step-up delay
- A normal or comfort load never moves up during its delay. Going off ends the delay.
- An essential load moves up during its delay only in a slice where a normal load, or an essential
  one that asks for nothing, gets less than it would with power to spare. Or else, had no load moved
  up, the essential loads that ask would have left room for a held one's step that didn't fit in the
  unused open power.
- When a delay gives way, each held essential load goes as far toward its demand as the essential loads
  that ask leave room for. None moves up on power that a held one of higher rank could have used.
- A delay only keeps a load from moving up. Up to the step that it's on, and once the delay is over,
  it takes its turn as usual.
- A delay holds an essential load below a step only if that step would fit in the unused open power,
  or the essential loads that ask for power leave no room for it, or only those loads get any power.
- When a delay gives way, the three rounds are run with that load wanting the step that it moved up to.

### The driver
- The driver never gets more than requested, and gets less only when all the open power was given
  out. The causes of a slice's shortfall add up to exactly the watts that were missed.
- The peak power and the burst allowance answer for just what would have been missed with no other
  load.
- Each of a slice's causes that names a load is for no more than that load was given. Its reason is
  the first that put the load ahead of the driver: being essential, its own priority, its urgency or
  its minimum run. A load that asks for nothing is always named for its minimum run.
- A replay's stretches hold every slice in which the driver got less and no other, and no two of them
  touch. Each one's causes add up to exactly what was missed in it, and each cause is the sum of that
  cause over its slices. Its worst slice is the first in which the most was missing.
- Each load's totals are the sums of its slices. A replay's least allowance is the least that any
  slice left, and its sharpest drop is the first of the greatest, or none if none is above 0.
- A driver who keeps asking for what they had never loses more than the sharpest drop within two
  slices. That drop is no more than the driver asked for and didn't get in its slice.
