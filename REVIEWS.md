# Reviews

## 2027-01-08, at b3f3870
All of this was seen on the built server. Unless a case says otherwise, the loss rule and targets are the defaults, meters are read at every midnight, and a meter's figure is its liters each day.

### What was tried
- 600 generated meters over 12 days against a separate model, with gaps, falls, limits, faults, removals, and shuffled and repeated batches. Every day's liters or failure agreed.
- 4,000 random requests that changed networks around deliveries and read all four reports. None got a 5xx, and the areas always added up to the camp.
- Strangers, each role, a revoked and reissued key, repeats, 16 callers at once, a kill and a restart, odd times, and odd values of `truck_liters`. Nothing was lost, counted twice or shown to the wrong caller.
- A year of 200 zones and 1,000 meters, as a mostly idle chain, and as a leaking tree with up to 40% of its inlets' readings missing. The slowest report took 13 s. The most deliveries weren't tried.

### Bugs

**1. A neighbor's tiny difference hides a leak from both `/losses` and `/period`.**

Input, for 30 days:

| Meter | From | To | Liters |
|-|-|-|-|
| `bore` | the source `well` | the zone `station` | 499,400 |
| `taps-2` | `station` | the district `d2` | 400,000 |
| `trunk` | `station` | the zone `east` | 100,000 |
| `taps-1` | `east` | the district `d1` | 89,500 |

Right answer: `east` has a persistent loss of 315,000 liters, and its row in `/period` is a `loss`. It's missing 10,500 liters a day, which is over the rule's 10% and twice the period's 5%. `station` has only 600 to spare, or 0.12% of its water. NOTES.md has a meter `contradicted` when the other side has a surplus "or a difference that cancels the loss", and 600 doesn't cancel 10,500.

What it did: on each day `trunk` is `contradicted`, and the two zones are one `balanced` area. `/losses` has no loss and no unjudged zone. `/period` has one `balanced` row, with no suspects.

A smaller leak is found: with `taps-1` at 91,000, `/period` calls `east` a `loss`. So is the same leak, with `bore` at 500,000. One spare liter can be enough to hide one (`bore` 499,999, `taps-1` 89,999), and a `bore` that reads 1% low hides a leak of 14% (495,000 and 86,000).

**2. A sound meter with a coarse dial fails as `too_fast`, so a short district gets no loads.**

Input: a meter runs straight from a source to a district of 4,000 people. Its dial is in whole cubic meters and is read each minute, so it has `max_pause_minutes` 30. Its pipe can't carry 20,000 liters an hour, so that's its `max_liters_per_hour`. README.md advises both settings for such a meter. Water flows at a steady 5,000 liters an hour all day, so the total rises by 1,000 every 12 minutes.

Right answer: the meter counted 120,000 liters, at a quarter of its limit. The district is `below`, at 30.0 liters per person, and needs 20,000 liters and 3 loads. The program says so if the limit is left out.

What it did: the meter is `too_fast`. The district is `unknown`, with 0 piped liters and no hours, and the camp's order is 0 loads, with `districts_unknown` 1. A limit of 59,999 gives the same.

### For the owner to decide
These follow from rules or gaps that README.md or NOTES.md give, but could hurt a user. The first four come with no warning in `/districts` or `/losses`.

1. **A closed valve can make a short district `met`.** `east` takes in 40,000 from the source, and its meter to 2,000 people overcounts, at 70,000. The district is rightly `unknown`. Now add a valve that counts 0, into `east` from a zone whose 400,000 balance exactly. The valve is `possibly_stuck`, though that zone is missing nothing. The merged area is `balanced`, and the district is `met`, with nothing doubtful and 0 loads. Should a merge clear a doubt (rules 5 and 8)?
2. **A closed valve can hide a leak of half a zone's water.** `east` takes in 40,000 from the source and delivers 20,000. `station` takes in 500,000, and its district's meter reads 4% high, at 520,000. A valve from `station` into `east` counts 0, so it can't have made the loss by counting too much. Yet it's `contradicted`, and after 30 days neither `/losses` nor `/period` shows anything.
3. **Missing readings around midnight can make a district short and a zone leaky, which rule 4 forbids.** 2,000 people get 72,000 liters from 20:00 to 24:00. Their hourly meter misses 21:00 to 01:00, which is within the default gap. Interpolation gives them 48,000, so they're `below`, with `is_complete` true, and 3 loads are ordered. After three such nights, with one good night between each, `/losses` has a loss of 72,000 liters where nothing leaks. README.md warns of this only for hand readings, which do the same.
4. **An inlet that undercounts by as much as leaks ends the run.** After three days of 90,000 in and 60,000 out, one day on which the inlet counts 60,000 empties `/losses`.
5. **Some overcounts leave a district `met`, with 0 loads.** One is a meter straight from a source, with no limit. Another is an overcount that a second district's stuck meter offsets, which README.md's list leaves out. A third is in an `unknown` area, even where the readings do show it: with 40,000 in, 400,000 counted to one district, and a second district's meter silent, the first is `met`, with 1000% of the supply. A silent meter out of a zone could only add to that surplus.
6. **A stuck district meter now orders trucks.** The owner chose to believe such a meter before there were orders. One that stands still for 1,000 people who did get their water orders 5 loads a day, and nothing in `/districts` suggests checking it.
7. **A closed valve into an `unknown` zone leaves a sound zone unjudged.** A zone loses 50,000 of 100,000. A valve that counts 0 leads from it to a zone with an unmetered pipe. The two are one `unknown` area for as long as the valve is shut, so the leak is never reported, though `unjudged_zones` lists both.
8. **An `unknown` district is left out of the camp's order,** as NOTES.md's open question says. One that's fed by an unmetered pipe is never ordered a load.

## 2027-01-08, second review, at ca64891
This looks where the review above didn't, and uses the same defaults. All of it was seen on the built server. The code hasn't changed since that review, so its bugs are still open.

### What was tried
- Supply by rotation, stuck tank gauges, a meter that dies during a loss, mistyped loads, dripping meters, and readings that are sent again after a removal.
- An upgrade from the build at 691a443, with 200 days of readings, a fault and void deliveries, and a kill just after the new build started. The reports matched those of a new server that was given the same posts. Going back to the old build is refused, and so is a second server on the same data.
- Each data file cut in half, changed by one byte, or removed. The server either gave the same reports or refused to start, except with its journal cut in half. Then the library starts with what's left, and says so only in the log.
- Misspelled, repeated and null fields, times in microseconds and nanoseconds across a restart, Arabic notes, ids that begin alike, a load from a zone to itself, an empty network, and 999 meters at their largest totals. None gave a wrong figure or a 5xx.
- The most deliveries, 5,000 on each of 366 days, on the largest network. One report at a time took 19 to 28 s for the year, and the server used under 160 MB. Posts took at most 11 ms while reports ran.

### Bugs

**1. A day with no water clears a leak, so a zone that's supplied by rotation is never in `/losses`.**

Input, for 30 days, in which the water is on for two days and off for one:

| Meter | From | To | Liters on days 1, 2, 3, and so on |
|-|-|-|-|
| `bore` | the source `well` | the zone `east` | 200,000, 200,000, 0 |
| `taps` | `east` | the district `d1` | 100,000, 100,000, 0 |

Right answer: `east` has a persistent loss, of 2,000,000 liters on 20 days. It lost half its water on every day that it had any, and SPEC.md has coordinators read the "zones with persistent unexplained loss". The owner's rule ends a run only at a sound day, and a day with empty pipes doesn't show that they're sound. NOTES.md does take any `balanced` day for a sound one, but nothing there weighs a day with no water, and rotation is usual where water is short.

What it did: each dry day is `balanced`. On all 30 dates `/losses` has no loss, and on day 30 no unjudged zone either. Only `/period` finds the leak. The same happens behind a meter from another zone, with water on every second day. One dry day also clears an alarm that's already up: after 20 such days of loss in a row, `/losses` has 2,000,000 liters, and if the pump is off on day 21, it has nothing.

**2. One stuck tank gauge makes a sound zone a `loss` in `/period`, with no suspect.**

Input, for 30 days, in which `east`'s tank is filled on every third day, and nothing leaks:

| Meter | From | To | Liters on days 1, 2, 3, and so on |
|-|-|-|-|
| `bore` | the source `well` | the zone `station` | 550,000, 400,000, 400,000 |
| `taps-2` | `station` | the district `d2` | 400,000 each day |
| `trunk` | `station` | the zone `east` | 150,000, 0, 0 |
| `taps-1` | `east` | the district `d1` | 50,000 each day |

The tank holds 200,000 liters at 4,000 mm. Its level really goes 1,000, 3,000, 2,000 and back to 1,000, but its gauge posts 1,000 at every midnight.

Right answer: `east` isn't a `loss`. Every meter is right, and they count 1,500,000 liters into it and 1,500,000 out. README.md has `doubtful` for a row whose surplus makes up for what's missing, and the program says that when the same water comes straight from a source. README.md's errors that "can still pass for a slow leak" don't include a tank.

What it did: `east`'s row is a `loss` of 1,000,000 liters, with `surplus_liters` 0 and no suspect or idle meter. The matching surplus of 1,000,000 is in another row, of `east` and `station` together, which is `unknown`. `/losses` has the same loss and names no meter, and on day 28 it has no unjudged zone. A crew that tests the meters on the edge, as README.md advises, finds them sound and digs. With a working gauge, both zones are `balanced`.

### For the owner to decide
These follow from written rules, or could have been meant, but could hurt a user. The first five come with no warning in the report that's named.

1. **A removed reading comes back if its sensor sends it again.** A meter from a source to 2,000 people posts 600,000 for a day of 60,000, and an engineer removes that reading. The sensor repeats its batch, the reading is `added`, and `/districts` has them `met`, with 0 loads. If the engineer had posted the right total, a later batch that still has the wrong one gets 409, and its new readings aren't saved. A void ticket stays void. Should a removed reading stay removed?
2. **A dead meter clears an alarm after four weeks.** `east` loses 20,000 of 40,000, behind a `station` that takes in 440,000. After 10 days the meter between them goes silent, and the leak goes on. The merged area is `balanced`, so from day 38 `/losses` has no loss and no unjudged zone, and `/period` for days 11 to 40 has one `balanced` row. The owner's rule on `unknown` days is there so that a broken meter doesn't clear an alarm.
3. **A mistyped load makes a short district `met`, even where the balance shows it.** `east` takes in 48,000 and pipes 40,000 to `d1`. A load of 8,000 from `east` to `d2`, which has 2,000 people, is posted as 80,000. `east` has a surplus of 72,000. `/districts` has `d2` `met`, with nothing doubtful and 0 loads where it needs 8, while `d1`, which did have enough, is `unknown`. Trucked liters are never doubtful, but README.md's list of unseen overcounts (rule 5) leaves this out.
4. **A drip counts as supply.** An hourly meter that creeps by 1 liter an hour gives `/districts` 24.0 hours of supply, both on a day with one hour of real flow and on a day with none. Should a rise have a least size?
5. **A misspelled query is ignored,** though a misspelled field in a body gets 400. `/districts?truck_litres=1000` orders 2 loads for 10,000 liters, and the reply doesn't say that it took them to be of 8,000.
6. **Coordinators who ask at once can get no morning order, on the largest network.** If districts have been short for a year, one `/districts` takes 9 s with no deliveries. Of 8 at once, on 4 cores, 2 got 504 after 30 s. With the most deliveries, 2 at once both got 504.
