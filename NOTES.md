# Notes

## Open questions
None.

## Rules that must always hold
1. In every zone, inflow equals outflow plus storage change plus unexplained difference, in whole liters. Zones that are merged share one such balance, and so do the days of a period's row.
2. Water trucked between zones is never counted as new supply.
3. A loss is never pinned on an area smaller than the working meters can distinguish, and always names each meter that's unchecked. README.md says which wrong meters pass for working ones.
4. A missing meter or tank reading is never taken for zero: it can't make a zone look leaky or a district look short, in a day or in a period. README.md says how a value that's interpolated across midnight still can.
5. A district that got too little is never shown as having had enough, and liters that an area's surplus puts in doubt never help it to meet its target. README.md says which overcounts the readings can't show.
6. A reading or a delivery that was accepted isn't lost, and one that's sent twice counts once.
7. Nobody reads or changes more than their key allows.
8. No day's flow or storage is interpolated from a reading taken on a day for which that sensor is reported faulty.
9. A day on which an area had a surplus, or too little water to show a loss, never ends a run of losses, and `/losses` never shows its zones as checked. README.md says how a merge can hide such a day.
10. In a period's report, each zone's day is in exactly one row, and a good day never reduces a district's shortfall.
11. If nothing leaks, one wrong meter between zones never makes a period's row a `loss`.
12. The loads shown for a district always carry its `needed_liters`, with less than one load to spare. The size of the truck changes nothing else.
13. A sound coarse dial whose unit is at most 1,000 liters is never `too_fast` while its flow is within its limit.

## Other rules
### The owner has decided these
- A district isn't a zone. What passes its meter, or is trucked to it, has reached its people.
- A persistent loss is more than both the loss rule's `percent` of an area's water and its `liters`, on the rule's `days`, with no sound day between them. A day is sound if the area was `balanced` and not dry.
- An `unknown` day neither ends a run of losses or of days below target, nor adds to it. In a run of losses, a `surplus` day or a dry one counts the same way, whether the zone stood alone or was merged. Otherwise a broken meter, or a day with no supply, would clear an alarm.
- A district's meter isn't failed for posting the same total all day, since doubting it would hide a district that was cut off.
- A loss is shown even if a neighboring area is `unknown`, or is balanced with even more water to spare, since a real leak gives the same readings as a wrong meter between them.
- A district's need is that of the reported day alone. Its loads are rounded up before the camp's are summed, since a truck empties at one district, and one district's spare water doesn't help another.
- An `unknown` district has no `needed_liters` or `needed_loads`, not even an upper figure.
- A day begins at midnight in UTC+3, which Jordan has kept all year since 2022.

### Sensors
- A value at midnight is interpolated between the readings on each side, and rounded down. Both days use the same value.
- On a fault's own days, the sensor is `reported_faulty` even if it's also wrong in another way. So it is on any other day whose value at either midnight is interpolated from a reading taken on one of them, unless it has failed by its own readings.
- A reading at midnight is taken on the day that it starts. If that day is reported faulty, the reading still gives that midnight's value, but no other midnight is interpolated from it.
- Faults are listed as they were entered, without the days next to them that they reach. Withdrawing one restores all those days.
- A total that falls, as at a reset or a rollover, or rises too fast from one reading to the next, fails the meter on each day that uses either of the two, however far apart they are. If both happen, the earlier is its failure.
- Any meter whose `max_pause_minutes` is above 0 is a coarse dial, and is allowed 1,000 liters over its limit at each rise. It's also `too_fast` on a day whose liters are more than 1,000 over what its limit allows in 24 hours, but on that day alone, and only if it's neither `silent` nor `ran_backward`.
- A pipe with no meter is described as a meter that never posts.

### Areas
- An area's water is its inflow plus any fall in its storage. A difference within either of the loss rule's two limits is `balanced`. A `balanced` area is dry if its water is no more than that day's rule's `liters`.
- An `unknown` area's unexplained liters include whatever its failed sensors missed.
- A meter between zones is `possibly_stuck` if it counted nothing and the area beyond it has a surplus, or is unknown while the area before it has no surplus. But one into a surplus is believed, as a closed valve, if the area before it is `balanced`, is missing less than half of that surplus, and has no meter into it from another area that counted nothing. A source isn't an area.
- A meter between zones is `contradicted` if one side has a loss, and the other has a surplus or cancels the loss. A `balanced` area cancels a loss if it has at least half of it to spare (as negative `unexplained_liters`), and their two differences together are within the tolerance of the area with the loss.
- Areas are compared again after each merge.

### Losses
- A day's loss stops counting once each of its zones has had a sound day since. If that day's area had zones from outside the persistent loss, it has to have nothing missing at all.
- The smallest area that has enough days gets a day's loss, or of two that are the same size, the one that last lost water as one area.
- Several zones share a persistent loss if they lost water as one area on some day of its run. If a zone's last 3 losses (the rule's days) all still count, and no area got any of them, the zones of those days share one too.
- A meter is unchecked if, on the loss's `last_day`, it was working and joined one of the loss's zones to a zone outside it, in either direction. The area at its inside end was a `loss`, and the one at its outside end was `unknown` or had at least as much to spare as that was missing. If it leads into the loss, it also has to have counted something. Such meters are in the network's order, and may be idle too.
- Runs of days follow ids, so a zone or district whose borders change should get a new id.

### Districts
- What passed a failed meter isn't counted. Hours and shares that can't be told are left out, and so is `districts_unknown` if it's 0.
- Each area with a `surplus` adds to a district's doubtful liters the smaller of that surplus and what the working meters from it into the district counted. Liters, liters per person, share and hours stay as counted.
- Hours of supply are the time for which any meter into the district was rising, or in a pause that counts. Trucks add none. They're left out if a total rose, in any part of that day, between readings more than 75 minutes apart.
- A pause is a standstill from the reading that ends one rise to the reading that begins the next. It counts wholly if it's no longer than the `max_pause_minutes` of the day that's reported, and otherwise not at all. A standstill next to a fall isn't a pause, and nor is one whose next rise hasn't been posted yet.
- A pause that crosses midnight is judged by its whole length. Each day gets its own part, unless the meter is reported faulty on the other day. One that only begins or ends at midnight doesn't cross it.
- A district's share is of that day's new water, so shares can add up to over 100% while tanks are drawn down.
- `days_unknown` counts the `unknown` days of a shortfall. A shortfall is counted back for 366 days at most, and then has `may_be_longer`.

### Periods
- `from` and `to` are required, and there has to be a network on `from`. Each day goes by its own network. A period whose `to` hasn't ended is refused for its `to`, even if it's also reversed or too long.
- The camp's totals sum every day, so they're partial if any is among the `days_incomplete`.
- A district is counted for the days on which its id was one. Most `days_below` comes first, then most `days_unknown`, then by id.
- A district's `liters_per_person` covers only its `days_measured`, which were complete and had no doubtful liters. It's rounded down, and left out if there are none. A `below` day adds its `needed_liters` to the shortfall even if it isn't among them.
- A row has just the days on which its zones were one area. Most unexplained liters comes first, then by `zones`.
- A row's `allowed_liters` are `percent` of its judged days' water, and at least the loss rule's `liters` for each of them. The rule is that of `to`. The water is worked out for each day and then summed, so a tank that falls on one day and refills on the next still adds its fall.
- A row's `idle_meters` led out of it and counted nothing on one of its `loss` days.
- A meter between a row and another zone is suspect if taking off what the area beyond it had to spare would leave no more than the allowance. That's summed over the judged days, apart from those when the meter led in and counted nothing. On a day when the area beyond was `unknown`, it's taken to be the row's own unexplained liters. Only a `doubtful` row has suspects.
- A period's meters are followed by id, even if a new network moves or reverses one.

### Requests and limits
- Reports cover only days that have ended. A late reading, a fault, a voided delivery or a backdated network changes the reports of past days.
- A route that takes a query answers 400 to a name that it doesn't take, even with an empty value, and the first such name is the `field`. If a required name is missing, that's the `field` instead. A route that takes no query ignores one.
- A batch of readings is saved whole or not at all. A time before 2000, or over 10 minutes ahead, is refused.
- Tickets are unique across the camp. A void ticket stays used, so a corrected delivery needs a new one. A delivery shows who posted it.
- A place can't be removed, or change its kind, for a day on which a delivery that isn't void used it.
- A key lasts until it's revoked, even if the engineer who issued it leaves.
- Ids have 1 to 64 lower-case letters, digits, - or _. Places share one set of ids, and meters and tanks another.
- A network has at most 200 places of each kind, 1,000 meters and 500 tanks. A batch has at most 5,000 readings, a sensor 3,000 a day, and the camp 5,000 deliveries a day, of up to 100,000 liters each.
- The days that one batch touches may hold at most 100,000 readings of its sensor, counting the batch's own.
- A delivery counts toward the daily limit on the day that it's loaded and on the day that it's delivered, until it's voided.
