# Notes

## Open questions
None.

## Rules that must always hold
1. In every zone, inflow equals outflow plus storage change plus unexplained difference, in whole liters. Zones that are merged share one such balance, and so do the days of a period's row.
2. Water trucked between zones is never counted as new supply.
3. A loss is never pinned on an area smaller than the working meters can distinguish, and always names each meter that's unchecked. README.md says which wrong meters pass for working ones.
4. A missing meter or tank reading is never taken for zero: it can't make a zone look leaky or a district look short, in a day or in a period. README.md says how a value that's interpolated across midnight still can.
5. A district that got too little is never shown as having had enough, and liters that an area's surplus puts in doubt never count toward its target. README.md says which overcounts the readings can't show.
6. A reading or a delivery that was accepted isn't lost, and one that's sent twice counts once.
7. Nobody reads or changes more than their key allows.
8. No day's flow or storage is interpolated from a reading taken on a day for which that sensor is reported faulty.
9. A day on which an area had a surplus, or too little water to show a loss, never ends a run of losses, and `/losses` never shows its zones as checked. README.md says how a merge can hide such a day.
10. In a period's report, each zone's day is in exactly one row, and a good day never reduces a district's shortfall.
11. If nothing leaks, one wrong meter between zones never makes a period's row a `loss`.
12. The loads shown for a district always carry its `needed_liters`, with less than one load to spare. The size of the truck changes nothing else.
13. A sound coarse dial whose unit is at most 1,000 liters is never `too_fast` while its flow is within its limit.

## Other rules
The owner has decided these:
- A district isn't a zone. What passes its meter, or is trucked to it, has reached its people. So a leak beyond a district's meter isn't seen.
- A persistent loss is more than 10% of an area's water and more than 500 liters, on 3 days with no sound day between them.
- A day that's `unknown` neither ends a district's run of days below target nor adds to it. Otherwise a broken meter would clear an alarm.
- A district's meter is believed when it posts the same total all day, since doubting it would hide a district that was cut off. If it's really stuck, the district seems dry and its zone leaky until an engineer reports the fault.
- A district's need is that of the reported day alone, and nothing is carried over. Its loads are rounded up before the camp's are summed, since a truck empties at one district, and one district's spare water doesn't help another.
- A day begins at midnight in UTC+3, which Jordan has kept all year since 2022.

The rest:
- Reports cover only days that have ended. A late reading, a fault, a voided delivery or a backdated network changes the reports of past days.
- A value at midnight is interpolated between the readings on each side, and rounded down. Both days use the same value.
- A reading at midnight is taken on the day that it starts. If that day is reported faulty, the reading still gives that midnight's value, but no other midnight is interpolated from it.
- On a fault's own days, the sensor is `reported_faulty` even if it's also silent or wrong in another way.
- Faults are listed as they were entered, without the days next to them that they reach. Withdrawing one restores all those days.
- A total that falls, as at a reset or a rollover, or rises too fast, fails the meter on each day that uses either of the two readings, however far apart they are. If both happen, the earlier is its failure.
- A coarse dial that counts too much over a whole day is `too_fast` on that day alone, and only if it's neither `silent` nor `ran_backward`.
- A meter between zones is `possibly_stuck` if it counted nothing and the area beyond it has a surplus, or is unknown while the area before it has no surplus. The exception is a closed valve, which an idle meter from a source never rules out.
- A meter between zones is `contradicted` if one side has a loss, and the other has a surplus or cancels the loss. A `balanced` area cancels a loss if it has at least half of it to spare, and their two differences together are within the tolerance of the area with the loss.
- A pipe with no meter is described as a meter that never posts.
- A day's loss stops counting once each of its zones has had a sound day since, on which its area was balanced and not dry. If that area had zones from outside the persistent loss, it has to have nothing missing at all.
- No liter is in two persistent losses. The smallest area that has enough days gets it, or of two that are the same size, the one that last lost water as one area.
- Several zones share a persistent loss if they lost water as one area on some day of its run. If a zone's last 3 losses (the rule's days) all still count, and no area got any of them, the zones of those days share one too.
- Runs of days follow ids, so a zone or district whose borders change should get a new id.
- Only posted deliveries count. A load that nobody posts looks like a loss where it was filled, and a shortage where it went.
- Trucks add no hours of supply. The hours are left out if a total rose, in any part of that day, between readings more than 75 minutes apart.
- A pause goes by the `max_pause_minutes` in effect on the day that's reported. One that only begins or ends at midnight doesn't cross it.
- A standstill next to a fall isn't a pause, and nor is one whose next rise hasn't been posted yet.
- A district's share is of that day's new water, so shares can add up to over 100% while tanks are drawn down.
- A shortfall is counted back for 366 days at most, and then has `may_be_longer`.
- A `below` district's `needed_liters` are what all its liters, doubtful ones included, leave of its target. So if some are doubtful, it may really have needed more.
- A `below` day adds to a period's `shortfall_liters` even if it isn't among the `days_measured`, since it's short whatever flowed.
- A period's water is worked out for each judged day and then summed, so a tank that falls on one day and refills on the next still adds its fall.
- A period's meters are followed by id, even if a new network moves or reverses one.
- A period whose `to` hasn't ended is refused for its `to`, even if it's also reversed or too long.
- A batch of readings is saved whole or not at all. A time before 2000, or over 10 minutes ahead, is refused.
- Tickets are unique across the camp. A void ticket stays used, so a corrected delivery needs a new one.
- A place can't be removed, or change its kind, for a day on which a delivery that isn't void used it.
- A key lasts until it's revoked, even if the engineer who issued it leaves.
- Ids have 1 to 64 lower-case letters, digits, - or _. Places share one set of ids, and meters and tanks another.
- A network has at most 200 places of each kind, 1,000 meters and 500 tanks. A batch has at most 5,000 readings, a sensor 3,000 a day, and the camp 5,000 deliveries a day, of up to 100,000 liters each.
- The days that one batch touches may hold at most 100,000 readings of its sensor, counting the batch's own.
- A delivery counts toward the daily limit on the day that it's loaded and on the day that it's delivered, until it's voided.
