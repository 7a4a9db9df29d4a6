# Notes

## Open questions
SPEC.md is a brief. These were decided without the owner, who may want them otherwise.

- **Is a district a zone?** No. A zone is a stretch of pipes and tanks with meters around it. A district is where people live, and what passes its meter, or is trucked to it, has reached them. So a leak beyond a district's meter isn't seen.
- **What is the target?** Each district has its own. It's 35 liters per person per day unless the engineers give another.
- **What is a persistent loss?** More than 10% of an area's water and more than 500 liters, on 3 days with no sound day between them. Engineers can set all three numbers.
- **Does a day that couldn't be measured end a run of bad days?** No, and it doesn't add to the run either. Otherwise a broken meter would clear an alarm.
- **When does a day begin?** At midnight in UTC+3, which Jordan has kept all year since 2022.
- **Who may do what?** Engineers may do everything, and issue the keys. Coordinators read, drivers post deliveries, and a sensor posts its own readings.

## Rules that must always hold
1. In every zone, inflow equals outflow plus storage change plus unexplained difference, in whole liters. Zones that are merged share one such balance.
2. Water trucked between zones is never counted as new supply.
3. A loss is never pinned on an area smaller than the working meters can distinguish.
4. A missing reading is never taken for zero: it can't make a zone look leaky or a district look short.
5. A district that got too little is never shown as having had enough.
6. A reading or a delivery that was accepted isn't lost, and one that's sent twice counts once.
7. Nobody reads or changes more than their key allows.
