# Notes

## Open questions
1. **What happens to a confirmed day that withdrawals take below its minimum?** It isn't canceled by itself, since the other households may have taken time off. It's marked as short for the coordinator and the crew, and the coordinator fills it, cancels it or lets it stand. Nobody more is booked for it unless that brings it back within the rule.
2. **When has a home "passed the maximum wait"?** When it has already waited more days than that, on the day that the coordinator confirms. Passing it by the day of the visit isn't enough.
3. **Counts can say a lot in a very small building.** A resident who knows that only one neighbor is waiting can tell whose ticks they are. The brief asks for counts, so they're shown exactly, but only to homes that a coordinator has approved.

## Rules that always hold

### Who may see and do what
- **A visitor** can only join or sign in.
- **A resident** registers one home, ticks and withdraws its dates, and edits its contact details. They see the buildings' names, their own home, and counts of the neighbors in their own building.
- **The crew** sees the work lists of days that aren't finished, marks homes as connected, and finishes a day.
- **A coordinator** also lists buildings and sets their limits, sets the crew's calendar, approves, adds and removes homes, ticks dates for a household that asks, confirms and cancels days, and invites residents.
- **An admin** is a coordinator who also gives out roles.

### Booking
- Nobody is booked for a day that has fewer homes than its building's minimum, unless one of them has passed the maximum wait.
- No day is booked beyond the most that it can hold.
- Nobody is booked ahead of a neighbor who has waited longer and can be home that day.
- Nobody is booked for a date that they haven't ticked, or have since withdrawn.
- A home is booked for one day at a time, and only while it's approved and waiting.
- Nobody is booked for a day that's canceled or finished, or for today or a date that has passed.
- A crew is never sent to two buildings on one date.
- Only a coordinator books homes, and they book exactly the homes that they were shown.

### Homes
- Residents see counts of their neighbors, but never who is home when.
- Only its resident or a coordinator changes a home's dates or details.
- Only a coordinator approves a home or changes its place in line.
- No apartment is in line twice.
- A home is only marked as connected on a day that it was booked for, once that day has come.
