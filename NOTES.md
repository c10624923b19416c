# Notes

## Open questions
1. **Is a withdrawal unsettled if its registration matches several saved homes?** That registration can't be approved yet, so it's unclear which home it would untick. It counts as unsettled for each of them that has no account, since otherwise the household could be booked for a date that it has withdrawn.

## Rules that always hold

### Who may see and do what
- **A visitor** can only join or sign in.
- **A resident** registers one home, ticks and withdraws its dates, and edits its contact details. They see the buildings' names, their own home, and counts of the neighbors in their own building.
- **The crew** sees the work lists of days that aren't finished, marks homes as connected, and finishes a day.
- **A coordinator** also lists buildings and sets their limits, sets the crew's calendar, approves, adds and removes homes, ticks dates for a household that asks, confirms and cancels days, and invites residents.
- **An admin** is a coordinator who also gives out roles.

### Booking
- Nobody is booked for a day that has fewer homes than its building's minimum, unless one of them has passed the maximum wait.
- No day is booked beyond the most that it can hold.
- Nobody is booked ahead of a neighbor who has waited longer and can be home that day.
- Nobody is booked for a date that they haven't ticked, or have since withdrawn on that home.
- Nobody is newly booked for a date that they've withdrawn, even while that withdrawal is unsettled. It's unsettled when it was made on a home that isn't approved, its date hasn't passed, and approving that home would untick the date on a listed one.
- A home is booked for one day at a time, and only while it's approved and waiting.
- Nobody is booked for a day that's canceled or finished, or for today or a date that has passed.
- A booking ends only by a withdrawal of its date, a cancellation of its day, or a report on that day.
- A crew is never sent to two buildings on one date.
- A day that's finished, or has a connected home, stays on record.
- Only a coordinator books homes, and they book exactly the homes that they were shown.

### Homes
- Residents see counts of their neighbors, but never who is home when.
- Only its resident or a coordinator changes a home's dates or details.
- Only a coordinator approves a home or changes its place in line.
- No change puts an apartment in line twice.
- A home is only marked as connected on a day that it was booked for, once that day has come.

## Other rules that people will notice
- Each building has its own minimum, maximum and maximum wait. Changing them, or the schedule, leaves confirmed days as they are.
- A home's wait counts from the day that it was registered, unless a coordinator corrects that. A tie goes to the home that was added first. A wait that begins after today, as it can once the time zone has moved west, shows as 0 days, and keeps its place in line and in the ranking.
- A home has passed the maximum wait when it has already waited more days than that, on the day that the coordinator confirms. Passing it by the day of the visit isn't enough.
- Days that serve as many homes are ranked by their longest wait, and then by date.
- A date can be ticked or booked if it's a working day, is between the notice and the planning horizon, and has a crew. At first that's Monday to Friday, from 2 days to 4 weeks away, with one crew, in UTC.
- A date can be withdrawn up to and including the day itself.
- A home that withdraws, or whose day is canceled or finished without it, keeps its place in line and its other ticks.
- A confirmed day that withdrawals take below its minimum isn't canceled by itself, since the other households may have taken time off. It's marked as short for the coordinator and the crew, and the coordinator fills it, cancels it or lets it stand. Nobody more is booked for it unless that brings it back within the rule.
- A free place isn't filled by itself. The coordinator is offered the next homes in line, and confirms them.
- An approved home sees exact counts, however small its building is. A neighbor who is booked doesn't count on their other dates.
- A resident isn't told of a day that's confirmed below the minimum, unless they're booked for it, and "Needs 2 more" ignores whether a neighbor is overdue. Approved residents of other buildings see "Crew busy" on that date.
- A home that isn't approved can tick dates, but isn't counted and sees no counts. Nor does it see that the crew is busy, so it can tick such a date too. Only a coordinator changes an approved home's apartment.
- Apartments are compared by their letters and numbers alone, in order. Capitals, a number's leading zeros and an opening word "Apt", "Apartment", "Flat" or "Unit" don't count. A space or a mark between two numbers separates them, so "1-12" is "1 12", but not "112" or "11-2".
- Two buildings are the same if their names differ only in capitals, and in spaces that don't divide two numbers. So are two apartments, such as "Flat", that the rule above leaves nothing of.
- Saved homes that match each other, since an earlier release told them apart, stay in line and work as any others do. A registration that matches several can't be approved until a coordinator renames or removes the extra ones.
- A coordinator can list a household that has no account. If it joins later, approving it hands that home over, with its place, its dates and any booking, and with the new contact details.
- A handover keeps both notes for the crew, the listed one first, joined by " / ". If one is blank, or they differ only in the spaces around them, it keeps just one. The coordinator is shown the listed note beforehand, and told that the resident will be able to read it. If the result would pass 300 characters, the approval is refused until one is shortened.
- In a handover, the latest tick or withdrawal of each date stands, whichever of the two homes it was made on. If that withdraws a booked date that hasn't passed, the booking ends.
- While a withdrawal is unsettled, a confirmation that would newly book the listed home for that date is refused, and names its apartment. The ranking and the counts don't change.
- If that home is already booked, the booking stands until the approval. Coordinators are warned on the work list and beside the registration. Residents and the crew see none of this, so the warning isn't printed.
- Declining a registration, or removing it from its own page, discards its unsettled withdrawals. The coordinator is told their dates beforehand, and is refused if another has come since.
- A booked home can't be removed, and only a coordinator removes a connected one, once its day is finished. Disabling an account leaves its home in line. It then gets no email, so the work list reminds the coordinator to phone it, as for a home with no account.
- A building can't be removed while it has homes, or a confirmed or finished day.
- A date with a confirmed day can't become a day off, or be left with too few crews.
- A day can't be canceled or added to once the crew has reported on it, even if a new time zone makes its date come again. After it's finished, only a coordinator can see or correct it.
- A resident is emailed when their home is approved, removed, booked, withdrawn from a booking, canceled or missed. That includes a booking that's handed over, and a miss that a correction finds. After a mail outage, they get just the latest news of each date.
- Whoever confirmed a day is emailed when a home withdraws from it, or if they're no longer a coordinator, all who are.
