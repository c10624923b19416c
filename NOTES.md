# Notes

## Open questions
1. **If two registrations for one listed home have both withdrawn the same date, may either be approved?** The date would stay withdrawn either way, but the ticket refuses any other approval while one registration has an unsettled withdrawal. So both are refused until the coordinator declines one.

## Rules that always hold

### Who may see and do what
- **A visitor** can only join or sign in.
- **A resident** registers one home, ticks and withdraws its dates, edits its contact details, and says when it's ready. They see the buildings' names, their own home, and counts of the neighbors in their own building.
- **The crew** sees the work lists of days that aren't finished, with each home's misses. They mark homes as connected, and finish a day.
- **A coordinator** also lists buildings and sets their limits, sets the crew's calendar, approves, adds, holds, releases and removes homes, ticks dates for a household that asks, confirms, moves and cancels days, and invites residents.
- **An admin** is a coordinator who also gives out roles.

### Booking
- Nobody is booked for a day that has fewer homes than its building's minimum, unless one of them has passed the maximum wait.
- No day is booked beyond the most that it can hold.
- Nobody is booked ahead of a neighbor who has waited longer and can be home that day.
- Nobody is booked for a date that they haven't ticked, or have since withdrawn on that home.
- Nobody is newly booked for a date that they've withdrawn, even while that withdrawal is unsettled. It's unsettled when it was made on a home that isn't approved, its date hasn't passed, and approving that home would untick the date on a listed one.
- No approval discards another registration's unsettled withdrawal.
- A home is booked for one day at a time, and only while it's approved and waiting, or as its day is moved.
- Nobody is booked for a day that's canceled or finished, or for today or a date that has passed.
- A booking ends only by a withdrawal of its date, a cancellation or a move of its day, or a report on that day.
- A crew is never sent to two buildings on one date.
- A day that's finished, or has a connected home, stays on record.
- Only a coordinator books homes, and they book exactly the homes that they were shown.
- Adding homes to a day never makes a new day.

### Moves
- A move happens whole or not at all. It takes all of the day's homes, and no others.
- A move books its homes for the new date, so each rule of booking holds there.
- A move isn't a miss, and changes no home's wait or history.
- Once its emails have arrived, no household is left expecting the crew on the old date.

### Homes
- Residents see counts of their neighbors, but never who is home when.
- Only its resident or a coordinator changes a home's dates or details.
- Only a coordinator approves a home or changes its place in line, except that the crew's report of a miss can put it on hold.
- No change puts an apartment in line twice.
- A home is only marked as connected on a day that it was booked for, once that day has come.

### Misses and holds
- A home that the crew didn't connect has a reason in its history, unless it was missed before reasons were kept.
- A home on hold is never booked, and never makes a day possible.
- A held home's wait stands still. When the hold ends, it has exactly the wait that it had when it was held.
- Only a coordinator ends a hold, or removes a home that's on hold.
- No hold ends unless a coordinator was shown it and agreed.
- While a home is held, its neighbors see just what they would if it had been removed. They never see a reason or a remark.

## Other rules that people will notice
- Each building has its own minimum, maximum and maximum wait. Changing them, or the schedule, leaves confirmed days as they are.
- A home's wait counts from the day that it was registered, unless a coordinator corrects that. A tie goes to the home that was added first. A wait that begins after today, as it can once the time zone has moved west, shows as 0 days, and keeps its place in line and in the ranking.
- A home has passed the maximum wait when it has already waited more days than that, on the day that the coordinator confirms. Passing it by the day of the visit isn't enough.
- Days that serve as many homes are ranked by their longest wait, and then by date.
- A date can be ticked or booked if it's a working day, is between the notice and the planning horizon, and has a crew. At first that's Monday to Friday, from 2 days to 4 weeks away, with one crew, in UTC.
- A date can be withdrawn up to and including the day itself.
- A home that withdraws, or whose day is canceled or finished without it, keeps its other ticks. It keeps its place in line too, unless the miss puts it on hold.
- A confirmed day that withdrawals take below its minimum isn't canceled by itself, since the other households may have taken time off. It's marked as short for the coordinator and the crew, and the coordinator fills it, cancels it or lets it stand. Nobody more is booked for it unless that brings it back within the rule.
- A free place isn't filled by itself. The coordinator is offered the next homes in line, and confirms them.
- A confirmation is refused if the day has been confirmed, moved or canceled since its review was opened, or its booked homes have changed. That's so even if the page has refreshed by itself, or the day has gone and come back. The coordinator is told that the day has changed, and can then confirm what's there.
- An approved home sees exact counts, however small its building is. A neighbor who is booked doesn't count on their other dates.
- A resident isn't told of a day that's confirmed below the minimum, unless they're booked for it, and "Needs 2 more" ignores whether a neighbor is overdue. Approved residents of other buildings see "Crew busy" on that date.
- A home that isn't approved can tick dates, but isn't counted and sees no counts. Nor does it see that the crew is busy, so it can tick such a date too. Only a coordinator changes an approved home's apartment.
- Apartments are compared by their letters and numbers alone, in order. Capitals, a number's leading zeros and an opening word "Apt", "Apartment", "Flat" or "Unit" don't count. A space or a mark between two numbers separates them, so "1-12" is "1 12", but not "112" or "11-2".
- Two buildings are the same if their names differ only in capitals, and in spaces that don't divide two numbers. So are two apartments, such as "Flat", that the rule above leaves nothing of.
- Saved homes that match each other, since an earlier release told them apart, stay in line and work as any others do. A registration that matches several can't be approved until a coordinator renames or removes the extra ones.
- A coordinator can list a household that has no account. If it joins later, approving it hands that home over, with its place, its dates and any booking, and with the new contact details.
- A handover keeps both notes for the crew, the listed one first, joined by " / ". If one is blank, or they differ only in the spaces around them, it keeps just one. The coordinator is shown the listed note beforehand, and told that the resident will be able to read it. If the result would pass 300 characters, the approval is refused until one is shortened.
- In a handover, the latest tick or withdrawal of each date stands, whichever of the two homes it was made on. If that withdraws a booked date that hasn't passed, the booking ends.
- While a withdrawal is unsettled, a confirmation that would newly book the listed home for that date is refused, and names its apartment. The ranking and the counts don't change.
- A withdrawal on a registration that matches several saved homes is unsettled for each of them that has no account.
- While one registration has an unsettled withdrawal for a listed home, approving any other for that home is refused. The refusal names the dates, and the contact of the first registration that's in the way. If two each have one, neither can be approved until the other is declined or its dates are ticked again.
- If a home with an unsettled withdrawal is already booked, the booking stands until the approval. Coordinators are warned on the work list and beside the registration. Residents and the crew see none of this, so the warning isn't printed.
- Declining a registration, or removing it from its own page, discards its unsettled withdrawals. The coordinator is told their dates beforehand, and is refused if another has come since.
- A booked home can't be removed, and only a coordinator removes a connected one, once its day is finished. Disabling an account leaves its home in line. It then gets no email, so the work list reminds the coordinator to phone it, as for a home with no account. The apartments to phone are in door order.
- A printed work list has all of each home's details, its misses and its box, on upright A4 or Letter. Text that's too long for its column is broken anywhere.
- A building can't be removed while it has homes, or a confirmed or finished day.
- A date with a confirmed day can't become a day off, or be left with too few crews.
- A day can't be canceled, moved or added to once the crew has reported on it, even if a new time zone makes its date come again. After it's finished, only a coordinator can see or correct it.
- A resident is emailed when their home is approved, removed, booked, withdrawn from a booking, canceled or missed. That includes a booking that's handed over, and a miss that a correction finds. After a mail outage, they get just the latest news of each date, and of a hold.
- Whoever confirmed a day, or last moved it, is emailed when a home withdraws from it, or if they're no longer a coordinator, all who are.

### Moving a day
- Any day that could be canceled can be moved, even once its date has come or passed. The new date has to be one that can be booked, and on which the building has no day.
- The coordinator sees the new work list first, and is reminded to phone the homes with no active account. The move is refused if the homes on the list have changed since.
- A move is refused if a home on the day hasn't ticked the new date, or a neighbor who has is ahead of one in line, even if a place is free. The refusal names those apartments.
- A day that's short, has no homes left or is over a lowered maximum may stand on its own date, but can't be moved.
- A move is judged by the building's limits and the waits on the day that it's made. An unsettled withdrawal of the new date stops it, and one of the old date doesn't.
- The old date is freed, its work list goes, and the homes keep their ticks. Free places are offered afterward.
- A household that moves gets one email, which names both dates. If its booking changes again before that's sent, the email names the date that it's booked for by then, or else says only that the old date is off.

### Reasons
- Finishing a day needs a reason for each home that wasn't connected, and each may have a remark of up to 200 characters. The crew is told that the resident can read it.
- "Out of time" puts the home back in line. "Not ready" puts it on hold, and needs a remark. "Nobody home" puts it on hold the second time since it was last released. Misses from before reasons were kept don't count.
- A home's misses are listed by date, with their reasons and remarks, on its page and on the work lists that it's on. The email about a miss gives the reason and the remark.
- Marking a missed home as connected on a finished day takes that miss out of its history, and ends any hold, whatever caused it. The days on hold still don't count. That isn't a release, so any other "Nobody home" still counts.
- Such a mark asks first, and shows the miss and any hold, with their remarks. It's refused if either has changed since, as a hold does when its resident presses "We're ready", or if a hold has begun. Before a day is finished a mark takes one tap, and a tap that arrives after that is refused.
- Undoing a mark on a finished day needs a reason. The miss has the day's date, and any hold begins today. If someone else has just undone it with another reason or remark, that's refused. Undoing one before the day is finished needs none, and isn't a miss.

### Holds
- A hold that the crew causes begins on the date that they finish the day. A coordinator can hold only a waiting home. Holding one or turning it down needs a remark of up to 200 characters, which the resident can read.
- A held home has no place in line, isn't overdue, and can't have its wait corrected. It keeps its apartment, and can tick and withdraw dates. It still sees its neighbors' counts.
- Only its own resident can press "We're ready", and pressing it again keeps the request's place. The plan lists the requests, oldest first. Turning one down replaces the hold's remark, and a new request then goes to the end.
- A release needs no request. It moves the start of the wait later by the days on hold, and the home rejoins the line by that date, with its ticks. It takes nobody's booking. If the time zone has moved west so that the release comes "before" the hold, the home keeps exactly its wait, and the start moves a day earlier.
- A resident is emailed when a coordinator holds, releases or turns down their home, and when they're handed one that's on hold. If the home has no active account, the coordinator is reminded to phone as they decide.
- The plan lists every held home with no active account as one to phone, whatever caused the hold, for the building that's chosen there. Each has its building, apartment, name and phone, and the hold's date, reason and remark. The oldest hold comes first, with ties by building, as the plan's choices are ordered, and then by door. A home only leaves the list when it's no longer held, or has an active account. Only coordinators see it.
- An email about a miss or a hold ends by saying whether the home is on hold at the time that it's sent, since an outage can deliver them out of order.
- A handover keeps the hold and the history. The coordinator is shown them beforehand, and told that the resident will read them. The wait is the longer of the two homes', or the listed home's if that has ever been held.
