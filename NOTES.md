# Notes

README.md explains the terms that these rules use, and lists the known limits.

## Rules that always hold

### Who may see and do what
- **A visitor** can only join, sign in or reset a password.
- **A resident** registers one home, ticks and withdraws its dates, edits its contact details, and says when it's ready. They see the buildings' names, their own home, and counts of the neighbors in their own building, but never who is home when.
- **The crew** sees the work lists of days that aren't finished, with each home's misses. They mark homes as connected, and finish a day. That's their only way to change someone else's home, though a miss can put it on hold.
- **Only a coordinator** lists buildings and sets their limits, sets the schedule, approves, adds and holds homes, corrects a wait, acts for another household, confirms, moves and cancels days, sees or corrects a finished day, and invites residents.
- **An admin** is a coordinator who can also make someone crew, a coordinator or an admin.

### Booking
- Nobody is booked for a day that has fewer homes than its building's minimum, unless one of them is overdue.
- No day is booked beyond its building's maximum.
- Nobody is booked ahead of a neighbor who has waited longer and can be home that day.
- Nobody is booked for a date that they haven't ticked, or have since withdrawn on that home.
- Nobody is newly booked against an unsettled withdrawal, and no approval discards another registration's.
- A home is booked for one day at a time, and only while it's approved and waiting, or as its day is moved.
- Nobody is newly booked for today or a date that has passed, or stays booked for a day that's canceled or finished.
- A booking ends only by a withdrawal of its date, a cancellation or a move of its day, or a report on that day.
- A crew is never sent to two buildings on one date.
- A day that's finished, or has a connected home, is never canceled, moved or added to.
- A coordinator books exactly the homes that they were shown, and adding homes to a day never makes a new day.
- No change puts an apartment in line twice.

### Moves
- A move happens whole or not at all. It takes all of the day's homes, and no others.
- A move books its homes for the new date, so each rule of booking holds there.
- A move isn't a miss, and changes no home's wait or history.
- Once a household's emails have arrived, they don't leave it expecting the crew on the old date. That doesn't cover mail that the program's first release queued.

### Reports and holds
- A home is only marked as connected on a day that it was booked for, once that day has come.
- A home that the crew didn't connect has a reason in its history, unless it was missed before reasons were kept.
- A held home is never booked, and never makes a day possible.
- A held home's wait stands still. When the hold ends, it has exactly the wait that it had when it was held.
- No hold ends, and no held home is removed, unless a coordinator was shown the hold and agreed.
- While a home is held, its neighbors see just what they would if it had been removed. They never see a reason or a remark.

## Other rules that people will notice

### Waits and dates
- Changing a building's limits or the schedule leaves confirmed days as they are. But a date with a confirmed day can't become a day off, or be left with too few crews.
- A wait counts from the day that the home was registered, unless a coordinator corrects that. One that begins after today, as it can once the time zone has moved west, shows as 0 days and keeps its place.
- Whether a home is overdue is judged on the day that the coordinator confirms or moves, and not on the day of the visit.
- A home that withdraws, or whose day is canceled, moved or finished without it, keeps its other ticks. It keeps its place in line too, unless a miss puts it on hold.
- An approved home sees its neighbors' counts, even while it's held. A home that isn't approved isn't counted and sees no counts. Nor does it see "Crew busy", so it can tick such a date too.

### Confirming and moving a day
- A confirmation is refused if it wouldn't make just the day that the coordinator was shown, even if the page has refreshed by itself. A day that was shown as new is refused while its building has one on that date, but not because one has come and gone. One that was shown as confirmed can't be added to if it has since been moved, canceled or added to, or has lost a home, even if it's now as it was. The coordinator is told that the day has changed, and can then confirm what's there.
- A confirmed day that withdrawals take below its minimum isn't canceled by itself, since the other households may have taken time off. It's marked as short for the coordinator and the crew, and the coordinator fills it, cancels it or lets it stand.
- A free place isn't filled by itself, or by a move. The coordinator is offered the next homes in line, and confirms them.
- A day can be canceled or moved until the crew reports on it, even once its date has passed.
- A move that's refused for a missing tick, or for a neighbor who is ahead in line, names those apartments.

### Homes and buildings
- Apartments are compared by their letters and numbers alone, in order. Capitals, a number's leading zeros and an opening word "Apt", "Apartment", "Flat" or "Unit" don't count. A space or a mark between two numbers separates them, so "1-12" is "1 12", but not "112" or "11-2".
- Two buildings are the same if their names differ only in capitals, and in spaces that don't divide two numbers. So are two apartments, such as "Flat", that the rule above leaves nothing of.
- Only a coordinator removes a connected home. Disabling an account leaves its home in line.
- A building can't be removed while it has homes, or a confirmed or finished day.
- A printed work list has all of each home's details, its misses and its box. Text that's too long for its column is broken anywhere.

### Handovers
- A handover keeps the listed home's dates and any booking, and takes the registration's contact details. The wait is the longer of the two, unless the listed home has ever been held.
- The latest tick or withdrawal of each date stands, whichever of the two homes it was made on. If that withdraws a booked date that hasn't passed, the booking ends.
- Both notes for the crew are kept, the listed one first, joined by " / ". If one is blank, or they differ only in the spaces around them, just one is. If the result would pass 300 characters, the approval is refused until one is shortened.
- The coordinator is first shown the listed home's note, hold and misses, and told that the resident will be able to read them.
- A registration that matches several homes can't be approved until a coordinator renames or removes the extra ones. Its withdrawals are unsettled for each of them that has no account.

### Unsettled withdrawals
- A confirmation or a move that one stops names its apartment. A withdrawal of the old date doesn't stop a move. The ranking and the counts ignore unsettled withdrawals.
- An approval that one stops names the dates, and the contact of the first registration that's in the way. That refusal comes before any about the notes' length. If two registrations each have one, even of the same date, neither can be approved until the other is declined or its dates are ticked again.
- If the listed home is already booked for that date, coordinators are warned on the work list and beside the registration. Residents and the crew aren't, so the warning isn't printed.
- A coordinator who declines or removes a registration is first told which withdrawals that discards, and is refused if another has come since.

### Misses
- Each miss may have a remark of up to 200 characters, and the crew is told that the resident can read it.
- "Out of time" puts the home back in line. "Not ready" puts it on hold. "Nobody home" puts it on hold the second time since it was last released. Misses from before reasons were kept don't count.
- A home's misses are listed by date, with their reasons and remarks, on its page and on the work lists that it's on.
- Marking a waiting or held home as connected on a finished day takes back its miss, and ends any hold, whatever caused it. That isn't a release, so any other "Nobody home" still counts.
- Such a mark asks first, and shows the miss and any hold. It's refused if either has changed since, as a hold does when its resident presses "We're ready", or if a hold has begun. A tap on a list that has since been finished changes nothing.
- Undoing a mark is only a miss if the day is finished, and then needs a reason. If someone else has just undone it with another reason or remark, that's refused.

### Holds
- Holding a home or turning down its request needs a remark of up to 200 characters, which the resident can read.
- A held home isn't overdue, and can't have its wait corrected. It keeps its apartment, and can tick and withdraw dates.
- Only its own resident can press "We're ready", and pressing it again keeps the request's place. The plan lists the requests, oldest first. Turning one down replaces the hold's remark, and a new request then goes to the end.
- A release needs no request. The home rejoins the line with its ticks, and takes nobody's booking.

### Email and phoning
- A resident is emailed when their home is approved, removed, booked, withdrawn from a booking, canceled, missed, held, released or turned down. That includes a booking or a hold that's handed over, and a mark that's undone and leaves the home unbooked.
- The email about a miss gives its reason and remark. One about a miss or a hold ends by saying whether the home is on hold at the time that it's sent.
- An email about a date, or about a hold, replaces one on the same subject that hasn't gone yet, unless the program's first release queued that.
- A household that moves gets one email, which names both dates. If its booking changes again before that's sent, the email names the date that it's booked for by then, or else says only that the old date is off.
- When a withdrawal ends a booking, whoever confirmed the day or last moved it is emailed. If they're no longer a coordinator, all who are get the email.
- A home with no active account gets no email. So the coordinator is reminded to phone it on a work list that the crew hasn't reported on, and as they cancel or move its day or decide on its hold. The apartments are in door order.
- The plan lists every held home with no active account as one to phone, for the building that's chosen there. Each has its building, apartment, name and phone, and the hold's date, reason and remark. The oldest hold comes first, with ties by building and then by door.
