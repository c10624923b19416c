# Gas Days

A planner for connecting apartments to piped gas, written in Stet. Residents tick the dates when someone can be home, and see how many more neighbors each date needs. The coordinator gets the possible days ranked by homes served, and confirms one, which can later be moved to another date. The crew gets a work list, on paper or on a phone, marks each home as it's connected, and says why any wasn't. A home that isn't ready is put on hold until the coordinator releases it. NOTES.md has the rules.

    ADMIN_EMAIL=you@example.com ADMIN_PASSWORD=… stet run --watch    # serves http://127.0.0.1:8081
    stet test     # runs the tests, which need Node 22.15 or later, as --watch does
    stet prove    # proves the claims

Sign in as that admin, set the time zone, and list a building. Residents join by themselves with a mailed code, which `stet run` prints. Admins give out roles under People, and can demote or disable each other.

## What's proved
No call to the server can break these rules, and each change is also checked against them before it's saved.
- Nobody is booked for a date that they haven't ticked. A withdrawn date stays withdrawn until it passes or is ticked again. That holds through a handover, which is when a household that a coordinator listed joins, and its two homes become one.
- If a household that's listed with no account registers and withdraws a date, its listed home isn't newly booked for that date, even before the approval. A later tick on either home undoes that.
- A listed home isn't handed to one registration while another has an unsettled withdrawal for it. That's a withdrawal of a date that the listed home has ticked, that hasn't passed, and that neither of those two homes has ticked since.
- Whenever a home is newly booked, its day has the building's minimum or an overdue home, and isn't over its maximum. No neighbor who ticked that date is left waiting if they've waited longer, or as long and were added first.
- Only a coordinator books a home, only while it's waiting or as its day is moved, and only for a date after today. Nobody stays booked for a day that's canceled, moved or finished, and a booked home isn't removed.
- A booking ends only when a withdrawal of its date is saved or handed over, its day is canceled or moved, or the crew's work is reported once that day has come.
- A move takes all of a day's homes and no others, to a date on which their building has no day, and the old day goes. Their waits, ticks and histories don't change. Each counts as newly booked, so the rules above hold on the new date. Nothing else takes a home straight from one day to another.
- A new day needs a free crew, and no day off or cut in the crews takes that away until its date has passed.
- Only the crew or a coordinator marks a home as connected, for a day whose list it was on, once that day has come. Undoing the mark may restore that booking, which doesn't count as a new one.
- A day that's finished, or has a connected home, isn't canceled or moved, and a connected home isn't removed until its day is finished. A mark that has been undone doesn't count.
- A home that's left unconnected when its day is finished, or whose mark is undone afterward, gets a miss for that date. The miss's reason decides whether it's held, and "Not ready" has a remark. Nothing else adds a miss, and one only leaves a home's history when the home is marked as connected for that date.
- A hold begins today, and only by such a miss or by a coordinator's holding a waiting home. A held home isn't booked. Only a coordinator ends a hold, changes its remark or removes its home.
- A held home's wait stands still, and when the hold ends it's exactly what it was when the hold began.
- A resident can't change a neighbor's home, approve their own, move it in line or change its apartment once it's approved. Only a coordinator changes the buildings or the schedule.

These are proved of particular queries and mutations.
- **Withdrawing.** A resident whose home isn't connected can withdraw any date up to the day itself, and that removes both the tick and the booking. Each tick or withdrawal of a date in the next 13 weeks is saved as the latest.
- **Open dates.** A date is open just if it's a working day between the notice and the horizon, has a crew, and hasn't been reported on.
- **The ranking.** Each ranked day is possible, which a held home never helps it to be, and has the right number of homes and longest wait. The days are in order of homes, then wait, then date. A possible day is only left out if the list is full of days that serve at least as many.
- **Confirming.** Its check passes just for the days that are possible. A confirmation fills its day as far as it can, and books exactly the homes that the coordinator was shown as "Will be booked". If they were shown a confirmed day, that day is still there with just the homes shown as "Already booked", and no day is added. If they were shown none, there was none.
- **Moving.** A move is of exactly the homes that the coordinator was shown, changes no other day, and records who made it. Its checks of the date and the homes pass just if:
  - the crew hasn't reported on the day, and the new date is open and has no day for that building
  - every home has ticked the new date, and no waiting neighbor who has ticked it is ahead of any of them
  - the day has the minimum or an overdue home, and isn't over the maximum
- **A home's page.** It has every date from today to the horizon, and any later tick. Its place in line is right, and so are each date's count of neighbors and the number that it still needs. A date counts the waiting neighbors who have ticked it, and those who are booked for it (src/counts.stet).
- **Held neighbors.** Removing a held home would change none of those counts or places for its neighbors, and would open or close no date. That their whole page would be the same is tested.
- **Ending a hold.** A hold only ends by a release, the removal of its home, or a mark on a finished day, and only if it's just as the coordinator was shown it. The proof names each mutation that it covers, which today is all that change a home (src/hold_endings.stet). That a mark is also refused if its miss has changed is only tested.
- **Handovers.** The merged home keeps the listed one's hold and history. If the listed home has ever been held, it keeps that one's wait too.
- **Households.** A name, apartment, phone and note can be read through only one function, apart from the check of the rules. It answers only for the resident, a coordinator, or the crew while that home is on an unfinished work list.
- **Privacy.** A resident's replies and refusals depend on nothing but these (src/privacy.stet), and so never on a neighbor's reason or remark:
  - the time, their own name, home and household, the buildings and the schedule
  - the crew's days off and, once they're approved, which dates are closed to their building and why
  - once they're approved, how many neighbors are in line, ahead of them and connected, and how many can be home on each date
  - while they're waiting, whether the homes that are booked for a date reach the minimum, and the maximum

### Where the proofs stop
- They take today's date in the neighborhood as given, and working it out is only tested. "Added first" means having the lower id, and they take the store's word that later ids are higher.
- They know what a coordinator was shown from what the screen sends. That it sends the right thing is only tested, and so is noticing a day that has changed and changed back.
- That a confirmation or a move goes ahead once it passes those checks is only tested, as it is of an approval, a release or a mark. An unsettled withdrawal (NOTES.md) can still hold up a confirmation or a move.
- A move is proved to land on an open date. That a confirmation or a tick is refused on every closed date is only tested. So is that a tick is accepted on an open one, and which dates a home can tick before it's approved.
- Four things are checked at run time instead: no home is chosen twice for one day, a moved day has as many homes as it had, no change puts an apartment in line twice, and every home has a building and a household.
- That no day is ranked twice is only tested. So is which of two days with as many homes makes a full list.
- "Nobody home" holds a home just if an earlier absence is on record. Keeping that record through releases and corrections is only tested. So is recording that a home has been held, and which homes were on a finished day's list.
- A withdrawal of a date over 13 weeks away isn't saved, so the rules about withdrawals leave those out. No schedule opens such a date.
- A withdrawal on a registration doesn't end the listed home's booking until the approval. The warnings meanwhile are only tested. Anyone can register a listed apartment that has no account, and so hold up its day, its move or its household's approval until a coordinator declines them.
- Once a home has an account, withdrawals on other registrations for its apartment don't count, and nobody is warned of them. So a partner who registers separately can't withdraw its dates, and has to use that account or ask the coordinator.
- A withdrawal is lost if its home is removed, and those made before withdrawals were saved can't overrule a tick in a handover.
- The privacy proof names each export that it covers, which today is all that a resident can call about homes and days. It doesn't cover joining, signing in, passwords, mail, timing or what a mutation saves. It's about accounts with the resident's role, since the crew sees work lists.

### What a resident can still work out
The counts are exact, so someone who watches them and knows their neighbors can learn more than they show.
- If a date's count is none of the neighbors or all of them, it says the same of each. With one neighbor, that's always so.
- A booked home leaves the counts of its other dates, since it can no longer help them. That looks like a withdrawal, but a resident who knows who was booked learns which other dates they had ticked. When a day is moved, its homes leave the old date's count and join the new one's, which can give away both dates.
- The longest-waiting go first, so a resident who knows the line may be able to tell who is on a day. One who is booked for a day below the minimum, and isn't overdue, knows that an overdue neighbor is on it.
- Approved residents of other buildings see when every crew is busy. Someone who compares pages with one of them can find a day that their own page doesn't show.
- A held neighbor leaves the counts as a removed one does, and comes back when it's released. A resident who knows who that was learns which dates they had ticked, and may guess that a visit failed.
- Once a neighbor is connected, the resident's place in line shows whether that neighbor was ahead of them.

Hiding who is overdue has a cost too. A day may go ahead with fewer homes than a resident was told that it needs, and neighbors aren't invited to fill it, though one who ticks its date is offered to the coordinator.

## When two apartments are the same
One simple rule compares their letters and numbers (NOTES.md), and it can be wrong both ways.
- It doesn't know that "4B" is also "B4", "No. 4B", "Four B" or "4B rear". A household that's listed under two such names counts twice toward the minimum, and a withdrawal under one doesn't reach the other, so it's up to the coordinator to notice.
- It takes "-1" for "1", "01" for "1", and "Flat 2" for "Unit 2". If a building has both doors, give one a word of its own, as in "Basement 1". Going from one such spelling to another doesn't count as changing an apartment.
- Homes that were saved before this rule, and now match, still count as two until a coordinator removes one.

## What's only tested
- Which names are the same apartment, on generated spellings, and what a handover keeps of two generated notes.
- Generated steps in two buildings, with crews, two registrations for one home, moves, reports, holds and releases, are compared with a plain model. After each step that covers the ranking and its near misses, the confirmed days and their flags, the work lists and their warnings, and every listed home's page, with its wait and its misses.
- Generated bookings, moves, withdrawals, reports, holds and mail outages are compared with what a resident's email would lead them to expect. The server hands the relay one of an account's emails at a time, but can't control their order after that. It gives up on one after three days of outage, or at once if the relay rejects it, and nobody is then reminded to phone.
- Generated holds, releases, handovers and disabled accounts are compared with the plan's list of held homes to phone, and its order.
- Privacy is also tried on the whole server. Scenes of ticks, bookings, withdrawals and reports are played twice with the neighbors swapped, and the resident's replies are compared. The test can't make up a call that resets a password.
- That a miss is saved with the reason and the remark that were entered, that the crew sees a history only on an unfinished work list, the order of requests for a release, the wait that a held home is shown, and the reminders to phone.
- That a work list fits the width of A4 and Letter, with every text at its limit. Those tests need Chromium, and don't split the list into sheets.
- Who may call each route, the totals, the review of a day or a move, refusing other decisions from a screen that's out of date, the email and all the screens. There are scenes for races, lost replies and crashes.

## The code
Start at src/model.stet for the data, src/state.stet for the rules, src/access.stet for who may see what, src/queue.stet for how a day's homes are chosen, src/moves.stet for when a day can be moved, and src/holding.stet for what a miss or a release does. The screens are in site/src/.

The page uses Stet's look, data tables, dialogs, toasts, menus, combobox and icons. The calendar is a grid of checkboxes and not a data table, since it has nothing to sort or filter. Requests for a release, the held homes to phone and a home's misses are plain lists, since each has one fixed order. It has no tabs, since each screen has an address, and no tooltips, since most residents will be on a phone.

## Putting it online
Stet's pages are experimental, and `stet doc KNOWN.pages` lists their known bugs.

For a hosting service, run `stet release --verify --target x86_64-linux-gnu` and then `stet deploy docker`, which adds a Dockerfile and out/backup. Ship everything in out/, and give it these settings. `stet doc DEPLOY BACKUPS` has the rest.
- HOST=0.0.0.0 serves other machines, and PORT is 8080 by default. HOSTS lists the names that people call it by, separated by commas, such as notes.example.com or a router's nas.lan or nas.fritz.box. The server refuses any other, apart from an address or a local name such as localhost.
- STET_BEHIND_PROXY=https says that a proxy in front of it handles TLS. With no proxy, as on a local network, set it to `none`. Passwords and cookies then travel unencrypted.
- DATA is the folder that it saves in, which has to be on a disk that lasts. After the first start, set DATA_THERE=1, so that it won't start empty if that disk is missing. Back it up with `out/backup --from FOLDER --to NEW_FOLDER`, and never with cp.
- ADMIN_EMAIL and ADMIN_PASSWORD add an admin. Use an address that's yours, since its mail can reset the password. If no admin can sign in, a new address adds another.
- SMTP is the mail relay's HOST:PORT, and SMTP_LOGIN is user:password@HOST if it needs a login. MAIL_FROM is the sender's address, and SITE_URL is where a mail's links lead.
