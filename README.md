# Gas Days

Gas Days is a web app that plans visits to connect apartments to piped gas. A crew loses much of a day setting up at each building, so a trip is only worth making when enough neighbors can be home. The app collects each household's possible dates, ranks the days that would serve the most homes, and gives the crew a list for the day that's chosen. It's written in Stet.

## Terms
Each account has one of four roles.
- A **resident** says when someone can be home. They see how many more neighbors each date needs, but not who those are.
- The **crew** does the work, and records how it went.
- A **coordinator** lists the buildings and plans the days.
- An **admin** is a coordinator who also gives out roles, on the People screen. Admins can demote or disable each other.

These words describe the planning.
- A **home** is one apartment's request for gas. A resident's new home is a **registration**, and doesn't count until a coordinator **approves** it. A coordinator can also add a **listed home** for a household that has no account.
- An approved home is **waiting** in its building's **line**, where the longest wait comes first.
- Each building has a **minimum** and a **maximum** number of homes for one visit, and a maximum wait. A home that has waited more days than that is **overdue**.
- A household **ticks** a date when someone can be home, and **withdraws** it if that changes.
- The **schedule** says when the crews work. At first there's one crew, which works Monday to Friday, and dates are in UTC. A date can be chosen from 2 days ahead, which is the **notice**, to 4 weeks ahead, which is the **horizon**.
- A **day** is one crew's visit to one building on one date. When a coordinator **confirms** it, its homes are **booked**, and go on its **work list**. The day can later be **canceled**, or **moved** to another date.
- The crew **reports** on a day by **marking** each home as connected, and then **finishing** the day. A booked home that wasn't connected gets a **miss** in its history, with a reason and perhaps a remark.
- A **hold** takes a home out of the line until a coordinator **releases** it. Some misses cause one, and a coordinator can also begin one. The resident can **request** a release by pressing "We're ready".
- A **handover** happens when a listed home's household registers the same apartment and is approved. The two homes become one.
- Until then, a withdrawal on the registration is **unsettled** if the listed home has ticked that date, the date hasn't passed, and neither home has ticked it since.

## From an empty server to a work list
You need Stet's toolchain, and Node 22.15 or later. Run this in the project's folder, and wait for it to print `ready 8080`.

    ADMIN_EMAIL=admin@example.com ADMIN_PASSWORD=change-this-password stet run

That adds the first admin, whose password has to have at least 8 characters. The server saves in the folder data/, and prints its emails in the terminal until it's given a mail server to send them through, which is called a relay.

1. Open http://127.0.0.1:8080, and sign in with that email address and password.
2. Choose **Buildings**, and press **Add a building**. Enter the name `Elm Court`, set **Fewest homes worth a trip** to `2`, and press **Add building**.
3. Choose **Homes**, and press **Add a home**. Choose Elm Court, enter apartment `1`, `Ann` as who to ask for, and the phone number `555-0101`. Press **Add home**.
4. The home's page opens. Tick the first date that says "Needs you +1".
5. Now be Ann's neighbor. Open the same address in a private window, and press **Create an account**. Enter `bo@example.com`, the name `Bo` and the password `another-password`, and press **Join**. Enter the code that the terminal prints below "Your code to join", and press **Join** again.
6. Choose Elm Court, enter apartment `2`, `Bo` and `555-0102`, and press **Register my home**. Tick the same date as before.
7. Go back to the admin's window, choose **Homes**, and press **Approve**.
8. Choose **Plan**, which now offers "2 homes at Elm Court". Press **Review**, and then **Confirm**.

You're now looking at "Work list for Elm Court", with apartments 1 and 2. The crew can print it, or open it on a phone under **Days**. For real use, first set your time zone under **Schedule**.

## What's proved
`stet prove` shows that these statements hold for every input. NOTES.md has the program's other rules.

No call to the server can break the rules in this first list, and each change is also checked against them before it's saved.
- Nobody is booked for a date that they haven't ticked. A withdrawn date stays withdrawn until it passes or is ticked again, even through a handover.
- A listed home isn't newly booked for the date of an unsettled withdrawal. Nor is it handed to one registration while another has an unsettled withdrawal for it.
- Whenever a home is newly booked, its day has the building's minimum or an overdue home, and isn't over its maximum. No neighbor who ticked that date is left waiting if they've waited longer, or as long and were added first.
- Only a coordinator books a home, only while it's waiting or as its day is moved, and only for a date after today. Nobody stays booked for a day that's canceled, moved or finished, and a booked home isn't removed.
- A booking ends only when a withdrawal of its date is saved or handed over, its day is canceled or moved, or the crew's work is reported once that day has come.
- A move takes all of a day's homes and no others, to a date on which their building has no day, and the old day goes. Their waits, ticks and histories don't change. Each counts as newly booked, so the rules above hold on the new date. Nothing else takes a home straight from one day to another.
- A new day needs a free crew, and no day off or cut in the crews takes that away until its date has passed.
- Only the crew or a coordinator marks a home as connected, for a day whose list it was on, once that day has come. Undoing the mark may restore that booking, which doesn't count as a new one.
- A day that's finished, or has a connected home, isn't canceled or moved, and a connected home isn't removed until its day is finished. A mark that has been undone doesn't count.
- A home that's left unconnected when its day is finished, or whose mark is undone afterward, gets a miss for that date. The miss's reason decides whether it's held, and the reason "Not ready" has a remark. Nothing else adds a miss, and one only leaves a home's history when the home is marked as connected for that date.
- A hold begins on the date that it's entered, and only by such a miss or by a coordinator's holding a waiting home. A held home isn't booked. Only a coordinator ends a hold, changes its remark or removes its home.
- A held home's wait stands still, and when the hold ends it's exactly what it was when the hold began.
- A resident can't change a neighbor's home, approve their own, move it in line or change its apartment once it's approved. Only a coordinator changes the buildings or the schedule.

The statements in this second list are each proved of particular calls.
- **Withdrawing.** A resident whose home isn't connected can withdraw any date up to the day itself, and that removes both the tick and the booking. Each tick or withdrawal of a date in the next 13 weeks is saved as the latest.
- **Open dates.** A date is open just if it's a working day between the notice and the horizon, has a crew, and hasn't been reported on. A day is possible if its date is open, it can take a waiting home that has ticked it, and its homes reach the minimum or include an overdue one.
- **The ranking.** Each ranked day is possible, which a held home never helps it to be, and has the right number of homes and longest wait. The days are in order of homes, then wait, then date. A possible day is only left out if the list is full of days that serve at least as many.
- **Confirming.** Its check passes just for the days that are possible. A confirmation fills its day as far as it can, and books exactly the homes that the coordinator was shown as "Will be booked". If they were shown a confirmed day, that day is still there with just the homes shown as "Already booked", and no day is added. If they were shown none, there was none.
- **Moving.** A move is of exactly the homes that the coordinator was shown, changes no other day, and records who made it. Its checks of the date and the homes pass just if all of these are true.
  - The crew hasn't reported on the day, and the new date is open and has no day for that building.
  - Every home has ticked the new date, and no waiting neighbor who has ticked it is ahead of any of them.
  - The day has the minimum or an overdue home, and isn't over the maximum.
- **A home's page.** It has every date from today to the horizon, and any later tick. Its place in line is right, and so are each date's count of neighbors and the number that it still needs. A date counts the waiting neighbors who have ticked it, and those who are booked for it (src/counts.stet).
- **Held neighbors.** Removing a held home would change none of those counts or places for its neighbors, and would open or close no date.
- **Ending a hold.** A hold only ends by a release, the removal of its home, or a mark on a finished day, and only if it's just as the coordinator was shown it. The proof names each call that it covers, which today is all that change a home (src/hold_endings.stet).
- **Handovers.** The merged home keeps the listed one's hold and history. If the listed home has ever been held, it keeps that one's wait too.
- **Contact details.** A home's contact, apartment, phone and note can be read through only one function, apart from the check of the rules. It answers only for the resident, a coordinator, or the crew while that home is on an unfinished work list.
- **Privacy.** A resident's replies and refusals never depend on a neighbor's reason or remark, or on anything else that isn't listed here (src/privacy.stet).
  - They may depend on the time, the resident's own name and home, the buildings, the schedule and the crew's days off.
  - Once the home is approved, they may depend on which dates are closed to its building and why. They may also depend on how many neighbors are in line, ahead of it and connected, and how many can be home on each date.
  - While the home is waiting, they may depend on whether the homes that are booked for a date reach the minimum, and the maximum.

### Where the proofs stop
- They take today's date in the neighborhood as given. "Added first" means having the lower id, and they take the store's word that later ids are higher.
- They know what a coordinator was shown from what the screen sends.
- A withdrawal of a date over 13 weeks away isn't saved, so the rules about withdrawals leave those out. No schedule opens such a date.
- The privacy proof names each call that it covers, which today is all that a resident can make about homes and days. It doesn't cover joining, signing in, passwords, mail, timing or what a call saves. It's about accounts with the resident's role, since the crew sees work lists.
- Four rules aren't proved, but are checked on every call. No home is chosen twice for one day, a moved day has as many homes as it had, no change puts an apartment in line twice, and every home has a building and contact details.

## What's only tested
Most tests are scenes, which run the real server and pages on a simulated network, disk and clock. Some scenes have calls that race, replies that are lost or a server that crashes. One follows the example above.

These tests use generated input.
- Steps in two buildings, with crews, two registrations for one home, moves, reports, holds and releases, are compared with a plain model of the rules. After each step, that covers the ranking, the dates that nearly have enough homes, the confirmed days, the work lists and their warnings, and every listed home's page.
- Bookings, moves, withdrawals, reports, holds and mail outages are compared with what a resident's email would lead them to expect.
- Holds, releases, handovers and disabled accounts are compared with the plan's "Held homes to phone", which lists those that get no email.
- Spellings are tried for being the same apartment or building, and pairs of notes for what a handover keeps of them.

These things are tested, and aren't proved.
- Today's date is worked out rightly, and each screen sends what it showed. An addition to a day is refused if that day has changed and changed back, and a mark on a finished day is refused if its miss has changed.
- A confirmation, a move, an approval, a release or a mark goes ahead once it passes its checks, unless an unsettled withdrawal stops it.
- A confirmation or a tick is refused on every closed date, and a tick is accepted on an open one. A registration can tick the dates that NOTES.md says.
- No day is ranked twice, and a full ranking keeps the better of two days with as many homes.
- The record of when nobody was home is kept through releases and corrections. It's also recorded that a home has been held, and which homes were on a finished day's list.
- A miss is saved with the reason and the remark that were entered, and the crew sees a history only on an unfinished work list.
- A held home is shown the right wait, and its neighbors' whole pages are as if it had been removed. Requests for a release are in order.
- The whole server keeps neighbors private. Scenes are played twice with the neighbors swapped, and the resident's replies are compared. That test can't make up a call that resets a password.
- A work list fits the width of upright A4 and Letter, with every text at its limit. Those tests need Chromium, and don't split the list into sheets.
- Only the right roles can make each call. The totals, the reviews, the warnings, the reminders to phone, the email and the screens are right, and other decisions from a screen that's out of date are refused.

## Known limits

### Accounts and handovers
- A coordinator who resends a crew member's invitation makes them a resident.
- A handover to the wrong household can't be undone.
- Anyone can register a listed home's apartment, and so hold up its day, its move or its household's approval until a coordinator declines them.
- An unsettled withdrawal doesn't end the listed home's booking until the approval. It emails no coordinator, and can end in a miss for "Nobody home".
- Once a home has an account, withdrawals on other registrations for its apartment don't count, and nobody is warned of them. So a partner who registers separately can't withdraw its dates, and has to use that account or ask the coordinator.
- A withdrawal is lost if its home is removed, and those made before the program saved withdrawals can't overrule a tick in a handover.

### Finished days
- A missed household that removes its home changes that finished day's totals.
- A miss can't be corrected while its home is booked again.

### Email
- No email says that a miss was taken back, and after an outage the email about the miss can still be sent.
- "Booked" mail that the program's first release queued can arrive after "canceled".
- The server hands the relay one of an account's emails at a time, but can't control their order after that.
- It gives up on an email after three days of outage, or at once if the relay rejects it, and nobody is then reminded to phone.

### Apartments' names
One simple rule in NOTES.md decides whether two apartments are the same, and it can be wrong both ways.
- It doesn't know that "4B" is also "B4", "No. 4B", "Four B" or "4B rear". A household that has homes under two such names counts twice toward the minimum, and a withdrawal under one doesn't reach the other, so it's up to the coordinator to notice.
- It takes "-1" for "1", "01" for "1", and "Flat 2" for "Unit 2". If a building has both doors, give one a word of its own, as in "Basement 1". Going from one such spelling to another doesn't count as changing an apartment.
- Homes that were saved before this rule, and now match, still count as two until a coordinator removes one.

### What a resident can work out
The counts are exact, however small the building, so someone who watches them and knows their neighbors can learn more than they show.
- If a date's count is none of the neighbors or all of them, it says the same of each. With one neighbor, that's always so.
- A booked home leaves the counts of its other dates, since it can no longer help them. That looks like a withdrawal, but a resident who knows who was booked learns which other dates they had ticked. When a day is moved, its homes leave the old date's count and join the new one's, which can give away both dates.
- The longest-waiting go first, so a resident who knows the line may be able to tell who is on a day. One who is booked for a day below the minimum, and isn't overdue, knows that an overdue neighbor is on it.
- Approved residents of other buildings see when every crew is busy. Someone who compares pages with one of them can find a day that their own page doesn't show.
- A held neighbor leaves the counts as a removed one does, and comes back when it's released. A resident who knows who that was learns which dates they had ticked, and may guess that a visit failed.
- Once a neighbor is connected, the resident's place in line shows whether that neighbor was ahead of them.

Hiding who is overdue has a cost too. The number that a date needs ignores overdue neighbors, and a day below the minimum is shown only to those who are booked for it. So a day may go ahead with fewer homes than a resident was told that it needs. Neighbors aren't invited to fill it, though one who ticks its date is offered to the coordinator.

### The screens
- The list of held homes to phone isn't paged.
- At a width of about 900 pixels, the top bar cuts off "Sign out".
- Stet's pages are experimental, and `stet doc KNOWN.pages` lists their known bugs.

## Working on the code
`stet test` runs the tests. Adding `--watch` to `stet run` serves each edit as you make it, at http://127.0.0.1:8081. AGENTS.md says what a change has to do.

The server is in src/, and the screens are in site/src/. These files in src/ are good places to start.
- model.stet has the data, state.stet has the rules that every change is checked against, and access.stet says who may see what.
- queue.stet chooses a day's homes, and moves.stet says when a day can be moved.
- approvals.stet approves a registration, and handover.stet merges it with a listed home.
- reports.stet takes the crew's reports, and holding.stet says what a miss or a release does.
- notices.stet words the email, delivery.stet sends it, and phoning.stet finds the homes that don't get it.

The page uses Stet's look, data tables, dialogs, toasts, menus, combobox and icons. The calendar is a grid of checkboxes and not a data table, since it has nothing to sort or filter. Requests for a release, the held homes to phone and a home's misses are plain lists, since each has one fixed order. It has no tabs, since each screen has an address, and no tooltips, since most residents will be on a phone.

## Putting it online
For a hosting service, run `stet release --verify --target x86_64-linux-gnu` and then `stet deploy docker`, which adds a Dockerfile and out/backup. Ship everything in out/, and give it these settings. `stet doc DEPLOY BACKUPS` has the rest.
- HOST=0.0.0.0 serves other machines, and PORT is 8080 by default. HOSTS lists the names that people call it by, separated by commas, such as notes.example.com or a router's nas.lan or nas.fritz.box. The server refuses any other, apart from an address or a local name such as localhost.
- STET_BEHIND_PROXY=https says that a proxy in front of it handles TLS. With no proxy, as on a local network, set it to `none`. Passwords and cookies then travel unencrypted.
- DATA is the folder that it saves in, which has to be on a disk that lasts. After the first start, set DATA_THERE=1, so that it won't start empty if that disk is missing. Back it up with `out/backup --from FOLDER --to NEW_FOLDER`, and never with cp.
- ADMIN_EMAIL and ADMIN_PASSWORD are as in the example. Use an address that's yours, since its mail can reset the password. If no admin can sign in, a new address adds another.
- SMTP is the mail relay's HOST:PORT, and SMTP_LOGIN is user:password@HOST if it needs a login. MAIL_FROM is the sender's address, and SITE_URL is where a mail's links lead.
