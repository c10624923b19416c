# Reviews

## 2027-01-08, after "Move a confirmed day to another date"
I read the server and the planning screens, and tried these in scenes, in Chromium, and on the built server with a test mail relay:
- A move by a visitor or a resident, the same move twice, 16 moves at once, dates in the years 1 and 9999, a day that passed 13 days ago, and a resident's withdrawal from a screen that's behind.
- Mail about a move with a relay that's slow, down or refuses it, and with a kill while it's queued.
- A day of 99 homes, from its review to its move, and 4,000 homes with 18 ticks each. No call that I timed took over 0.3 s.
- Odd text in a remark, the move screen on a phone, invitations, and the gaps under "For the owner to decide".

### Bugs
**1. Adding a home to a day that has just been moved sends the crew on the old date after all.**
- **Input.** Start as the ticket's cases do, with homes 1 and 2 booked for March 8. Home 3 has waited 11 days, has an account, and has ticked only March 8. One coordinator follows "1 home can join this day", and sees 1 and 2 as "Already booked" and 3 as "Will be booked". Another moves the day to March 10. The first presses Confirm.
- **Right answer.** The confirmation is refused since the day has changed, as it is if the other coordinator cancels the day instead. They agreed to add a home to a trip, and not to make another trip on a date that was just given up, perhaps for a broken van.
- **What it did.** It confirmed a new day with no warning. Elm Court has March 8 with home 3, and March 10 with 1 and 2. The resident of 3 is emailed "Your gas connection is booked for Monday, March 8", and the coordinator who moved the day isn't told. It's the same if the page has refreshed first. It needs no overdue home either: with a maximum of 4, two homes that have waited 1 day get a new March 8.

**2. A coordinator who sends a crew member's invitation again takes away their role.** This one is minor.
- **Input.** An admin invites cy@example.com as crew. Before Cy accepts, a coordinator invites that address under People, which is how a new link is sent. Their form offers only "resident".
- **Right answer.** Cy stays crew, or it's refused, as it is for an invited admin. NOTES.md and that screen both say that admins give out the roles.
- **What it did.** Cy became a resident with no warning. After accepting, Cy is refused the work lists, and only an admin can put that right.

### For the owner to decide
README.md names each of these gaps. I saw each happen, and each could hurt someone.
1. **A move's email can be lost with nobody told to phone.** It was never sent after a four-day outage, though it was after a two-day one. It's also given up after one try if the relay answers "550 5.2.2 Mailbox full", which README.md didn't say. Either way the household's last email still books the old date, and the work list doesn't name it among those to phone. Should such mail be tried for longer, or shown to the coordinator?
2. **Removing your own registration discards its withdrawals, and no coordinator is told.** Apartment 2's resident withdrew March 10, removed the registration, registered again and was approved. The day then moved to March 10 with apartment 2 on it.
3. **A stranger can hold up a move.** Anyone can join, register a listed apartment that has no account, and withdraw its dates. The move is refused until a coordinator declines them, and nothing stops them from registering again.
4. **One household can count as two.** "4B" and "No. 4B" were approved as two homes, and met a minimum of 2 by themselves.
5. **The counts can give away a day for one overdue home.** A neighbor's page showed 1 on each of March 8, 10 and 15, then on March 8 alone once it was confirmed, and then on March 10 alone once it was moved. Someone who knows who has waited longest can tell when that household will be home.

## 2027-01-08, a second review of the same code
I left moves alone, and didn't try the findings above again. I tried these in scenes, in Chromium, and on the built server with a test mail relay:
- Work lists printed on A4, with 3 homes and with 60, and on a phone. A list left open past midnight, and a crew member who is demoted while looking at one.
- Marking homes and finishing a day while offline, with a late request or a lost reply, across a reload, and while someone else withdraws, finishes or moves it.
- Holds, corrections and handovers, two coordinators editing one schedule or building, filters on odd building names, browsers in other time zones and languages, and random clicks.
- Nine deferred mailboxes among good ones, a restart with deferred mail, an upgrade from the first release, a journal cut short, two servers on one folder, and ADMIN_EMAIL set to a resident's address.

### Bugs
**1. A link in one household's note cuts its neighbors' notes and the "Connected" boxes off the printed work list.**
- **Input.** Book homes 1, 2 and 3 for one day, with these notes, and print the work list from Chromium on A4.
  - Home 1: `Side entrance is here: https://www.google.com/maps/place/Elm+Court/@51.5237629,-0.1584743,17z/data=!3m1!4b1!4m6!3m5!1s0x48761acf33628211:0x445d7677a88322e1`
  - Home 2: `Deaf, so please text first and then wait at the street door for five minutes. The meter is behind the fridge, and the landlord has to be there before you move it. Do not use the lift.`
- **Right answer.** The paper has each note in full, and a box for each home. README.md says that the crew gets its list "on paper or on a phone", and both notes are well within the 300 characters that any resident may enter.
- **What it did.** The table runs off the sheet, with no warning. The "Connected" column is missing for every home. Home 2's note reads "…and the landlord h", and then "move it. Do not use the lift." on the next line, so the crew loses "has to be there before you". With "Dog inside" as home 1's note, all of it prints. A desktop screen scrolls sideways, and a phone wraps the link.

**2. After a mail outage, a household is emailed a miss that has already been taken back.** This one is minor.
- **Input.** Home 1 has an account, and is booked for March 8. On that day the relay is down, and the crew finishes with "Not ready" and "Clear the kitchen". Ten minutes later a coordinator marks home 1 as connected. The relay is back an hour after that.
- **Right answer.** No email about the miss, or one that says that the home is connected. NOTES.md says "After a mail outage, they get just the latest news of each date".
- **What it did.** It sent "Your home wasn't connected on Monday, March 8. Reason: Not ready. Remark: Clear the kitchen. Your home isn't on hold.", and nothing after it. The home was connected by then, and had no miss in its history.

**3. "Booked" can arrive after "canceled", if the first release queued it.** This is minor, and only matters to a site that still has such mail.
- **Input.** On a build of commit 501a6a6, confirm a day while the relay answers 451. Stop it, and start today's build on its data. Let the relay take mail again, and cancel the day before the next try.
- **Right answer.** Only "canceled" is sent, by the same line of NOTES.md. That's what happens if today's build confirms the day too.
- **What it did.** Households got "Your gas connection on Tuesday, January 12 is canceled", and four minutes later "Your gas connection is booked for Tuesday, January 12". One that had withdrawn got "booked" last as well.

### For the owner to decide
I saw each of these happen, and each could hurt someone. README.md or NOTES.md names the rule behind most of them.
1. **One tap on a finished day ends a hold, and undoing the tap doesn't bring that back.** Home 1 was missed on March 8, and a coordinator then held it with "Gas leak behind the stove". That day's list didn't show the hold, and ticking the home's box asked nothing. After the undo, with the original "Nobody home", the remark was gone, and the resident was emailed that the home is in line. Should the tap warn of a hold?
2. **A handover to the wrong household can't be undone.** Home 1 had no account and was booked. Someone else registered "-1", which counts as "1". The approval says to check the household, but shows neither the listed apartment, name and phone, which are behind a link, nor the account's address. Approving gave "-1" the booking and the wait. Home 1's phone number was overwritten, and it left the reminder to phone. A stranger who registers "1" with the family's name gets the same, and reads the booked date.
3. **A booked household can withdraw and still be marked "Nobody home".** Listed home 1 was booked for March 8, and its resident registered, and ticked and withdrew that date. No coordinator was emailed, and the plan said only "1 home to approve". The warning is on the work list and under Homes. She was approved after the day, and the absence stayed in her history.
4. **A second registration for the apartment can bury that withdrawal.** Her partner registered too, and was approved first. The booking stood, both warnings went, and declining her registration didn't mention her withdrawal.
5. **Nobody is reminded to phone a home with no account that the crew puts on hold.** It gets no email and can't press "We're ready". The finished list had no reminder, and the plan only counted one more hold, so it can stay out of the line without knowing.
6. **A resident can change a finished day's record.** A missed household removed its own home, and the day went from 1 of 2 connected to 1 of 1. The miss went with it, and no coordinator was emailed.
7. **A wrong miss can't be corrected while the home is booked again.** Ticking it on the finished list says "That home is no longer on this list", though it's shown there. Nothing says that the later booking is what's in the way.
