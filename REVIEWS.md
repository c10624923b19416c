# Reviews

## 2027-01-08, after "Move a confirmed day to another date"
I read the server and the planning screens, and tried these in scenes, in Chromium, and on the built server with a test mail relay:
- A move by a visitor or a resident, the same move twice, 16 moves at once, dates in the years 1 and 9999, a day that passed 13 days ago, and a resident's withdrawal from a screen that's behind.
- Mail about a move with a relay that's slow, down or refuses it, and with a kill while it's queued.
- A day of 99 homes, from its review to its move, and 4,000 homes with 18 ticks each. No call that I timed took over 0.3 s.
- Odd text in a remark, the move screen on a phone, invitations, and the gaps under "For the owner to decide".

### Bugs
**1. Adding a home to a day that has just been moved sends the crew on the old date after all.**
- **Input.** Start as the ticket's cases do, with homes 1 and 2 booked for March 8. Home 3 has waited 11 days, has an account, and has ticked only March 8. One coordinator follows "1 home can join this day", and sees 1 and 2 as "Already booked" and 3 as "Will be booked". Another moves the day to March 10. The first presses Confirm.
- **Right answer.** The confirmation is refused since the day has changed, as it is if the other coordinator cancels the day instead. They agreed to add a home to a trip, and not to make another trip on a date that was just given up, perhaps for a broken van.
- **What it did.** It confirmed a new day with no warning. Elm Court has March 8 with home 3, and March 10 with 1 and 2. The resident of 3 is emailed "Your gas connection is booked for Monday, March 8", and the coordinator who moved the day isn't told. It's the same if the page has refreshed first. It needs no overdue home either: with a maximum of 4, two homes that have waited 1 day get a new March 8.

**2. A coordinator who sends a crew member's invitation again takes away their role.** This one is minor.
- **Input.** An admin invites cy@example.com as crew. Before Cy accepts, a coordinator invites that address under People, which is how a new link is sent. Their form offers only "resident".
- **Right answer.** Cy stays crew, or it's refused, as it is for an invited admin. NOTES.md and that screen both say that admins give out the roles.
- **What it did.** Cy became a resident with no warning. After accepting, Cy is refused the work lists, and only an admin can put that right.

### For the owner to decide
README.md names each of these gaps. I saw each happen, and each could hurt someone.
1. **A move's email can be lost with nobody told to phone.** It was never sent after a four-day outage, though it was after a two-day one. It's also given up after one try if the relay answers "550 5.2.2 Mailbox full", which README.md didn't say. Either way the household's last email still books the old date, and the work list doesn't name it among those to phone. Should such mail be tried for longer, or shown to the coordinator?
2. **Removing your own registration discards its withdrawals, and no coordinator is told.** Apartment 2's resident withdrew March 10, removed the registration, registered again and was approved. The day then moved to March 10 with apartment 2 on it.
3. **A stranger can hold up a move.** Anyone can join, register a listed apartment that has no account, and withdraw its dates. The move is refused until a coordinator declines them, and nothing stops them from registering again.
4. **One household can count as two.** "4B" and "No. 4B" were approved as two homes, and met a minimum of 2 by themselves.
5. **The counts can give away a day for one overdue home.** A neighbor's page showed 1 on each of March 8, 10 and 15, then on March 8 alone once it was confirmed, and then on March 10 alone once it was moved. Someone who knows who has waited longest can tell when that household will be home.
