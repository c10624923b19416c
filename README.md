# Gas Days

A planner for connecting apartments to piped gas, written in Stet. Residents tick the dates when someone can be home, and see how many more neighbors each date needs. The coordinator gets the possible days ranked by homes served, and confirms one. The crew gets a work list, on paper or on a phone, and marks each home as it's connected. NOTES.md has the rules.

    ADMIN_EMAIL=you@example.com ADMIN_PASSWORD=… stet run --watch    # serves http://127.0.0.1:8081
    stet test     # runs the tests, which need Node 22.15 or later, as --watch does
    stet prove    # proves the claims

Sign in as that admin, set the time zone, and list a building. Residents join by themselves with a mailed code, which `stet run` prints. Admins give out roles under People, and can demote or disable each other.

## What's proved
No call to the server can break these rules, and each change is also checked against them before it's saved.
- Nobody is booked for a date that they haven't ticked, and a withdrawal that's accepted removes both the tick and the booking.
- Whenever a home is booked, its day has the building's minimum or an overdue home, and isn't over its maximum. No neighbor who has waited longer and ticked that date is left waiting.
- Only a coordinator books a home, only while it's waiting, and only for a date after today. A new day needs a free crew.
- Only the crew or a coordinator marks a home as connected, for a day whose list it was on, once that day has come.
- A resident can't change a neighbor's home, approve their own or move it in line. Only a coordinator changes the buildings or the schedule.

Those proofs lean on one fact that's checked on every call instead: no home is chosen twice for one day. Working out today's date in the neighborhood is only tested.

Two more things are proved of single functions.
- The choice of a day's homes fills the day as far as it can, whenever there are enough neighbors or a waiting one is overdue.
- A household's name, apartment, phone and note can be read through only one function, apart from the check of the rules. It answers only for the resident, a coordinator, or the crew while that home is on an unfinished work list.

## What's only tested
- A resident can't tell which neighbor ticked a date or is booked. Scenes are played twice with the neighbors swapped, and the resident's replies are compared.
- No apartment is in line twice, and nobody stays booked for a day that's canceled or finished. These are also checked on every change.
- The ranking, the counts, which dates are open, refusing a decision from a screen that's out of date, the email and all the screens. There are scenes for races, lost replies and crashes, and generated bookings are compared with a plain model.

## The code
Start at src/model.stet for the data, src/state.stet for the rules, src/access.stet for who may see what, and src/queue.stet for how a day's homes are chosen. The screens are in site/src/.

The page uses Stet's look, data tables, dialogs, toasts, menus, combobox and icons. The calendar is a grid of checkboxes and not a data table, since it has nothing to sort or filter. It has no tabs, since each screen has an address, and no tooltips, since most residents will be on a phone.

## Putting it online
Stet's pages are experimental, and `stet doc KNOWN.pages` lists their known bugs.

For a hosting service, run `stet release --verify --target x86_64-linux-gnu` and then `stet deploy docker`, which adds a Dockerfile and out/backup. Ship everything in out/, and give it these settings. `stet doc DEPLOY BACKUPS` has the rest.
- HOST=0.0.0.0 serves other machines, and PORT is 8080 by default. HOSTS lists the names that people call it by, separated by commas, such as notes.example.com or a router's nas.lan or nas.fritz.box. The server refuses any other, apart from an address or a local name such as localhost.
- STET_BEHIND_PROXY=https says that a proxy in front of it handles TLS. With no proxy, as on a local network, set it to `none`. Passwords and cookies then travel unencrypted.
- DATA is the folder that it saves in, which has to be on a disk that lasts. After the first start, set DATA_THERE=1, so that it won't start empty if that disk is missing. Back it up with `out/backup --from FOLDER --to NEW_FOLDER`, and never with cp.
- ADMIN_EMAIL and ADMIN_PASSWORD add an admin. Use an address that's yours, since its mail can reset the password. If no admin can sign in, a new address adds another.
- SMTP is the mail relay's HOST:PORT, and SMTP_LOGIN is user:password@HOST if it needs a login. MAIL_FROM is the sender's address, and SITE_URL is where a mail's links lead.
