# Night Chains

A planner for cycling holidays along one route, written in Stet. The organizer lists the inns, and innkeepers enter their beds for each date. An agent gives a party's size, start date, nights and daily limit. The app finds the chain of inns with the shortest longest day, charts it, and books every night at once. If no chain fits, it says why, and what would. Innkeepers see who is arriving.

    ADMIN_EMAIL=you@example.com ADMIN_PASSWORD=a-long-password stet run --watch

Open http://127.0.0.1:8081 and sign in as that organizer. Describe your route or load the sample, invite agents and innkeepers on the People page, and give each inn its keeper on the Route page. `stet run` prints the mail that it would send. Anyone can also join by themselves, and then waits for a role. An organizer can demote or disable any other.

NOTES.md has the rules, and the questions that the brief left open. Start reading the code at src/chains.stet (the search), src/rules.stet (what every change has to keep) and src/access.stet (who sees what). The page is in site/src/.

## How sure it is
**Proved,** by `stet prove`:
- Given the inns' distances and free beds, the search returns a chain that moves forward each day and has enough beds each night. No such chain has a shorter longest day, and it finds one whenever there is one. Reading those beds from the store, turning the answer into a tour, and choosing the most even of equally good chains are only tested.
- A tour that passes the check on saved tours has no day over its party's limit.
- No mutation lets anyone but an organizer change the route or its inns, anyone but an inn's keeper or an organizer set its beds, or anyone but a tour's agent or an organizer change it. Only agents and organizers book, each in their own name. No mutation changes a booked tour's inns, dates or size, removes it, or undoes its cancellation.
- One function alone reads a party's name, phone and note. It gives them only to an organizer, the tour's agent, or the keeper of an inn on that tour. That each screen passes on no more than it should is only tested.

**Checked on every change,** which isn't saved if it fails:
- No inn has more guests than beds, and no day is over a party's limit. A tour is one row with a stop for every night, so it's saved whole or not at all.
- A new tour has the best chain. This check uses the same search, and the same count of free beds, as the planner.
- A past night's beds stay as they were, no tour is booked or canceled after its start date, and an unfinished tour's inns and finish don't move.

**Only tested,** by `stet test --scripts`, which needs Node 22.15, Python 3.9 and Chromium:
- The server agrees with a model that tries every chain, through random offers, bookings and cancellations.
- Agents race for the last beds, replies are lost, and the server crashes in the middle of a booking.
- Nothing that an innkeeper is sent changes when a party books other inns.
- The suggestions when there's no chain, and everything on the page.

## Stet's parts
Every table is extra/data_table, and the dialogs, toasts, tabs, menus, tooltips and combobox are Stet's widgets. The chart and the month's calendar are our own, since Stet has no part for either here. We left data_table's `grid` for entering beds, since innkeepers work from a month's calendar, often on a phone. We left extra/zoomable for the chart, which is readable as it is, and scrolls sideways when it's long.

## Putting it online
Stet's pages are experimental.

For a hosting service, run `stet release --verify --target x86_64-linux-gnu` and then `stet deploy docker`, which adds a Dockerfile and out/backup. Ship everything in out/, and give it these settings. `stet doc DEPLOY BACKUPS` has the rest.
- HOST=0.0.0.0 serves other machines, and PORT is 8080 by default. HOSTS lists the names that people call it by, separated by commas, such as notes.example.com or a router's nas.lan or nas.fritz.box. The server refuses any other, apart from an address or a local name such as localhost.
- STET_BEHIND_PROXY=https says that a proxy in front of it handles TLS. With no proxy, as on a local network, set it to `none`. Passwords and cookies then travel unencrypted.
- DATA is the folder that it saves in, which has to be on a disk that lasts. After the first start, set DATA_THERE=1, so that it won't start empty if that disk is missing. Back it up with `out/backup --from FOLDER --to NEW_FOLDER`, and never with cp.
- ADMIN_EMAIL and ADMIN_PASSWORD add an organizer. Use an address that's yours, since its mail can reset the password. If no organizer can sign in, a new address adds another.
- SMTP is the mail relay's HOST:PORT, and SMTP_LOGIN is user:password@HOST if it needs a login. MAIL_FROM is the sender's address, and SITE_URL is where a mail's links lead.
