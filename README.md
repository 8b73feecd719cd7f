# Night Chains

A planner for cycling holidays along one route, written in Stet. The organizer lists the inns, and innkeepers enter their beds for each date. An agent gives a party's size, start date, nights and daily limit. The app finds the chain of inns with the shortest longest day, charts it, and books every night at once. If no chain fits, it says why, and what would. A booked tour can be changed without letting go of its beds, and lists its changes. Innkeepers see who is arriving, where each party comes from and goes next, and who is no longer coming.

    ADMIN_EMAIL=you@example.com ADMIN_PASSWORD=a-long-password stet run --watch

Open http://127.0.0.1:8081 and sign in as that organizer. Describe your route or load the sample, invite agents and innkeepers on the People page, and give each inn its keeper on the Route page. `stet run` prints the mail that it would send. Anyone can also join by themselves, and then waits for a role. An organizer can demote or disable any other.

Agents have no quota, since the organizer chooses them and can disable them. Some 30,000 tours in one fortnight, canceled ones included, are too many for Arrivals, where a night that was given up counts as a canceled one does. A tour that's going ahead takes more room than those, since it has a From and a Next.

NOTES.md has the rules. Start reading the code at src/chains.stet (the search), src/rules.stet (what every change has to keep) and src/access.stet (who sees what). src/promises.stet defines the words that the proofs use. The page is in site/src/.

## How sure it is
**Proved,** by `stet prove`. The proofs take the word of Stet's libraries for the store, its indexes and who is signed in. They stop at what the server saves and replies, so they don't cover the page.

Of beds and chains:
- No mutation gives an inn more guests than beds on a night when it had enough. Guests are counted from every saved tour that isn't canceled. A removed inn's beds go with it.
- No mutation moves or removes an inn of an unfinished tour, or moves the finish while there is one. None puts an inn at or past the finish, or changes a past night's beds at an inn that's still listed.
- Setting a season saves its number on just its nights, and setting one night saves the number that it replies with. That this is the number that was typed, and that valid beds are accepted, are only tested.
- For a start date that's open, the planner offers a chain just when the saved inns and free beds have one within the party's limit. Any chain that it shows has enough beds each night, and no other has a shorter longest day. The same holds of a change's plan, with the tour's own beds counted as free. Which dates are open is only tested, and so is choosing, of equally good chains, the one that keeps the most nights and then the most even.
- Whichever mutation books a tour, it has a stop for every night, the best chain of the beds that were free, and no day over its party's limit. A mutation that also describes the route for the first time is held to that only if it books through `booking.save`. The sample is the only one, and it does.
- Whichever mutation changes a tour, it has a stop for every night, the best chain of the free beds and its own, and no day over its limit.
- A booking adds just one tour, with the inns, dates and distances that the agent sent back from their plan, and the party's details as they were sent. While the date is open and the party has a chain, an agent is only refused if their plan is out of date. That a plan which was just shown counts as up to date is only tested.
- A confirmed change alters just one tour, to the values, inns, dates and distances that the agent sent back from their plan, and only if it hasn't been changed since that plan. It touches no party's details, and one that's refused changes nothing. While the tour may be changed, the new date is open and there's a chain, the only refusals are that the plan is out of date and that it changes nothing. That one which changes nothing is refused, and which nights a plan shows as kept, new and given up, are only tested.
- Each stop of a plan or a tour is shown in a town that is, or was when it was booked, at that distance.
- No mutation alters a booked tour, except by canceling it or by a change that's added to its history, with the time, the user and the tour before and after. None rewrites that history, gives a tour another agent, removes it, or alters it once it's canceled. None books, changes or cancels a tour after its start date, or moves it into the past. Until then its agent or an organizer can always cancel it, or plan a change if it isn't canceled. How the history is shown is only tested, and so is working out today's date in the Netherlands.
- Whichever mutation changes a tour, each night that it gives up is saved with the size and ride that it had. No mutation alters or removes that, until the tour takes the night back.

Of who may do what, by the role that they have now:
- No mutation lets anyone but an organizer change the route or its inns, apart from taking a former keeper off an inn, which the server does to older data as it starts. Only an organizer or the innkeeper who is named on an inn sets its beds, and only an organizer or the agent who booked a tour changes it. Only agents and organizers book, each in their own name. That only an organizer gives out roles is only tested.
- No mutation names anyone but an enabled innkeeper on an inn, and none that changes an inn's keeper changes any beds or tour. Giving a role, inviting, withdrawing an invitation, disabling and enabling each take everyone who isn't an enabled innkeeper off their inns, and change no other inn, so none gives an inn back. Which inns the organizer is told of, and the mending of older data, are only tested.
- The arrivals that a keeper is sent are parties that stop at one of their inns on that very date or gave that night up, and none in the two weeks and the inns that they asked for is left out. An inn that isn't theirs is refused, and not shown as empty. A canceled tour's phone and note are blank, and for an innkeeper so are a finished one's. A night that was given up is sent as canceled, with the size and ride that were saved for it, and no phone, note or earlier size. An evening's total is that of the listed parties that haven't canceled. The date of the next guests is one on which they have a party. That it's the first such date, that no night is listed twice, an arrival's inn name and agent, and a booked night's ride and earlier size are only tested.
- A party's From and Next on Arrivals are its tour's inns of the nights before and after, as the tour is now. On its first night From is the tour's start, and on its last Next is its finish. An inn's name, town and phone are its own, as the tour's page has them. A canceled party and a night that was given up have no From or Next. That nothing more of that inn is sent is only tested.
- Just two functions can read a party's name, phone and note. One gives them to an organizer or the tour's agent. The other gives them to the keeper of the inn where the party stops that night or was going to, and only the name once that night is given up or its tour is canceled or finished. For anyone else, neither an answer nor a refusal from those two depends on them. That they give the details just as they were saved, and that the other screens give away nothing of a tour's dates, size or history, are only tested.

**Checked on every change,** which isn't saved if it fails:
- Every inn's keeper is an enabled innkeeper, whatever code changed an account.
- Every tour has a party, and only an organizer sets someone else's name.
- No inn has more guests than beds, every inn lies on the route, a new or changed tour has the best chain, and an unfinished tour's places stay put. These back up the proofs, and don't use the mutations' search, count of beds or list of unfinished tours. A new release also checks the first two on the rows that it starts with, which no proof covers.

**Only tested,** by `stet test --scripts`, which needs Node 22.15, Python 3.9 and Chromium:
- The server agrees with a model that tries every chain. In it five people offer beds, book, change, cancel, are disabled, and gain and lose roles and inns, as the days pass. It compares each plan, suggestion and refusal, and their arrivals, inns, tours, histories and beds.
- Agents race for the last beds and against an inn's removal, replies are lost, and the server crashes in the middle of a booking or a change. Changes race bookings, cancellations, closed beds and each other. A tour's nights are one row, and a booking or a change is saved whole and once, or not at all.
- Nothing that an innkeeper is sent changes when a party books only other inns, when the inn that their party goes to next gets other beds, guests or a keeper, or when a canceled or finished party's phone and note are edited. Nor can they tell a party that gave up their night from one that canceled.
- Tours that were saved before they could be changed still open, with no history, and have their From and Next.
- The suggestions when there's no chain, and everything on the page.

## Stet's parts
Every table is extra/data_table, and the dialogs, toasts, tabs, menus, tooltips and combobox are Stet's widgets. The chart and the month's calendar are our own, since Stet has no part for either here. We left data_table's `grid` for entering beds, since innkeepers work from a month's calendar, often on a phone. We left extra/zoomable for the chart, which is readable as it is, and scrolls sideways when it's long. We left extra/diff_view for a change, since it compares text, and a change's nights are three short lists.

## Putting it online
Stet's pages are experimental.

For a hosting service, run `stet release --verify --target x86_64-linux-gnu` and then `stet deploy docker`, which adds a Dockerfile and out/backup. Ship everything in out/, and give it these settings. `stet doc DEPLOY BACKUPS` has the rest.
- HOST=0.0.0.0 serves other machines, and PORT is 8080 by default. HOSTS lists the names that people call it by, separated by commas, such as notes.example.com or a router's nas.lan or nas.fritz.box. The server refuses any other, apart from an address or a local name such as localhost.
- STET_BEHIND_PROXY=https says that a proxy in front of it handles TLS. With no proxy, as on a local network, set it to `none`. Passwords and cookies then travel unencrypted.
- DATA is the folder that it saves in, which has to be on a disk that lasts. After the first start, set DATA_THERE=1, so that it won't start empty if that disk is missing. Back it up with `out/backup --from FOLDER --to NEW_FOLDER`, and never with cp.
- ADMIN_EMAIL and ADMIN_PASSWORD add an organizer. Use an address that's yours, since its mail can reset the password. If no organizer can sign in, a new address adds another.
- SMTP is the mail relay's HOST:PORT, and SMTP_LOGIN is user:password@HOST if it needs a login. MAIL_FROM is the sender's address, and SITE_URL is where a mail's links lead.
