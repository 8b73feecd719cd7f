# Night Chains

A planner for cycling holidays along one route, written in Stet. The organizer lists the inns, and innkeepers enter their beds for each date. An agent gives a party's size, start date, nights and daily limit. The app finds the chain of inns with the shortest longest day, charts it, and books every night at once. If no chain fits, it says why, and what would. A booked tour can be changed without letting go of its beds, and lists its changes. Innkeepers see who is arriving, where each party comes from and goes next, and who is no longer coming.

    ADMIN_EMAIL=you@example.com ADMIN_PASSWORD=a-long-password stet run --watch

Open http://127.0.0.1:8081 and sign in as that organizer. Describe your route or load the sample, invite agents and innkeepers on the People page, and give each inn its keeper on the Route page. `stet run` prints the mail that it would send. Anyone can also join by themselves, and then waits for a role. An organizer can demote or disable any other.

Agents have no quota, since the organizer chooses them and can disable them. Some 30,000 tours in one fortnight, canceled ones included, are too many for Arrivals, where a night that was given up counts as a canceled one does. A tour that's going ahead takes more room than those, since it has a From and a Next.

NOTES.md has the rules. Start reading the code at src/chains.stet (the search), src/rules.stet (what every change has to keep) and src/access.stet (who sees what). src/promises.stet defines the words that the proofs use. The page is in site/src/.

## Limits to know of
- Renaming the route's start or finish doesn't reach a booked tour, which keeps the old name on its page and on Arrivals until it's changed.
- When a change sends a party on to another inn, Arrivals shows the new Next with no mark, so read it again before the luggage goes.
- Canceling takes the tour as it is at that moment, even if someone has just moved it, and doesn't ask again.
- An inn that has to close can't be ruled out for a booked party, so moving them takes other values, or canceling, closing those nights and booking anew.
- From the morning after a tour starts, nobody can cancel or change it, so its beds stay booked even if the party gives up.
- A disabled organizer's invitations still work, so withdraw any that you don't want on the People page.

## How sure it is
**Proved,** by `stet prove`. The proofs stop at what the server saves and replies, so they don't cover the page. They trust Stet's libraries for the store and for who is signed in. Working out today's date in the Netherlands, and which dates are open for booking, is only tested.

The best chain is one with enough free beds each night, and the shortest longest day. When a tour is changed, its own beds count as free.

Beds and inns:
- No inn gets more guests than beds on any night. Every tour that isn't canceled counts.
- An unfinished tour's inns can't be moved or removed, and its finish can't be moved. No inn can be put at or past the finish.
- A past night's beds can't be changed, unless the inn is removed.
- "Set many nights" saves its number on just the chosen nights. Setting one night saves the number that the server replies with. That this is the number that was typed, and that valid numbers are accepted, are only tested.

Planning and booking:
- For an open start date, the planner offers a chain just when there's one within the party's limit. Any chain that it shows is a best one. Its choice between equally good chains, and its reason when there's none, are only tested.
- Every tour is booked or changed to a best chain, with an inn for every night and no day over its limit.
- A booking adds just one tour. It has the inns, dates and distances of the plan that the agent sent back, and the party's details as they were sent.
- A confirmed change alters just one tour, to the plan that the agent sent back, and leaves the party's details alone. It's refused if the tour has been changed since that plan, and a refused change alters nothing.
- While the dates allow it and there's a chain, a booking or a change is refused only if its plan is out of date or changes nothing. That a fresh plan is accepted, and that one which changes nothing is refused, are only tested.

A booked tour:
- Its inns, dates, size and limit are only altered by a change that's added to its history, with when, by whom, and the tour before and after. That history is never rewritten. Edits to the party's name, phone and note aren't in it.
- It's never removed or given to another agent. Once it's canceled, only its party's details can be edited.
- It can't be booked, changed or canceled after its start date, or moved into the past. Until then its agent or an organizer can always cancel it, or plan a change if it isn't canceled.
- A night that a change gives up stays on record with the size and ride that it had, until the tour takes it back.
- When its days are listed, each inn has its current name, town and phone. A moved inn keeps the town that was saved with the tour, and a removed one has the saved name and town, and no phone. That the right name and town were saved is only tested.
- That a tour's page is sent those days and its history, and which nights a change shows as kept, new and given up, are only tested.

Who may do what, by the role that they have now:
- Only an organizer changes the route or its inns, apart from the server taking a former keeper off an inn. That only an organizer gives out roles is only tested.
- Only an organizer or an inn's keeper sets its beds.
- Only agents and organizers book, each in their own name. Only an organizer or a tour's agent edits, changes or cancels it.
- Only an enabled innkeeper can be named on an inn, and a change of keeper changes no beds and no tour.
- Giving a role, inviting, withdrawing an invitation, disabling and enabling each take anyone who isn't an enabled innkeeper off their inns, and give no inn back. Which inns the organizer is told of, and the mending of older data, are only tested.
- A party's name, phone and note can be read only by an organizer, its agent, and the keepers of the inns where it stops or was going to. A keeper gets just the name once their night is given up, or the tour is canceled or finished. That the details come back as they were saved is only tested, and so is keeping a tour's dates, size and history, and an inn's beds, from those who may not see them.

Arrivals, whenever it answers (that it does is only tested):
- A keeper is sent just the parties that stop at their inns on each date, or gave that night up. None is left out of the two weeks and the inns that they asked for. An inn that isn't theirs is refused, and not shown as empty.
- An evening's total adds up the listed parties that haven't canceled.
- A night that was given up is sent as canceled, with the size and ride that it had. Like a canceled party, it has no phone, note, From or Next.
- From and Next are the tour's inns of the nights before and after, as the tour is now, or else its start and its finish. They name each inn just as the tour's days do.
- The date of the next guests is one on which a party was booked at one of their inns. That it's the first such date, and that the party hasn't canceled, are only tested.
- These are only tested: that From and Next tell nothing more of an inn, that no night is listed twice, and an arrival's own inn name, its agent, and a booked night's ride and "was".

**Checked on every change,** which isn't saved if it fails:
- Every inn's keeper is an enabled innkeeper, whatever code changed an account.
- Every tour has a party, and only an organizer sets someone else's name.
- No inn has more guests than beds, every inn lies on the route, a new or changed tour has the best chain, and an unfinished tour's places stay put. These back up the proofs, with their own search, count of beds and list of unfinished tours. A new release also checks the beds and the inns' places in the data that it starts with, which no proof covers.

**Only tested,** by `stet test --scripts`, which needs Node 22.15, Python 3.9 and Chromium:
- The server agrees with a model that tries every chain. In it five people offer beds, book, change, cancel, are disabled, and gain and lose roles and inns, as the days pass. It compares each plan, suggestion and refusal, and their arrivals, inns, tours, histories and beds.
- Agents race for the last beds and against an inn's removal, replies are lost, and the server crashes in the middle of a booking or a change. Changes race bookings, cancellations, closed beds and each other. A tour's nights are one row, and a booking or a change is saved whole and once, or not at all.
- Nothing that an innkeeper is sent changes when a party books only other inns, when the inn that their party goes to next gets other beds, guests or a keeper, or when a canceled or finished party's phone and note are edited. Nor can they tell a party that gave up their night from one that canceled.
- Tours that were saved before they could be changed still open, with no history, and have their From and Next.
- Through random typing, suggestions, reloads, Back and someone else's changes, a plan that can be booked or confirmed is for the values in its form, and a change alters only what its person altered.
- "Set many nights" empties its number whenever it replaces a date, through random turns of the month, reloads, Back and midnights.
- In Chromium, an inn's name, town and phone are whole on every screen, at seven widths from 320 to 1,920 pixels. The printout of a tour of 1 to 21 nights has every day, at the width of A4. How it's split into sheets isn't tested.
- The suggestions when there's no chain, and everything else on the page.

## Stet's parts
Every table is extra/data_table, and the dialogs, toasts, tabs, menus, tooltips and combobox are Stet's widgets. The chart and the month's calendar are our own, since Stet has no part for either here. We left data_table's `grid` for entering beds, since innkeepers work from a month's calendar, often on a phone. We left extra/zoomable for the chart, which is readable as it is, and scrolls sideways on a screen when it's long. We left extra/diff_view for a change, since it compares text, and a change's nights are three short lists.

## Putting it online
Stet's pages are experimental.

For a hosting service, run `stet release --verify --target x86_64-linux-gnu` and then `stet deploy docker`, which adds a Dockerfile and out/backup. Ship everything in out/, and give it these settings. `stet doc DEPLOY BACKUPS` has the rest.
- HOST=0.0.0.0 serves other machines, and PORT is 8080 by default. HOSTS lists the names that people call it by, separated by commas, such as notes.example.com or a router's nas.lan or nas.fritz.box. The server refuses any other, apart from an address or a local name such as localhost.
- STET_BEHIND_PROXY=https says that a proxy in front of it handles TLS. With no proxy, as on a local network, set it to `none`. Passwords and cookies then travel unencrypted.
- DATA is the folder that it saves in, which has to be on a disk that lasts. After the first start, set DATA_THERE=1, so that it won't start empty if that disk is missing. Back it up with `out/backup --from FOLDER --to NEW_FOLDER`, and never with cp.
- ADMIN_EMAIL and ADMIN_PASSWORD add an organizer. Use an address that's yours, since its mail can reset the password. If no organizer can sign in, a new address adds another.
- SMTP is the mail relay's HOST:PORT, and SMTP_LOGIN is user:password@HOST if it needs a login. MAIL_FROM is the sender's address, and SITE_URL is where a mail's links lead.
