# Night Chains

Night Chains is a web app for an organizer who sells cycling holidays along one route. The organizer lists the inns, and innkeepers enter their beds for each date. An agent gives a party's size, start date, nights and daily limit. The app finds the chain of inns with the shortest longest day, charts it, and books every night at once. If no chain fits, it says why, and what would fit. A booked tour can be changed without letting go of its beds. Innkeepers see who is arriving, where each party comes from and goes next, and who is no longer coming.

## Book your first tour
The app is written in Stet. Start it in this folder, where it saves its data in data/:

    ADMIN_EMAIL=you@example.com ADMIN_PASSWORD=a-long-password stet run

1. Open http://127.0.0.1:8080, and sign in with that address and password. You're the organizer, who can also do an agent's work.
2. Press **Load a sample route**. It has 16 inns with beds from today on, and a few booked tours. It can't be unloaded, so delete data/ before you describe a route of your own.
3. Go to **Plan**, which starts with 4 people for 6 nights from tomorrow. Enter 120 as the daily limit, and press **Find the chain**. The page says "There are beds every night", and charts seven days. The inns depend on the date, so note the first one under "Night at".
4. Press **Book this chain**, enter Visser as the party's name, and press **Book 6 nights**.
5. Go to **People**, and press **Invite someone**. Enter Aad and aad@example.com, choose the role innkeeper, and press **Invite**. The server prints the mail in your terminal, since it has no relay to send it by.
6. Go to **Route**, and press the pencil beside the inn that you noted. Type Aad under "Innkeeper", choose him from the list, and press **Save**.
7. Open the mail's link, set a password, and sign in with it as aad@example.com. Aad's **Arrivals** lists Visser under "Tomorrow", with 4 people, from Amsterdam, and names their next inn.

You invite agents in the same way. Anyone can also join by themselves, and then waits for a role. An organizer can demote or disable any other.

## Limits to know of
- Renaming the route's start or finish doesn't reach a booked tour, which keeps the old name on its page and on Arrivals until it's changed.
- When a change sends a party on to another inn, Arrivals shows the new Next with no mark, so read it again before the luggage goes.
- Canceling takes the tour as it is at that moment, even if someone has just moved it, and doesn't ask again.
- An inn that has to close can't be ruled out for a booked party, so moving them takes other values, or canceling, closing those nights and booking anew.
- From the morning after a tour starts, nobody can cancel or change it, so its beds stay booked even if the party gives up.
- A disabled organizer's invitations still work, so withdraw any that you don't want on the People page.
- Agents have no quota, since the organizer chooses them and can disable them.
- Some 30,000 tours in one fortnight are too many for Arrivals, even if they're canceled or have given their nights up. Tours that are going ahead take more room, so the organizer's view of all inns is refused at about 9,000 tours of 14 nights with full notes. One inn's view still answers then.

## What is proved, and what is only tested
`stet prove` proves these of what the server saves and replies. The proofs trust Stet's libraries for the store and for who is signed in.
- No inn gets more guests than beds on any night.
- For a start date that's open for booking, the planner offers a chain just when there's one within the party's limit. No other chain with enough free beds has a shorter longest day.
- A booking or a change saves such a chain, with an inn for every night, and it's the one in the plan that the agent sent back. A refused change alters nothing.
- A tour's inns, dates, size and limit are only altered by a change that stays in its history. It can't be changed or canceled after its start date.
- The inns and the finish of a tour that's going ahead can't be moved or removed until it has finished.
- Only an organizer or an inn's keeper sets its beds, and only an organizer or a tour's agent changes or cancels it.
- A party's name, phone and note can be read only by an organizer, its agent, and the keepers of the inns where it stops or was going to. A keeper gets just the name once their night is given up, or the tour is canceled or finished.
- Whenever Arrivals answers, it lists just the parties that stop at the keeper's inns or gave a night up there, and leaves none out of the two weeks and the inns that were asked for. Where it names a party's next inn, that's the one that its tour has for the following night.

The server also checks each change before saving it, for instance that every inn's keeper is an enabled innkeeper. src/rules.stet lists which of those rules are proved too.

These are only tested, by `stet test --scripts`, which needs Node 22.15, Python 3.9 and Chromium:
- The whole page is only tested, with its forms, chart and printout, and the example above. How a printout is split into sheets isn't tested at all.
- So are today's date in the Netherlands, which dates are open, the choice between equally good chains, and the reasons and suggestions when there's no chain.
- So is that a fresh plan or a valid number of beds is accepted, and that Arrivals answers.
- So is that only an organizer gives out roles, and that a tour's dates, size and history, and an inn's beds, are kept from those who may not see them.
- So is that a booking or a change is saved whole and once through races, lost replies and crashes, and that data from earlier releases still opens.

## Working on it
NOTES.md has the rules, and AGENTS.md says how to work on the code. Start reading at src/chains.stet, which is the search, src/rules.stet, which says what every change has to keep, and src/access.stet, which says who sees what. The page is in site/src/.

## Stet's parts
Every table is extra/data_table, and the dialogs, toasts, tabs, menus, tooltips and combobox are Stet's widgets. The chart and the month's calendar are our own, since Stet has no part for either here. We left data_table's `grid` for entering beds, since innkeepers work from a month's calendar, often on a phone. We left extra/zoomable for the chart, which is readable as it is, and scrolls sideways on a screen when it's long. We left extra/diff_view for a change, since it compares text, and a change's nights are three short lists.

## Putting it online
Stet's pages are experimental.

For a hosting service, run `stet release --verify --target x86_64-linux-gnu` and then `stet deploy docker`, which adds a Dockerfile and out/backup. Ship everything in out/, and give it these settings. `stet doc DEPLOY BACKUPS` has the rest.
- HOST=0.0.0.0 serves other machines, and PORT is 8080 by default. HOSTS lists the names that people call it by, separated by commas, such as notes.example.com or a router's nas.lan or nas.fritz.box. The server refuses any other, apart from an address or a local name such as localhost.
- STET_BEHIND_PROXY=https says that a proxy in front of it handles TLS. With no proxy, as on a local network, set it to `none`. Passwords and cookies then travel unencrypted.
- DATA is the folder that it saves in, which has to be on a disk that lasts. After the first start, set DATA_THERE=1, so that it won't start empty if that disk is missing. Back it up with `out/backup --from FOLDER --to NEW_FOLDER`, and never with cp.
- ADMIN_EMAIL and ADMIN_PASSWORD add an organizer. Use an address that's yours, since its mail can reset the password. If no organizer can sign in, a new address adds another.
- SMTP is the mail relay's HOST:PORT, and SMTP_LOGIN is user:password@HOST if it needs a login. MAIL_FROM is the sender's address, and SITE_URL is where a mail's links lead.
