# Notes

## Open questions about the spec
- Should the plan's form have its fields in one row again? It has been a narrow column since it moved to a
  file of its own and its styles stopped applying. Tidying was to leave every screen as it was, so those
  styles were removed. Reverting the commit "Keep the plan's form looking as it did" brings the row back.

## Rules that always hold
Who may see and do what:
- The **organizer** describes the route, lists its inns, names each inn's keeper and gives out roles.
  Nobody else can. The organizer can also do all that an agent or an innkeeper can, for any tour or inn.
- An **agent** sees the route and its free beds, plans and books tours, and sees, edits, changes and
  cancels their own. Of another agent's tour they see nothing but that its beds aren't free.
- An **innkeeper** enters the beds of their own inns, and sees only those inns' guests, past ones included,
  and no tour's history. Asking for any other inn, or a removed one, is refused.
- A **newcomer** has joined and has no role yet, and sees nothing. Whoever loses a role loses all that it
  allowed, even where a tour still names them. An agent who gets the role back has their tours again.
- **An inn's keeper** is always an enabled innkeeper, who may not have accepted their invitation yet. One
  who gets another role, is disabled, or whose invitation is withdrawn comes off all their inns in that
  step, or as the server starts on older data. They have an inn back only if the organizer names them on it
  again. A change of keeper changes no beds and no tour, and an inn with no keeper can still be booked.
- **A party's phone and note** go to its agent and the organizer, and to the keepers of its inns until the
  tour is finished, which is the day after its last day of riding. Arrivals shows them to nobody once the
  party is canceled there.

Tours and beds:
- A tour rides the whole route, so N nights make N+1 days. The party sleeps under one roof, and moves on
  each day.
- When a tour is booked or changed, no other chain of inns with enough free beds has a shorter longest
  day. For a change, the tour's own beds count as free.
- No day of a tour is longer than the party's limit. If there's a chain within it, the planner finds one.
- A booking, a change or a cancellation is made whole or not at all, and never twice. So a party never loses
  its beds to a change that fails.
- No inn has more guests on a night than the beds that it offers, even when agents compete for them.
  So an innkeeper can't take back a bed that's booked.
- An agent gets exactly the chain that they were shown, or nothing. It's refused if anything in its plan
  has changed since, even an inn's phone.
- A plan that can be booked or confirmed is always for the values in the form above it.
- Only a confirmed change alters a booked tour's inns, dates, size or limit, and each is in its history
  for good. It stays the same tour, with its party and its agent. A canceled tour stays as it is.
- A change alters only those of a tour's size, start date, nights and limit that the person confirming it
  altered.
- No tour is booked or moved to start in the past. It can be changed or canceled until the end of the start
  date that it has by then. The beds of a past night can't be changed.
- Every inn lies between the start and the finish. An inn isn't moved or removed, and the finish isn't
  moved, while an unfinished tour depends on it.

What's shown:
- **A party never just vanishes from Arrivals.** If it cancels, it stays listed by name and marked as
  canceled, with no From, Next or "was". A night that a change gave up looks just the same, to the organizer
  too, until the tour takes it back. It has the size and ride that it had, and tells nothing of the party's
  new dates, inns or size.
- **Luggage never goes to the wrong place.** On Arrivals, From and Next are the party's inns of the nights
  before and after, as the tour is now, or else the route's start and its finish, which is marked as that.
  They name places as the tour's page does, and tell no more of another inn than its name, town and phone.
- A tour's page and its printout have every day of the tour. An inn's name, town and phone are whole
  wherever they're shown, at any width from 320 pixels, though the chart and a grid of nights may scroll
  sideways on a screen.

## Other rules that a user would notice
Dates and sizes:
- "Today" is the date in the Netherlands, wherever the reader is, and a tour's history has Dutch times.
- A night's date is that of its evening. The first night is on the start date.
- Beds can be offered, and a tour can start, up to two years ahead, which is counted as 731 days.
- A party has 1 to 60 people, and stays 1 to 21 nights. Distances are in kilometers, to one decimal.

Planning and changing:
- Of the chains with the same longest day, the one with the most even days is chosen. A change first
  keeps as many nights as it can. A night is kept when it's at the same inn on the same date.
- When there's no chain, the planner suggests the nearest start dates within two weeks, the nearest
  number of nights, and the lowest daily limit that would have one.
- Editing a plan's form dims the plan until the chain is found again. After Back, Forward or a reload, the
  form has the values of the plan below it, so whatever was typed without finding its chain is dropped.
- On "Change the tour", a value that was left as the tour had it follows the tour, in the form and in the
  plan. So does one that was typed, or taken from a suggestion, as the tour had it then. One that was
  altered stays, even if the tour comes to have it too, and after a reload or Back to its plan.
- If the tour changes under an open plan, the next press on "Confirm the change" is stopped. A press that
  arrives after the tour has been changed is refused, even if it was changed back. Editing the party's name,
  phone or note doesn't count.
- A change whose four values and chain are all as they are is refused, and adds nothing to the history.

Tours and Arrivals:
- A tour and its history show each inn's current name and phone, and its current town unless the inn has
  moved. A removed inn has the name and town that it had when the tour was booked or changed, and no phone.
- A tour's printout leaves out its history. A printed chart of more than eight days goes on in more rows,
  all to the same scale.
- On Arrivals, a kept night whose size has changed shows the size before the latest such change, as in
  "6 people, was 4". A night that's new or taken back has no "was".

Inns and beds:
- An inn offers no beds on a date until some are entered. The number entered includes the booked ones.
- "Set many nights" changes all of them or none, and replaces their numbers without asking. It suggests the
  rest of the month that's shown, and empties its number of beds whenever it replaces either date, even at
  midnight or by a reload. A date that's typed and not yet saved stays when the month is turned.
- The People page names the inns that a change left without a keeper, until that notice is dismissed.
- The sample can only be loaded while there's no route, and can't be unloaded.
