# Notes

## Open questions about the spec
There are none.

## Rules that always hold
Who may see and do what:
- The **organizer** describes the route, lists its inns, names each inn's keeper and gives out roles.
  Nobody else can. The organizer can also do all that an agent or an innkeeper can, for any tour or inn.
- An **agent** sees the route and its free beds, plans and books tours, and sees, edits, changes and
  cancels their own. Of another agent's tour they see nothing but that its beds aren't free.
- An **innkeeper** enters the beds of their own inns. Innkeepers see only their own guests, and only
  while the inn is theirs.
- A party's From and Next give an innkeeper no more of another inn than its name, town and phone, and
  nothing of its beds, its keeper or its other guests.
- No innkeeper is sent the phone or note of a tour that's finished or canceled, nor any tour's history.
- A night that was given up tells its innkeeper nothing of the party's new dates, inns or size, nor its
  phone or note.
- A **newcomer** has joined and has no role yet. They see nothing until the organizer gives them one.
- Whoever loses a role loses all that it allowed, even where a tour still names them.
- An inn's keeper is always an enabled innkeeper, and nobody has an inn back unless the organizer names
  them on it again.
- A change of keeper changes no beds and no tour.

Tours and beds:
- A tour rides the whole route, so N nights make N+1 days.
- A party sleeps under one roof, and moves on each day.
- When a tour is booked or changed, no other chain of inns with enough free beds has a shorter longest
  day. For a change, the tour's own beds count as free.
- If there's a chain within the party's limit, the planner finds one.
- No day of a tour is longer than the party's limit.
- All of a tour's nights are booked together or none are, and they're canceled together too.
- No inn has more guests on a night than the beds that it offers, even when agents compete for them.
  So an innkeeper can't take back a bed that's booked.
- An agent gets exactly the chain that they were shown, or nothing. Nothing is booked or changed twice.
- A plan that can be booked or confirmed is always for the values in the form above it.
- Only a confirmed change alters a booked tour's inns, dates, size or limit, and each is in its history
  for good. It stays the same tour, with its party and its agent. A canceled tour stays as it is.
- A change alters only those of a tour's size, start date, nights and limit that the person confirming it
  altered.
- A change is made whole or not at all, so a party never loses its beds to one that fails.
- A tour's page and its printout have every day of the tour, and each inn's whole name and phone.
- A party never just vanishes from Arrivals. A night that was given up stays listed, with the size and
  ride that it had, until the tour takes it back.
- Luggage never goes to the wrong place. Where Arrivals names the next inn, it's the one that the party's
  tour has for the following night.
- No tour is booked or moved to start in the past, or changed after its start date. The beds of a past
  night can't be changed.
- Every inn lies between the start and the finish.
- An inn isn't moved or removed, and the finish isn't moved, while an unfinished tour depends on it.

## Other rules that a user would notice
- Of the chains with the same longest day, the one with the most even days is chosen. A change first
  keeps as many nights as it can. A night is kept when it's at the same inn on the same date.
- A night's date is that of its evening. The first night is on the start date.
- "Today" is the date in the Netherlands, wherever the reader is.
- An inn offers no beds on a date until some are entered. The number entered includes the booked ones.
- Beds can be offered, and a tour can start, up to two years ahead, which is counted as 731 days.
- A tour can be canceled until the end of its start date, since a no-show is only known that evening.
- A tour can be changed for as long as it can be canceled, and goes by its new dates and inns from then on.
- Canceling cancels the tour as it is then, even if it has been changed since it was shown.
- On "Change the tour", a value that was left as the tour had it follows the tour, in the form and in the
  plan. So does one that was typed, or taken from a suggestion, as the tour had it then. One that was
  altered stays, even if the tour comes to have it too, and after a reload or Back to its plan.
- If the tour changes under an open plan, the next press on "Confirm the change" is stopped.
- A change is refused if the tour has been changed since it was shown, even if it was changed back.
  Editing the party's name, phone or note doesn't count.
- A change whose four values and chain are all as they are is refused, and adds nothing to the history.
- An inn's name, town and phone are whole wherever they're shown, on more lines if need be, at any width
  from 320 pixels. The chart and a grid of nights may scroll sideways on a screen.
- A printed chart of more than eight days goes on in more rows, all to the same scale.
- A tour's history has its times as they were in the Netherlands, and isn't on the party's printout.
- On Arrivals, a party's From is its inn of the night before, or on its first night the route's start. Its
  Next is its inn of the night after, or on its last night the finish, which is marked as that. Both go by
  the tour as it is now, and name places as the tour's page does.
- An innkeeper still sees a canceled party's name, marked as canceled, but not its phone or note, and it
  has no From or Next. A night that was given up looks just the same, to the organizer too.
- A kept night whose size has changed shows the size before the latest such change, as in "6 people,
  was 4". A night that's new, taken back, given up or canceled has no "was".
- A tour is finished from the day after its last day of riding. Whoever keeps an inn now still sees its
  past parties' names, sizes, rides and agents, and their From and Next. The organizer sees their phones
  and notes on Arrivals too.
- An agent who gets their role back has their tours again.
- An innkeeper who gets any other role, is disabled, or whose invitation is withdrawn comes off all their
  inns in that step. Giving them the role that they have, or inviting them to it again, changes nothing.
- The People page names the inns that a change left without a keeper, until that notice is dismissed.
- An inn with no keeper keeps its beds and tours, and can still be booked.
- In data from an earlier release, an inn that names someone who is disabled or isn't an innkeeper loses
  them when the server starts.
- A disabled innkeeper can't be named on an inn. One who is invited and hasn't accepted yet can.
- Asking for the arrivals at an inn that isn't yours, or has been removed, is refused.
- A tour shows each inn's current name and phone, and its current town unless the inn has moved. It
  keeps the names that the route's start and finish had when it was booked or last changed. A removed inn
  has the name and town that it had then, and no phone. Its history names inns in the same way.
- A booking or a change is refused if anything in its plan has changed since it was shown, even an inn's phone.
- Editing a plan's form dims the plan until the chain is found again. After Back, Forward or a reload, the
  form has the values of the plan below it, so whatever was typed without finding its chain is dropped.
- When there's no chain, the planner suggests the nearest start dates within two weeks, the nearest
  number of nights, and the lowest daily limit that would have one.
- "Set many nights" changes all of them or none, and replaces their numbers without asking. It suggests the
  rest of the month that's shown, and empties its number of beds whenever it replaces either date, even at
  midnight or by a reload. A date that's typed and not yet saved stays when the month is turned.
- Agents have no quota, since the organizer chooses them and can disable them.
- The sample can only be loaded while there's no route, and can't be unloaded.
- A party has 1 to 60 people, and stays 1 to 21 nights. Distances are in kilometers, to one decimal.
