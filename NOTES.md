# Notes

## Open questions about the spec
- **Does every tour ride the whole route?** The brief gives a number of nights and no destination. We
  take it that every party rides from the start to the finish, so 5 nights make 6 days of riding, and
  the ride from the last inn to the finish counts as a day.
- **May a party stay two nights at one inn, or split over two?** We take it that it may not. Each day
  moves forward, and the whole party sleeps under one roof.
- **What if the organizer corrects a distance after a tour was booked?** That could put a day over the
  party's limit, so it's refused until the tours that it affects have finished or are canceled.
- **Are an inn's earlier guests its new keeper's own?** We take it that they are. Whoever keeps an inn
  now can page back through every party that ever stayed there, with its phone and note. The
  alternative is to show only the nights since they took over, or to hide those details after a stay.
- **What happens to an inn whose keeper is disabled or loses the role?** It stays open for booking and
  the Route page still names them, though only organizers see who is coming. If they get the role
  back, even for another inn, they have this one again. The alternative is to take them off their inns.
- **Until when on its start date can a tour be canceled?** Until midnight, so even after the party has
  reached its first inn, and its beds are then sold again. The alternative is the day before.
- **Should "Set many nights" ask before it replaces someone else's newer number?** It doesn't, so it can
  reopen a night that the organizer has just closed. Changing a single night does ask.
- **Is there a limit on what one agent may book or ask?** There's none, and canceled tours are kept and
  listed. An agent's script that books and cancels 30,000 tours, in under two minutes, makes the
  organizer's Arrivals too large to load for those dates. The alternative is a daily limit for each
  agent, for which we'd need to know the busiest one's day.

## Rules that always hold
Who may see and do what:
- The **organizer** describes the route, lists its inns, names each inn's keeper and gives out roles.
  Nobody else can. The organizer can also do all that an agent or an innkeeper can, for any tour or inn.
- An **agent** sees the route and its free beds, plans and books tours, and sees, edits and cancels
  their own. Of another agent's tour they see nothing but that its beds aren't free.
- An **innkeeper** enters the beds of their own inns. Innkeepers see only their own guests, and only
  while the inn is theirs.
- No innkeeper is sent the phone or note of a tour that's finished or canceled.
- A **newcomer** has joined and has no role yet. They see nothing until the organizer gives them one.
- Whoever loses a role loses all that it allowed, even where a tour still names them.
- An inn's keeper is always an enabled innkeeper, and nobody has an inn back unless the organizer names
  them on it again.
- A change of keeper changes no beds and no tour.

Tours and beds:
- When a tour is booked, no other chain of inns with enough free beds has a shorter longest day.
- If there's a chain within the party's limit, the planner finds one.
- No day of a tour is longer than the party's limit.
- All of a tour's nights are booked together or none are, and they're canceled together too.
- No inn has more guests on a night than the beds that it offers, even when agents compete for them.
  So an innkeeper can't take back a bed that's booked.
- An agent books exactly the chain that they were shown, or nothing. Nothing is booked twice.
- A booked tour's inns, dates and size never change, and a canceled tour stays canceled.
- No tour is booked to start in the past, and the beds of a past night can't be changed.
- Every inn lies between the start and the finish.
- An inn isn't moved or removed, and the finish isn't moved, while an unfinished tour depends on it.

## Other rules that a user would notice
- Of the chains with the same longest day, the one with the most even days is chosen.
- A night's date is that of its evening. The first night is on the start date.
- "Today" is the date in the Netherlands, wherever the reader is.
- An inn offers no beds on a date until some are entered. The number entered includes the booked ones.
- Beds can be offered, and a tour can start, up to two years ahead, which is counted as 731 days.
- A tour can be canceled up to and including its start date.
- An innkeeper still sees a canceled party's name, marked as canceled, but not its phone or note.
- A tour is finished from the day after its last day of riding. Whoever keeps an inn now still sees its
  past parties' names, sizes, rides and agents. The organizer sees their phones and notes on Arrivals too.
- An agent who gets their role back has their tours again.
- An innkeeper who gets any other role, is disabled, or whose invitation is withdrawn comes off all their
  inns in that step. Giving them the role that they have, or inviting them to it again, changes nothing.
- The People page names the inns that a change left without a keeper, until that notice is dismissed.
- An inn with no keeper keeps its beds and tours, and can still be booked.
- In data from an earlier release, an inn that names someone who is disabled or isn't an innkeeper loses
  them when the server starts.
- A disabled innkeeper can't be named on an inn. One who is invited and hasn't accepted yet can.
- Asking for the arrivals at an inn that isn't yours, or has been removed, is refused.
- A tour shows each inn's current name and phone, and its current town unless the inn has moved. It
  keeps the names that the route's start and finish had when it was booked.
- A booking is refused if anything in its plan has changed since it was shown, even an inn's phone.
- When there's no chain, the planner suggests the nearest start dates within two weeks, the nearest
  number of nights, and the lowest daily limit that would have one.
- Setting many nights at once changes all of them or none.
- The sample can only be loaded while there's no route, and can't be unloaded.
- A party has 1 to 60 people, and stays 1 to 21 nights. Distances are in kilometers, to one decimal.
