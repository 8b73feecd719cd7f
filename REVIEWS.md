# Reviews

## 9 January 2027, of commit 7e90b93
Two bugs, both on the page. Neither saves or books anything wrong.

### Bugs
**1. Back doesn't return to an earlier plan that can be booked.** Load the sample, and open Plan with 6 nights. Type 7 in Nights and find the chain, then type 8 and find the chain. Press the browser's Back.
- **Right:** the form says 7 nights, as the address and the chain below it do, and that chain can be booked. Going back is how an agent picks one of the plans that they've compared, and site/src/plan_screen.stet promises that "Back returns to an earlier one".
- **Seen:** the chain is the one for 7 nights, but the form says 8. The chain is dimmed and can't be booked, and "Find the chain" goes to 8 nights again. A second Back has 7 in the form over the chain for 6. "Change the tour" does the same. This was in Chromium on the built server, and a scene shows it too.

**2. A long tour's printout loses the end of its chart.** Load the sample, offer 9 beds at every inn for a month, and book 2 people for 13 nights with a limit of 90 km. Print the tour on A4.
- **Right:** a bar for each of the 14 days. SPEC.md says that the app "charts each day's ride", and the party can't scroll paper.
- **Seen:** in Chromium's PDF there are 12 whole bars and a printed scrollbar. Day 13 is cut so that its 26.5 km reads "2", and day 14 is missing. With 10 nights, the last day is already cut, and it's the longest. The table under the chart has every day.

### For the owner to decide
Each of these follows NOTES.md, and could still hurt someone.
- **A corrected finish doesn't reach booked tours.** Rename the finish from Harlingen to Franeker, and book a second party. The last inn then has two parties on one evening, one with "Next: Harlingen (the finish)" and one with "Next: Franeker (the finish)". If the luggage is now collected in Franeker, the first party's goes to the wrong place. Should unfinished tours follow the new name?
- **Next changes with no mark.** At 20:00 on a tour's first night, a change moved its second night from Brug to Haven. The first inn's Arrivals marked the new size ("5 people, was 4"), and just swapped the Next line. A keeper who has already labeled the bags may not notice. Should it have a "was" too?
- **Canceling takes a tour that has just been moved.** While an agent had "Cancel the tour?" open for 3 June, the organizer moved the tour to 20 June. "Cancel every night" then canceled the new dates, with no warning and no way back. Should it ask again, as confirming a change does?

### What was tried, and held
- **Chains and Arrivals,** on the built server against a separate brute-force model: 2,747 plans, 552 bookings and 1,038 changes, with ties, inns at the same distance and a route of 10,000 km. It compared the longest day, kept nights, evenness, given-up nights, "was", From and Next.
- **Races and restarts:** eight clients booked, changed and canceled while the server was killed, five times over. No booking that had been answered was lost, and the beds added up.
- **Repeats:** after 45 seconds of lost replies, a second press books nothing more. If the chain has changed meanwhile, a third press does book again, but only after "Your earlier try was saved".
- **Strangers:** a visitor, an innkeeper on the agents' queries, a disabled organizer, an invited person who tries to join, and a restart with ADMIN_EMAIL naming each kind of account.
- **The page:** Arrivals left open past midnight, far time zones, two people editing one party, closing a night as it's booked, malformed numbers, the years 0 and 9999, odd names, and Arrivals at 320 pixels.
- **Size:** with 72,000 tours over two years, the list of tours, Arrivals and the planner each answered in under half a second. Arrivals also answered with 8,000 tours of 14 nights going ahead in one fortnight. Its limit for such tours wasn't reached.

## 9 January 2027, a second review, of commit 554965d
One small bug, on the page. It saves and books nothing wrong. The code hasn't changed since the review above, so its two bugs are still open.

### Bugs
**1. On a wide screen, a tour's page doesn't say which inn is booked if its name is long.** Load the sample, offer beds if needed, and book 2 people for 6 nights with a limit of 90 km. Rename its first inn, De Gouden Hoorn, to "Hotel Café Restaurant De Gouden Hoorn". Open the tour in a window that's 1,024, 1,280 or 1,920 pixels wide.
- **Right:** the whole name, as on a phone and on the printout. NOTES.md says that "a tour shows each inn's current name and phone", and this name has 37 of the 100 characters allowed.
- **Seen:** in Chromium on the built server, "Night at" reads "Hotel Café Restaurant …", though much of the row is empty. Pointing at it shows no more, and the name is nowhere else on the page. Inns whose names start alike all read the same. The plan's table does this too, and the Route page also cuts the name. At 1,280 pixels, the phone "+31 227 123 456 / +31 6 1234 5678" loses its last digits.

### For the owner to decide
None of these breaks a rule in NOTES.md, and each could hurt someone.
- **"Set many nights" swaps its dates when the month is turned, and keeps its number.** From January's calendar, close 10 to 12 February, and press "Next month" to check. The form now has all of February, still with 0 beds. Changing just the last night to the 13th and pressing "Set beds" closed 1 to 13 February. The dates are in view, but nothing asks, and the old numbers can't be had back. Should the dates stay, or the number be cleared?
- **A party can't be moved off an inn that has to close.** Visser has Brug on 4 June, and Haven has room and is within its limit. Brug's keeper can't close that night, the organizer can't remove Brug, and a change with the same values has nothing to change, since Brug is still best. It takes other values, or canceling and booking anew, and in between Brug's beds are on offer again. Should the organizer be able to rule an inn out?
- **From the morning after a tour starts, nobody can free its beds.** At 07:00 on its second day, the organizer was refused both a cancellation and a change. So if a no-show is reported at breakfast, or a party gives up, up to 20 more nights stay booked and on Arrivals. Should the organizer be able to end a tour early?
- **An open change can undo someone else's.** Ann planned 5 people in place of 4, and the organizer then moved the tour from 14 to 29 January. Her first press was stopped with "this has changed since you opened it". Her second moved the tour back to 14 January, though she had never touched the date. "What would change" did show both dates. Should the values that she left alone follow the tour?
- **A disabled organizer's invitations still work.** Eve invited a second address as an organizer, and was then disabled. The link still made that address an organizer. It's listed on the People page, but nothing says who invited it. Should disabling someone withdraw their invitations, or name them?

### What was tried, and held
- **Accounts:** inviting a taken address in other capitals, inviting again, and withdrawing an accepted invitation. Links and sessions end with a disabling or a new password. Joining with a wrong code or a taken address. An invited keeper who lets the link expire, and is invited again over a year later.
- **Mail,** through a relay that was down, refused, deferred or hung, and a kill with mail waiting. A bad address held up no other. A refused invitation is only in the log, and the organizer isn't told.
- **The data folder:** a second server on it, a link to it, and a missing one with DATA_THERE. The server won't start on a journal that's missing, empty or has a flipped bit. It starts on one that's cut short, and logs what it removed. Backups and the deploy weren't tried.
- **Forms, with real keys and clicks in Chromium:** a decimal comma (refused, with a reason), a keeper who is typed but not chosen, typing before the script has come, and reloading. An abandoned form doesn't reach another inn or party. Back after a booking, and with "Cancel the tour?" open. A booking form that's open as the last beds go, or at midnight.
- **A shared browser:** Back after signing out or losing a role, and another agent signing in over an ended session, show nothing of the earlier tours.
- **Other screens:** sorting and searching Tours, choosing an inn on Arrivals, and printing Arrivals and a tour in dark mode. No main screen is wider than a window of 320, 390 or 768 pixels.
- **Size:** a tour with 3,000 changes is sent in 0.05 s. Arrivals' limit, which the review above didn't reach, is about 9,000 tours of 14 nights with full notes in one fortnight. The organizer's view of all inns answered at 8,492 and was refused at 8,991, while one inn's still answered.
