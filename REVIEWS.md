# Reviews

## 9 January 2027, of commit 7e90b93
Two bugs, both on the page. Neither saves or books anything wrong.

### Bugs
**1. Back doesn't return to an earlier plan that can be booked.** Load the sample, and open Plan with 6 nights. Type 7 in Nights and find the chain, then type 8 and find the chain. Press the browser's Back.
- **Right:** the form says 7 nights, as the address and the chain below it do, and that chain can be booked. Going back is how an agent picks one of the plans that they've compared, and site/src/plan_screen.stet promises that "Back returns to an earlier one".
- **Seen:** the chain is the one for 7 nights, but the form says 8. The chain is dimmed and can't be booked, and "Find the chain" goes to 8 nights again. A second Back has 7 in the form over the chain for 6. "Change the tour" does the same. This was in Chromium on the built server, and a scene shows it too.

**2. A long tour's printout loses the end of its chart.** Load the sample, offer 9 beds at every inn for a month, and book 2 people for 13 nights with a limit of 90 km. Print the tour on A4.
- **Right:** a bar for each of the 14 days. SPEC.md says that the app "charts each day's ride", and the party can't scroll paper.
- **Seen:** in Chromium's PDF there are 12 whole bars and a printed scrollbar. Day 13 is cut so that its 26.5 km reads "2", and day 14 is missing. With 10 nights, the last day is already cut, and it's the longest. The table under the chart has every day.

### For the owner to decide
Each of these follows NOTES.md, and could still hurt someone.
- **A corrected finish doesn't reach booked tours.** Rename the finish from Harlingen to Franeker, and book a second party. The last inn then has two parties on one evening, one with "Next: Harlingen (the finish)" and one with "Next: Franeker (the finish)". If the luggage is now collected in Franeker, the first party's goes to the wrong place. Should unfinished tours follow the new name?
- **Next changes with no mark.** At 20:00 on a tour's first night, a change moved its second night from Brug to Haven. The first inn's Arrivals marked the new size ("5 people, was 4"), and just swapped the Next line. A keeper who has already labeled the bags may not notice. Should it have a "was" too?
- **Canceling takes a tour that has just been moved.** While an agent had "Cancel the tour?" open for 3 June, the organizer moved the tour to 20 June. "Cancel every night" then canceled the new dates, with no warning and no way back. Should it ask again, as confirming a change does?

### What was tried, and held
- **Chains and Arrivals,** on the built server against a separate brute-force model: 2,747 plans, 552 bookings and 1,038 changes, with ties, inns at the same distance and a route of 10,000 km. It compared the longest day, kept nights, evenness, given-up nights, "was", From and Next.
- **Races and restarts:** eight clients booked, changed and canceled while the server was killed, five times over. No booking that had been answered was lost, and the beds added up.
- **Repeats:** after 45 seconds of lost replies, a second press books nothing more. If the chain has changed meanwhile, a third press does book again, but only after "Your earlier try was saved".
- **Strangers:** a visitor, an innkeeper on the agents' queries, a disabled organizer, an invited person who tries to join, and a restart with ADMIN_EMAIL naming each kind of account.
- **The page:** Arrivals left open past midnight, far time zones, two people editing one party, closing a night as it's booked, malformed numbers, the years 0 and 9999, odd names, and Arrivals at 320 pixels.
- **Size:** with 72,000 tours over two years, the list of tours, Arrivals and the planner each answered in under half a second. Arrivals also answered with 8,000 tours of 14 nights going ahead in one fortnight. Its limit for such tours wasn't reached.
