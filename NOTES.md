# Notes

## Open questions about the spec
1. **Is the even share added on top of a minimum?** The brief says that the app "meets the minimums, then raises everyone's allotment evenly", so here it is. With 100 cases, a minimum of 20 for one distributor and two large orders, they get 60 and 40. The other reading lifts the lowest first, and gives 50 and 50.
2. **Does carried need have any priority?** Here it has none, since a priority would reward an inflated order a week later. A carried case counts exactly as a newly requested one. So an inflated order still carries over and is filled once there's stock, but brings nothing that asking in that later week wouldn't.
3. **What if the minimums come to more than the output?** Here the planner can't save such a plan, even if some of the minimums wouldn't be used. The planner decides whose to lower, and they stay lowered in later weeks until someone types them in again. So a week with no output clears them all. The alternative is a cut for that week alone.
4. **May planners see requests before closing?** Here they may, so that they can plan. A planner who raises a minimum because an order is large brings back the reward for inflating, and the app can't prevent that.
5. **Do left-over cases join next week's supply?** Not by themselves, since they may be sold elsewhere or spoil. The planner is reminded of them.
6. **Should delivered padding cost a buyer anything?** Here it doesn't. A buyer whose real need would be met can pad the order and be sent cases that it doesn't need. They come out of the share of any rival who is short, and can also move one back in the line for odd cases. That includes padding that was carried over from a week in which the buyer was rationed. With 100 cases a week and a rival who needs 500, a buyer who needs 60 gets 50 and then 10, but by ordering 200 it gets 50 and 50. The app can't tell padding from real need, so only a charge or a cap on what carries over would deter it.
7. **Is it acceptable to lose a place in line when nobody went short?** With 3 cases and orders of 2 and then 1, both are filled, and here the first goes behind the second. Otherwise the second could bring that about at no cost by asking for 2, and padding would win it the next odd case. If such weeks alternate with short ones, the same distributor misses every odd case.
8. **May a buyer gain an odd case by asking for less?** Here it may. One that puts off its last case until an ample week keeps its turn, and gets the next odd case in a rival's place. The brief only rules out gaining by asking for more. Drawing lots would end this and question 7, but nobody would be sure of a turn.
9. **Should an admin approve each buyer?** Here any planner can add one. So a planner can invite a second address of their own, under any name, and change a request with it. That account still works after the planner is disabled.

## Rules that must always hold
### Who may see and do what
- A **buyer** signs in for one distributor. They state and change its request, and see its requests, minimums and allotments. They see nothing about any other distributor, nor the output or any total, from which another's figures could be worked out.
- A **planner** sees everything. They enter the output and the minimums, close the week, keep the list of distributors, and say who buys for which. They can't state or change anyone's request.
- An **admin** is a planner who also gives out roles.
- Anyone else, signed in or not, can only read how the rule works.

### The split
- Nobody gets more than they asked for.
- Everyone gets their guaranteed minimum, or all that they asked for if that's less.
- Beyond the minimums, everyone's allotment rises evenly. Nobody is more than one case ahead of someone who is still short.
- No case is left over while anyone is short.
- Whole cases allotted and left over add up to the supply.
- A rationed buyer can't gain by asking for more, in that week or a later one, for as long as its real need goes unmet. After that, see question 6.
- Padding that brings no extra case changes nobody's place in the line for odd cases.
- A distributor gets one share, however many people buy for it.

### The weeks
- One week is open at a time, and closing it opens the next.
- Requests lock when the week closes, and so does the plan.
- A week is split from exactly the requests and the plan that were saved, and is never changed afterward.
- Unmet need carries into the next week. Only the distributor can reduce it, unless it's retired.
- A buyer keeps no more cases than were carried, and a retired distributor's request can't change.
- A week can be closed once its output is entered, whatever has been requested.

## Other rules that a user would notice
- Odd cases, too few to go round once more, go to the first in line who are still short. Whoever gets one goes to the back of the line, and so does a new distributor, or one that's restored after missing a closing. One that's restored sooner keeps its place and its request.
- If the stock runs out just as a distributor's turn comes, those who got a case in that round go to the back even if it needed no more. Otherwise it could send them there by padding its order.
- A distributor that states nothing asks for just what it carried over.
- A buyer can give up carried cases that they no longer need.
- Minimums stay from week to week until a planner changes them, which they may do until the closing. The output has to be entered each week, and may be 0.
- The open week's table has every distributor on one page, and can't be sorted by the allotments that it previews, so that a row stays put while its minimum is typed.
- A planner can show all buyers a notice, which lasts until the week closes.
- The closing day is an announcement. Requests are accepted until a planner closes the week, whether that's early or late. The day can't be moved into the past, and next week's falls on the same weekday.
- A planner can't close a week on a plan that has changed since they saw it. A request that arrives just before the closing counts.
- A retired distributor takes no part in a closing. It loses its minimum at once, and its carried need if a week closes without it. Its buyers can still read its history.
- Two distributors can't have the same name, whatever its case, its spacing or any invisible characters in it. Letters that only look alike, such as a Latin and a Cyrillic A, count as different.
- Renaming a distributor renames it in closed weeks and their spreadsheets too.
- Inviting someone again before they've accepted replaces their link, and also their name, role and distributor.
- A buyer who is made a planner stops buying for their distributor.
- A number of cases is a whole number from 0 to 1,000,000,000, and so is a week's whole need.
