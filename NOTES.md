# Notes

There are no open questions about the spec. README.md explains the words that are used here.

## Rules that must always hold
### Who may see and do what
- A **buyer** signs in for one distributor. They state and change its requests, and see its requests, minimums, cuts and allotments. They see nothing about any other distributor, and nothing of a product that was never offered to their own, not even that it exists. Nor do they see the output or any total, from which another's figures could be worked out.
- A **planner** sees everything. They enter the plans, close the week, keep the lists of distributors and products, and say who buys for which and who is offered what. They can't state or change anyone's request.
- An **admin** is a planner who also gives out roles.
- Anyone else, signed in or not, can only read how the rule works.

### Products, and taking part
- Each product has its own output, minimums, requests, carried need, left-over cases and line for odd cases, and every rule holds for each separately. Nothing that's asked, planned or offered for one changes another's split, and cases of different products are never added together.
- A product is never removed, and at least one is current. Its offer changes only when a planner presses **Save** or **Add**.
- A distributor **takes part** in a product while that's current and offered to it, and it isn't retired. So retiring, taking a product away and discontinuing all work alike. The distributor loses its standing minimum and its cut at once, its request can't change, and it has no effect on the plan or on Cut to fit. It loses its request, its carried need and its place in line only if a week closes without it. Its buyers can still read its history.

### The split
- Nobody gets more than they asked for. Everyone gets this week's minimum, or all that they asked for if that's less.
- Beyond the minimums, everyone's allotment rises evenly. Nobody is more than one case ahead of someone who is still short.
- Whole cases allotted and left over add up to the output, and none is left over while anyone is short.
- A rationed buyer can't gain by asking for more, in that week or a later one, for as long as its real need goes unmet. Padding that brings no extra case changes nobody's place in the line for odd cases.
- A distributor gets one share, however many people buy for it.

### Minimums
- A distributor's minimum for the week, wherever it's used or shown, is its **cut** if it has one, and otherwise its **standing minimum**. A standing minimum lasts until a planner changes it. A cut is from 0 up to its standing minimum, and ends at the closing.
- The week's minimums come to no more than the output, even if some wouldn't be used. The standing ones may come to more.

### The weeks
- One week is open at a time. It can be closed once every current product has an output, whatever has been requested. A closing closes every current product or none, and opens the next week.
- A week is split from exactly the requests and the plans that were saved. Neither those nor the split is ever changed afterward.
- Unmet need carries into the next week. While a distributor takes part, only its buyers can reduce that, and they can't keep more than was carried.
- Repeating last week's outputs changes nothing but the open week's missing outputs. It never replaces one, even if it was saved a moment before the press.

## Other rules that a user would notice
### Sharing
- Carried need has no priority, and counts exactly as a new request does. A distributor that states nothing asks for just that.
- Left-over cases don't join the next week's output by themselves. The planner is reminded of them.
- Odd cases go to the first in line who are still short. Whoever gets one goes to the back, and so does a distributor that's new or has missed a closing. If the stock runs out just as a distributor's turn comes, those who got a case in that round go to the back even if it needed no more, or it could send them there by padding.
- So a distributor can lose its place in a week when nobody went short, and if such weeks alternate with short ones, miss every odd case. A buyer may also gain an odd case by asking for less, since one that puts off its last case until an ample week keeps its turn.
- There's no charge for padding, and no cap on what carries over. Padding that's delivered can move a rival back in line.
- Planners see requests before the closing. One who raises a minimum because an order is large brings back the reward for padding, and the app doesn't prevent that.
- A number of cases is a whole number from 0 to 1,000,000,000, and so is a week's whole need.

### Names
- No two distributors, and no two products, have the same name, whatever its case, spacing or invisible characters. That counts retired and discontinued ones too, but a product may have a distributor's name.
- A name is trimmed, and is then refused if it has a line break, a tab or any other control character. The blank Braille pattern, U+2800, is saved as a space. These rules are for a name as it's entered, so an older one may break them.
- A new name shows in closed weeks and their spreadsheets too.

### Offers
- A new factory starts with "Product 1", offered to everyone.
- A product is offered to every distributor, including later and retired ones, or only to those that a planner picks. So a restored distributor has its products back, with any that were added for everyone meanwhile. The form has no default, since a name that has been shown can't be taken back. A product that's offered to nobody still needs an output.
- A discontinued product has no plan to see or save, and a distributor that's added meanwhile learns nothing of it. It comes back with the offer that it has then, and with its output if that's in the same week.
- Enter saves from no field of an offer's dialog, not even the product's name. In **Find a distributor** it picks the first match, or the one that the arrows have reached. Spaces around a search don't count. An empty search lists everyone, and Enter picks from that list only after an arrow key.

### Ordering
- A buyer has one form for all of their products. Saving states each product that's on it, or else saves nothing and names the one that was refused. A product that was offered after the form was drawn stays unstated.
- A stated request that the buyer didn't change keeps its saver and time. One that they did change is refused if a colleague has changed it meanwhile.
- A buyer's page gives the email address of whoever last saved the request, beside their name.
- A buyer whose minimum is cut sees both figures while the week is open, unless they're equal.
- **Save request** stays in view for as long as the form does, and on a phone it's always at the foot of the window. It hides neither the field that's being typed in nor the bottom bar, so the list of mistyped products beside it is cut off after three lines.
- No message covers Save request or a phone's bottom bar. Toasts go above those, and notices go below the top bar, where one that's too long scrolls. A form's refusal hides the toasts of earlier saves.

### Unsaved orders and plans
- The order form and a plan's page ask before they're left or reloaded with a figure that isn't as it's saved. Staying keeps every figure, and so does reloading an order.
- If a colleague's change to another figure reaches either one during typing, or a product or a distributor comes or goes, the first press of Save only points that out, and the second saves. So after a distributor leaves, a planner has a chance to ease cuts that were made to fit its minimum.
- A distributor that leaves a plan takes its typed figures with it, and any earlier refusal of the plan goes too. The other figures stay.

### Plans
- Each product's plan is saved by itself, and may change until the closing. Its output has to be typed or repeated each week, and may be 0.
- A blank standing minimum counts as 0, and a blank cut is no cut. While either can't be read, or a cut is above its standing minimum, the plan is refused, and the preview shows no allotments and says whose it is.
- **Cut to fit** is offered while the typed standing minimums come to more than the typed output. For each that's above 0, it fills in that minimum times the output, divided by their total and rounded down, in place of any cut that was there. It ignores the requests, and saves nothing.
- A plan's table has every distributor on one page, and can't be sorted by the allotments that it previews, so that a row stays put while its minimum is typed.
- The overview shows each product's output in the week that has just closed, or a dash if it wasn't in that closing. **Repeat last week's outputs** saves that figure, without any left-over cases, as if it had been typed. It skips a product whose minimums come to more, and the overview names any such product.
- That button is offered only while it would copy something, and a press is refused once its week has closed. Afterward the page says how many outputs were copied, even if none, and names every product that's still without one.

### Closing
- The overview has a closing day and a notice for all buyers, which are for the whole week. The notice lasts until the week closes.
- The closing day is only an announcement. Requests are accepted until a planner closes the week, whether that's early or late. The day can't be moved to one that has ended in every time zone, and next week's falls on the same weekday.
- A planner can't close a week if a plan, the list of current products or an offer has changed since the overview showed it. A new name, notice or closing day doesn't count as a change. A request that arrives just before the closing counts.
- A week has one spreadsheet, whose rows go by distributor and then by product, both by name. Other records of closed weeks show one product at a time, beginning with the first by name.

### People
- Planners add buyers without an admin's approval, under any name. A buyer who is made a planner stops buying for their distributor.
- An address that's already invited can't be invited again. Whoever may withdraw an invitation can **Send again**, which replaces the link and nothing else. Someone who is disabled has to be enabled first.
- An invitation is good until it's withdrawn or expires, even if its sender is disabled.
