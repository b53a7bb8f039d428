# Notes

## Open questions about the spec
- Should the first press of **Save plan** go through when the only change by a colleague is that a distributor has left? For now it only points out that the plan has changed, as it does for any change, and the second press saves. That gives the planner a chance to ease cuts that were made to fit the lost minimum.

## Rules that must always hold
### Who may see and do what
- A **buyer** signs in for one distributor. They state and change its requests, and see its requests, minimums, cuts and allotments. They see nothing about any other distributor, such as its minimum, its cut or its buyers, and nothing of a product that was never offered to their own, not even that it exists. Nor do they see the output or any total, from which another's figures could be worked out. Their own cut may show roughly how deep a shortfall is.
- A **planner** sees everything. They enter the output, the minimums and the cuts, close the week, keep the lists of distributors and products, and say who buys for which and who is offered what. They can't state or change anyone's request.
- An **admin** is a planner who also gives out roles.
- Anyone else, signed in or not, can only read how the rule works.

### Products
- Each product has its own output, standing minimums, cuts, requests, carried need, left-over cases and line for odd cases. Every rule about those holds for each product separately, and cases of different products are never added together.
- Nothing that's asked, planned or offered for one product changes another's allotments, carried need or line for odd cases.
- A distributor **takes part** in a product while that's current and offered to it, and it isn't retired.
- A product is never removed, and at least one is current.
- An offer changes only when a planner presses **Save** or **Add**.

### The split
- Nobody gets more than they asked for.
- Everyone gets this week's minimum, or all that they asked for if that's less.
- Beyond the minimums, everyone's allotment rises evenly. Nobody is more than one case ahead of someone who is still short.
- No case is left over while anyone is short.
- Whole cases allotted and left over add up to the supply.
- A rationed buyer can't gain by asking for more, in that week or a later one, for as long as its real need goes unmet. After that, see Padding below.
- Padding that brings no extra case changes nobody's place in the line for odd cases.
- A distributor gets one share, however many people buy for it.

### Minimums
- A distributor's minimum for the week is its **cut** if it has one, and otherwise its **standing minimum**. The split, the preview, closed weeks and spreadsheets all use that.
- A standing minimum changes only when a planner changes it, or its distributor stops taking part.
- A cut is from 0 up to its standing minimum. It ends at the closing, or when its distributor stops taking part, so none outlasts its week.
- A distributor that takes no part in a product has no effect on its Cut to fit, or on whether its plan can be saved.
- The week's minimums come to no more than the output, even if some wouldn't be used. The standing ones may come to more.

### The weeks
- One week is open at a time, and closing it opens the next. A closing closes every current product, or none.
- Requests lock when the week closes, and so does the plan.
- A week is split from exactly the requests and the plan that were saved, and is never changed afterward.
- Unmet need carries into the next week. Only the distributor can reduce it, unless a week closes in which it takes no part.
- A buyer keeps no more cases than were carried, and a request can't change while its distributor takes no part.
- A week can be closed once every current product's output is entered, whatever has been requested.

### Repeating outputs
- Repeating never replaces an output that has been entered, even one that was saved a moment before the press.
- It changes nothing but the open week's missing outputs.

## Other rules that a user would notice
### Sharing
- The even share is added on top of a minimum. With 100 cases, two large orders and a minimum of 20 for one, they get 60 and 40.
- Carried need has no priority, and counts exactly as a new request does.
- Left-over cases don't join the next week's supply by themselves. The planner is reminded of them.
- Odd cases, too few to go round once more, go to the first in line who are still short. Whoever gets one goes to the back of the line, and so does a new distributor, or one that's restored after missing a closing. One that's restored sooner keeps its place and its request.
- If the stock runs out just as a distributor's turn comes, those who got a case in that round go to the back even if it needed no more. Otherwise it could send them there by padding its order. So one can lose its place in a week when nobody went short, and if such weeks alternate with short ones, miss every odd case.
- A buyer may gain an odd case by asking for less, since one that puts off its last case until an ample week keeps its turn.
- A distributor that states nothing asks for just what it carried over.
- A buyer can give up carried cases that they no longer need.
- A number of cases is a whole number from 0 to 1,000,000,000, and so is a week's whole need.

### Padding
- There's no charge for padding, and no cap on what carries over. Once a buyer's real need is met, its padding is delivered, out of the share of any rival who is short. That can also move a rival back in line.
- Planners see requests before the closing. One who raises a minimum because an order is large brings back the reward for padding, and the app doesn't prevent that.

### Products and offers
- Products' names follow the rules for distributors' names, and a discontinued product keeps its name taken. A product may have a distributor's name.
- A new factory starts with "Product 1", offered to everyone. Whatever was saved before there were products is that one's.
- A product is offered to every distributor, including later ones, or only to those that a planner picks. The form has no default for that choice, since a name that has been shown can't be taken back. One that's offered to nobody is still current, and needs an output.
- Enter in a field of Add a product or of an offer saves nothing, even in the product's name. In **Find a distributor** it picks the first match, or the one that the arrows have reached, and otherwise does nothing. Spaces around a search don't count. An empty search lists everyone, and Enter picks from that list only after an arrow key.
- Taking a product from a distributor works as retirement does, for that product alone. Discontinuing it does that for everyone. Its buyers can still read its history, under whatever name it has now.
- A discontinued product has no plan to see or save. It comes back with the offer that it has then, and with its output if that's in the same week. A distributor that's added while it's discontinued learns nothing of it until then.
- Retirement doesn't change who is offered what, so a restored distributor has its products back, along with any that were added for everyone meanwhile.

### Ordering
- A buyer has one form for all of their products. Saving states each product that's on it, or else saves nothing and names the product that was refused. A product that was offered after the form was drawn stays unstated.
- **Save request** stays in view for as long as the form does, and on a phone it's always at the foot of the window. It hides neither the field that's being typed in nor the phone's bottom bar, so the list of mistyped products beside it is cut off after three lines.
- No message covers Save request or a phone's bottom bar. Toasts go above those, and notices go below the top bar, where one that's too long for the window scrolls. A form's refusal hides the toasts of earlier saves.
- The form asks before it's left or reloaded with a figure that isn't as it's saved. Staying keeps every figure, and so does a reload.
- A request that was already stated, and that the buyer didn't change, is left as it's saved, with its saver and time. One that they did change is refused if a colleague has changed it meanwhile. If a colleague's change to another product, or a change in the list of products, reaches the form while they're typing, the first press of Save only points it out.

### The plan
- Each product's plan is saved by itself. The closing day and the notice are for the whole week, and are saved on its overview, where the week is also closed. A plan's page asks before it's left unsaved.
- The output has to be typed or repeated each week, and may be 0. A planner may change the plan until the closing.
- The overview shows each product's output from last week, which is the one that has just closed. A product that wasn't in that closing has a dash, whatever it had earlier.
- **Repeat last week's outputs** saves that figure, without any left-over cases, for each current product that has no output yet. It skips a product whose minimums are above last week's output, says why, and copies the others. Nothing is copied until a planner presses it, and a copied output is like a typed one.
- That button is offered only while it would copy something. Afterward the page says how many outputs were copied, and names every product that's still without one. A press is refused once its week has closed. One that finds nothing left to copy says so. Whenever the minimums stop an output from being repeated, the overview names the product.
- A blank cut is no cut. A plan with a cut above its standing minimum is refused, naming the distributor. A blank standing minimum counts as 0.
- **Cut to fit** is offered while the typed standing minimums come to more than the typed output. For each that's above 0, it fills in that minimum times the output, divided by their total and rounded down, in place of any cut that was there. It ignores the requests, and saves nothing.
- While a minimum or a cut can't be read, or a cut is above its standing minimum, the preview shows no allotments, and says whose it is.
- If a distributor stops taking part while a plan is being typed, its figures go with its row, and so does any earlier refusal of the plan. The other figures stay, even cuts that were made to fit its minimum.
- While the week is open, a buyer whose minimum is cut sees both figures. A cut that equals the standing minimum lowers nothing, so the buyer sees just the one.
- The open week's table has every distributor on one page, and can't be sorted by the allotments that it previews, so that a row stays put while its minimum is typed.
- A planner can show all buyers a notice, which lasts until the week closes.
- The closing day is an announcement. Requests are accepted until a planner closes the week, whether that's early or late. The day can't be moved into the past, which it's in only once it has ended in every time zone. Next week's falls on the same weekday.
- A planner can't close a week if any product's plan, the list of current products, or who is offered them has changed since the overview showed it. A new name, notice or closing day doesn't count as a change. A request that arrives just before the closing counts.
- A week has one spreadsheet, whose rows go by distributor and then by product, both by name. Other records of closed weeks show one product at a time, beginning with the first by name.

### Distributors and people
- A retired distributor takes no part in any product. It loses its standing minimums and its cuts at once, and its carried need if a week closes without it. Its buyers can still read its history.
- Two distributors can't have the same name, whatever its case, its spacing or any invisible characters in it. Letters that only look alike, such as a Latin and a Cyrillic A, count as different.
- The blank Braille pattern, U+2800, counts as a space in a name, and is saved as one. A name is trimmed, and is then refused if it has a line break, a tab or any other control character. Names that were saved before those rules stay as they are, even two that read the same.
- Renaming a distributor or a product renames it in closed weeks and their spreadsheets too.
- Planners are trusted, and add buyers without an admin's approval, under any name. So a buyer's page gives the email address of whoever last saved the request, beside their name.
- An address that's already invited can't be invited again. Whoever may withdraw an invitation can **Send again**, which replaces the link and nothing else. Someone who is disabled has to be enabled first.
- An invitation stays good after its sender is disabled, until it's withdrawn or expires.
- A buyer who is made a planner stops buying for their distributor.
