# Reviews

## 2027-01-09, at 187c70d
There are three bugs, all on the page. None was found in the split, the saved data, privacy or Repeat last week's outputs.

### Tried
- On the built server, 150 random weeks of orders, plans, cuts, offers, retirements and repeats, against a new model that deals one case at a time. The model took the line for odd cases from the server. Every figure agreed.
- Repeats that race 30 plans, four closings at once, a restart, a buyer and a stranger at the planners' calls, extreme week numbers, names that look like formulas, one address invited twice, and an ADMIN_EMAIL that's taken.
- On the page, colleagues who change one order or plan, products and distributors that come and go during typing, late and lost replies, changes during the closing's dialog, numbers typed in several ways, a closing day in 9999, and the order form in eight window sizes.

### Bugs
Bugs 1 and 2 start in week 1 with Alder, Birch and Cedar, who each ask for 500. The saved plan has an output of 120, and standing minimums of 60, 30 and none.

**1. Cut to fit counts a distributor that has left the plan, and so cuts the others too far.**
- Input: a planner types an output of 45 and presses Cut to fit. Before they save, a colleague retires Birch, whose row goes from the table. The planner presses Cut to fit again, then Save plan, Use theirs, and Save plan. The week is closed.
- Right: Birch loses its minimum at once (NOTES.md), so the standing minimums come to 60. Alder's cut is 45, and the closing gives Alder 45 and Cedar 0. That's what happens if nothing was typed or filled in on Birch's row.
- Seen: the page says "The standing minimums come to 90 cases" above a table that has only Alder's 60, and fills in a cut of 30. The first Save says that something was removed, but not that Alder's cut is wrong. The closing gives Alder 38 and Cedar 7.
- Taking the product from Birch does the same. With an output of 70, Cut to fit is then still offered although Alder's 60 fits. It cuts Alder to 46, and Alder gets 58, which is below its standing minimum.

**2. A mistyped figure for a distributor that has left stops the plan from being saved.**
- Input: a planner types `1x` as Birch's cut, and a colleague retires Birch. The planner types an output of 200, and presses Save plan several times.
- Right: Birch takes no part, so its cut doesn't count. The plan can be previewed and saved, as an order can after it loses a mistyped product.
- Seen: the preview says "The cut for Birch can't be read", and each press says "Minimums cut: Enter a whole number." There's no field for Birch to mend, and no Use theirs. The saved output stays 120, and the planner has to reload.

**3. On a phone, the page's own messages hide Save request.**
- Input: a buyer with 30 products, in a window of 390 by 800, types 70 and 40 for the first two. They open History, come back by This week, and type in the first product again.
- Right: Save request "stays in view for as long as the form does, on a phone too" (NOTES.md, and the ticket's case 8).
- Seen: the notice "This page has changed, and your text may not have been saved" covers the whole button, and most of the bottom bar. It was still there after two minutes. Dismissing it also takes away the figures that it quotes.
- Saving twice, a second apart, covers the button too, with the second "Your request is saved", until the toasts go.

### For the owner to decide
The first is new. README.md or NOTES.md names the rest, and each was tried.
- **An unsaved order is dropped without asking.** A buyer who types 29 figures, looks at History and comes back finds them all at 0. The notice quotes the bare numbers, without their products. A plan's page asks before it's left, and a reload keeps an order.
- **One distributor can miss every odd case.** With 21 cases a week, let Alder and Birch ask for 50 each in odd weeks, and for 10 and 11 in even ones, giving up what they carry. Alder got the odd case in all four short weeks.
- **Asking for less can win an odd case.** With outputs of 21, 100 and 21, Birch asks for 50, 5 and 50. Alder gets 26 in all by asking for 11, 5 and 50, but 27 by asking for 10, 6 and 50. Both give up what they carry.
- **Padding by a buyer who isn't rationed costs a rival.** With 100 cases and needs of 30 and 90, they get 30 and 70. If the first asks for 60, they get 50 each.
- **A planner can change a request through a second address,** by inviting it as a buyer. An order of 500 became 5, and only the address on the receipt showed it.
- **Repeat skips a product whose minimums are above last week's output,** which is NOTES.md's open question. In the random weeks it did as NOTES.md says.
- **A plan's page is slow with 1,000 distributors.** Adding them, opening the plan and saving it took 33 seconds in all, against 4 with 200.

A real phone's keyboard wasn't tried.

## 2027-01-09, second review, at 71e4a48
There are three new bugs. The first loses saved data, and the other two are small. The code hasn't changed since the review above, so its bugs are still open, and weren't tried again.

### Tried
All of this was on the built server, with Chromium for the page.
- The dialogs for offers, invitations and buyers, and the forms that rename, by keyboard and mouse, and while a colleague changes the same thing.
- Joining while being invited, odd addresses, a planner acting on an admin's invitation, and people who are demoted, disabled or moved with a page open. Two people on one browser saw nothing of each other's, and a buyer's open page was sent nothing when a rival's request or the output changed.
- Back and Forward between two plans, nine plans in tabs, a product that's taken and given back during typing, saving while offline or while the server is down, three time zones and four other languages.
- A data file that's cut short, damaged or missing, a second server on the same data, a linked data folder, data from before there were products, and a mail relay that's down across a restart or refuses one address.
- History and the spreadsheet with 30 products, for three years with 200 distributors and nine weeks with 1,000. Each call took under 0.1 seconds.

### Bugs
Each starts in week 1 with Alder, Birch and Cedar, who each ask for 500 of Flour, which is offered to everyone. Its saved plan has an output of 120, and standing minimums of 60, 30 and none.

**1. Enter in "Find a distributor" saves the half-made offer if the search has no match, which erases standing minimums.**
- Input: under Products, a planner presses Offer to… for Flour, and chooses "Only those that I pick". They type `Adler`, and press Enter, which is the key that picks a name that's spelled right.
- Right: nothing is picked or saved, and the dialog stays open. The planner was searching, and hasn't chosen to take Flour from anyone.
- Seen: the dialog closes, Flour is "For no distributor", and every standing minimum for it is gone. Offering it to everyone again doesn't bring them back, and the closing then gives 40, 40 and 40 in place of 70, 40 and 10.
- `Birch` with a space after it finds no match either, and does the same. So does a slip partway through a list: `Alder`, Enter, `Brich`, Enter leaves Flour to Alder alone, and erases Birch's 30.
- In Add a product, it gives a name away. A planner names it "Own brand", chooses "Only those that I pick", presses Pick all, and types `Birch` and Enter to find the one to leave out. A name that's already picked has no match, so the product is added for all three. Birch's buyer still sees "Own brand" under History once the offer is corrected.

**2. The closing day can be moved to yesterday.**
- Input: a planner in Tokyo, at 10:31 on January 9, saves a closing day of January 8. That day has ended in UTC too.
- Right: it's refused, since "the day can't be moved into the past" (NOTES.md).
- Seen: "The announcement is saved", under a heading that says "Was due to close on Jan 8, 2027, and is still open". It was accepted in Berlin too. A comment in the code allows yesterday until 12:00 UTC on purpose, but NOTES.md has no such exception.

**3. One invisible character makes a second Alder.**
- Input: a planner adds a distributor by pasting `Alder` followed by U+2800, the blank Braille pattern. Its buyer asks for 500.
- Right: it's refused, since two names can't be the same, whatever "any invisible characters" in them (NOTES.md). A zero-width space is refused.
- Seen: the list has two rows that both read Alder, and each gets a share at the closing. U+2800 alone is accepted too, and gives a row with no name. This is unlikely to happen by accident.

### For the owner to decide
The first is new. NOTES.md names or implies the rest, and each was tried.
- **An invitation outlives the admin who sent it.** An admin invited a second address as an admin, and was then disabled. The link still worked, and the new account disabled the first admin. People lists the invitation, but not who sent it.
- **A retired distributor's buyers go on learning the factory's news.** After Birch was retired, its buyer saw the week's notice, and the name of a product that was then added for everyone.
- **Retiring a distributor by mistake can't be fully undone.** Restoring Birch in the same week left it without its standing minimum of 30. The dialog does warn that minimums are lost.
- **A name that only looks the same gets a share of its own,** as Alder with a Cyrillic A did.
