# Evenhand

A web app that shares a factory's scarce output among its distributors, under a rule that gives a rationed buyer nothing extra for inflating an order. Each week, buyers privately state how many cases they need of each product that they're offered, and a planner enters each product's output and any guaranteed minimums, which can be cut for one bad week. One closing then splits every product by itself: it meets the minimums, raises everyone evenly until the stock runs out, and carries unmet need into the next week. NOTES.md has the rules.

## Starting it

    ADMIN_EMAIL=you@example.com ADMIN_PASSWORD='a long password' stet run --watch
    stet test     # runs the tests, which need Node 22.15 or later, and Chromium
    stet prove    # proves the claims

Open http://127.0.0.1:8081 and sign in as that admin. Add the distributors, and invite a buyer for each. Under Products, rename "Product 1" and add any others. With no mail settings, each invitation's link is printed. Then open each product under This week and enter its output, and close the week once the requests are in. In later weeks, **Repeat last week's outputs** fills in the missing ones with one press. The server also starts with no settings, but has no planner until it's given an admin.

Anyone can create an account, and sees no figures until a planner says which distributor they buy for. Planners are trusted: they see every request, and could invite a second address of their own as a buyer. So a buyer's page gives the address of whoever last saved the request (NOTES.md, Ordering). Admins give out roles, and can demote or disable each other.

Two distributors, or two products, can't have the same name, whatever its case, spacing or invisible characters. But names that only look alike count as different, so "Alder" with a Cyrillic A would be a second distributor, with a share of its own.

## What's proved, and what's tested

*Odd cases* are the last few, which are too few to give one more to everyone who is short. Distributors stand in a *line* for them. *Padding* is asking for more than you need.

**Proved of each product's split,** for any requests, and any supply that covers the week's minimums (share/rationing.stet and share/sheet.stet):
- It always returns an answer.
- Nobody gets more than they asked for. Everyone gets this week's minimum, or their whole need if that's less.
- Cases allotted and left over add up to the supply, and none is left over while anyone is short.
- Counting from the minimums, nobody is ahead of someone who is short, except by one case if they were earlier in line.
- Within one week, a rationed buyer gets no more by asking for any other amount. If they ask for more, nobody's allotment changes.

**Proved of Cut to fit** (share/cuts.stet): each cut is its standing minimum's share of the output, rounded down. None is above its standing minimum, and together they're within the output. That the page passes it the typed figures, and fills in the right rows, is only tested.

**Proved of Repeat last week's outputs** (src/repeating.stet):
- It never replaces an output that has been entered, and changes nothing in the factory's data but the open week's missing outputs.
- Each current product without an output gets exactly the one that it had in the last closing, if it was in that and the figure meets this week's minimums. No other product gets one. Adding up those minimums is only tested.
- The number that it reports is how many it copied, and it refuses a press for any week but the open one.

When the button is offered, and what the page says afterward, are only tested.

**Proved from week to week** (share/turns.stet and share/many_weeks.stet):
- If one distributor gets an odd case while another goes short without one, the second stands ahead of the first next week.
- Nobody is overtaken in line by a newcomer, or by a distributor that got at least as many cases above its minimum as they did.
- Until a buyer is sent more than it really needs, its padding changes nobody's allotment or place in line, however many weeks that lasts. This supposes that the plans and the rivals' requests are the same either way.

Those hold for each product in every closing that the server can save (src/week_to_week.stet). They don't promise that odd cases even out: a distributor can lose its place in a week when nobody is short, and so miss every one, and asking for less can win one (NOTES.md, Sharing). Padding that is delivered comes out of the share of any rival who is short (NOTES.md, Sharing).

**Proved between products** (src/independence.stet): a product's split depends only on the distributors, and on its own offer, plan, requests and last split. The split settles its allotments, and next week's carried need and line. Saving another product's plan or offer, discontinuing it or bringing it back changes none of that, and nor does an order that leaves this product out. But the order form sends all of a buyer's products together, so it's only tested that changing one there leaves the others alone.

**Proved of every change that the server can save** (src/state_rules.stet):
- Only a distributor's own buyers change its request, and only for the open week. A planner never does, even if they're listed as a buyer.
- A request can't change while its distributor is retired or isn't offered the product, and no request is saved that keeps more cases than were carried.
- Only a planner changes the distributors, their buyers, the products or a plan, and a plan only while its week is open. The one exception is that the server adds "Product 1".
- Only a planner sets someone else's name.
- Only a planner closes a week. Weeks close in order, and a closed one is never changed.
- A closing has a split for every current product, and for no other. It opens the next week with the same standing minimums, and no cuts.
- Retiring a distributor ends its standing minimums and its cuts. Taking a product from it, or discontinuing one, ends those for that product.
- A distributor may know of a product only once it has been offered it, and from then on.
- Each product is split from its saved output and requests, and from each cut or else the standing minimum. Each distributor that takes part is counted once. Its line for odd cases and its carried need come from the week before (src/audit.stet).
- The last current product isn't discontinued.
- No distributor or product is ever removed, and each buyer's distributor exists.

Each of those is checked as a change is saved, too. It's also proved that retiring or restoring a distributor changes nobody else's minimum or cut (src/distributors.stet), and that those who keep a product keep theirs when its offer changes (src/products.stet).

The proofs trust Stet's store, and its sign-in for who the caller is. Data that an earlier release saved is mostly trusted too. A start checks only that each buyer's distributor exists, that each private row has the right owner, and that the open week has no closing yet.

**Checked at each change, and not proved:** no cut is above its standing minimum, and the week's minimums are within the output.

**Proved to be accepted** (src/valid_calls.stet), though getting a call to the server and onto its disk is only tested:
- Once every current product has an output, a planner who has seen the current plans can close the week. No request, minimum, cut or carried need can make that fail or panic.
- A buyer who has seen their current form can save any valid request for each product on it, and each reads back as they typed it.

**Proved of what a buyer is sent** (src/privacy.stet): their week, their history of any product and the answer to saving an order, including any refusal, stay the same whatever changes in:
- another distributor's request, who buys for it, its name, or whether it's there or retired;
- a product that was never offered to their distributor, including whether it exists;
- who else is offered one of their products;
- any output, or another distributor's standing minimum or cut;
- any part of a closed week but their own figures and the time that it closed.

That covers only those three calls, and not how long they take. It leaves out people's names and addresses, so it's only tested that a buyer is sent just those of whoever saved their own request. Requests, plans and closed weeks are also private rows, and the compiler checks that only six functions open them. That no other reply gives anything away is tested, by playing weeks twice with different secrets and comparing all that a rival is sent. A rationed buyer's own allotment does show how large the even share was, and their own cut roughly how deep a shortfall is.

**Only tested:**
- The plan that's saved is the one that the planner typed, and their other actions leave the standing minimums alone.
- A buyer's form has every product that they're offered, and they're sent the right allotment, minimums and carried need.
- Colleagues who change different products don't undo each other, and an unchanged request keeps its saver.
- A closing is refused on plans or offers that have changed.
- Older data becomes the first product's.
- Only Save or Add changes an offer, whatever keys are pressed in its dialog.
- A distributor that leaves while a plan is being typed stops counting in it.
- The order form asks before it's left unsaved.
- Names are unique and have no control characters, a planner isn't listed as a buyer, and the other valid changes are accepted.
- The accounts and invitations, the overview, the spreadsheet, and all that the page shows.

The tests compare the server with a plain model over drawn runs of weeks with two products (src/model.tests). They also include out-of-date screens, races, lost replies and crashes, and a year on the built server, both with 500 distributors and with 200 and 30 products. That the top bar fits was measured by hand, from 280 to 1,500 pixels.

That Save request stays in view is tested in Chromium, with 30 products, at a desktop's size and a phone's. That no message covers it, the bottom bar or another message is tested in five sizes of window. No real phone's keyboard was tried. The page asks that a keyboard shrink the window, and is tested in one that small. A browser that ignores this, as Safari on an iPhone may, can show its keyboard over the button.

In a year in which 200 distributors ordered all of 30 products each week, an order took about 1 ms on the server, the overview 13 ms, repeating the outputs 5 ms and a closing 21 ms. The server ended with about 260 MB of memory and 250 MB on disk, and restarted in a second.

A plan's page suits up to about 500 distributors, for which a save takes about a second in Chromium. The browser's work grows with the square of the rows: a save takes about 15 seconds with 1,000, and times out with 2,000.

## Finding your way

- share/ has the rule and the line for odd cases. The server closes weeks with it, and the page previews with it. The page also takes Cut to fit from there.
- src/ is the server. Start at state.stet, for the data and its rules, and access.stet, for who sees what.
- share/many_weeks.stet, and independence.stet, privacy.stet, valid_calls.stet and week_to_week.stet in src/, have only proofs.
- src/one_product.stet has the types that were saved before there were products, and test/one_product/ has such data.
- site/src/ is the page, with a file for each screen.

The page uses Stet's look, data tables, dialogs, menus, toasts and icons, and `MultiSelect` for picking distributors. It leaves four parts that might have fitted. The table's `grid` would keep the minimums outside the form that saves them together with the output. For choosing one distributor or product, a plain select serves in place of `combobox`, since those lists are short, and of `tabs`, since thirty wouldn't fit in a row. Times are given in full and not by `relative_time`, since they show whether a request was made before a closing.

## Putting it online
Stet's pages are experimental, and `stet doc KNOWN.pages` lists their known bugs.

Back up data from before there were products, since the first start upgrades it, and the older version then refuses it.

For a hosting service, run `stet release --verify --target x86_64-linux-gnu` and then `stet deploy docker`, which adds a Dockerfile and out/backup. Ship everything in out/, and give it these settings. `stet doc DEPLOY BACKUPS` has the rest.
- HOST=0.0.0.0 serves other machines, and PORT is 8080 by default. HOSTS lists the names that people call it by, separated by commas, such as notes.example.com or a router's nas.lan or nas.fritz.box. The server refuses any other, apart from an address or a local name such as localhost.
- STET_BEHIND_PROXY=https says that a proxy in front of it handles TLS. With no proxy, as on a local network, set it to `none`. Passwords and cookies then travel unencrypted.
- DATA is the folder that it saves in, which has to be on a disk that lasts. After the first start, set DATA_THERE=1, so that it won't start empty if that disk is missing. Back it up with `out/backup --from FOLDER --to NEW_FOLDER`, and never with cp.
- ADMIN_EMAIL and ADMIN_PASSWORD add an admin. Use an address that's yours, since its mail can reset the password. If no admin can sign in, a new address adds another.
- SMTP is the mail relay's HOST:PORT, and SMTP_LOGIN is user:password@HOST if it needs a login. MAIL_FROM is the sender's address, and SITE_URL is where a mail's links lead.
