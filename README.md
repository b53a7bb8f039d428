# Evenhand

Evenhand is a web app that shares a factory's scarce output among its distributors. When a factory runs short, distributors double their orders in the hope of getting half. Here that gains them nothing.

Each week, every distributor's *buyers* privately state how many cases they need of each product. A *planner* at the factory enters each product's *output*, and any guaranteed minimums. The output and the *supply* are one thing, which the page and the code call by both names. When the planner closes the week, the app meets the minimums, and then raises everyone evenly until each is satisfied or the stock runs out. Unmet need carries into the next week. NOTES.md has the full rules.

## An example

Start the server from this folder. It saves its data in data/, and this example supposes that there's none yet.

    ADMIN_EMAIL=you@example.com ADMIN_PASSWORD='a long password' stet run

1. Open http://127.0.0.1:8080, and sign in with that address and password. You're an admin, which is a planner who also gives out roles.
2. Under **Distributors**, add Alder, Birch and Cedar.
3. Press **Invite a buyer** beside each, and invite Ann at ann@example.com, Bo at bo@example.com and Cy at cy@example.com. There are no mail settings, so the server prints each invitation's link in the terminal.
4. Open Ann's link, set a password, press **Sign in with it**, and sign in as Ann. Type 90 in **New cases needed**, and press **Save request**. In the same way, ask for 500 as Bo, and 10 as Cy.
5. Sign out, and sign in as the admin again. Under **This week**, open Product 1. Type an output of 100 and a standing minimum of 20 for Alder, and press **Save plan**.
6. Press **All products**, **Close the week**, and **Close and allot**.

The page then shows these allotments.

| Distributor | Need | Minimum | Allotted | Unmet |
|-|-|-|-|-|
| Alder | 90 | 20 | 55 | 35 |
| Birch | 500 | 0 | 35 | 465 |
| Cedar | 10 | 0 | 10 | 0 |

Alder gets its 20 first, and then everyone rises evenly. Cedar is satisfied at 10, and the stock runs out once the others have risen by 35. Birch would have got the same 35 by asking for 50, or for 5,000.

## Running a week

Under **Products**, a planner renames "Product 1", adds others, and says which distributors are offered each. Every product is split by itself.

While the buyers make their requests, open each product under **This week** and enter its output. The page previews the split as you type. If little has changed, **Repeat last week's outputs** fills in the missing ones. A standing minimum stays from week to week, so if the output can't meet those, enter a *cut* for this week alone, or press **Cut to fit**.

Close the week once the requests are in. Each buyer then sees their own allotments, and you can download them all as a spreadsheet for shipping. Closed weeks are under **History**.

## What's proved, and what's only tested

`stet prove` proves the claims, and `stet test --scripts` runs the tests, which need Node 22.15 or later, and Chromium.

*Odd cases* are the last few, which are too few to give one more to everyone who is short. Distributors stand in a *line* for them. *Padding* is asking for more than you need.

### Proved

**Each split is fair** (share/rationing.stet and share/sheet.stet). There's a split for any requests, and any output that covers the minimums. Nobody gets more than they asked for, and everyone gets this week's minimum, or their whole need if that's less. Cases allotted and left over add up to the output, and none is left over while anyone is short. Counting from the minimums, nobody is ahead of someone who is short, except by one case if they were earlier in line.

**Padding doesn't pay** (share/rationing.stet and share/many_weeks.stet). Within a week, a rationed buyer gets no more by asking for any other amount. Until a buyer is sent more than it really needs, its padding changes nobody's allotment or place in line, for any number of weeks. That supposes that the plans and the rivals' requests are the same either way.

**Odd cases are taken in turn** (share/many_weeks.stet). A distributor that goes short without an odd case stands ahead next week of any that got one. Nobody is overtaken by a newcomer, or by one that got at least as much above its minimum. That doesn't promise that odd cases even out (NOTES.md, Sharing). These results hold for every closing that the server can save (src/week_to_week.stet).

**The server keeps its rules** (src/state_rules.stet). Each of these is also checked as a change is saved.
- Only a distributor's own buyers change its request, and a planner never does. They can do so only for the open week, while it isn't retired and is offered the product, and they can't keep more cases than were carried.
- Only a planner changes the distributors, their buyers, the products, a plan or someone else's name, though the server adds "Product 1". A plan changes only while its week is open. The last current product isn't discontinued, and a product is known to just those that have been offered it.
- A distributor that's retired or loses a product loses its standing minimum and its cut.
- Only a planner closes a week. Weeks close in order, and a closed one never changes. Every current product is split from its saved plan and requests, with the line and the carried need that the week before left. The next week has the same standing minimums, and no cuts.

It's also proved that retiring a distributor, or taking a product from it, leaves the others' minimums and cuts alone (src/distributors.stet and src/products.stet).

**Valid calls are accepted** (src/valid_calls.stet). Once every current product has an output, a planner who has seen the current plans can close the week, whatever has been requested. A buyer who has seen their current form can save any valid request, and it reads back as they typed it.

**A buyer is sent no secrets** (src/privacy.stet). Beyond their own figures, their week, their history and the answer to saving an order don't depend on any output, or on another distributor's existence, name, buyers, requests, minimums, offers or allotments. Nor do they depend on a product that was never offered to their own. This covers only those three calls, and not how long they take, or people's names and addresses.

**Products don't affect each other** (src/independence.stet). Planning, offering or discontinuing one product changes nothing that another is split from, and nor does an order that leaves that other out.

**Cut to fit** gives each standing minimum its share of the output, rounded down, so that the cuts fit (share/cuts.stet).

**Repeating the outputs** changes nothing but the open week's missing outputs (src/repeating.stet). Each current product without one gets exactly last week's, if it had one and that meets its minimums. The number that it reports is right, and it refuses any other week.

The proofs trust Stet's store and its sign-in. They mostly trust data from an earlier release too, since a start checks only that each buyer's distributor exists, that each private row has the right owner, and that the open week has no closing.

### Checked at each change, and not proved

No distributor or product is removed, and each buyer's distributor exists. No cut is above its standing minimum, and the week's minimums are within the output.

### Only tested

Everything else is only tested. That includes all that the page does, the accounts and invitations, the rules for names, the spreadsheet, the upgrade of older data, and getting a call to the server and onto its disk. It's also only tested that:
- the plan that's saved is the one that was typed, its minimums are added up rightly, and a planner's other actions leave them alone;
- a buyer is sent every product that they're offered, with the right figures;
- changing one product on the order form leaves the others alone, and colleagues don't undo each other;
- a closing is refused on plans or offers that have changed, and the other valid changes are accepted;
- no other reply gives a secret away, and a buyer is sent just the name and address of whoever saved their own request.

The tests compare the server with a plain model over drawn weeks, and play weeks twice with different secrets to compare what a rival is sent. They also try out-of-date screens, races, lost replies, crashes, several sizes of window, and a year on the built server.

## Limits

- Planners are trusted. They see every request, and could invite a second address of their own as a buyer. Admins can demote or disable each other.
- Anyone can create an account, but sees no figures until a planner says which distributor they buy for.
- A rationed buyer's own allotment shows how large the even share was, and their own cut shows roughly how deep a shortfall is.
- Padding by a buyer whose real need is met is delivered, at the cost of any rival who is short.
- Names that only look alike count as different, so "Alder" with a Cyrillic A would get a share of its own.
- A plan's page suits up to about 500 distributors, for which a save takes about a second in Chromium. It takes about 15 seconds with 1,000, and times out with 2,000.
- In a year with 200 distributors and 30 products, a closing took 21 ms. The server ended with about 260 MB of memory and 250 MB on disk, and restarted in a second.
- No real phone has been tried, and no browser but Chromium. Safari on an iPhone may show its keyboard over Save request.

## Finding your way

share/ has the rationing rule, with which the server closes weeks and the page previews them. src/ is the server, where state.stet has the data, state_rules.stet its rules, and access.stet who sees what. site/src/ is the page, with a file for each screen. AGENTS.md says what to know before changing any of them, and `stet run --watch` follows your edits.

The page uses Stet's look, data tables, dialogs, menus, toasts, icons and `MultiSelect`. It leaves the table's `grid`, which would keep the minimums outside the form that saves them with the output. A plain select chooses one distributor or product, since the lists are too short to need `combobox`, and thirty `tabs` wouldn't fit in a row. Times are given in full and not by `relative_time`, to show whether a request came before a closing.

## Putting it online

Stet's pages are still experimental. If you have data from before there were products, back it up. The first start makes it all Product 1's, and the older version then refuses it.

For a hosting service, run `stet release --verify --target x86_64-linux-gnu` and then `stet deploy docker`, which adds a Dockerfile and out/backup. `stet help deploy` lists the other targets. Ship everything in out/, and give it these settings.
- HOST=0.0.0.0 serves other machines, and PORT is 8080 by default. HOSTS lists the names that people call it by, separated by commas, such as notes.example.com or a router's nas.lan or nas.fritz.box. The server refuses any other, apart from an address or a local name such as localhost.
- STET_BEHIND_PROXY=https says that a proxy in front of it handles TLS. With no proxy, as on a local network, set it to `none`. Passwords and cookies then travel unencrypted.
- DATA is the folder that it saves in, which has to be on a disk that lasts. After the first start, set DATA_THERE=1, so that it won't start empty if that disk is missing. Back it up with `out/backup --from FOLDER --to NEW_FOLDER`, and never with cp.
- ADMIN_EMAIL and ADMIN_PASSWORD add an admin, without whom there's no planner. Use an address that's yours, since its mail can reset the password. If no admin can sign in, a new address adds another.
- SMTP is the mail relay's HOST:PORT, and SMTP_LOGIN is user:password@HOST if it needs a login. MAIL_FROM is the sender's address, and SITE_URL is where a mail's links lead.
