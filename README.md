# Van Stock Book

A distributor's stock book for vans that carry cartons, which hold strips, which hold sachets. It keeps sealed and loose goods apart, so that salespeople finish the loose ones before they break another carton.

- **In the morning,** the storekeeper starts a van's day and records what's loaded.
- **On the route,** its salesperson makes each shop's bill on their phone, with any products in any mix of units, paid by cash, UPI or credit. They're told what to open, what to hand over and what to charge, and a cash bill is rounded to the rupee. That needs a connection.
- **In the evening,** the book shows what should be left at each level, and the cash that's due. The storekeeper counts both and closes the day, and the app points out goods or cash that are short or over, and cartons that were opened without need. Past days has those and the sales, a month at a time.

NOTES.md has the rules.

## Limits
- Entering a bill again after a load can change what the book hands over, so the count may blame a carton wrongly.
- Before unloading a mistaken load, cancel the bills that drew on it, and enter them again afterward.
- An unfinished count or bill is lost on reloading or leaving. A count's typed figures sometimes come back, but don't rely on that.
- Goods with no price sell for ₹0, and their day can still match.

## Starting it

    ADMIN_EMAIL=you@example.com ADMIN_PASSWORD=a-long-password stet run --watch

Open http://127.0.0.1:8081 and sign in as that owner. Add some products and their prices, invite a salesperson, and add a van for them. `stet run` prints each invitation instead of mailing it. This and the tests need Node 22.15 or later, and some tests need Chromium.

    stet prove                # proves the claims
    stet test --scripts       # runs the tests, and tries the built server
    stet accept               # records the saved types, after they change

## What's proved and what's tested

The proofs cover the arithmetic and what the server saves. **The screens are only tested:** that they send what was typed, and show the right figures and findings.

Below, a *line* is one product's stock on one van for one day, and an *entry* is a load, an unload or a sale. A bill or a sale *stands* unless it has been cancelled.

**Proved of the arithmetic,** for any stock and any pack sizes.

Selling:
- A sale is refused for lack of stock just when the van has too little. Otherwise the shop gets exactly as much as it ordered, and the van has that much less.
- No other way of serving a sale opens fewer cartons, or fewer strips. So a carton stays sealed when tearing a strip would do.
- The cartons that were ordered go sealed while there are any, and no other is touched if the loose goods cover the rest.
- The strips that were ordered go whole until the loose ones run out, and no other goes if loose sachets could take its place.
- Packs are turned into sachets correctly: a sachet counts as one, goods add up, and opening a pack makes or loses nothing.

Money:
- An item costs the units that were ordered times their prices, and one with no price adds nothing.
- A recorded bill's total is exactly its items plus its round-off, which is never more than 50 paise either way.
- Rounding takes a cash bill to the nearest rupee, with exactly 50 paise going up, and never below ₹0. It leaves a UPI or credit bill exact.
- A day's cash due is exactly the sum of the totals of its cash bills that stand. The same goes for UPI and for credit.
- Any difference between the cash handed in and the cash due is a serious finding. Whether it's called short or over, and by how much, is only tested.
- The cash handed in can be left blank just when none is due.

Counting:
- A count can't have more sealed packs than the van was given, less what was unloaded. A true count is never refused as impossible, whatever was opened or lost.
- If packs are opened without the book asking for it, and nothing is lost, a true count finds exactly those.
- If goods have only gone missing, that's a shortage, and nobody is said to have opened them.
- A count that's over the book, or has more sealed cartons, is a serious finding for that product and for its day. It's never called a smaller difference.
- A carton is *spare* if the book opened it, but the sales that stand didn't need it. However long the day, the book finds exactly those. It takes those sales as they were handed over, so goods that went loose count as needed loose.
- A count points out all of a product's spare cartons, unless it finds more sealed cartons than the book has, or over half a carton of loose goods has gone. One that matches the book finds nothing else.
- So if a sale opens a carton and is cancelled at once, a count that matches the book points out one carton more.
- Whatever is counted, a product's cartons opened for sales and without need come to no more than have lost their seals, in the book or at the count. So none counts as both. If the count matches the book, they come to just the cartons that the book opened.

**Proved of every change that the server can save,** and also checked as each is saved. These rules are in src/rules.stet.

Stock:
- The book opens a pack only for a sale, and only if the same amount couldn't have been sold without opening it.
- A sale hands over exactly as much as its order, and a van's stock never goes below nothing.
- What a line has as loaded, unloaded, sold and opened is the sum of its entries, and its spare cartons follow from those entries too.
- Within a day, a pack that the book has opened stays opened. The evening's count can still find sealed a pack that the book has as opened or sold, if the van was given that many.
- A line has its product's pack sizes, and those don't change once it has been on a van.

Bills:
- Every new sale is an item of a bill. A bill is saved whole and cancelled whole, and charges for exactly as much as left the book.
- Bills are numbered from 1 in each van's day, without gaps. All that can happen to one is that it's cancelled, so no new price changes it.
- Every new cash bill is saved rounded to the nearest rupee, and no other bill has a round-off.

Days:
- A day is closed with the cash due, UPI and credit that its bills come to.
- Every line of a closed day has been counted, and no other line has.
- Nothing that's saved in a closed day changes. It's shown with the names that its products and its van have now.
- A van's next day comes after its last one is closed, and starts with just what was counted then.

People:
- A salesperson changes only their own van's stock, and only a van's own salesperson makes its bills.
- Only a storekeeper or an owner loads, unloads or counts a van, or changes products, prices, vans and days. No product, van or day is ever deleted.
- An entry is in its maker's name, and all that can happen to it is that a sale is cancelled. A day is started and closed in the name of whoever did that.

**Proved of the requests:**
- A bill is saved with the products, orders and way of paying that the server was sent, at the prices that those products have then. No product is on it twice.
- A load or an unload is saved only if each product that it moves has had just as much loaded and unloaded that day as the request says it had seen. Every load and unload raises that figure, and selling or cancelling leaves it alone. That a sheet sends the figure from when it was opened, or last refused for this, is only tested.
- Nothing in a count that's accepted is ignored. No product is in it twice, each row is saved as its line's count, and a product with no line was counted as nothing.
- No invitation makes two people's names read the same, unless they already did. Which names read the same is only tested.
- A salesperson is only let into their own van's lines, entries and bills. If they ask about any other van, they get one and the same refusal, whether or not it exists. src/privacy.stet lists the requests that this covers.
- The check of who may use a van always lets its salesperson see it, sell and cancel, and lets a storekeeper do anything with it but sell. That their requests then succeed is only tested.

**Where the proofs stop:**
- They take Stet's store and accounts on trust. The store's promise to keep entries in order is checked as each is written.
- They say nothing of a request that panics, which saves nothing.
- The rules are proved of changes, so they hold of a book that began empty. If an earlier release saved the book, the server checks only that each line has a day and its product's pack sizes, and is counted just if that day is closed.
- A line from the first version keeps the spare cartons that it was shown with, until its next sale or cancellation. Those are the ones that its cartons opened for sales leave out.

**Checked on every change, but not proved:** only a storekeeper sets someone else's name, a person has at most one van, and nobody is given a name that reads the same as someone else's, apart from an owner whom ADMIN_EMAIL adds.

**Only tested,** besides the screens:
- That a valid request is saved, and that a load, an unload or the cash is saved with the figures that were sent.
- That a refusal names each product at fault.
- That a bill is refused if its stock or prices have changed, or it's on credit with no shop, that a bill during the count stops the closing, and that a product has all three prices or none.
- That a book from before there were bills still opens, and its sales can be cancelled. The same goes for one from before rounding, whose bills and closed days keep their totals. src/old_book/ and src/unrounded_book/ are books that those releases saved.
- That the lists of vans and past days give away nothing about another van, and who may see and change accounts.
- The dates, such as that tomorrow takes no sales, and that products and vans have unique names and aren't used once they're retired.
- What a count finds when packs were opened and goods are missing too, and what a shortage is worth. Only splitting it into cartons, strips and sachets is proved.
- That a shortage, or a carton opened without need, reaches the day's summary.
- That summary's figures and their order, a day's sales, its sum of cartons opened for sales, a month's sums and the number of bills on a van's card.
- What happens with races, lost replies and crashes, and that the longest lists are saved in good time.

## The code
- share/ is the arithmetic, which both sides use. Start at handover.stet, then line.stet and findings.stet. money.stet and billing.stet have the prices, the rounding and the cash, and restocking.stet stops a load from going in twice.
- src/ is the server. state.stet has the data, rules.stet and bill_rules.stet its rules, and access.stet who may do what. sales.stet records a bill, bills.stet cancels one, and takings.stet adds them up. spare.stet finds the cartons that only cancelled sales needed. batches.stet, fewest.stet, privacy.stet, recounts.stet, totals.stet and whole_bills.stet are only for the proofs. The .tests files beside them play scenes through the real page and server, and typing.tests tries mistyped figures and the keyboard.
- site/src/ is the page, which starts in app.stet.

The page uses Stet's look, data table, dialogs, tabs, menus, toasts and combobox. The load and count sheets and a bill's items are plain forms and lists, and not data tables or grids, since those draw only some of their rows and the grid is made for a keyboard. The question before closing is an `AlertDialog`, and not `dialog.confirm`, which takes only plain text.

## Putting it online
Stet's pages are experimental, and so are its tables on disk, which hold the entries and the bills. Back up before you deploy the release that brought bills or the one that brought rounding, since earlier ones can't read what they save.

For a hosting service, run `stet release --verify --target x86_64-linux-gnu` and then `stet deploy docker`, which adds a Dockerfile and out/backup. Ship everything in out/, and give it these settings. `stet doc DEPLOY BACKUPS` has the rest.
- HOST=0.0.0.0 serves other machines, and PORT is 8080 by default. HOSTS lists the names that people call it by, separated by commas, such as notes.example.com or a router's nas.lan or nas.fritz.box. The server refuses any other, apart from an address or a local name such as localhost.
- STET_BEHIND_PROXY=https says that a proxy in front of it handles TLS. With no proxy, as on a local network, set it to `none`. Passwords and cookies then travel unencrypted.
- DATA is the folder that it saves in, which has to be on a disk that lasts. After the first start, set DATA_THERE=1, so that it won't start empty if that disk is missing. Back it up with `out/backup --from FOLDER --to NEW_FOLDER`, and never with cp.
- ADMIN_EMAIL and ADMIN_PASSWORD add an owner. Use an address that's yours, since its mail can reset the password. If no owner can sign in, a new address adds another. Any owner can demote or disable the others.
- SMTP is the mail relay's HOST:PORT, and SMTP_LOGIN is user:password@HOST if it needs a login. MAIL_FROM is the sender's address, and SITE_URL is where a mail's links lead. Without these, nobody can be invited.
