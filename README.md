# Van Stock Book

This is a stock book for a distributor whose vans carry cartons, which hold strips, which hold sachets. It keeps sealed and loose goods apart, so that salespeople finish the loose ones before they break another carton.

In the morning, the storekeeper loads each van. On the route, its salesperson makes each shop's bill on their phone, which needs a connection, and is told what to open, hand over and charge. In the evening, the storekeeper counts the van and its cash, and closes the day. The app then points out what's short or over, and any carton that was opened without need.

NOTES.md has the rules, and AGENTS.md shows the way around the code.

## A first day

You need Stet, and Node 22.15 or later. This starts the app with an empty book, which it saves in data/.

    ADMIN_EMAIL=you@example.com ADMIN_PASSWORD=a-long-password stet run

1. Open http://127.0.0.1:8080, and sign in with that address and password. You're the owner, who can do all that a storekeeper does.
2. Under **Products**, add these two.

   | Name | Strips in a carton | Sachets in a strip | Carton price | Strip price | Sachet price |
   |-|-|-|-|-|-|
   | Shampoo | 24 | 16 | 320 | 14 | 0.90 |
   | Tea | 5 | 12 | 520 | 107.50 | 9.25 |

3. Under **People**, invite Ravi at ravi@example.com. His link is printed in your terminal instead of being mailed. Open it in a private window, choose a password, and sign in as him. That window is his phone.
4. In your own window, under **Vans**, add Van 1 with Ravi as its salesperson. Press **Start** on its card. Enter 3 cartons, 2 strips and 5 sachets of Shampoo and 2 cartons of Tea, and press **Load the van**.
5. As Ravi, press **Sell** on Shampoo, and type 3 for three strips. Only two are loose, so he's told "Open 1 carton" and "Hand over 3 strips", for ₹42.00 in cash. Press **Record the bill**.
6. In your own window, press **Count and close**. It says that 2 cartons + 23 strips + 5 sachets of Shampoo should be left. Suppose that Ravi broke a second carton, and enter 1 carton, 47 strips and 5 sachets. Press **As in the book** for Tea, and enter 42 for the cash.
7. Press **Close the day**. The question names Shampoo, with "1 carton opened without need". Press **Close it**.
8. **Past days** now has 1 carton opened without need, 1 opened for sales, no count that was short, and ₹42.00 of sales.

## Limits
- Entering a bill again after a load can change what the book hands over, so the count may blame a carton wrongly.
- Before unloading a mistaken load, cancel the bills that drew on it, and enter them again afterward.
- An unfinished count or bill is lost on reloading or leaving. A count's typed figures sometimes come back, but don't rely on that.
- Goods with no price sell for ₹0, and their day can still match.
- Past days' filter and search can miss days. Filtering "Sold by" to one person leaves out a day on which two people sold. The search doesn't read a day's name or its findings, so "Tue" and "short" find nothing.
- Names that only look alike are accepted, such as Ravi and the same name with a Cyrillic "а".

## What's proved and what's tested

The proofs cover the arithmetic and what the server saves. The screens are only tested.

    stet prove                # proves the claims
    stet test --scripts       # runs the tests, some of which need Chromium

### Proved
- **Selling.** A shop gets exactly as much as it ordered, and a van never sells more than it holds. No other way of serving the sale would open fewer cartons or strips, and what the book has opened stays opened that day. A van's stock always agrees with its loads, unloads and sales.
- **Bills.** A bill is saved with the items that were sent, at that moment's prices, and charges for just what left the book. It's numbered without gaps, and all that can happen to it is that it's cancelled whole. A new cash bill is rounded to the nearest rupee, and the cash due is the sum of the cash bills that weren't cancelled.
- **Loading.** A load or an unload is saved only if its products have had just as much loaded and unloaded as its sheet says it had seen.
- **Counting.** A count can't have more sealed packs than the van was given, and every row of an accepted count is kept. If packs were opened behind the book's back and nothing was lost, a true count finds exactly those. Goods that have only gone missing are a shortage. Goods that are over, extra sealed cartons and any difference in the cash are always serious findings.
- **Cancelled sales.** The book finds exactly the cartons that only cancelled sales needed, taking the other sales as they were handed over. A count that matches the book points them all out. No carton counts both for sales and as opened without need.
- **Days.** Nothing that's saved in a closed day changes, and the van's next day starts with just what was counted.
- **People.** A salesperson changes only their own van's stock, and only they make its bills. Asking for another van's book, entries or bills gets one refusal, whether or not that van exists. Only a storekeeper or an owner loads or counts a van, or changes products, vans and days. Every entry is in its maker's name.

The proofs take Stet's store and accounts on trust, and say nothing of a request that panics, which saves nothing. They're about changes, so they hold of a book that began empty. In a book that an earlier release saved, the old rows are only checked for their days, pack sizes and counts.

### Checked on every change, but not proved
Only a storekeeper sets someone else's name, and a person has at most one van. Nobody is given a name that reads the same as someone else's, apart from an owner whom ADMIN_EMAIL adds. That much is also proved of invitations, though which names read the same is only tested.

### Only tested
- The screens send what was typed and what they had seen, and show the right figures and findings.
- A valid request is saved, and a load, an unload or the cash is saved with the figures that were sent.
- A bill is refused if its stock or prices have changed, a bill during the count stops the closing, and each refusal names the products at fault.
- A count finds the right things when packs were opened and goods are missing too, and a shortage is given the right worth.
- A shortage or a needless carton reaches the day's summary, and the figures on a van's card and in Past days add up.
- The rules for dates, accounts, products and vans are kept, and the lists of vans and past days give away nothing about another van.
- Books that earlier releases saved still open, and keep their totals.
- The app survives races, lost replies and crashes, and saves the longest lists in good time.

## The page's parts
The page uses Stet's look, data table, dialogs, tabs, menus, toasts and combobox. The load and count sheets and a bill's items are plain forms and lists, since a data table or a grid draws only some of its rows, and the grid is made for a keyboard. The question before closing is an `AlertDialog`, since `dialog.confirm` takes only plain text.

## Putting it online
Stet's pages are experimental, and so are its tables on disk, which hold the entries and the bills. Back up before you deploy the release that brought bills or the one that brought rounding, since earlier ones can't read what they save.

For a hosting service, run `stet release --verify --target x86_64-linux-gnu` and then `stet deploy docker`, which adds a Dockerfile and out/backup. Ship everything in out/, and give it these settings. `stet doc DEPLOY BACKUPS` has the rest.
- HOST=0.0.0.0 serves other machines, and PORT is 8080 by default. HOSTS lists the names that people call it by, separated by commas, such as notes.example.com or a router's nas.lan or nas.fritz.box. The server refuses any other, apart from an address or a local name such as localhost.
- STET_BEHIND_PROXY=https says that a proxy in front of it handles TLS. With no proxy, as on a local network, set it to `none`. Passwords and cookies then travel unencrypted.
- DATA is the folder that it saves in, which has to be on a disk that lasts. After the first start, set DATA_THERE=1, so that it won't start empty if that disk is missing. Back it up with `out/backup --from FOLDER --to NEW_FOLDER`, and never with cp.
- ADMIN_EMAIL and ADMIN_PASSWORD add an owner. Use an address that's yours, since its mail can reset the password. If no owner can sign in, a new address adds another. Any owner can demote or disable the others.
- SMTP is the mail relay's HOST:PORT, and SMTP_LOGIN is user:password@HOST if it needs a login. MAIL_FROM is the sender's address, and SITE_URL is where a mail's links lead. Without these, nobody can be invited.
