# Notes

## Open questions
- Should days that the very first version saved be judged again? It missed some cartons that only cancelled sales needed. For now those days keep their findings, since a closed day never changes, so a carton that it missed still counts as opened for sales.

## Rules that always hold

### Who may see and do what
- A **salesperson** sees only their own van and its past days. They make its bills, and can cancel one. With no van, they see nothing.
- A **storekeeper** sees every van. They keep the lists of products, prices and vans, give each van its salesperson, start its day, load and unload it, cancel a wrong bill, count it and close its day. They also invite and disable salespeople.
- An **owner** is a storekeeper who also gives out roles.
- Nobody joins without an invitation, and a visitor sees nothing.
- No invitation gives a person a name that reads the same as someone else's.

### The book
1. A pack is opened only when the loose goods can't cover the sale, and never when it could be handed over sealed.
2. Loose goods never turn back into a sealed pack. If a sale is cancelled, what was opened for it stays open in the book. A count may still find sealed a pack that the book has as opened or sold, if the van was given that many.
3. A shop gets exactly as much as it ordered, and a van never sells more than it holds.
4. Salespeople change only their own van's stock, and only by selling or by cancelling a sale.
5. Once the storekeeper has closed a day, nobody adds a sale to it, changes anything in it or opens it again.
6. Stock moves only with an entry in the book. An entry is in the name of whoever made it, and is never rubbed out.
7. A van is counted as its day is closed, and at no other time. It starts each day with what was counted on it when its last day was closed.
8. Every van's book goes by a product's own pack sizes, and those don't change once it has been on a van.
9. A count that's over the book, or has more sealed cartons than the book, is never called a match or only a smaller difference.
10. A carton that only a cancelled sale needed is pointed out, however long the day. The other rules say when it's forgiven or let off.
11. No carton counts both as opened for sales and as opened without need.
12. Nothing in a count that's accepted is ignored.

### Bills and cash
13. Every new sale is an item of a bill. A bill is saved whole or not at all, and cancelled whole or not at all. The goods that it charges for are exactly as much as left the book for it.
14. Bills are numbered from 1 in each van's day, without gaps. A cancelled bill keeps its number.
15. The cash due is exactly the sum of the totals of that day's cash bills that stand.
16. Changing a price never changes a recorded bill or a closed day.
17. A day whose cash differs from what was due is never called a match.
18. A bill's total is exactly its items plus its round-off, which is never more than 50 paise either way.
19. A bill is recorded only by "Record the bill", with every figure as it was typed.

## Other rules
- Dates and times are India's, wherever the device is.
- A product has prices for a carton, a strip and a sachet, or none at all. Each is from ₹0.01 to ₹1,00,000. Money is exact to the paisa, and a third decimal is refused.
- A bill has a shop, one or more items, and is paid by cash, by UPI or on credit. Only credit needs the shop's name, and collecting it is outside the app. An item is any mix of one product's units, and a product appears once on a bill.
- The shop pays for the units that it ordered, whatever is handed over. An item with no price adds nothing, even if its product is given prices later.
- A cash bill is rounded once, as it's recorded, to the nearest rupee, and exactly 50 paise goes up. That's its total wherever it's shown or added up, even if it's ₹0.00. Nothing else is rounded: not an item, a day's sum, a UPI or credit bill, a shortage's worth or the cash handed in.
- If rounding changes a bill's total, a line above it says "Round-off +₹0.40" or "Round-off −₹0.25", both before recording and on the opened bill.
- A figure that doesn't read stays as it was typed. Its item is marked, with no amount and nothing to hand over, and the bill can't be recorded until the figure is mended or cleared, or the item is dropped. On a count, its row shows no findings, and the day can't be closed.
- Enter in a bill's field picks a highlighted suggestion, and otherwise leaves what was typed.
- However long a bill that's being made, Cash, UPI and Credit stay in view with its total.
- An item's units are served together, opening the fewest packs for their total. The cartons and strips that were ordered go whole where they can, and strips that go inside a sealed carton count as whole. The rest comes from the loose goods first, and then as whole packs in place of opened ones: 20 sachets may go as 1 strip and 4 sachets.
- Loose goods go before a carton that nobody ordered, even if some strips then go as sachets.
- A shop that orders a carton when only loose goods are left gets the same amount loose. The same goes for a strip, when loose sachets can save opening a carton.
- A whole bill is refused, naming each such product, if the van has too little of one, or its stock or prices have changed since it was put on the bill. What was typed stays.
- Closing is stopped if the stock has changed during the count, or a bill was made or cancelled. A new price doesn't stop it.
- The cash handed in may be left blank, meaning 0, only if none is due. It never carries over, and Past days adds up the cash that was short and the cash that was over separately.
- A priced product's shortage is worth as many cartons as fit, then strips, then sachets, at the prices when its day is closed. That isn't added to the cash due.
- A sale from before there were bills has no amount, and is cancelled by itself. A day that was closed back then has no sales figure, cash finding or values.
- A cash bill from before there was rounding keeps its exact total, even if its day is still open, and so does a day that was closed with it.
- A van's card counts the bills that stand on its latest day, however they were paid.
- The book never opens a pack without need, but a person can. So the storekeeper counts each van in the evening, and the app compares that count with the book.
- A count is refused if it has more sealed packs than the van was given that day, less what was unloaded. Otherwise it's accepted and the next day starts with it, even if it has more sealed packs than the book.
- A missing pack counts as opened without need if at least half of what it held turns up loose. Otherwise it's only a shortage.
- A carton that the book opened counts as opened without need if the shops could have had what they kept without it. That happens only when a sale is cancelled, which may be an earlier one that had taken the loose goods. Loading or unloading afterward doesn't clear it or cause it, but it's let off if the count finds it sealed, or over half of it has gone.
- A carton that was opened for a cancelled sale is forgiven once its goods are sold, even if they all go loose to one shop. Otherwise it's pointed out, even when the sale was real and the shop gave the goods back.
- Cartons opened for sales, on a van's card and in Past days, leave out those that only cancelled sales needed, whatever the count finds. The evening's table has to add up, so its "Opened in the book" has them all.
- A day is summed up in this order: cartons opened without need, products short, products over, extra sealed cartons, cash short or over, and smaller differences. All but the last are serious, and a product can count under several. It's a smaller difference only if something was found and none of those applies.
- The question before closing sums up the count, and names each product that has a serious finding, with those findings in its row's words. Each finding has a line of its own, and is marked as in the count's rows.
- Every product that should be on the van has to be counted. A blank beside a figure means 0.
- A count is refused, naming each such product, if it has any of one that isn't in the day's book, or gives one twice, even with the same figures.
- A wrong count is put right by a load or an unload on the next day, but what it found stays on record.
- Each van's day is closed by itself, since vans come back at different times.
- A van has one day for each date, and one open day at a time. Once today is closed, tomorrow can be started and loaded, but it takes no sales and can't be closed until midnight.
- A day that nobody closes stays open, and later sales go on its page.
- A load or an unload is refused whole if a product that it moves has been loaded or unloaded on that van since its sheet was opened, or last refused for this. Each such product is named, with what the van now has, and what was typed stays, so the next press saves it. A bill doesn't stop a sheet, and nor does another product's load. Reloading a sheet, or coming back to it, opens it afresh.
- Goods are unloaded as they are, so loose strips can't go back to the store as a carton.
- A person has at most one van, and sees all of its past days. A storekeeper can sell only from a van that's given to them. Someone who is disabled comes off their van.
- No two products have the same name, and nor do two vans. Capitals, extra spaces and invisible characters don't make a name different. Neither is ever deleted. A retired product can't be loaded but can still be sold, and a van that's off the road starts no more days.
- People's names are compared as products' are, and those who are only invited, or disabled, count. Inviting the same address again is no clash with itself, and a withdrawn invitation frees its name. An owner whom ADMIN_EMAIL adds is called Owner, even if someone else is.
- People who already share a name keep it, and an invitation to one of them can be sent again under that name. A van's form lists each person's email beside their name.
- A carton holds 2 to 1,000 strips, and a strip 2 to 1,000 sachets. A van is given at most 100,000,000 sachets of a product in a day.
