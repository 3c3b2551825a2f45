# Notes

## Rules that always hold

### People
1. Nobody joins without an invitation, and a visitor sees nothing.
2. A **salesperson** sees only their own van and its past days. They change only its stock, and only by making or cancelling a bill.
3. A **storekeeper** sees every van. They keep the products, prices and vans, invite and disable salespeople, start, load, unload, count and close a van's day, and can cancel a bill. They sell only from a van that's given to them. An **owner** is a storekeeper who also gives out roles.
4. No product, van or person is given a name that reads the same as another's. Capitals, extra spaces and invisible characters make no difference, and people who are only invited, or disabled, count. But people who already share a name keep it, and an owner whom ADMIN_EMAIL adds is always called Owner.

### Stock
5. A pack is opened only when the loose goods can't cover the sale, and never when it could be handed over sealed.
6. Loose goods never turn back into a sealed pack, even when a sale is cancelled or goods are unloaded. A count may still find sealed a pack that the book has as opened or sold, if the van was given that many.
7. A shop gets exactly as much as it ordered, and a van never sells more than it holds.
8. Stock moves only with an entry in the book. An entry is in the name of whoever made it, and is never rubbed out.
9. Every van's book goes by a product's own pack sizes, and those don't change once it has been on a van. No product, van or day is ever deleted.

### Days
10. Once a day is closed, nobody adds a sale to it, changes anything in it or opens it again.
11. A van is counted as its day is closed, and at no other time. Nothing in a count that's accepted is ignored, and the van's next day starts with just that count.
12. A count that's over the book, or has more sealed cartons, is never called a match or only a smaller difference. Nor is a day whose cash differs from what was due.
13. A carton that only a cancelled sale needed is pointed out as opened without need, however long the day, and never also counts as opened for sales.
    - That's any carton that the shops could have had what they kept without, even if the cancelled sale was an earlier one that took the loose goods, or a real one whose goods came back.
    - It's forgiven once its goods are sold, even if they all go loose to one shop. Loading or unloading afterward neither clears it nor causes it.
    - It's let off if the count finds it sealed, or over half of it has gone. It's then in neither figure, though the evening's "Opened in the book" still has it.

### Bills
14. Every new sale is an item of a bill. A bill is saved whole and cancelled whole, and charges for exactly as much as left the book for it.
15. Bills are numbered from 1 in each van's day, without gaps. A cancelled bill keeps its number.
16. A bill's total is exactly its items plus its round-off. A cash bill is rounded once, as it's recorded, to the nearest rupee, even if that's ₹0.00, and exactly 50 paise goes up. Nothing else is ever rounded.
17. The cash due is exactly the sum of the totals of that day's cash bills that haven't been cancelled.
18. Changing a price never changes a recorded bill or a closed day.
19. A bill is recorded only by "Record the bill", with every figure as it was typed.

## Other rules

### Products, vans and people
- A product has prices for a carton, a strip and a sachet, or none at all. Each is from ₹0.01 to ₹1,00,000, and a third decimal is refused.
- A carton holds 2 to 1,000 strips, and a strip 2 to 1,000 sachets. A van is given at most 100,000,000 sachets of a product in a day.
- A retired product can't be loaded but can still be sold, and a van that's off the road starts no more days.
- A person has at most one van, and someone who is disabled comes off theirs. A van's form lists each person's email beside their name.
- An invitation can be sent again under the same name, and withdrawing it frees that name.
- A closed day is shown with the names that its products and its van have now.

### Starting a day, and loading
- Dates and times are India's, wherever the device is.
- A van has one day for each date, and one open day at a time. A day that nobody closes stays open, and later sales go on its page.
- Once today is closed, tomorrow can be started and loaded, but it takes no sales and can't be closed until midnight.
- A load or an unload is refused whole if a product that it moves has been loaded or unloaded on that van since its sheet was opened, reloaded or last refused for this. Each such product is named, with what the van now has. What was typed stays, so the next press saves it.

### Making a bill
- A bill has one or more items, each in any mix of one product's units, and no product twice. Only credit needs the shop's name, and collecting it is outside the app.
- The shop pays for the units that it ordered, whatever is handed over. An item with no price adds nothing, even if its product is given prices later.
- An item's units are served together, opening the fewest packs for their total. The cartons and strips that were ordered go whole where they can, and strips inside a sealed carton count as whole. The rest comes from the loose goods first, and then as whole packs: 20 sachets may go as 1 strip and 4 sachets.
- An ordered carton goes loose if no sealed one is left. An ordered strip goes as sachets if that saves touching a carton that nobody ordered.
- A whole bill is refused, naming each such product, if the van has too little of one, or its stock or prices have changed since it was put on the bill. What was typed stays.
- A round-off has a line above the total, such as "Round-off −₹0.25". The total, Cash, UPI and Credit stay in view however long the bill is.
- Enter in a field picks a highlighted suggestion, and otherwise leaves what was typed.
- On a bill or a count, a blank beside a figure means 0. A figure that doesn't read stays as it was typed. Its item is marked, or its row shows no findings, and nothing can be saved until it's mended, cleared or dropped.

### Counting and closing
- Every product that should be on the van has to be counted. The cash may be left blank, meaning 0, only if none is due.
- A count is refused if it has more sealed packs than the van was given that day, less what was unloaded. It's also refused, naming each such product, if it has any of one that isn't in the day's book, or gives one twice.
- Closing is stopped if the stock has changed during the count, or a bill was made or cancelled.
- A missing pack counts as opened without need if at least half of what it held turns up loose. Otherwise it's only a shortage.
- A priced product's shortage is worth as many cartons as fit, then strips, then sachets, at the prices when its day is closed. That isn't added to the cash due.
- A day is summed up in this order: cartons opened without need, products short, products over, extra sealed cartons, cash short or over, and smaller differences. All but the last are serious, and a product can count under several. It's a smaller difference only if something was found and none of those applies.
- The question before closing gives that summary, and names each product that has a serious finding, with those findings in its row's words.
- A wrong count is put right by a load or an unload on the next day, but what it found stays on record.
- Cash never carries over, and Past days adds up the cash that was short and the cash that was over separately. A van's card counts the bills on its latest day that haven't been cancelled.

### Books that an earlier release saved
- The first version's days keep their findings, so a carton that it missed as needed only by a cancelled sale still counts as opened for sales.
- A sale from before there were bills has no amount, and is cancelled by itself. A day that was closed back then has no sales figure, cash finding or values.
- A cash bill from before there was rounding keeps its exact total, even if its day is still open.
