# Reviews

## 2027-01-09, at 6302adc
One small bug. The cases use the ticket's Shampoo and Tea, and start with Ravi's van holding 3 cartons + 2 strips + 5 sachets of Shampoo and 2 cartons of Tea.

### Bugs
1. **A figure that doesn't read is sold as 0, if another product is then added to the bill.**
   - Input: Ravi presses Sell on Shampoo, then Mix, and types `2.` (or `1.5`) under Cartons, beside the 1 strip that's there. He adds Tea, and presses "Record the bill".
   - Right answer: nothing is recorded until he mends that figure, since the shop ordered cartons. That's what happens if he doesn't add Tea, and src/sales.tests has it as "a figure that doesn't read isn't sold as 0".
   - What it did: it recorded Bill 1, for ₹122.00, with 1 strip of Shampoo and no cartons. He could notice, since the item reads "1 strip", and a notice says "This page has changed, and your text may not have been saved. You had typed: “2.”" But the item isn't marked, and nothing stops the bill. Seen in a scene, and in Chromium against the built server.

### For the owner to decide
Each of these was seen, and may be deliberate.
1. **Goods with no price leave for nothing, and the day matches.** Take Tea's prices off, sell both cartons for cash, and close with no cash. The van's card and Past days say "Matches the book". Only the count and the day's own page say "1 item had no price".
2. **A count in progress is lost at a reload, or on leaving the screen.** Every row comes back blank, with a notice that quotes just the digits, as in “3 2 5”. One refusal says to "record the load that's missing", which means leaving. A reload also loses a bill of two items, and there was no notice of that.
3. **A count can turn loose goods into a sealed carton,** which SPEC.md says never happens. Load 5 more strips of Tea, sell 1 carton, and count 2 cartons and no strips. That's a serious finding, but it's accepted, and the next day starts with 2 sealed cartons.
4. **A cancelled bill can cost a carton that isn't pointed out.** Load 5 more strips of Tea. Bill 1 takes both cartons by mistake, so Bill 2's carton goes as the 5 strips. Cancel Bill 1, and sell 1 strip, which opens a carton. The day matches, though without Bill 1 no carton is opened. Rule 10 in NOTES.md holds only if Bill 2's shop is taken to have needed its goods loose.
5. **Renaming a product rewords closed days' bills.** Sell Tea, close the day, and rename Tea to Coffee. That day's bill now says Coffee, for the same amount.
6. **Some names that look alike are accepted.** Beside "ravi", an invitation can give "rаvi" with a Cyrillic а, or "ravi" followed by U+2800, which is drawn blank. Only a storekeeper or an owner can do that.

### What else was tried, and was right
- **The built server:** 2,542 random bills from four callers at once, with 514 cancelled, through eight `kill -9`s and repeats under the same key. Stock, cash, UPI and credit all agreed with a tally that was kept outside.
- **Saved files cut in half:** it refused to start on a cut journal, and the day's takings survived a cut in any other. That book had no table file yet.
- **People:** a visitor, another van's salesperson, someone disabled, two owners disabling each other at once, a storekeeper inviting an owner's address, and ADMIN_EMAIL set to a member's.
- **The page:** lost and late replies, an outage, a double press, a product added or retired under an open load sheet, a sale or a second closing during the count, midnight, odd addresses, and random steps. Cash was typed with Indian commas, Devanagari digits and a third decimal.
- **Limits:** 100,000,000 sachets at about the highest price, where the page and the server rounded alike, and closing a van with 3,000 products. With that many products the load sheet took 14 s to open. A count of 300 took 0.6 s.

## 2027-01-09, at f2c4ed8
No new bug. This review looked where the one above didn't, and its cases start with the same van. The code hasn't changed since, so that review's bug is still open.

### For the owner to decide
Each of these was seen in a scene, and may be deliberate.
1. **Putting right how a bill was paid can blame an honest salesperson.** Ravi sells 5 strips of Tea for cash, which go as a sealed carton. Then 5 loose strips are loaded. The shop had paid by UPI, so he cancels the bill and enters it again, which is the only way to change that. No goods move, but the book now has the loose strips as handed over. The true count, 1 carton + 5 strips, finds "1 carton opened without need", though none was opened.
2. **A load that was entered by mistake can do the same, once some of it is sold.** Enter 5 strips of Tea that never went on the van. Ravi sells 2 strips, for which he has to open a carton. Unloading the 5 is refused, so the storekeeper unloads 3. The true count, 1 carton + 3 strips, finds "1 carton opened without need" and "Short by 24 sachets (2 strips), worth ₹215.00". The refusal doesn't suggest cancelling his bill first.
3. **Enter in the shop's name records the bill.** Type "Bala", so that "Balaji Stores" is suggested, and press Enter. That records a cash bill to "Bala", before Credit or UPI can be chosen below the field. In "Add a product", just above it, Enter picks the first suggestion instead, which for "Tea" is "Green Tea" if the van has both.
4. **Past days can count one carton twice.** Sell 1 strip of Tea, cancel it, and close as in the book. The month has 1 under "Cartons opened without need" and 1 under "Cartons opened for sales", with ₹0.00 of sales.
5. **Past days' filter and search can miss days.** If Ravi and Sita both sold from a van on one day, filtering "Sold by" to sita leaves that day out, since "ravi, sita" is a choice of its own. Searching for "Tue" or "short" finds nothing, beside a row that says "Tue 2 Mar" and "1 product short".
6. **Two people can enter the same load.** Both open the load sheet, type 4 cartons of Tea and send it. The van gets 8, and the second isn't stopped, as they would be on a count or a product's form.

### What else was tried, and was right
- **The table file on disk,** with 3,000 bills of eight items. Cut short or missing, it stopped the server from starting. With a bit flipped, or cut while in use, it gave a refusal or an error, and never a wrong figure.
- **The data folder:** reached by a link, opened by a second server, replaced while in use, and missing with DATA_THERE set. When writes began to fail for lack of room, just the bills that had been confirmed were kept.
- **A bill on a bad connection:** Cancel, Escape and other presses while it's being sent, two more presses after a minute of lost replies, and its day closed and the next started meanwhile. None was saved twice or on the wrong day.
- **The sheets:** Back or a reload on a load sheet, a product sold out under an unload sheet, and one loaded under a count. No figure went to the wrong product, and one that doesn't read was refused. A sale still stopped the closing after "Not yet", after a blank cash field, and while the question was open.
- **People and lists:** an invitation that has expired or is disabled, inviting a member's address in capitals, a session that ends during a bill, two people editing one product, and a van edited as its salesperson is disabled.
- **Text and screens:** Hindi names, browsers in Marathi, Bengali, Urdu and German, a phone of 360 by 640, and a refusal on a long bill.
- **Size and time:** 368 days in a row, through 29 February, left the right stock, and the last four months' sums were right. On a day of 3,000 bills, the server saved the last in 12 ms and listed the entries in 0.2 s.

Backing up and restoring weren't tried, since `stet deploy docker`, which makes out/backup, doesn't run in this copy of Stet.
