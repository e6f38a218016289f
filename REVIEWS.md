# Reviews

## 2027-01-08, of 5ec41c4

I read the code, and drove the built page in Chromium. I compared 199 generated orders with a separate
model, at every step and up to the largest prices: the cases, shares, bills, finished order and
balances all agreed. I also tried undo, double clicks, two tabs, a tab on the previous version, odd
names and dates, damaged files, full storage, a killed browser, a phone's width, printing, and ten
years of 60 households and 40 products. I found two bugs, and neither is in the sums.

"The small club" below is Ada and then Ben, who each want 2 bottles, at least 1 and at most 2. Oil is
$30.00 for a case of 3, freight is $7.00, and the order is placed.

### Bugs

**1. Once the warning that a change wasn't saved is dismissed, later payments are lost without one.**

- **Input.** Place the example's order, and fill the site's `localStorage` with other keys. Under
  Accounts, settle Chen, and dismiss "Your changes couldn't be saved on this device." Settle Brandt and
  Alvarez, and reload. A club can also get there by itself: I saw the same after opening a copy with
  139 finished orders of 60 households and 40 products, where 138 had just fitted.
- **Right answer.** Each of those payments is saved, or refused, or the page says that it isn't saved.
  README.md says that no entry is lost, and the cash has changed hands.
- **What it did.** Both households showed as Settled, with no warning, and the reload didn't ask. Then
  Brandt owed $52.78 and Alvarez $70.52 again. In the large club, no warning had come back after three
  payments and 100 seconds.

**2. A long link in an entry's note pushes the figures off the printed statement.**

- **Input.** In the small club, record a payment of 20 from Ada. Its note is a link to a receipt:
  `https://example.com/receipts/` and then `A1b2` thirty times. Print her statement on Letter paper.
- **Right answer.** Each line has its date, amount and running balance, as it does with a note of 150
  characters of ordinary words.
- **What it did.** It printed only the Item column and the final balance. No line had a date, an amount
  or a balance. A link of 119 characters lost just the Balance column, and one of 82 lost nothing. A
  note can't be edited, so it's in all of that household's later statements too.

### For the owner to decide

I saw each of these, and README.md allows them or doesn't say.

1. **Of households that get the same goods, the top one can pay a whole step more.** Ada, Ben and Cy
   each take 1 bottle from a case of 3 at $10.00, with no freight. At 1.00, Ada pays $4.00 and the
   others $3.00. README.md spares the higher household on a tie, but the split's odd cent goes to her
   first, so it isn't a tie.
2. **Correcting one bill can put a neighbor who has paid in debt.** Ada buys only oil, for $10.60, and
   Ben only rice, for $10.70, with no freight. At 1.00, she pays her $10.00. Reprice the rice to $10.50,
   and she owes $1.00.
3. **The club pays what's left from rounding, even with no surplus,** which is README.md's open question.
   With freight of $7.99, the small club at 1.00 pays $0.99. The list of finished orders shows that
   under "Surplus", with no word of rounding.
4. **A new step unsettles those who have paid.** Settle both in the small club, and choose 1.00. Ada
   owes $0.33, and Ben is $0.33 in credit. The ticket asks for this, but nothing warns of it.
5. **A write-off is printed as "Already paid".** Write off Ada's whole bill, and her slip says that
   she has paid it.
6. **Reopen can clear an order that it didn't ask about.** Leave "Reopen the order?" open in one tab.
   In another, start the next order, place it and correct its delivery. Reopen in the first tab then
   clears that new order's delivery.
7. **A tab on the previous version offers to settle the unrounded balance,** such as a refund of $0.33
   to Ada, who has paid her $25.00. Once the new version had saved, the old tab didn't reset the step,
   as README.md warns it may. It couldn't save at all, and said so.

### What's called proved

In a scratch copy, each of these slips left every claim proved, and failed a test. README.md now says
that those rules are only tested.

- A finished order doesn't fix the currency (`Books.is_empty`).
- A bill's items go to the wrong households, though the totals are right (`bill_order`).
- A statement lists other households' entries too (`postings_of`).

## 2027-01-08, of 0f87c9a

I found no new bug. The code hasn't changed since the review above, so its two bugs are still open.
I read the code, and drove the built page in Chromium where that review didn't:

- **Takers.** I chose one from the menu in 187 generated clubs, 89 of them after a delivery. Nothing
  was left untaken, and after a delivery nobody else's share moved.
- **Leaving and coming back.** I closed, reloaded and left a tab in the middle of typing, and pressed
  Undo in a tab that had been frozen, or restored by Back, while another took a payment. Nothing was
  lost. With storage blocked the page warned, and it kept an unreadable club that was too large to copy.
- **Input.** I tried Ctrl+Z in boxes and dialogs, double clicks in the takers' menu, dragging a household
  while renaming it, odd prices, six browser languages, right-to-left names and six notices at once.
  Then I made 1,700 random clicks in two tabs, with no error, and the bills that showed added up.
- **Size.** I paged and sorted 130 finished orders, and printed a statement of 1,330 lines, and the bills
  and sheet of 60 households and 40 products. With ten products short, and 60 households asking for
  hundreds of each, a payment took four seconds, which is within what README.md says.

### For the owner to decide

I saw each of these, and README.md allows them or doesn't say. The small club is as above.

1. **A write-off can turn into a cash refund.** In the small club, write off Ada's $24.67, and reprice
   the case to $15.00. She is $10.00 in credit, and one press refunds that, though she has paid nothing.
2. **One click can pass a packed share's cost to a neighbor who has paid.** Change the small club so that
   Ada wants 2 bottles, or 1 to 3, and Ben exactly 1. Place the order, settle Ada, and tick off both
   shares. Clear Ben's ask, as he might if he thought that it was for the next order. Nothing asks
   first. He has no bill, and Ada owes $12.33 more. In the small club itself, the club pays it.
3. **An order can be finished while it disagrees with the paper invoice.** In the small club, enter a
   paper total of $47.00, and start the next order. Delivery and Bills warn of the difference, but Cases
   and its question don't. The bills are then fixed at $37.00, and Accounts never counts the other $10.00.
4. **A long bill's total is printed on a page with no name.** With twelve households that each get
   twenty products, on Letter paper, the freight and totals fall on a second page, two abreast. Once
   the slips are cut apart, nothing says whose they are. A sorting list of 60 households runs on
   without its product's name too.
5. **Remove product doesn't ask,** though removing a household does. It's in the same row as Cancel,
   and takes every household's ask for that product. After a reload, they can't be brought back.
6. **Ctrl+Z can miss a payment, or take one away unseen.** Record a payment by Enter, and press Ctrl+Z.
   The payment stays, since the focus is still in the box. Go to Bills and press it again, and the
   payment goes, with no notice of what was undone.
7. **A price of 0 carries over.** If nothing comes of a product, and its price on Delivery is set to 0
   as well as its count, the next order has it at $0.00 a case.
