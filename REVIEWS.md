# Reviews

## 2027-01-08, of 5ec41c4

I read the code, and drove the built page in Chromium. I compared 199 generated orders with a separate
model, at every step and up to the largest prices: the cases, shares, bills, finished order and
balances all agreed. I also tried undo, double clicks, two tabs, a tab on the previous version, odd
names and dates, damaged files, full storage, a killed browser, a phone's width, printing, and ten
years of 60 households and 40 products. I found two bugs, and neither is in the sums.

"The small club" below is Ada and then Ben, who each want 2 bottles, at least 1 and at most 2. Oil is
$30.00 for a case of 3, freight is $7.00, and the order is placed.

### Bugs

**1. Once the warning that a change wasn't saved is dismissed, later payments are lost without one.**

- **Input.** Place the example's order, and fill the site's `localStorage` with other keys. Under
  Accounts, settle Chen, and dismiss "Your changes couldn't be saved on this device." Settle Brandt and
  Alvarez, and reload. A club can also get there by itself: I saw the same after opening a copy with
  139 finished orders of 60 households and 40 products, where 138 had just fitted.
- **Right answer.** Each of those payments is saved, or refused, or the page says that it isn't saved.
  README.md says that no entry is lost, and the cash has changed hands.
- **What it did.** Both households showed as Settled, with no warning, and the reload didn't ask. Then
  Brandt owed $52.78 and Alvarez $70.52 again. In the large club, no warning had come back after three
  payments and 100 seconds.

**2. A long link in an entry's note pushes the figures off the printed statement.**

- **Input.** In the small club, record a payment of 20 from Ada. Its note is a link to a receipt:
  `https://example.com/receipts/` and then `A1b2` thirty times. Print her statement on Letter paper.
- **Right answer.** Each line has its date, amount and running balance, as it does with a note of 150
  characters of ordinary words.
- **What it did.** It printed only the Item column and the final balance. No line had a date, an amount
  or a balance. A link of 119 characters lost just the Balance column, and one of 82 lost nothing. A
  note can't be edited, so it's in all of that household's later statements too.

### For the owner to decide

I saw each of these, and README.md allows them or doesn't say.

1. **Of households that get the same goods, the top one can pay a whole step more.** Ada, Ben and Cy
   each take 1 bottle from a case of 3 at $10.00, with no freight. At 1.00, Ada pays $4.00 and the
   others $3.00. README.md spares the higher household on a tie, but the split's odd cent goes to her
   first, so it isn't a tie.
2. **Correcting one bill can put a neighbor who has paid in debt.** Ada buys only oil, for $10.60, and
   Ben only rice, for $10.70, with no freight. At 1.00, she pays her $10.00. Reprice the rice to $10.50,
   and she owes $1.00.
3. **The club pays what's left from rounding, even with no surplus,** which is README.md's open question.
   With freight of $7.99, the small club at 1.00 pays $0.99. The list of finished orders shows that
   under "Surplus", with no word of rounding.
4. **A new step unsettles those who have paid.** Settle both in the small club, and choose 1.00. Ada
   owes $0.33, and Ben is $0.33 in credit. The ticket asks for this, but nothing warns of it.
5. **A write-off is printed as "Already paid".** Write off Ada's whole bill, and her slip says that
   she has paid it.
6. **Reopen can clear an order that it didn't ask about.** Leave "Reopen the order?" open in one tab.
   In another, start the next order, place it and correct its delivery. Reopen in the first tab then
   clears that new order's delivery.
7. **A tab on the previous version offers to settle the unrounded balance,** such as a refund of $0.33
   to Ada, who has paid her $25.00. Once the new version had saved, the old tab didn't reset the step,
   as README.md warns it may. It couldn't save at all, and said so.

### What's called proved

In a scratch copy, each of these slips left every claim proved, and failed a test. README.md now says
that those rules are only tested.

- A finished order doesn't fix the currency (`Books.is_empty`).
- A bill's items go to the wrong households, though the totals are right (`bill_order`).
- A statement lists other households' entries too (`postings_of`).
