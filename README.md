# Fill the Case Together

This is a page for a buying club whose wholesaler sells only full cases. Each household says how much
it wants, and the least and most it would take. The page makes whole cases out of those asks. When the
delivery comes short or repriced, it redoes the shares and prints the bills and a sorting sheet. It
also keeps track of who has paid.

There's no server. The club is kept in one browser, so one person enters everything or passes a device
around. The page is written in Stet, whose pages are experimental, and has only been tried in Chromium.

    stet run --watch    # serves the page at http://127.0.0.1:8080, and needs Node 22.15 or later
    stet test           # runs the tests, some of which need Chromium
    stet prove          # proves the claims
    stet release        # writes the site to site/dist

## A first order

The page opens on an example with twelve households. Press **Start your own** to clear it. A box saves
when you press Enter or leave it.

1. On **Club**, add the households Ada and Ben. Press **Add product**, and save Oil, which is shared
   out by the bottle, with 6 in a case at a price of 60.
2. On **Cases**, pick Ada, and enter that she wants 4, at least 3 and at most 5. Pick Ben, and enter
   that he wants 3, and at least 2. Oil's card now reads "7 bottles wanted, 6 to share. Trimmed by 1."
3. On **Order**, enter a quoted freight of 5, and press **Mark as placed**.
4. On **Delivery**, enter that only 5 bottles arrived. The page shows "Ben 3 → 2 bottles".
5. **Bills** now has these two, which come to the invoice of $55.00.

   | Household | Oil | Cost | Share of freight | Total |
   |-|-|-|-|-|
   | Ada | 3 bottles | $30.00 | $3.00 | $33.00 |
   | Ben | 2 bottles | $20.00 | $2.00 | $22.00 |

The order and each bill can be copied as a message, and Delivery checks the total against the paper
invoice. **Sorting** has a sheet to print, or to tick off on a phone.

**Accounts** shows who owes what, settles a household in one press, and lists the finished orders. A
household's name there leads to its statement, where any payment, refund or write-off can be recorded.
When it's all done, **Start the next order**, on Cases, finishes this one and clears the asks.
**Save a copy**, on Club, writes a file that another browser can open.

## Rules that always hold

1. Every household gets either nothing or an amount within its stated range.
2. Each delivered unit is assigned to a household or listed as surplus.
3. The households' bills and the cost of the surplus come to the invoice, including freight, to the
   cent, however bills are rounded. The invoice is what the entered counts, prices and freight come to,
   which may differ from the one on paper.
4. Each household's total is a multiple of the rounding step, and less than one step from what it would
   be unrounded.
5. Rounding changes no share, no item's cost, no share of freight and no invoice. At a step of 0.01,
   it changes nothing.
6. No refund is recorded that would give a household back more than it has paid.
7. The households' balances, the surplus and the write-offs come to what the club is out of pocket, to
   the cent. That's all the invoices and refunds, less all the payments.
8. Short of Undo, Redo or replacing the whole club, no finished order changes, and no entry is lost or
   altered, except by being voided.
9. Every change that the page shows is stored, or the page is saying that it isn't.

## What is proved, and what is only tested

Rules 1 to 8 are proved, and rule 9 is only tested. Each subject below says which of its other rules
are proved. The proofs stop in these places.

- They cover how the figures are worked out and how the club is changed. All that the page draws,
  copies, prints and stores is only tested, and so is that each control makes the change that it names.
  One test reads rules 1 to 3 back from the sorting sheet and the bills, for generated orders.
- They're about calculations that finish without an error. It's proved that working out the shares and
  bills never runs forever, and that writing the order and sharing out a product never fail while memory
  and stack last. That the bills and the accounts never overflow is only tested, at large amounts.
  Writing the order checks on every call that there are at most 60 households.
- Many of them suppose that the club is [consistent](#changes-and-files). That the empty club and the
  example start out so, and that the page gets its club in no unchecked way, is only tested.
- What's proved of changes leaves out Undo, Redo and replacing the whole club, which each put another
  club in this one's place. Replacing it is held only to the two proved rules under Changes and files.

## The other rules, by subject

### Asks

These are proved.

- A blank least or most is the amount that's wanted, and an accepted ask has the numbers that were
  typed. A least of 0 counts as 1, so getting nothing never counts as being served.
- An ask can always be changed, even after the order is placed, so that surplus can find a taker.
- An ask changes only when its household asks again, its product is removed or the next order is
  started. A new household or product starts with no ask, promise or tick.

These are only tested.

- Wanting 0 with a most is an offer to help. An ask in a file means what it would if it were typed.
- A dashed case needs one more taker. Its menu lets a household, or the club, take all that's left.
- Taking a delivery's surplus moves nobody else's share. If the taker had gone without, that amount
  replaces its ask, and it can ask again if more turns up.

Clearing an ask after its share is packed passes the cost to the club, or to a neighbor who may have
paid, and nothing asks first.

### How many cases are ordered

The order of the list has no say in this. These are proved.

- If some number of cases suits everyone, the one nearest to what's wanted is ordered, and everyone is
  served. Of two that are as near, it's the smaller.
- Otherwise, if the club has allowed enough surplus to get everyone in, everyone is in, with as little
  surplus as that takes. The club allows it in units, whatever they come to cost. That allowance rises
  only when the club agrees, and no more surplus than that is ordered.
- Failing that, there's no surplus, and as few households as possible are left out. Of the numbers of
  cases that do that, the largest is ordered.
- One more taker is asked for just the amount that it takes for whole cases to suit everyone.

### Who gets what

These are proved, both before the order is placed and after the delivery.

- Nobody goes without if there's enough for everyone's least. Otherwise these decide, in this order.
  1. The least surplus wins, so one large ask that empties a case beats two small ones that don't.
  2. Then the most households served wins.
  3. Then the list decides. Go down it to the first household that one sharing serves and the other
     doesn't, and the sharing that serves it wins.
- An offer to help counts in neither 2 nor 3. Any sharing may use it, but only once all who are served
  are at their most.
- Nothing is surplus while a household that's in the order could take some of it.
- Each unit of stretching or trimming falls on the served household that feels it least, in proportion
  to what it wants. On a tie, the one that's higher in the list is spared.
- Placing the order promises the estimate's shares. A household that wants some and is promised none
  is left out. It gets none of the delivery, and counts in none of these rules, until it presses
  **Ask again** or changes its amounts.
- If a product arrives in full, everyone gets what they were promised, as long as its asks, the list
  and who is left out haven't changed.

These are only tested.

- A late ask can trim or displace a promised share, and Delivery lists each share that moved. A full
  delivery keeps its promises if a household that was left out only asks for the same again.
- A product's line on Cases counts any surplus. Where a household goes without, the line says how much
  it wanted, and goes from the rest to what there is to share. That its figures add up is proved.

### Placing and finishing an order

These are proved.

- A placed order's cases, promises and products stay fixed until it's reopened or the next is started.
- Its date, counts, prices and freight can always be corrected. They stay as they were last entered,
  and so do the quoted freight, the paper invoice's total and the ticks on the sorting sheet.
- An order is finished only by starting the next. It keeps its date, the households' names, the
  invoice's total, and each bill's goods, freight and total as they stood, the surplus's included.

These are only tested.

- An order is dated the day that it's placed, or placed again. One from before there were dates has
  none until it's given one on Delivery. Starting the next order warns of that, since it stays undated.
- A finished order's bills list the items and prices of the time.
- The next order moves the last household to the top, and takes on the last invoice's prices, but not
  its freight.
- If a file says that a product arrived though no case was ordered, it's billed and shown like any other.

An order can be finished while it disagrees with the paper invoice. The question doesn't mention that,
and Accounts never counts the difference. A price that's set to 0 on Delivery carries over to the next
order, even if none of the product came.

### Bills

Tax, or anything else on the invoice, goes in "Freight and fees". A discount goes in the prices. These
are proved.

- A short case is charged by the unit, at the case's price, to the nearest cent.
- Before rounding, a bill is its own items and its freight, each within a cent of its exact share.
- The goods that came bear all the freight and fees, by their value, however few they are. If nothing
  of value came, the club does.
- The club pays for surplus, which has its own bill, with a share of the freight. The three sums at the
  top of Bills add up.
- A household that gets nothing pays nothing, and no bill is a credit.

These are only tested.

- A bill lists the right items.
- A placed order's bill keeps its total. If the household's balance differs, the slip adds the
  difference and the balance. "Already paid" reads "Paid or written off" if the household has a
  write-off that isn't voided. A household with a balance gets a slip even if it ordered nothing.
- Estimates, and a finished order's bills, show only their own totals.

A bill of about twenty products can be printed with its total on a second page, which has no name on
it. A long sorting list runs on without its product's name too.

### Rounding

For cash, choose a step under **Round bills to**, on Club. These are proved.

- The totals are rounded together. Each is rounded down, and then those with the most odd cents go up
  instead, for as long as a whole step is missing. On a tie, the one that's higher in the list is spared.
- The club pays what's left, which is less than one step, on the surplus's bill, even if no goods are
  surplus. That bill isn't rounded, and is never lowered, so the households don't pay for surplus.
- The step can be changed at any time, and stays until another is chosen. It applies at once to the
  order that's under way, even if that's placed and paid for. It changes nothing else that's saved, so
  entries, finished orders and what's owed from before stay as they are.

These are only tested.

- The step is 0.01, 0.05, 0.10, 0.50 or 1.00. A new club, the example and an older club start at 0.01.
- A bill that's moved, the surplus's too, has a line, "Rounding", just above its total. The rounded
  total is the bill everywhere, estimates included.
- Every sum of the surplus's cost includes its rounding. Bills, Accounts and the list of finished orders
  say so wherever there is some.

A total may not go to its nearest step, and two equal bills can end a step apart. Bills for the same
goods can differ by a cent or more, so the higher household can still be the one that pays more.
Correcting one bill, or choosing a new step, can put a neighbor who has paid in debt or in credit, and
nothing warns of that.

### Accounts

An entry is a payment, a refund or a write-off, from 0.01 to 1,000,000, with a date and an optional
note. These are proved.

- A balance is a household's bills and refunds, less its payments and write-offs. The placed order and
  every finished one count, and estimates and voided entries don't. So correcting a delivery changes
  balances, and reopening the order takes its bills off.
- An entry is accepted if, and only if, its household is in the club and it's within its limit. A
  payment has none, and a write-off can't exceed the debt. A refund can't exceed the credit, nor the
  household's payments less its earlier refunds. No entry appears unasked.
- One press records a payment or a refund of exactly the balance that was shown, or else nothing. So
  it's refused if another tab has just changed that balance.
- A statement has every one of the household's entries, and its running balance ends at the household's.
- The currency doesn't change once it's fixed.

These are only tested, partly against a plain model.

- A credit that comes from a write-off isn't refunded, so void the write-off and record it again for
  less. A refund that's already recorded stays, even if its payment is voided or it predates rule 6.
- One press goes through for any balance within the limits, and is dated today. A balance of over
  1,000,000 has to be recorded in parts.
- An entry's date needs a year of four digits. It may be in the future, though the entry counts at once.
- Voiding asks first, and the entry stays in the statement, struck through.
- A statement has each of the household's bills, even one of 0.00 for something that it wanted and
  didn't get, and nobody else's entries. It goes by date, with undated bills first. On one date, bills
  come first, and then entries as they were recorded.
- The currency can be changed until there's an entry or a finished order, which fixes it.

### Households and products

These are proved.

- The list changes only when a household is added, moved or removed, or the next order is started.
- Anyone can be moved while the order is open. While it's placed, no two households change places,
  since that could swap two bills that have been handed out.
- A household can be removed if, and only if, its balance is zero without the placed order's bill.
  After that, its entries can't be voided or added to, and its id is never given to another.
- A product stays until it's removed. Its name, case and price change only by an edit, or by the next
  order's taking on a price. An edit is refused if the product has changed since the form was opened.

These are only tested.

- Adding, editing, moving and removing go through, and the same name can't be in a list twice.
- While the order is placed, households can still be renamed, removed, and added at the bottom.
  Removing one passes its share and its cost to the others or the club.
- A removed household's finished bills and its statement can still be read. It's listed on Accounts if
  that statement has anything in it.
- If a product's unit is changed, an ask for 4 kg becomes one for 4 lb, which the form warns of.
- Renaming the example makes it your own club.

**Remove product** doesn't ask, and takes every household's ask for it. Only Undo brings those back.

### Changes and files

These are proved.

- A change that's refused changes nothing.
- Every change keeps the club consistent, and a file that isn't consistent is refused.
  - It has at most 60 households, and each delivery is of a listed product.
  - No two households or products share an id, and no ask, promise or tick uses one that's yet to be
    given out.
  - Each finished order comes to its invoice, and no bill is 1.00 or more from its goods and freight.
  - Each bill and entry is in an account, and a removed household's balance is zero.

These are only tested.

- Opening a copy or starting over replaces the whole club, with its list, its order and its accounts,
  and warns that the accounts go too.
- Changes can be undone, by the buttons or Ctrl+Z, until the page is reloaded or another tab changes
  the club.

While the focus is in a box, as it is after recording an entry by Enter, Ctrl+Z doesn't undo the club's
last change. Elsewhere it does, with no notice of what was undone.

### Storage and other tabs

These are only tested. One test draws runs of payments in two tabs, Undo, and full or damaged storage.

- The warning that changes aren't stored shows just while that's so. It's on every screen, can't be
  dismissed, offers to save a copy, and isn't printed. While it shows, a reload or closing the tab asks
  first, though a phone's browser may not.
- Once there's room, the next change stores everything. But if another tab has changed the club
  meanwhile, this one won't save over that, and goes on warning. Reload it, and enter those changes again.
- If what's stored can't be read, the page shows the example. It offers that text as a file, just as it
  was stored, until you discard it.
- If another tab changes the club while a question is open, the answer depends on the question.

  | Question | What answering does |
  |-|-|
  | Reopen the order, or start the next | It does nothing, and the page says why. |
  | Remove a household | It does nothing if that household has been renamed or replaced, and says why. |
  | Void an entry | It goes through, unless that entry has changed or its household has gone. |
  | Replace this club | It goes through. Undo brings back the club with the other tab's change. |

A tab that's still on an older version of the page has that version's rules, so reload any old tabs.
One from before accounts drops them if it saves a newer club. One from before rounding shows the order
that's under way unrounded, and offers to settle that balance. It may be unable to save. If it does, it
puts the step back to 0.01, though it keeps the finished orders' rounded totals.

### Typing

These are only tested.

- A box saves at Enter or when it's left, even by Back, a reload or closing the tab. One that refuses
  its text says what it takes. An entry is the exception, and is recorded only at Enter or by its button.
- Text that goes unsaved, even through another tab's change, is named in a notice. That stays until it's
  dismissed, through reloads and in every tab, and each box has only its latest. It can't outlast a
  reload if the browser refuses to store anything.
- A count or a price is read as the number that was typed. One that's refused at Enter can be mended on
  the spot, which takes its notice away.
- A half-filled product asks before Back or a reload, and leaves a notice at Escape. A new household's
  name leaves a notice when Club is left, and waits there until a reload.
- A box for money takes the club's sign before or after the number. That's "$" for any dollar and the
  peso, "R" for the rand, or a longer one that the page shows, such as "CA$".
- In every browser language, a comma is the decimal mark if it's the only comma or point and one or two
  digits follow it. Other commas have to separate thousands, as in 1,250 or 1,25,000. Anything else is
  refused, such as 1.250 or 1e3.
- A table breaks a long note or name, even within a word, so that it shows whole beside its figures, on
  the screen and on paper. A copied statement has its notes unbroken.

### Sizes

- Amounts and case sizes are whole numbers up to 999, and a price is at most 1,000,000. Households'
  colors repeat after twelve.
- With 60 households each asking for hundreds of units, a product that's short adds about a second to
  each change.
- A browser keeps about 5 MB, and it's tested that ten years of monthly orders fit. They take 0.7 MB for
  twelve households that all ask for twenty products, and add about 15 ms to a change. For sixty and
  forty, they take up to 4.4 MB, and add a fifth of a second.

## The code

site/src/rules has the rules and their claims, with no views. These are the places to start.

- club.stet has all that's entered, and writes the order. promises.stet says what that has to promise.
- allocation.stet works out the shares and the bills, and billing.stet puts them in the form that's
  printed and kept. books.stet, accounts.stet and statement.stet have the accounts.
- changes.stet has every way of changing a club, with a file for each subject in changes/.

In site/src, each `_screen` file is a tab, or the statement under Accounts. The screens read their
figures from state.stet, and make their changes through editing.stet. Only club_storage.stet touches
the stored club, and a question that confirms a change goes through questions.stet. boxes.stet has the
boxes that save by themselves, and any other box needs the guard in lost_typing.stet.

A test is beside the file that it's about, or in a file that's named for its subject. The shared helpers
are in driver.tests and rules/helpers.tests. saved/ records the layout of what's stored.

The page uses Stet's look, data_table, sortable, undo, uploads, icons, dialog, toasts, tabs, menus,
tooltips and shortcuts. It leaves out these parts.

- avatar colors by name, and neighbors in a case need colors that differ.
- sortable can't be locked, so the list is a plain one while the order is placed.
- range_slider doesn't suit an ask, which has three numbers and no natural scale.
- data_table's grid isn't used, since an ask's numbers are checked together and entered beside their cases.
- data_table isn't used for the bills or the sorting sheet, which are slips to cut apart.
