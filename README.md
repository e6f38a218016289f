# Fill the Case Together

A page for a buying club whose wholesaler sells only full cases. Each household says how much it
wants, and the least and most it would take. The page makes whole cases out of that, and when the
delivery comes short or repriced, it redoes the shares and prints the bills and a sorting sheet.

It's written in Stet, whose pages are experimental, and it has only been tried in Chromium.

    stet run --watch    # serves the page, and needs Node 22.15 or later
    stet test           # runs the tests, some of which need Chromium
    stet prove          # proves the claims
    stet release        # writes the site to site/dist

## Using it

It opens on an example with twelve households. **Start your own** clears that, and goes to **Club**,
where you list your households and products. Then follow the tabs:

1. **Cases.** Pick a household and enter its amounts. A dashed case needs one more taker, and its
   menu lets a household, or the club itself, take what's left.
2. **Order.** Copy the order for the wholesaler, and mark it as placed.
3. **Delivery.** Correct the counts, prices and freight, and check the total against the paper invoice.
4. **Bills.** Print them, or copy one as a message. For cash, choose **Round bills to** under Club.
5. **Sorting.** Print the sheet, or tick it off on a phone.
6. **Accounts.** See who owes what, and settle up. A household's name leads to its statement, where
   any payment, refund or write-off can be recorded. The finished orders are here too.

Afterward, **Start the next order**, on Cases, finishes this one and clears the asks. Changes can be
undone, by the buttons or Ctrl+Z, until the page is reloaded or another tab changes the club.

There's no server. The club is kept in one browser, so one person enters everything or passes a
device around. **Save a copy** writes a file that another browser can open. If what's stored can't
be read, the page shows the example, and offers that text as a file, just as it was stored, until you
discard it.

**Every change that the page shows is stored, or the page is saying that it isn't.** That warning is
on every screen, can't be dismissed, offers to save a copy, and isn't printed. While it shows, a
reload or closing the tab asks first, though a phone's browser may not. Once there's room, the next
change stores everything. But if another tab has changed the club meanwhile, this one won't save over
that, and goes on warning. Then reload it, and enter those changes again.

## Settled rules

- **When there isn't enough for everyone's least,** who is served is decided in this order, both
  before the order is placed and after the delivery.
  1. The least surplus. So one large ask that empties a case beats two small ones that don't.
  2. The most households served.
  3. The list. Between two sharings that are still tied, go down the list to the first household that
     one serves and the other doesn't. The sharing that serves it wins.

  A household that only offers to help, wanting 0, counts in neither 2 nor 3. Its offer may be used in
  any of the sharings, once those who are served are at their most. The list decides who shares the
  cases, and not how many are ordered.
- **The club pays for surplus.** It has its own bill, with a share of the freight.
- **An ask can change after the order is placed,** so that surplus can find a taker. The cases stay
  fixed, so a late ask can trim or displace a promised share. Delivery lists each one that moved.
- **A short case is charged by the unit,** at the case's price, to the nearest cent. Tax, or anything
  else on the invoice, goes in "Freight and fees". A discount goes in the prices.
- **Those who were left out of the order stay out of a short delivery,** unless they press **Ask
  again** or change their amounts. The rule on who goes without is among the households in the order.
- **The list is fixed while the order is placed,** so that a move can't swap two bills that have been
  handed out. Reopening the order allows moves again. Households can still be renamed, removed, and
  added at the bottom. Removing one passes its share and its cost to the others or the club. Opening
  a copy replaces the whole club, with its list, its order and its accounts.
- **Editing a product keeps its asks.** If the unit is changed, an ask for 4 kg becomes one for 4 lb,
  which the form warns of. The club's surplus is agreed in units, whatever they come to cost.
- **Settling for the surplus replaces the ask.** If more turns up, the household can ask for it.
- **The goods that came bear all the freight and fees,** however few they are, since tax is entered
  there too. If nothing comes, the club does.

## Rounding

**Round bills to,** under Club, is 0.01, 0.05, 0.10, 0.50 or 1.00. A new club, the example and any
older club start at 0.01. Two rules always hold.

- Each household's total is a multiple of the step, and less than one step from what it would be
  unrounded.
- Rounding changes nobody's share of the goods, and at 0.01 every figure is as it is unrounded.

The rest are settled too.

- **The totals are rounded together,** so that with the club's bill they still come to the invoice.
  Each is rounded down, and then those that lost the most go up instead, for as long as a whole step
  is missing. So a total may not go to its nearest step, and a change to one can move another.
- **On a tie, the household that's higher in the list is spared.** Two equal bills can end a step apart.
- **The club pays what's left,** which is less than one step, as Rounding on the surplus's bill. That
  is so even if no goods are surplus. That bill isn't rounded, and is never lowered, so the households
  don't pay for surplus. Wherever the surplus's cost is summed, it includes that, and the sums on Bills
  and Accounts then say so. So does the list of finished orders, if any of them has some.
- **A bill that's moved has a line, "Rounding",** just above its total. Its items and its share of
  freight stay as they are. The rounded total is the bill everywhere, estimates included.
- **Entries aren't rounded,** nor is what's owed from before.
- **The step can be changed at any time.** It applies at once to the order that's under way, even if
  that's placed and paid for, and stays for later orders. A finished order keeps its totals.

## Accounts

Three rules always hold.

- No refund is recorded that would give a household back more than it has paid.
- The households' balances, the surplus and the write-offs come to what the club is out of pocket, to
  the cent. That's all the invoices and refunds, less all the payments.
- Short of undo or replacing the whole club, no finished order changes, and no entry is lost or
  altered, except by being voided.

The rest are settled too.

- **A balance** is a household's bills and refunds, less its payments and write-offs. The placed order
  and every finished one count, and estimates never do. So correcting a delivery changes balances, and
  reopening the order takes its bills off. Neither touches an entry.
- **An entry** is a payment, a refund or a write-off, from 0.01 to 1,000,000, with a date and an
  optional note. When it's recorded, a write-off can't exceed the debt. A refund can't exceed the
  credit, nor the household's payments less its earlier refunds. Voided entries don't count. A payment
  may exceed what's owed. One press records just what would settle a household, or nothing.
- **A credit that comes from a write-off isn't refunded.** Void the write-off, and record it again for
  less. A refund that's already recorded stays, even if its payment is voided or it predates this rule.
- **An entry is never edited.** A voided one stays, struck through, and counts for nothing.
- **A statement** goes by date. On one date, bills come first, and then entries as they were recorded.
- **An order is dated** the day it's placed, which can be corrected on Delivery. One that was placed
  before there were dates has none, and comes first in a statement, until it's given one.
- **Starting the next order finishes this one,** whose bills, surplus and invoice are kept with the
  names and prices of the time.
- **A placed order's bill keeps its total.** If the household's balance differs, the bill adds the
  difference and the balance. "Already paid" reads "Paid or written off" if the household has a
  write-off that isn't voided. A household with a balance gets a slip even if it ordered nothing.
- **A household can only be removed** if its balance would be zero without the placed order's bill.
  Its finished bills and its statement can still be read, but its entries can't be voided or added to.
- **The currency is fixed** once there's an entry or a finished order.
- **Anything that replaces the whole club** warns that its accounts go too.

## The rules, and what's proved

The proofs cover how the figures are worked out, and not how the page shows or stores them. The shares
and bills come from `allocate_club`, in site/src/rules/allocation.stet. SPEC.md's three rules are
**proved** of it, before the order is placed and after.

- Every household gets either nothing or an amount within its stated range.
- Each delivered unit is assigned to a household or listed as surplus.
- The households' bills and the cost of the surplus come to the invoice, including freight, to the
  cent, however bills are rounded. The surplus's cost includes what's left over from rounding. The
  invoice is what the entered counts, prices and freight come to, which may differ from the paper's.

Giving everybody nothing would keep those, so all of the following are **proved** as well.

**The order** (`write_order`, with its rules in promises.stet)

- If some number of cases suits everyone, the nearest to what's wanted is ordered, and everyone is
  served.
- Otherwise, if the club has allowed enough surplus to get everyone in, everyone is in, with as little
  surplus as that takes. It's never more than was allowed.
- Failing that, there's no surplus, and as few households as possible are left out. Of the numbers of
  cases that do that, the largest is ordered.
- A household counts as left out if, and only if, it wants some and is promised none. The list breaks
  ties among all the households.
- The estimate's shares are what placing the order promises.
- If a product arrives in full, everyone gets what they were promised, as long as its asks, the list
  and who is left out haven't changed.
- The amount that one more taker is asked for is enough for whole cases to suit everyone, and no less
  would be.

**The shares,** among the households that are in the order. One that was left out gets none.

- Nobody goes without if there's enough for everyone's least. Otherwise no other sharing leaves less
  surplus, or leaves as little and serves more households.
- Between sharings that tie on both counts, the list decides: a household never goes without for the
  sake of those below it.
- Nothing is surplus while a household could take some of it.
- Each unit of stretching or trimming falls on the served household that feels it least, in proportion
  to what it wants. On a tie, the one that's higher in the list is spared.
- An offer to help is used only once all who are served are at their most.
- A household that wants some has a least of 1 or more, so getting nothing never counts as served.

**The bills**

- Before rounding, a bill is its own items plus its freight, each within a cent of its exact share.
  Freight is shared by the value of the goods. If nothing of value arrives, it goes on the surplus's
  bill. A household that gets nothing pays nothing, and no bill is a credit.
- Each household's total is a multiple of the rounding step, and less than one step from its items and
  freight. The surplus's bill is never lowered, and rises by less than one step. At 0.01, no total moves.
- The totals that go up are those with the most odd cents, and on a tie, those lower in the list. That
  goes by the bills, which can differ by a cent or more for the same goods. So the higher of two
  households with the same goods can still pay a step more.
- Rounding changes no share, no item's cost, no share of freight and no invoice.

**The accounts** (accounts.stet, billing.stet, books.stet and statement.stet)

- What's owed, less what's in credit, plus the surplus and the write-offs, is all the invoices and
  refunds less all the payments, to the cent.
- A balance is the household's bills and refunds, less its payments and write-offs. The finished
  orders and the placed one count. Estimates and voided entries don't.
- A finished order keeps its date, the households' names, the invoice's total, and each bill's goods,
  freight and total, the surplus's included. That a bill lists the right items is only tested, here
  and on Bills.
- A statement has every one of the household's entries, and its running balance ends at the
  household's. That it lists each bill, lists nobody else's entries, and goes by date is only tested.

**Changes** (`apply`). Replacing the whole club, as by opening a file, is held only to the first two
rules here. Undo and redo bring back a whole club as it was, so they too can take away an entry or a
finished order.

- A change that's refused changes nothing.
- The club stays consistent, as follows, and a file that isn't is refused.
  - It has at most 60 households, and each delivery is of a listed product.
  - No two households or products share an id, and no ask, promise or tick uses one that's yet to be
    given out.
  - Each finished order comes to its invoice, and no bill is 1.00 or more from its goods and freight.
  - Each bill and entry is in an account, and a removed household is settled.
- No finished order changes, and no entry is lost or altered, except by being voided. An order is only
  finished by starting the next, with the bills that were counting, and no entry appears unasked.
- An entry is accepted if, and only if, its household is in the club, and it's a payment, a write-off
  within the debt, or a refund within both the credit and its payments less its earlier refunds. One
  press records a payment or a refund of exactly the balance.
- No change that adds to a household's refunds leaves them above its payments. Voiding a payment
  afterward still can.
- A household can be removed if, and only if, its balance is zero without the placed order. After that,
  none of its entries is voided, and it gets no more.
- The currency doesn't change once it's fixed. That an entry or a finished order fixes it is only tested.
- The rounding step can always be chosen, which changes nothing else that's saved. No other change
  alters it.
- A removed household's id is never given to another. A new household or product starts with no ask,
  promise or tick.
- A placed order's cases, promises and products stay fixed until it's reopened or the next is started.
  Its date, counts, prices and freight can always be corrected. They stay as they were last entered,
  as do the paper's total and the ticks. Who is left out changes only when one of them asks again.
- A product stays until it's removed. Its name, case and price change only by an edit, and never by one
  from a form that's out of date. The exception is that starting the next order may change the price.
- The quoted freight stays as it was last entered.
- A household's range changes only when it asks, the product is removed or the next order is started.
  An ask that's accepted from the three boxes has the numbers that were typed.
- The list changes only when a household is added, moved or removed, or the next order is started.
  While the order is placed, no two households change places. While it's open, a household that's in
  the list can always be moved.
- The surplus that's allowed rises only when the club agrees to it.

### Where the proofs stop

- They're about calculations that finish without an error. It's proved that `allocate_club` never runs
  forever, and that writing the order and sharing out a product never fail while memory and stack last.
  That adding up the bills and the accounts never overflows is only tested, at large amounts.
- Many of them suppose that the club is consistent, as Changes describes. Every change is proved to keep
  it so, and every file to be checked. That the empty club and the example start out so, and that the
  page gets its club in no other way, is only tested.
- They don't cover the browser's storage.
- Writing the order **checks at run time** that there are at most 60 households.

These are **only tested**:

- all that the page draws, copies, prints and saves. One test reads the three rules back from the
  sorting sheet and the bills, for generated asks and deliveries;
- the sums at the foot of a slip, from "Owed from before" to "In credit", and today's date;
- that a slip has its Rounding line, that the steps are 0.01, 0.05, 0.10, 0.50 and 1.00, and that a new
  or older club starts at 0.01;
- that one press goes through for a household with a balance, short of the limits on an entry, and
  that the currency can be changed until it's fixed. A test compares refusals, balances and statements
  with a plain model;
- that ten years of orders fit in the browser;
- that a club that can't be read is offered until it's discarded;
- that the page warns just while what it shows isn't stored. A test draws runs of payments in two
  tabs, Undo, and full or damaged storage;
- that each control makes the change that it names, undo and redo, and two tabs at once, which
  includes a question that's left open;
- that what's typed is kept or reported when its box goes, and that a count or a price is read as the
  number that was typed;
- that choosing a taker from the menu leaves nothing untaken, and that taking a delivery's surplus
  moves nobody else's share;
- that a full delivery keeps its promises when a household that was left out asks for the same again;
- which typing is refused, and the rules for names;
- that adding, editing or removing something goes through, where a moved or new household lands, and
  the next order's prices and list.

## Smaller rules

- Of the numbers of cases that suit everyone, the page orders the nearest to what's wanted, or the
  smaller of two that are as near.
- A blank least or most is the amount that's wanted. A least of 0 counts as 1, whether it's typed or
  in a file, since anyone may get nothing. Wanting 0 with a most is an offer to help.
- When either of two shares could be stretched or trimmed, the household that's higher in the list is
  spared.
- The next order moves the last household to the top, and takes on the last invoice's prices, but not
  its freight.
- If a file says that a product arrived though no case was ordered, it's billed and shown like any
  other.
- When the club agrees to cover some surplus, it never orders more surplus than that unasked.
- A box saves at Enter or when it's left, even by Back, a reload or closing the tab. One that refuses
  its text says what it takes. Text that goes unsaved, even through another tab's change, is named in
  a notice. That stays until it's dismissed, through reloads and in every tab, and each box has only
  its latest. A count or a price that's refused at Enter can be mended on the spot, which takes its
  notice away. A notice can't outlast a reload if the browser refuses to store anything.
- A half-filled product asks before Back or a reload, and leaves a notice at Escape. A new household's
  name leaves a notice when Club is left, and waits there until a reload.
- An entry is recorded at Enter or by its button, and not by leaving a box, since it can't be edited.
  One that's typed and left is named in a notice. A date needs a year of four digits, and may be in
  the future, though its entry counts at once. Voiding asks first.
- One press is dated today. It's refused if another tab has just changed the balance, or if that's
  over 1,000,000, which has to be recorded in parts.
- Estimates, and a finished order's bills, show only their own totals. The statement has the rest. A
  household that wanted something and got nothing has a bill of 0.00 there.
- Reopening an order and placing it again gives it that day's date. One that's finished without a date
  stays undated, which starting the next order warns of.
- A table breaks a long note or name, even within a word, so that it shows whole beside its figures,
  on the screen and on paper. A copied statement has its notes unbroken.
- A removed household is listed under Accounts if its statement has anything in it.
- A box for money takes the club's sign before or after the number: "$" for any dollar and the peso,
  "R" for the rand, or a longer one that the page shows, such as "CA$". A comma is the decimal mark if
  it's the only comma or point and one or two digits follow it. Other commas have to separate
  thousands, as in 1,250 or 1,25,000. Anything else is refused, such as 1.250 or 1e3. That's so in
  every browser language.
- Where a household goes without, the product's line says how much it wanted, and goes from the rest
  to what there is to share. The line counts any surplus, whether or not anyone goes without.
- If another tab changes the club while "Reopen the order?" or "Start the next order?" is open,
  answering does nothing, and the page says why. That's so of removing a household only if the other
  tab has renamed or replaced that one.
- An edit of a product is refused if another tab has changed that product since the form was opened.
- Products can't be changed while the order is placed. Renaming the example makes it your own club.
- Amounts and case sizes are whole numbers up to 999, a price is at most 1,000,000, and a club has up
  to 60 households. Colors repeat after twelve. With 60 households each asking for hundreds of units,
  a product that's short adds about a second to each change.
- A browser keeps about 5 MB. Ten years of monthly orders take 0.7 MB for twelve households that all
  ask for twenty products, and add about 15 ms to a change. For sixty and forty, it's up to 4.4 MB and
  a fifth of a second.

## Limits

- When bills are rounded, correcting one can put a neighbor who has paid in debt or in credit. So can
  choosing a new step. Nothing warns of either.
- Clearing an ask after its share is packed passes the cost to the club, or to a neighbor who may have
  paid. Nothing asks first.
- An order can be finished while it disagrees with the paper invoice. The question doesn't mention
  that, and Accounts never counts the difference.
- A bill of about twenty products can be printed with its total on a second page, which has no name on
  it. A long sorting list runs on without its product's name too.
- **Remove product** doesn't ask, and takes every household's ask for it. Only Undo brings those back.
- While the focus is in a box, as it is after recording an entry by Enter, Ctrl+Z doesn't undo the
  club's last change. Elsewhere it does, with no notice of what was undone.
- A price that's set to 0 on Delivery carries over to the next order, even if none of the product came.
- A tab that's still on an older version of the page has that version's rules, so reload any old tabs.
  One from before accounts drops them if it saves a newer club. One from before rounding shows the
  order that's under way unrounded, and offers to settle that balance. It may be unable to save. If it
  does, it puts the step back to 0.01, though it keeps the finished orders' rounded totals.

## The code

site/src/rules has the rules and their claims, with no views. Beside it, state.stet holds the club,
and each `_screen` file is a tab, or the statement under Accounts. boxes.stet has the boxes that save
by themselves, and any other box needs the guard in lost_typing.stet. storage_warning.stet warns of a club that
isn't stored, and a question about the whole order goes through questions.stet. saved/ records the
layout of what's stored.

The page uses Stet's look, data_table, sortable, undo, uploads, icons, dialog, toasts, tabs, menus,
tooltips and shortcuts. It leaves out:

- **avatar,** which colors by name, since neighbors in a case need colors that differ;
- **sortable while the order is placed,** since it can't be locked, so the list is then a plain one;
- **range_slider,** since an ask has three numbers and no natural scale;
- **data_table's grid,** since the three numbers are checked together and entered beside their cases;
- **data_table for the bills and the sorting sheet,** which are slips to cut apart, and so are lists.
