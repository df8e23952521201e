# Reviews

## 2027-01-09, of 1bd98eb (shipping)
One small bug, and no wrong amount, lost data or leak. The first question for the owner matters more than the bug.

### Bug: a name in capitals is printed broken in two
- **Input:** name a dog BUTTERCUP, order its cards, close the run and press "Print the sheet".
- **Right answer:** the name on one line. It's what the keepsake is for, and the longer MARSHMALLOW and SNICKERDOODLE both fit.
- **What it did:** every card reads "BUTTERCU", with "P" alone on the next line. MARMADUKE, HONEYBEAR, MONTGOMERY, WINCHESTER and MAXIMILIAN break too, though Marmaduke and Montgomery don't. It's the same under My dogs, so a handler can notice before the closing. This was in Chromium on Linux, and other fonts may break other names.

### For the owner to decide
Each of these was seen, and follows the rules as they're written.

1. **With shipping, an order that only waits can empty the sheet.** A run has 4 spaces at $1, and $10 of shipping. A and B order 100 each with limits of $30, and pay $30 each. C orders 1 card with a limit of $1, and its preview says only that it would wait. Now all three wait, A's and B's handlers are mailed, and the run can't be closed, though A and B still fit together at $30 each. Step 2 sets aside B, A and then C. Step 3 lets orders back one at a time, and either would pay $35 alone. With no charge, and limits of $25, $25 and $0.30, A and B stay on. Should orders be able to rejoin together? This bears on the open question in NOTES.md, of whether a limit covers shipping.
2. **Orders can be moved to a run at a charge that nobody saw.** A coordinator presses Close, and chooses "Summer (4 cards to a sheet, at $1.00 a sheet)". Summer is then given $40 of shipping, and the closing still goes through. A moved order of 10 cards now costs $43 and not $3, and its mail gives no amount. Should a change to the chosen run stop the closing too?
3. **A full mailbox loses the closing mail.** When the relay answered "552 5.2.2 mailbox full", the mail was given up after one try, and only the log said so. NOTES.md gives that rule for a refused address.

These gaps are ones that the owner has already accepted, and they behave as README.md says.
- A share with no limit grows with no mail: from $325 to $3,221.01 in README.md's example. Shipping adds a way: with a $100 charge, an order of 10 cards went from $51 to $101 when the only other order was withdrawn.
- An order that's taken off the sheet a second time gets no mail.
- An invitation from before senders were recorded still makes an admin after its sender is disabled.

### What was tried
- **Figures:** 5,000 random orders, changes, withdrawals and charges on the built server, against a model written from NOTES.md. Who was on the sheet, the sheet count, each share, the bill and each preview agreed.
- **Saved data:** 245 closed runs were the same after a kill. An open and a closed run that were written by 79d5cd0, from before limits and shipping, kept their figures.
- **Callers:** a visitor and another handler were refused, and a repeated order was placed once. In 40 races of two closings, an order and a new charge, no run closed on figures that weren't seen.
- **Size:** lines of 300 orders, built so that many are set aside and rejoin, took at most 53 ms to edit or read.
- **Mail,** through a local relay: tabs, line breaks, emoji and Hebrew in a title, and an accented address. One refused address held up nobody else, and a deferred mail came five minutes later, after a kill.
- **The page:** amounts such as "1,000", "1,50" and "$12", sorted tables, edits and questions that went out of date, late and lost saves, and pictures of a desktop, a phone and printouts of 4, 12 and 200 spaces.
- **Not tried:** paper, another browser, a screen reader, or guessing a limit, which the owner has allowed.
