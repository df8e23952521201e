# Reviews

## 2027-01-09, of 1bd98eb (shipping)
One small bug, and no wrong amount, lost data or leak. The first question for the owner matters more than the bug.

### Bug: a name in capitals is printed broken in two
- **Input:** name a dog BUTTERCUP, order its cards, close the run and press "Print the sheet".
- **Right answer:** the name on one line. It's what the keepsake is for, and the longer MARSHMALLOW and SNICKERDOODLE both fit.
- **What it did:** every card reads "BUTTERCU", with "P" alone on the next line. MARMADUKE, HONEYBEAR, MONTGOMERY, WINCHESTER and MAXIMILIAN break too, though Marmaduke and Montgomery don't. It's the same under My dogs, so a handler can notice before the closing. This was in Chromium on Linux, and other fonts may break other names.

### For the owner to decide
Each of these was seen, and follows the rules as they're written.

1. **With shipping, an order that only waits can empty the sheet.** A run has 4 spaces at $1, and $10 of shipping. A and B order 100 each with limits of $30, and pay $30 each. C orders 1 card with a limit of $1, and its preview says only that it would wait. Now all three wait, A's and B's handlers are mailed, and the run can't be closed, though A and B still fit together at $30 each. Step 2 sets aside B, A and then C. Step 3 lets orders back one at a time, and either would pay $35 alone. With no charge, and limits of $25, $25 and $0.30, A and B stay on. Should orders be able to rejoin together? This bears on the open question in NOTES.md, of whether a limit covers shipping.
2. **Orders can be moved to a run at a charge that nobody saw.** A coordinator presses Close, and chooses "Summer (4 cards to a sheet, at $1.00 a sheet)". Summer is then given $40 of shipping, and the closing still goes through. A moved order of 10 cards now costs $43 and not $3, and its mail gives no amount. Should a change to the chosen run stop the closing too?
3. **A full mailbox loses the closing mail.** When the relay answered "552 5.2.2 mailbox full", the mail was given up after one try, and only the log said so. NOTES.md gives that rule for a refused address.

These gaps are ones that the owner has already accepted, and they behave as README.md says.
- A share with no limit grows with no mail: from $325 to $3,221.01 in README.md's example. Shipping adds a way: with a $100 charge, an order of 10 cards went from $51 to $101 when the only other order was withdrawn.
- An order that's taken off the sheet a second time gets no mail.
- An invitation from before senders were recorded still makes an admin after its sender is disabled.

### What was tried
- **Figures:** 5,000 random orders, changes, withdrawals and charges on the built server, against a model written from NOTES.md. Who was on the sheet, the sheet count, each share, the bill and each preview agreed.
- **Saved data:** 245 closed runs were the same after a kill. An open and a closed run that were written by 79d5cd0, from before limits and shipping, kept their figures.
- **Callers:** a visitor and another handler were refused, and a repeated order was placed once. In 40 races of two closings, an order and a new charge, no run closed on figures that weren't seen.
- **Size:** lines of 300 orders, built so that many are set aside and rejoin, took at most 53 ms to edit or read.
- **Mail,** through a local relay: tabs, line breaks, emoji and Hebrew in a title, and an accented address. One refused address held up nobody else, and a deferred mail came five minutes later, after a kill.
- **The page:** amounts such as "1,000", "1,50" and "$12", sorted tables, edits and questions that went out of date, late and lost saves, and pictures of a desktop, a phone and printouts of 4, 12 and 200 spaces.
- **Not tried:** paper, another browser, a screen reader, or guessing a limit, which the owner has allowed.

## 2027-01-09, of c1213e9 (a second look)
Two small bugs in the page, and no wrong amount, lost saved data or leak. The code is the same as in the review above, so its bug and its questions are still open.

### Bug 1: a valid order is refused if it's sent before its preview has come
- **Input:** on an open run, in Chromium with 300 ms of network delay, type 100 under Cards and press Enter 200 ms later.
- **Right answer:** the order is placed. It's valid, the page loaded long before, and the preview is only advice. Places in line go by who orders first, so a refusal can cost the last space.
- **What it did:** it saved nothing, and said "This form hasn't finished loading. Please try again." That stayed beneath "Would get 100 cards (no extra) for $25.00" once the preview came. A second press worked.
- **Also seen** with a limit filled in, and on changing an order, where a new limit of $30 wasn't saved. It happened with 150 ms of delay and Enter after 150 ms, and with 2 s of delay and a click on Order after 1.5 s. An order that was typed and sent while the server restarted got the same message, and wasn't sent once the server was back. It didn't happen when the pause was longer than the delay.

### Bug 2: a card that's being designed comes back with only its first choice
- **Input:** under Add a dog, type Juno and a motto, and choose Black, Pointed, Spots and Rose. Then reload, or go to Account and press Back.
- **Right answer:** the whole design comes back, as it does if only the text and Black were entered, or else the page says what was dropped.
- **What it did:** Black was kept, but the ears, markings and color went back to Floppy, Plain and Teal, with no word about them. The name and the motto were emptied, and quoted in a notice that said "This page has changed", though nothing had. Two choices are enough, and if no text was typed there's no notice at all. A reload while editing a saved card does the same. Nothing that was saved is lost.

### For the owner to decide
Each of these was seen, and follows the rules as they're written.

1. **A disabled handler's order is still moved, printed and billed, and the run's screen doesn't say that they're disabled.** Cy's order of 500 waits in Spring, and Cy is disabled. Closing Spring moves it to Summer, which has 2 spaces at $1, $10 of shipping and Bo's order of 100. Summer then takes 500 sheets in place of 50. Cy owes $421.67 of its $510, but can't sign in to withdraw, and gets neither closing mail. Should such orders be marked, or end?
2. **One stranger can fill a run, and disabling them doesn't undo it.** On 10 spaces at $3.25, Ann orders 100, which alone costs $32.50. Someone joins, and orders 1 card for each of 240 dogs. Ann's share is now $298.17, and the next real order is 232nd on the waiting list. That's still so once the stranger is disabled, and their 240 orders can only be removed one at a time. Should joining be open to anyone, or disabling offer to remove a person's orders?
3. **A waiting order goes on the sheet with no mail.** A handler reads that their order "gets no cards and costs nothing" while it waits. On 1 space at $1 with $20 of shipping, the order ahead is withdrawn, and their 100 cards now cost $120. No mail tells them before the closing, when it's too late to withdraw. Should one?

Guessing a limit, which the owner has allowed, is quick: seven previews placed a limit of $73.21 between $72.99 and $73.53, with nothing saved.

### What was tried
All of it was on the built server, with Chromium for the page and a local relay for the mail.
- **Accounts:** joining with an invited or a taken address, addresses that differ in case or spaces, resent and disabled invitations, and an ADMIN_EMAIL that's a handler's, an invitee's or a disabled person's.
- **Shared and stale screens:** a demotion with the closing question open, Back after signing out, the next person at that browser, a session that ends during typing, and one dog ordered from two devices.
- **The page:** typing for two dogs across two runs, quick ticks on a slow network and in an outage, five locales, the date line, odd years and dark mode. A run whose text had markup, control characters and a byte order mark closed through the page.
- **Saved data:** a data file that was cut short, altered or missing stopped the server from starting, and so did an empty folder with DATA_THERE. A second server waited for the first one's folder, and a linked folder worked.
- **Settings:** behind a proxy, a wrong host or origin was refused. A closing mail that was queued while MAIL_FROM was missing came once that was set.
- **Size:** with 500 closed runs of 20 orders, listing the runs and editing a dog each took under 10 ms, and all 2,000 closing mails came. A handler with 240 dogs could still use a run's screen.
- **Not tried:** out/backup and the Dockerfile, since `stet deploy docker` needs a tool that wasn't installed. Nor were paper, another browser, a screen reader or a full disk.
