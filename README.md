# Card Run

Therapy dog handlers order their dogs' keepsake cards, and Card Run shares the spaces on one printing sheet so that the fewest sheets fill every order.

- **Handlers** design a card for each dog and order a quantity, with a limit on what they'll pay if they like. As they type, they see how many cards they'd get, how many are extra and their share of the bill, or that they'd wait.
- **An order waits** if the sheet is full, or if it's set aside because of its limit. It keeps its place in line, and goes on the sheet when it can.
- **Shipping** is split evenly among the orders on the sheet, on top of their printing. Every share includes it, and so a limit covers it too.
- **A coordinator** opens a run with the cards per sheet, the price and any shipping charge, and closes it when the orders are in. That fixes the layout for good, and mails each handler their part. Waiting orders end, or move to another open run. The coordinator then prints the sheet, and ticks off who has paid and picked up.

**A share with no limit can change a lot before the run closes.** The printing is split by cards ordered, and each share follows the other orders, the price and the shipping charge. On 10 spaces at $3.25 a sheet, an order of 1,000 cards costs $325. If nine other dogs then order one card each, those same 1,000 cards cost $3,221.01. An order that's left alone on the sheet pays all the shipping. Nobody is mailed or asked about that before the closing, so set a limit, and look over the list by handler before closing. A handler is only mailed the first time that someone else's change takes an order of theirs off the sheet.

**Orders that could share a sheet may still wait.** Orders that were set aside come back one at a time, or else as the earliest two together, the earliest three, and so on. No other group is tried. So two orders that can only afford the shipping together both wait, even with the sheet empty, if an earlier order that was set aside can't join them. They go on if that one is withdrawn.

**Limits can be guessed by watching the sheet.** Only its handler and the coordinators are shown a limit. But anyone can see what a dog was paying before it left the sheet, and can change their own order to find out when it does. The preview lets them try that without saving anything.

SPEC.md is the brief. NOTES.md has the rules, and what was decided where the brief is silent.

## Starting it
It needs Stet, and Node 22.15 or later.

    ADMIN_EMAIL=you@example.com ADMIN_PASSWORD=a-long-password stet run --watch

Open http://127.0.0.1:8081 and sign in. The admin is a coordinator, and can appoint others under People. Admins can also demote or disable each other. Handlers create their own accounts, with a code that's mailed to them, which `stet run` prints instead.

Disabling or demoting someone withdraws the invitations that they could no longer send. **An invitation from before the app recorded senders belongs to nobody,** and keeps working whoever is removed, until it's sent again or its role is changed. So after upgrading, look under People for those marked "invited", and withdraw or resend each. A release from before then won't start on data that records a sender.

Orders from before there were limits have none, and runs from before there was shipping have no charge. An open run's sheet is worked out afresh, so orders that an earlier release left waiting may go on it together. Once this release has saved a run, an earlier one may refuse the data, so back it up before upgrading.

    stet prove            # proves the claims
    stet test --scripts   # runs the tests, and tries the built server
    stet accept           # records the saved types, after they change

Start reading at share/planning.stet, which lays out the sheet, and share/waiting.stet, which decides who is on it. src/state.stet has the data and its rules, src/access.stet says who may see what, and the screens are in site/src/.

## What's proved
The sheet and the bill, for any orders that fit (share/planning.stet and share/costs.stet):
- Every dog gets at least the cards ordered, and the dogs' spaces add up to exactly the sheet's.
- No other way of sharing the spaces fills every order on fewer sheets.
- Each spare space goes to the dog with the fewest for its order, and in a tie to the earlier order. Nobody gets fewer cards than someone who ordered less.
- The orders' shares add up to the bill, shipping included, and none is below zero. Apart from its shipping, each is less than a cent from its exact proportion of the printing.
- The parts of the shipping add up to the charge. No two differ by more than a cent, and the odd cents go to the first orders on the sheet.
- With no charge, the bill and the shares are just those of the printing. With nobody on the sheet, the bill is $0.

Who is on an open run's sheet, for any line of orders (share/waiting.stet and src/saved_run.stet):
- Each order is either on the sheet or waiting, and each of those lists keeps the line's order. That the earliest orders get the spaces is only tested.
- The sheet has no more dogs than spaces. Its layout and shares are those above, for just the orders on it.
- No share, with its shipping, is above its order's limit.
- No order waits that could join the sheet by itself, with a space for it and nobody over their limit. Nor do the two set-aside orders that are earliest in line, or the three, and so on, if they could join together.
- If nobody was waiting, new orders that all have to wait take nobody off the sheet.
- An order is only said to wait for its limit if it has one, and for a full sheet if the sheet is full. The limit that keeps it off may be someone else's.

Every change that the server can make, including any that's added later (src/state.stet):
- A run never has two orders for one dog. An open one has at most 300 orders, and a closed one no more dogs than spaces.
- An open run's order is for a dog that still exists, and has that dog's handler and current card.
- A run is only closed with a layout that fills its orders on the fewest sheets and leaves no space blank, and with shares that add up to its bill. Each share is an even part of the shipping plus, to within a cent, the order's proportion of the printing. None is above its limit.
- A closed run's orders, cards, layout and shares never change. Neither it nor any run with orders is ever deleted.
- Only a coordinator opens, edits, closes or deletes a run, removes someone else's order, or sets someone else's name.
- Only a coordinator records a payment or a pickup, and only for a handler who is on a closed run's sheet.
- Only a dog's handler changes the dog, or places or changes its order or its limit. The one exception is that a closing may move an order that it leaves off the sheet, unchanged, to a run where that dog has no order.
- No dog is added for a handler who already has 250.
- If an invitation gets a new owner, it's the coordinator or admin who made that change.
- No account is removed except by withdrawing its invitation (src/main.stet), which Stet refuses once it has been accepted.

What today's queries reply (src/runs.stet, src/handouts.stet and src/privacy.stet):
- A run is shown with the orders on its sheet, and each dog's spaces, cards, extras and share follow from its layout. For an open run that's the layout and the shares above, and for a closed one those that were saved. Each dog's shipping is its even part of the run's charge.
- A run is shown with the number of orders that wait. A coordinator gets every limit and waiting order in it, and anyone else only their own.
- Closing a run saves exactly the sheet, the shipping charge and the figures that the coordinator sent back as seen.
- In the list by handler and the list of closed runs, a handler's figures are the sums over their own orders on the sheet. The total that they read on their receipt, under their orders and on the first screen is added up by the page, and is only tested.
- The list by handler has everyone on the sheet, once each, for a coordinator. Anyone else gets only their own row. Each row's email address is that of its handler's account.
- No run's lines name a handler, except to a coordinator. A handler who asks for one run or one dog gets the same reply, or the same refusal, whichever other person handles each dog.

Four more are about one function each, and the code around them is only tested:
- An open run takes an order, at the end of its line, just when the dog has none in it and there are fewer than 300.
- The function that moves waiting orders only succeeds for an open run. Each of their dogs then has an order there, and that run's own orders are still at the front, as they were.
- The function that opens a record of who has paid answers just that handler and coordinators. Other code could still find out, by comparing the record with a guess, so it's only tested that none does.
- The function that ends a disabled or demoted person's invitations ends just those that they could no longer send, and nobody else's. Who may invite whom, and that the function is called each time, are only tested.

### Where the proofs stop
- They take on trust Stet's store, its way of splitting a sum, and that sign-in found the right person and role. They say nothing of a call that panics, which saves nothing.
- They end at the server's reply. Nothing about the page, an order's preview or the mail is proved.
- They cover this release's changes, and not rows that another release saved.

## What's only checked or tested
Checked at run time:
- Every rule about a change above is also checked before that change is saved, apart from the one about removing accounts, which the compiler checks.
- Accepting an invitation is refused if it belongs to someone who could no longer send it.
- A change that gives a dog, a run or a person a new name is refused if that has only spaces and invisible characters, or holds a control character, a line break or a character that overrides the text's direction.
- When a release first starts, it checks all the saved runs against the first two rules under "Every change", and won't start if one is broken.

Only tested:
- That a fair request is accepted and saves what was asked. Generated games of orders, limits, charges, edits and closings are compared with a plain model.
- That the sheet is the very one that the three steps in NOTES.md choose, among those that keep the rules above. Generated lines are compared with a model that follows the steps word for word.
- That the preview says what saving would, that spaces aren't cut below the dogs on the sheet, that moved orders keep their order, and who is mailed about leaving the sheet. The games cover all four.
- That orders stay in the order they were placed, which settles ties over spare spaces and odd cents.
- Which order takes an odd cent of the printing, and that a larger order's printing never costs less. Stet's library doesn't claim that, so it's compared with a model, on generated bills and on thousands of small ones that tie.
- That no other reply or refusal gives away a limit, a waiting order, whose dog is whose, who has paid, or an email address. A scene is played with and without each secret, and every route's replies are compared. Timing isn't compared, and the preview is only tried with some of its inputs. One scene also searches a handler's screens and mail for other people's limits.
- That the Paid and Has cards ticks are saved for the right run and handler, and that they, the names and the order of the lists are shown as they were saved.
- That the list by handler is worked out from the latest saved runs and accounts, and that two handlers with one name can be told apart in it, by a screen reader and on a phone too.
- The limit on an account's saves in a day.
- Accounts, roles and invitations, including that two admins can't remove each other at once. Generated games of invitations, role changes and disablings are compared with a plain model, which covers whose an invitation is and when its link ends.
- The page and the mail. Tests read back their totals, tables and sheet, and how much they say is shipping, and cover stale screens, lost replies, restarts and direct calls by strangers. A closing and its mail are tried under about half of the single faults that the simulator offers.
- That one press saves a valid order while a preview or a coordinator's list of addresses is late or lost, or the server is restarting.
- That what's entered in a card, a run or an order comes back after a reload or Back.
- That a name is whole and inside its card, with no word split, which is measured in Chromium. The browser fits each name in whatever font it has, so no font limits a word's width. That takes CSS's `@property` and `atan2`, which browsers have had since 2024, and an older one may cut a wide name off. A card has the height for ten lines of a name, so the one limit is a name of more than ten words that each fill a line, which takes single characters as wide as five letters.
- Seventeen races, each in over a hundred orders under `--thorough`.
- That a run from before there was shipping keeps its figures. A test covers a run with no charge. Starting on data that the previous release wrote was checked by hand.
- That a name which was saved before names were checked stops no other change. A test covers the rules. Starting on such data, editing the card and closing the run were checked by hand.
- The printout has been checked by hand to fit one page of Chromium's PDF, for 25 sizes of sheet from 1 to 200 spaces. It hasn't been tried on paper, or in another browser.

## Ready-made parts
The page uses Stet's look, data tables, zoomable, dialogs, toasts, menus, avatars and icons. It leaves out uploads: this copy of Stet has no package to remove the location from a photo, so each dog gets a drawn portrait. It leaves out tabs too, since a handler needs their order and the sheet in view together.

## Putting it online
Stet's pages are experimental.

For a hosting service, run `stet release --verify --target x86_64-linux-gnu` and then `stet deploy docker`, which adds a Dockerfile and out/backup. Ship everything in out/, and give it these settings. `stet doc DEPLOY BACKUPS` has the rest.
- HOST=0.0.0.0 serves other machines, and PORT is 8080 by default. HOSTS lists the names that people call it by, separated by commas, such as notes.example.com or a router's nas.lan or nas.fritz.box. The server refuses any other, apart from an address or a local name such as localhost.
- STET_BEHIND_PROXY=https says that a proxy in front of it handles TLS. With no proxy, as on a local network, set it to `none`. Passwords and cookies then travel unencrypted.
- DATA is the folder that it saves in, which has to be on a disk that lasts. After the first start, set DATA_THERE=1, so that it won't start empty if that disk is missing. Back it up with `out/backup --from FOLDER --to NEW_FOLDER`, and never with cp.
- ADMIN_EMAIL and ADMIN_PASSWORD add an admin. Use an address that's yours, since its mail can reset the password. If no admin can sign in, a new address adds another.
- SMTP is the mail relay's HOST:PORT, and SMTP_LOGIN is user:password@HOST if it needs a login. MAIL_FROM is the sender's address, and SITE_URL is where a mail's links lead.
