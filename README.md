# Card Run

Therapy dog handlers give out keepsake cards with their dog's name on them. Card Run is a web app in which a team orders those cards together. A printer charges by the sheet, and every sheet in a print run is the same, so the app shares one sheet's spaces among the dogs in the way that fills every order on the fewest sheets. It then splits the bill.

A **coordinator** opens a run, closes it when the orders are in, and prints the sheet. A **handler** designs a card for each of their dogs, and orders as many as they need.

## A run from start to finish
You need Stet, and Node 22.15 or later. Start the app from this folder:

    ADMIN_EMAIL=you@example.com ADMIN_PASSWORD=a-long-password stet run --watch

1. **Sign in.** Open http://127.0.0.1:8081, and use that address and password. You're the admin, who is also a coordinator and a handler.
2. **Open a run.** Press "Open a run". Name it Spring, enter 10 cards per sheet and a price of 3.25, and press "Open for orders".
3. **Order some cards.** Press "Add your dog", name the dog Rex, and press "Add dog". Type 100 under Cards, and the page says "Would get 100 cards (no extra) for $32.50. The run would take 10 sheets." Press "Order".
4. **Have a second handler join.** Open the same address in a private window, and press "Create an account". Enter bo@example.com, the name Bo and a password, and press "Join". The app would mail Bo a code, but `stet run` prints it in your terminal instead. Enter it, and press "Join" again.
5. **Order as Bo.** Press "Order cards", add a dog called Pip as you did Rex, and order 50. The two dogs now share the sheet:

   | Dog | Ordered | Spaces | Gets | Extra | Share |
   |-|-|-|-|-|-|
   | Rex | 100 | 7 | 119 | 19 | $36.83 |
   | Pip | 50 | 3 | 51 | 1 | $18.42 |

   The run takes 17 sheets, because with 16 the orders would need 11 spaces. The bill of $55.25 is split by the cards ordered, so the extras are free.
6. **Close the run.** In your own window, press "Close run" and then "Close for good". Nothing in the run can change after that, and each handler is mailed their cards and their share.
7. **Print it.** Press "Print the sheet". The page says "Print 17 sheets like this one", and shows seven cards for Rex and three for Pip. Press "Print" to print it, or to save it as a PDF for a print shop.

Back on the run's screen, you can tick off who has paid and who has their cards. Under People, you can invite others and appoint more coordinators. The app saves all of this in the folder data/.

## Shipping, limits and waiting
A coordinator can add a **shipping charge** to a run. It's split evenly among the orders on the sheet, and an order's **share** is its part of the printing and the shipping together.

A handler can give an order a **limit**, which is the most that they'll pay for it, shipping included. If its share would be more, the order is set aside.

A run's orders stand in a **line**, in the order that they were placed. An order **waits** if it has been set aside, or if the sheet already has a dog in every space. It keeps its place in line, and goes on the sheet when it can. When the run closes, the orders that are still waiting end, or else the coordinator moves them to another open run.

## What's proved
A proof covers every input, and not just those that a test tries. "Where the proofs stop", below, says what they leave out.

These are true of the sheet and the bill, for any orders that fit (share/planning.stet and share/costs.stet):
- Every dog gets at least the cards ordered, and the dogs' spaces add up to exactly the sheet's.
- No other way of sharing the spaces fills every order on fewer sheets.
- Each spare space goes to the dog with the fewest for its order, and in a tie to the earlier order. Nobody gets fewer cards than someone who ordered less.
- The orders' shares add up to the bill, shipping included, and none is below zero. Apart from its shipping, each is less than a cent from its exact proportion of the printing.
- The parts of the shipping add up to the charge. No two differ by more than a cent, and the odd cents go to the first orders on the sheet.
- With no charge, the bill and the shares are just those of the printing. With nobody on the sheet, the bill is $0.

These are true of an open run, whatever orders are in its line (share/waiting.stet and src/saved_run.stet):
- Each order is either on the sheet or waiting, and each of those lists keeps the line's order. That the earliest orders get the spaces is only tested.
- The sheet has no more dogs than spaces. Its layout and shares are those above, for just the orders on it.
- No share, with its shipping, is above its order's limit.
- No order waits that could join the sheet by itself, with a space for it and nobody over their limit. Nor do the two set-aside orders that are earliest in line, or the three, and so on, if they could join together.
- If nobody was waiting, new orders that all have to wait take nobody off the sheet.
- An order is only said to wait for its limit if it has one, and for a full sheet if the sheet is full. The limit that keeps it off may be someone else's.

These are true of every change that the server can make, including any that's added later (src/rules.stet and src/invariants.stet):
- A run never has two orders for one dog. An open one has at most 300 orders, and a closed one no more dogs than spaces.
- An open run's order is for a dog that still exists, and has that dog's handler and current card.
- A run is only closed with a layout that fills its orders on the fewest sheets and leaves no space blank, and with shares that add up to its bill. Each share is an even part of the shipping plus, to within a cent, the order's proportion of the printing. None is above its limit.
- A closed run's orders, cards, layout and shares never change. Neither it nor any run with orders is ever deleted.
- Only a coordinator opens, edits, closes or deletes a run, removes someone else's order, or sets someone else's name.
- Only a coordinator records a payment or a pickup, and only for a handler who is on a closed run's sheet.
- Only a dog's handler changes the dog, or places or changes its order or its limit. The one exception is that a closing may move an order that it leaves off the sheet, unchanged, to a run where that dog has no order.
- No dog is added for a handler who already has 250.
- If an invitation gets a new owner, it's the coordinator or admin who made that change.
- No account is removed except by withdrawing its invitation (src/main.stet), which Stet refuses once it has been accepted.

These are true of what today's queries reply (src/runs.stet, src/handouts.stet and src/privacy.stet):
- A run is shown with the orders on its sheet, and each dog's spaces, cards, extras and share follow from its layout. For an open run that's the layout and the shares above, and for a closed one those that were saved. Each dog's shipping is its even part of the run's charge.
- A run is shown with the number of orders that wait. A coordinator gets every limit and waiting order in it, and anyone else only their own.
- Closing a run saves exactly the sheet, the shipping charge and the figures that the coordinator sent back as seen.
- In the list by handler and the list of closed runs, a handler's figures are the sums over their own orders on the sheet. The total that they read on their receipt, under their orders and on the first screen is added up by the page, and is only tested.
- The list by handler has everyone on the sheet, once each, for a coordinator. Anyone else gets only their own row. Each row's email address is that of its handler's account.
- A run's orders are only shown with their handlers' names to a coordinator. A handler who asks for one run or one dog gets the same reply, or the same refusal, whichever other person handles each dog.

Four more are about one function each, and the code around them is only tested:
- An open run takes an order, at the end of its line, just when the dog has none in it and there are fewer than 300.
- The function that moves waiting orders only succeeds for an open run. Each of their dogs then has an order there, and that run's own orders are still at the front, as they were.
- The function that opens a record of who has paid answers just that handler and coordinators. Other code could still find out, by comparing the record with a guess, so it's only tested that none does.
- The function that ends a disabled or demoted person's invitations ends just those that they could no longer send, and nobody else's. Who may invite whom, and that the function is called each time, are only tested.

### Where the proofs stop
- They take on trust Stet's store, its way of splitting a sum, and that sign-in found the right person and role. They say nothing of a call that panics, which saves nothing.
- They end at the server's reply. Nothing about the page, an order's preview or the mail is proved.
- They cover this release's changes, and not rows that another release saved.

## What's only checked or tested
These are checked while the app runs:
- Each rule about a change above is also checked before that change is saved, apart from the one about removing accounts, which the compiler checks.
- Accepting an invitation is refused if it belongs to someone who could no longer send it.
- A change that gives a dog, a run or a person a new name is refused if that has only spaces and invisible characters, or holds a control character, a line break or a character that overrides the text's direction.
- When a release first starts, it checks all the saved runs against the first two rules about every change, and won't start if one is broken.

These are only tested:
- A fair request is accepted, and saves what was asked. Generated games of orders, limits, charges, edits and closings are compared with a plain model.
- Of the sheets that keep the rules above, the app picks the very one that the three steps in NOTES.md choose. Generated lines are compared with a model that follows the steps word for word.
- The preview says what saving would, spaces aren't cut below the dogs on the sheet, moved orders keep their order, and the right people are mailed about leaving the sheet. The games cover all four.
- Orders stay in the order they were placed, which settles ties over spare spaces and odd cents.
- The right order takes an odd cent of the printing, and a larger order's printing never costs less. Stet's library doesn't claim that, so it's compared with a model, on generated bills and on thousands of small ones that tie.
- No other reply or refusal gives away a limit, a waiting order, whose dog is whose, who has paid, or an email address. A scene is played with and without each secret, and every route's replies are compared. Timing isn't compared, and the preview is only tried with some of its inputs. One scene also searches a handler's screens and mail for other people's limits.
- The Paid and Has cards ticks are saved for the right run and handler. They, the names and the order of the lists are shown as they were saved.
- The list by handler is worked out from the latest saved runs and accounts. Two handlers with one name can be told apart in it, by a screen reader and on a phone too.
- An account can only save so many changes in a day.
- Accounts, roles and invitations follow their rules, and two admins can't remove each other at once. Generated games of invitations, role changes and disablings are compared with a plain model, which covers whose an invitation is and when its link ends.
- The page and the mail show the right figures. Tests read back their totals, tables and sheet, and how much they say is shipping, and one follows the example above. Others cover stale screens, lost replies, restarts and direct calls by strangers. A closing and its mail are tried under about half of the single faults that the simulator offers.
- One press saves a valid order while a preview or a coordinator's list of addresses is late or lost, or the server is restarting.
- What's entered in a card, a run or an order comes back after a reload or Back.
- A name is whole and inside its card, with no word split, which is measured in Chromium. The browser fits each name in whatever font it has, so no font limits a word's width. That takes CSS's `@property` and `atan2`, which browsers have had since 2024, and an older one may cut a wide name off. A card has the height for ten lines of a name, so the one limit is a name of more than ten words that each fill a line, which takes single characters as wide as five letters.
- Calls that arrive at the same moment don't undo each other. Seventeen races are each tried in over a hundred orders under `--thorough`.
- A run from before there was shipping keeps its figures, and a name that was saved before names were checked stops no other change. Tests cover such rows, and starting on data that those releases wrote was checked by hand.

The printout was checked by hand to fit one page of Chromium's PDF, for 25 sizes of sheet from 1 to 200 spaces. It hasn't been tried on paper, or in another browser.

## What to watch out for
**A share with no limit can change a lot before the run closes.** The printing is split by cards ordered, and each share follows the other orders, the price and the shipping charge. On 10 spaces at $3.25 a sheet, an order of 1,000 cards costs $325. If nine other dogs then order one card each, those same 1,000 cards cost $3,221.01. An order that's left alone on the sheet pays all the shipping. Nobody is mailed or asked about that before the closing, so set a limit, and look over the list by handler before closing. A handler is only mailed the first time that someone else's change takes an order of theirs off the sheet.

**Orders that could share a sheet may still wait.** Orders that were set aside come back one at a time, or else as the earliest two together, the earliest three, and so on. No other group is tried. So two orders that can only afford the shipping together both wait, even with the sheet empty, if an earlier order that was set aside can't join them. They go on if that one is withdrawn.

**Limits can be guessed by watching the sheet.** Only its handler and the coordinators are shown a limit. But anyone can see what a dog was paying before it left the sheet, and can change their own order to find out when it does. The preview lets them try that without saving anything.

## Upgrading
Back up the data first, as the next section says. Once this release has saved a run or recorded who sent an invitation, an earlier one may refuse to start on that data.

Orders from before there were limits have none, and runs from before there was shipping have no charge. An open run's sheet is worked out afresh, so orders that an earlier release left waiting may go on it together.

Disabling or demoting someone withdraws the invitations that they could no longer send. **An invitation from before the app recorded senders belongs to nobody,** and keeps working whoever is removed, until it's sent again or its role is changed. So after upgrading, look under People for those marked "invited", and withdraw or resend each.

## Putting it online
Stet's pages are experimental.

For a hosting service, run `stet release --verify --target x86_64-linux-gnu` and then `stet deploy docker`, which adds a Dockerfile and out/backup. Ship everything in out/, and give it these settings. `stet doc DEPLOY BACKUPS` has the rest.
- HOST=0.0.0.0 serves other machines, and PORT is 8080 by default. HOSTS lists the names that people call it by, separated by commas, such as notes.example.com or a router's nas.lan or nas.fritz.box. The server refuses any other, apart from an address or a local name such as localhost.
- STET_BEHIND_PROXY=https says that a proxy in front of it handles TLS. With no proxy, as on a local network, set it to `none`. Passwords and cookies then travel unencrypted.
- DATA is the folder that it saves in, which has to be on a disk that lasts. After the first start, set DATA_THERE=1, so that it won't start empty if that disk is missing. Back it up with `out/backup --from FOLDER --to NEW_FOLDER`, and never with cp.
- ADMIN_EMAIL and ADMIN_PASSWORD add an admin. Use an address that's yours, since its mail can reset the password. If no admin can sign in, a new address adds another.
- SMTP is the mail relay's HOST:PORT, and SMTP_LOGIN is user:password@HOST if it needs a login. MAIL_FROM is the sender's address, and SITE_URL is where a mail's links lead.

## Working on the code
SPEC.md is the brief, NOTES.md has the rules and what was decided where the brief is silent, and AGENTS.md says how to make a change.

Start reading at share/planning.stet, which lays out the sheet, and share/waiting.stet, which decides who is on it. src/state.stet has the data, src/rules.stet says how it may change, src/access.stet says who may see what, and the screens are in site/src/.

    stet prove            # proves the claims
    stet test --scripts   # runs the tests, and tries the built server
    stet accept           # records the saved types, after they change

The page uses Stet's look, data tables, zoomable, dialogs, toasts, menus, avatars and icons. It leaves out uploads: this copy of Stet has no package to remove the location from a photo, so each dog gets a drawn portrait. It leaves out tabs too, since a handler needs their order and the sheet in view together.
