# Card Run

Therapy dog handlers order their dogs' keepsake cards, and Card Run shares the spaces on one printing sheet so that the fewest sheets fill every order.

- **Handlers** design a card for each dog and order a quantity. As they type, they see how many cards they'd get, how many are extra, and their share of the bill.
- **A coordinator** opens a run with the cards per sheet and the price, and closes it when the orders are in. That fixes the layout for good, and mails each handler their part. The coordinator then prints the sheet, and ticks off who has paid and picked up.

SPEC.md is the brief. NOTES.md has the rules, and what was decided where the brief is silent.

## Starting it
It needs Stet, and Node 22.15 or later.

    ADMIN_EMAIL=you@example.com ADMIN_PASSWORD=a-long-password stet run --watch

Open http://127.0.0.1:8081 and sign in. The admin is a coordinator, and can appoint others under People. Admins can also demote or disable each other. Handlers create their own accounts, with a code that's mailed to them, which `stet run` prints instead.

    stet prove            # proves the claims
    stet test --scripts   # runs the tests, and tries the built server
    stet accept           # records the saved types, after they change

Start reading at share/planning.stet, which works out the sheet. src/state.stet has the data and its rules, src/access.stet says who may see what, and the screens are in site/src/.

## What's proved
For any orders that fit on a sheet:
- Every dog gets at least the cards ordered, and the dogs' spaces add up to exactly the sheet's.
- No other way of sharing the spaces fills every order on fewer sheets.
- The orders' shares add up to the bill, and each is less than a cent from its exact proportion.

For every change that the server can make, taking Stet's store on trust:
- A run is only closed with a layout that fills its orders on the fewest sheets, and with shares that add up to its bill.
- A closed run's orders, cards, layout and shares never change, and it's never deleted.
- Only a coordinator opens, edits, closes or deletes a run, removes someone else's order, or records a payment or a pickup.
- Only a dog's handler changes the dog, or places or changes its order.

Two more are about one function each, and the code around them is only tested:
- An open run accepts an order just when the dog has none in it, and there are fewer dogs than spaces.
- The only function that can read who has paid answers nobody but that handler and coordinators.

## What's only checked or tested
- That a run never has more dogs than spaces, or two orders for one dog, is checked on every save.
- Which dog gets a spare space is tested, and so are the figures that are worked out from a layout, such as each handler's extra cards.
- Nothing about the page or the mail is proved. Tests read back their totals, tables and sheet, and cover races, stale screens, lost replies, restarts and direct calls by strangers.
- That handlers aren't told whose dog is whose is tested.
- The printout has been looked at with the browser's print styles, but not on paper.

## Ready-made parts
The page uses Stet's look, data tables, zoomable, dialogs, toasts, menus, avatars and icons. It leaves out uploads: this copy of Stet has no package to remove the location from a photo, so each dog gets a drawn portrait. It leaves out tabs too, since a handler needs their order and the sheet in view together.

## Putting it online
Stet's pages are experimental.

For a hosting service, run `stet release --verify --target x86_64-linux-gnu` and then `stet deploy docker`, which adds a Dockerfile and out/backup. Ship everything in out/, and give it these settings. `stet doc DEPLOY BACKUPS` has the rest.
- HOST=0.0.0.0 serves other machines, and PORT is 8080 by default. HOSTS lists the names that people call it by, separated by commas, such as notes.example.com or a router's nas.lan or nas.fritz.box. The server refuses any other, apart from an address or a local name such as localhost.
- STET_BEHIND_PROXY=https says that a proxy in front of it handles TLS. With no proxy, as on a local network, set it to `none`. Passwords and cookies then travel unencrypted.
- DATA is the folder that it saves in, which has to be on a disk that lasts. After the first start, set DATA_THERE=1, so that it won't start empty if that disk is missing. Back it up with `out/backup --from FOLDER --to NEW_FOLDER`, and never with cp.
- ADMIN_EMAIL and ADMIN_PASSWORD add an admin. Use an address that's yours, since its mail can reset the password. If no admin can sign in, a new address adds another.
- SMTP is the mail relay's HOST:PORT, and SMTP_LOGIN is user:password@HOST if it needs a login. MAIL_FROM is the sender's address, and SITE_URL is where a mail's links lead.
