# Notes

## Open questions
None.

## Rules that always hold
The sheet
- Every dog on the sheet gets at least the cards that were ordered for it.
- No way of sharing the spaces fills the sheet's orders on fewer sheets.
- Every sheet in a run is the same, and never holds more cards than it has spaces.
- A sheet never has more dogs than spaces. A run's line never has more than 300 orders, or two for one dog.
- An open run's sheet always follows from its current orders, spaces, price and shipping charge. Every other order waits, and gets no cards, pays nothing and counts in none of the sheet's figures.
- An order's share is all that it pays: its share of the printing, and its part of the shipping on top.
- No order's share, shown or charged, is ever above its limit.
- No order waits that could join the sheet by itself, with a space for it and nobody over their limit.
- If nobody was waiting, a new order that has to wait takes nobody off the sheet.
- A late preview never stops a valid order from being saved.
- A closed run holds only the orders on its sheet.
- Once a run is closed, nothing changes its orders, its cards, its layout or its costs.
- The handlers' shares add up to the printer's bill, shipping included, to the cent. Each order's share of the printing is less than a cent from its exact proportion.
- The parts of the shipping on a sheet add up to the charge, and no two differ by more than a cent. With nobody on the sheet, the bill is $0.
- A run with no shipping charge has the figures of its printing alone.
- A sheet with any dog on it has no blank space. A run with orders, even waiting ones, is never deleted.
- An open run's order, even a waiting one, is for a dog that still exists, and has that dog's current card.

Who may see and do what
- A visitor can only join, sign in or reset a password.
- A handler adds, edits and removes their own dogs, and nobody else's.
- A handler orders only for their own dogs, and changes or withdraws only their own orders. Only they set, change or clear an order's limit.
- A handler sees every run's sheet, with each dog's card, order and spaces. They don't see who handles another dog. Of the waiting orders they see only their own, and how many there are.
- Nobody but its handler and the coordinators is shown, sent or mailed an order's limit.
- A handler who isn't a coordinator never learns anyone else's email address, or whether they've paid.
- A coordinator is a handler who also opens, edits, closes and deletes runs. They can remove anyone's order from an open run, but can't change it. They only place it by moving a waiting order, as it is, from a run that they're closing.
- Only a coordinator records who has paid and who has their cards, and only for a handler who is on a closed run's sheet.
- A coordinator invites and disables handlers. An admin is a coordinator who also gives out roles.
- Nobody gets in through an invitation that belongs to someone who could no longer send it.
- Disabling or demoting someone never removes a person who has already accepted, or an invitation that belongs to someone else.

## Other rules that a user would notice
- Anyone who confirms an email address can join as a handler, and so see every card and order on any run's sheet. A coordinator can remove their orders, one at a time, and disable them. Setting `anyone_may_join` to false in share/joining.stet lets in only those who are invited.
- Money is in US dollars.
- A run's printing is split by the cards ordered, so extra cards are free, and there's no smallest order. Splitting it by spaces could charge $325 for an order of one card.
- A run's shipping charge is from $0 to $1,000. It's $0 if it's left blank, and for a run from before there were charges.
- Shipping is split evenly among the orders on the sheet, so a handler with two dogs pays two parts. Its odd cents go one each to the earliest in line.
- Every amount that an order or a handler pays includes shipping. The preview, a handler's own orders and their total, their receipt and the closing mail also say how much of it is shipping, even if that's $0.00.
- A run's shipping charge is given wherever its price is. A run with no charge doesn't mention shipping, except in the coordinator's form.
- A share follows the other orders, the price and the shipping charge until the run closes, up to the order's limit if it has one. A handler isn't asked to agree to it, and can't withdraw after that.
- A limit is from $0 to $100,000, and a share that equals it is within it. It covers shipping, so adding or raising a charge can take an order off the sheet, and so can a withdrawal that leaves fewer orders to split it.
- The preview takes everyone's limits into account, even though that helps a handler to guess them.
- A run's line has its orders as they were placed, and changing one keeps its place. The sheet is chosen from it in three steps:
  1. Take the first orders that aren't set aside, as many as there are spaces, and work out their shares.
  2. If any are over their limits, set aside the one of those with the lowest limit per card ordered, or in a tie the latest, and go back to step 1.
  3. Then, while some set-aside order could join, with a space for it and nobody over their limit, the earliest such order joins. When none could, try the earliest two together, then the earliest three, and so on. The first group that has spaces and leaves nobody over their limit joins, and this step starts again. No other group is tried.
- An order that was set aside is said to wait because of its limit, even if the sheet has since filled, or it's someone else's limit that stops it joining in step 3. Any other waits because the sheet is full.
- The first time that someone else's change takes an order off the sheet, its handler gets a mail about that order, and never again. A coordinator's edit of the run counts, and so do orders that a closing moves in. A handler's own change, even to another dog's order or to the run, sends no mail and doesn't use up the one that's due. Nobody is mailed when an order goes on the sheet.
- Spaces that no order needs are printed too. Each goes to the dog with the fewest spaces for the size of its order, and in a tie to the earlier order.
- A closed run can't be reopened, even by a coordinator. A late order goes in the next run.
- A sheet has 1 to 200 spaces and costs up to $10,000. An order is for 1 to 10,000 cards.
- Several runs can be open at once. When a sheet is full, the run's screen and the first screen say so, and the next dog waits. When a line has 300 orders the next is refused.
- The "order by" date is only a reminder. A run takes orders until a coordinator closes it.
- While a run is open, a coordinator can change its price, its shipping charge and its spaces, but not to fewer spaces than there are dogs on the sheet before that change.
- A run can only be deleted if it has no orders, and only be closed if someone is on its sheet.
- Closing is refused if the run, its shipping charge, a limit, a waiting order or the name of a handler in it has changed since the coordinator pressed Close.
- At a closing the waiting orders end, unless the coordinator chooses another open run for them. They then join the end of its line, in order, as new orders with the same quantities and limits, so each can be mailed about once more. A dog that already has an order there keeps that one. A disabled handler's orders move like any others.
- If the chosen run is no longer open, or would pass 300 orders, the closing is refused and nothing changes. No other change to the chosen run stops a closing.
- A handler's one closing mail says what became of each waiting order of theirs. Someone who only waited isn't sent the run's note, since they have nothing to pay or collect.
- A closed run keeps the limits of the orders on its sheet, and coordinators still see them.
- A cent of the printing that can't be shared evenly falls to the order that lost the most by rounding down, and in a tie to the earlier one.
- A new name for a dog, a run or a person needs at least one character that shows, and can't hold a control character or one of U+202A to U+202E and U+2066 to U+2069. U+2028 and U+2029 are line breaks, so they're refused too. A name that's already saved keeps working, and doesn't stop other edits.
- Two people can have the same name, and can change it at any time. So the list by handler shows a coordinator each handler's whole email address with their name, in every run, and the labels of the Paid and Has cards boxes have both. So does the question that's asked before a coordinator removes an order.
- On a card, shown or printed, a name takes a new line only at a space or a hyphen, and shrinks until its widest word fits. In a list or a table, a word that's too long for its column may still be broken or shortened.
- A card that's being designed or edited comes back whole, with no notice, after a reload or the browser's Back. Cancel drops it. If its screen is opened afresh by a link, a new card comes back with a notice, and an edit's text is only quoted.
- Editing a dog's card changes it in open runs, and not in closed ones.
- A handler can have up to 250 dogs. Anyone who had more before that limit keeps them.
- An account can save 5,000 changes in a day. After that it can still read, and its saves are refused until older ones are a day old.
- A dog can't be removed while it has an order in an open run.
- A handler is mailed when a coordinator removes their order.
- A mail about a run that can't be sent is tried for three days, or just once if the relay refuses the address, and then only the log says so. A full mailbox counts as a refused address. The handler's share is still on the run's screen.
- A coordinator can withdraw an invitation until it's accepted, which ends its link and frees the address. Only an admin can withdraw a coordinator's or an admin's.
- An unaccepted invitation belongs to whoever last sent it or last changed its role. Giving it the role that it already has, or disabling or enabling it, doesn't change whose it is.
- When someone is disabled or demoted, each invitation of theirs that they could no longer send is withdrawn at that moment. An admin who becomes a coordinator keeps only their invitations of handlers, and anyone who is disabled or becomes a handler keeps none. A password reset doesn't bring one back, and nor does enabling or promoting its sender.
- A disabled handler gets no mail about runs. Their orders stay until a coordinator removes them.
- The printed sheet is scaled to fit one landscape page, in a grid that the app picks. The app doesn't know a card's size in inches.
