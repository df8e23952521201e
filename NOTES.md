# Notes

## Open questions
None.

## Rules that always hold
The sheet
- Every dog on the sheet gets at least the cards that were ordered for it, and no way of sharing the spaces fills those orders on fewer sheets.
- Every sheet in a run is the same. It never has more cards or dogs than spaces, and if it has any dog, no space is blank.
- A run's line never has more than 300 orders, or two for one dog. A run with orders, even waiting ones, is never deleted.
- An open run's order, even a waiting one, is for a dog that still exists, and has that dog's current card.
- An open run's sheet always follows from its current orders, spaces, price and shipping charge. Every other order waits, and gets no cards, pays nothing and counts in none of the sheet's figures.
- No order waits that could join the sheet by itself, with a space for it and nobody over their limit.
- If nobody was waiting, a new order that has to wait takes nobody off the sheet.
- A late preview never stops a valid order from being saved.
- A closed run holds only the orders on its sheet, and nothing changes those, their cards, the layout or the shares.

Money
- An order's share is all that it pays, and the shares add up to the printer's bill, shipping included, to the cent. With nobody on the sheet, the bill is $0.
- A share is less than a cent from its exact proportion of the printing, plus its part of any shipping. Those parts add up to the charge, and no two differ by more than a cent.
- No order's share, shown or charged, is ever above its limit.

Who may see and do what
- A visitor can only join, sign in or reset a password.
- A handler adds, edits and removes only their own dogs, orders only for those, and changes or withdraws only their own orders. Only they set, change or clear an order's limit.
- A handler sees every run's sheet, with each dog's card, order and spaces. They don't see who handles another dog. Of the waiting orders they see only their own, and how many there are.
- Nobody but that handler and the coordinators is shown, sent or mailed an order's limit, a handler's email address, or whether they've paid.
- A coordinator is a handler who also opens, edits, closes and deletes runs. They can remove anyone's order from an open run, but can't change it. They only place it by moving a waiting order, as it is, from a run that they're closing.
- Only a coordinator records who has paid and who has their cards, and only for a handler who is on a closed run's sheet.
- A coordinator invites and disables handlers. An admin is a coordinator who also gives out roles.
- Nobody gets in through an invitation that belongs to someone who could no longer send it. Disabling or demoting them never removes a person who has already accepted, or an invitation that belongs to someone else.

## Other rules that a user would notice
Runs
- A sheet has 1 to 200 spaces and costs up to $10,000, and an order is for 1 to 10,000 cards. Money is in US dollars.
- Several runs can be open at once. The "order by" date is only a reminder, and a run takes orders until a coordinator closes it.
- While a run is open, a coordinator can change its price, its shipping charge and its spaces, but not to fewer spaces than there are dogs on the sheet before that change.
- When a sheet is full, the run's screen and the first screen say so.
- The printed sheet is scaled to fit one landscape page, in a grid that the app picks. The app doesn't know a card's size in inches.

Shares
- A cent of the printing that can't be shared evenly falls to the order that lost the most by rounding down, and in a tie to the earlier one.
- A shipping charge is from $0 to $1,000, and is $0 if it's left blank. It's split by orders, so a handler with two dogs pays two parts.
- If a run has a charge, that's given wherever its price is. The preview, a handler's own orders and their total, their receipt and the closing mail then say how much of each amount is shipping, even if that's $0.00. A run with no charge only mentions shipping in the coordinator's form.

Limits and waiting
- A limit is from $0 to $100,000, and a share that equals it is within it. Coordinators still see the limits on a closed run's sheet.
- Changing an order keeps its place in line. The sheet is chosen from the line in three steps:
  1. Take the first orders that aren't set aside, as many as there are spaces, and work out their shares.
  2. If any are over their limits, set aside the one of those with the lowest limit per card ordered, or in a tie the latest, and go back to step 1.
  3. Then, while some set-aside order could join, with a space for it and nobody over their limit, the earliest such order joins. When none could, try the earliest two together, then the earliest three, and so on. The first group that has spaces and leaves nobody over their limit joins, and this step starts again. No other group is tried.
- An order that was set aside is said to wait because of its limit, even if the sheet has since filled, or it's someone else's limit that stops it joining in step 3. Any other waits because the sheet is full.

Closing
- A run can only be closed if someone is on its sheet, and can't be reopened. Closing is refused if the run, its shipping charge, a limit, a waiting order or the name of a handler in it has changed since the coordinator pressed Close.
- Waiting orders that are moved join the end of the chosen run's line, in order, as new orders with the same quantities and limits. A dog that already has an order there keeps that one. If that run is no longer open, or would pass 300 orders, the closing is refused and nothing changes. No other change to it stops a closing.

Mail
- An order's one mail about leaving the sheet is sent for anyone else's change, which includes a coordinator's edit of the run, and orders that a closing moves in. A handler's own change, even to another dog's order or to the run, sends no mail and doesn't use up the one that's due. A moved order can be mailed about once more. Nobody is mailed when an order goes on the sheet.
- A handler is mailed when a coordinator removes their order.
- A handler's one closing mail also says what became of each waiting order of theirs. Someone who only waited isn't sent the run's note, since they have nothing to pay or collect.
- A mail about a run that can't be sent is tried for three days, or just once if the relay refuses the address or the mailbox is full, and then only the log says so.
- If a setting for mail is missing or wrong, people can still sign in, but joining, inviting and asking for a reset link are refused.

Dogs and names
- A handler can have up to 250 dogs, though anyone who already has more keeps them. A dog can't be removed while it has an order in an open run.
- A card that's being designed or edited comes back whole, with no notice, after a reload or the browser's Back. Cancel drops it. If its screen is opened afresh by a link, a new card comes back with a notice, and an edit's text is only quoted.
- The characters that a new name can't hold are the controls, the line breaks U+2028 and U+2029, and the changes of direction U+202A to U+202E and U+2066 to U+2069.
- On a card, a name takes a new line only at a space or a hyphen, and shrinks until its widest word fits. In a list or a table, a word that's too long for its column may be broken or shortened.
- Two people can have the same name, and can change it at any time. So a coordinator is shown a handler's whole email address with their name in the list by handler, in the labels of the Paid and Has cards boxes, and in the question before removing an order.

Accounts
- Anyone who confirms an email address can join as a handler. Setting `anyone_may_join` to false in share/joining.stet lets in only those who are invited.
- An admin can demote or disable any other admin.
- A disabled handler gets no mail about runs. Their orders stay, and move at a closing, until a coordinator removes them one at a time.
- An account can save 5,000 changes in a day. After that it can still read, and its saves are refused until older ones are a day old.
- An unaccepted invitation belongs to whoever last sent it or last changed its role. Giving it the role that it already has, or disabling or enabling it, doesn't change whose it is.
- Withdrawing an unaccepted invitation ends its link and frees the address. A coordinator may send and withdraw a handler's, and only an admin a coordinator's or an admin's. One that its owner could no longer send is withdrawn at that moment, and no password reset, enabling or promotion brings it back.
