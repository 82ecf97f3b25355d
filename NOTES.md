# Notes

## Open questions
There are none.

## Rules that must always hold

### Who may see and do what
- **Anyone,** signed in or not, sees the rounds, and each closed round's price, weight and chart.
- **A boat owner** also sees their own boat, quota, landings, offers and results, and what they owe, and nobody else's. Once an officer has registered their boat, they can make, change and withdraw their own offers.
- **An officer** lists species, registers boats, adds and deducts quota, records, uploads and voids landings, ends a species' year, invites and disables owners, opens, moves, closes and cancels rounds, and sends a round's reminder. They see every boat's quota, who sent a reminder, when and for how many boats, and everyone's offers in a round that has closed. They can't make offers, adjust their own quota, or record or void their own boat's landings.
- **An admin** is an officer who also gives out roles.

### The auction
These hold of the offers that stood at closing.
1. The kilograms leased out in a round equal the kilograms taken on.
2. Everyone in a round trades at the same price, and nobody at a price worse than their limit.
3. The price is the offered price that trades the most weight. If several trade the same weight, it's the lowest of them.
4. The best-priced offers are filled first, and then the earliest. Nobody trades more than they offered.

### Offers
5. Nobody can see another person's offer before the round closes, or tell that it was made, changed or withdrawn, beyond the officers' count of boats. That includes what an officer is told on deducting quota, changing an account, recording, uploading or voiding landings, ending a year, or sending a reminder. A canceled round's offers stay sealed for good.
6. Only its owner can make, change or withdraw an offer, and only before the closing time.
7. A new or changed offer to lease out has to fit, with the boat's others, in what it holds. No boat leases out more than it holds at closing.
8. Nobody trades with themselves. If an owner is an officer, an admin or disabled when the round closes, all their offers in it lapse.

### The record
9. A species has one open round at most.
10. A round is settled once. Once it's closed or canceled, nothing about it changes.
11. Quota only moves by a trade, an adjustment, a landing, a voiding or a lapse. Each is a line on the boat's statement, and is never edited or removed. All but a trade say which officer made them, and when.
12. A closed round's price, trades and chart are those of its own offers, as they stood.
13. A boat or a species is never removed.
14. A closing time is within the 31 days after it's set, and is never brought forward.
15. A round and its trades are dated when it closed. That's its closing time, unless an officer closed it early.

### Landings and the fishing year
16. What a boat holds of a species, less what it owes, is the sum of its statement's lines for that species. It never both holds and owes one species. Sorting a statement by date never puts its balances out of order.
17. Only a landing makes a boat owe more.
18. Each landing counts exactly once until it's voided, however often it's sent and in whichever matching spelling. No landing is recorded on a sales note that has an unvoided one of that species, in any year.
19. An upload records all its new rows, or none. Moving between screens never makes a refused file look like a recorded one.
20. A landing is voided once at most, and only in the year in which it was recorded. That gives back just its weight.
21. A species' year never ends while it has an open round. When it ends, all that each boat holds of it lapses, even the officer's own, and what's owed carries over. Nothing lapses at any other time.

### Reminders
22. A round has one reminder at most, even if its closing time is moved, and it's sent before that time. So no owner is reminded twice of one round.
23. A restart doesn't lose a reminder.
24. A reminder goes only to that boat's owner, says nothing of another boat, and changes no offer, holding or closing time. It never tells officers which boats have offered. Whoever runs the mail relay is trusted as whoever runs the server is.

### Tables
25. A search never hides a row that shows what was typed, as it's shown to that reader and whatever its capitals. A button's label needn't count.

## Other rules that you'd notice
- Anyone can create an account. An account has one boat, which can be registered once its owner has joined or accepted their invitation.
- No two boats have the same registration, counting only its letters and digits. No two species have the same name, whatever its capitals, or its kinds of space and dash.
- Weights are whole kilograms, up to 10,000,000. A limit is from £0.01 to £1,000.00 a kilogram, in whole pence.
- A round closes by itself at its closing time. Once that has passed, the round can't be moved or canceled.
- An officer may close a round early, after confirming. The round then shows that it closed early.
- The chart appears only at closing. It has no names, but in a round with few offers a step may be one boat's.
- Until a round closes, officers see only how many boats have made an offer. That includes boats whose offers would be cut or lapse.
- The office collects the money, outside the app. The app says what each boat pays or receives, in pounds sterling.
- If no offers meet, the round closes with no price, and nothing moves.
- An offer can be partly filled. What's left of it lapses, and isn't carried into the next round.
- A boat can have ten offers in a round. It can be on both sides, if all its limits to take on are below all its limits to lease out.
- Changing an offer makes it the latest, so it loses its place among offers at the same price.
- Quota that's taken on can be leased out in a later round. A lease ends when the species' year does.
- An officer can add quota, or deduct up to what a boat holds, at any time. That changes no offer, and its owner can still withdraw any offer, and make or change offers to take on.
- While a boat's offers to lease out come to more than it holds, the round's page tells its owner by how much, and that they'll be cut.
- At closing, a boat's offers to lease out stand only up to what it then holds: its lowest limit first, and then its earliest. An offer that's cut keeps its place. If nothing of it stood, its limit isn't an offered price.
- If an owner is enabled or made an owner again before closing, their offers stand in their old places. An admin's offers, and a disabled officer's, are shown as having lapsed because the owner was an officer.
- Holdings and accounts are read as the round is settled. For one that falls due, that's just after its closing time, or as the server starts if it was down.
- An owner's result, the officers' table and the spreadsheet show what was offered and, where less stood, how much and why. Rounds that closed before offers could be cut stood in full.
- A landing has a sales note's number of 1 to 40 characters, a date, a boat, a species and a weight. A note is shown as it was written, but its outer spaces aren't kept or counted. README.md says which notes match.
- Older data may have two landings of a species whose notes now match. Each counts until it's voided, and their note is free only once both have been.
- A landing takes effect when it's recorded, and belongs to that fishing year, whatever its date. It's never refused for lack of quota, or because a round is open or the owner is disabled.
- What a boat lands beyond its holding is owed, and whatever it gains of that species pays that off first. While it owes, it holds 0 kg, for offers, cuts and deductions alike. Owing gives no priority in a round.
- An owner sees what they owe under My quota, and on the page of that species' open round. A statement's balance below zero reads as "300 kg owed".
- An upload is a CSV file in UTF-8, with the headings Note, Date, Registration, Species and Kilograms, in that order and in any capitals. Blank rows, blank cells after the fifth, and spaces around a value are ignored. It can have 5,000 other rows, counting those that are skipped, and 10 MB.
- An upload's dates are written like 2027-01-04 or 04/01/2027. The second always has the day first, with two digits each for the day and month and four for the year. A date matches itself in either form. Weights are in plain digits.
- In an upload, registrations and species match as they do when checking for doubles. If older data has two that match, the row is refused until one is corrected.
- An upload skips a row whose five values all match an earlier row or a recorded landing, even a voided one, or one of the officer's own boat. If any other row can't be recorded, each such row is listed with its line in the file and the first thing that's wrong with it.
- The upload screen keeps what became of the latest files, with their counts or their rows to correct, until the officer chooses others, reloads or signs out.
- Every other screen in that tab names each file of which nothing was saved, whatever the cause, and even if the officer saw that before leaving. The message stays until they dismiss it, send a file of that name again, reload or sign out. If the server can't say whether a file was saved, the message says that it may not have been. Whoever signs in next sees none of this.
- Voiding takes a reason. The note can then be used again, and the form accepts even the same five values.
- A statement marks a voided landing "Voided", even after its year has ended. Its weight and balance stay as they were.
- An officer ends a species' year under Species, after confirming how many boats and kilograms will lapse, and being told to record the year's last landings first. That's refused if those figures have since changed, or if someone else has since ended that year.
- The Species screen shows the date on which each species' year was last ended, if ever.
- The Fleet list shows what each boat has landed this year, holds and owes of one species, which at first is the first in the alphabet. Voided landings don't count as landed, and nor do deductions, whatever their reason.
- A statement lists each species' changes in the order that they happened, even if they were saved at the same moment or the server's clock was set back. Sorting it by Date follows that order, in either direction.
- A search finds the rows that have every word that was typed, in any order, even inside a longer word or in a column that's been hidden.
- Renaming a species or a boat changes how it's shown everywhere, including in open and past rounds.
- When a round closes or is canceled, each owner with an offer in it is sent one email, unless they've been disabled. It has the price and a link, and nothing private.
- A reminder is for each boat that owes the round's species, unless its owner is an officer, an admin or disabled. If there's none, it's refused with "There's nobody to remind.", and can be sent later.
- Each of those owners is emailed, unless they have an offer to take some on in that round, of any size or limit. The email has the species, what the boat owes, the closing time in UTC and a link. Who gets one, and what it says, is settled when the officer sends it.
- A boat that gets no email because it has offered is still counted, and the page says so, since officers know who owes. If every boat that owes has offered, the reminder is accepted and used up, though nobody is emailed.
- A reminder's email is tried until the mail relay takes it, even if the round is over by then. It's dropped if its owner has been disabled meanwhile.
- Times on the page are shown and entered in the time zone of the reader's device.
