# Notes

## Rules that must always hold

### Who may see and do what
- **Anyone,** signed in or not, sees the rounds, and each closed round's price, weight and chart.
- **A boat owner** also sees their own boat, quota, landings, offers and results, and what they owe, and nobody else's. Once an officer has registered their boat, they can make offers.
- **An officer** lists species, registers boats, adds and deducts quota, records, uploads and voids landings, ends a species' year, invites and disables owners, opens, moves, closes and cancels rounds, and sends a round's reminder. They see every boat's quota, who sent a reminder, when and for how many boats, and everyone's offers in a round that has closed. They can't make offers, adjust their own quota, or record or void their own boat's landings.
- **An admin** is an officer who also gives out roles.

### The auction
These hold of the offers that stood at closing.
1. The kilograms leased out in a round equal the kilograms taken on.
2. Everyone in a round trades at the same price, and nobody at a price worse than their limit.
3. The price is the offered price that trades the most weight. If several trade the same weight, it's the lowest of them.
4. The best-priced offers are filled first, and then the earliest. Nobody trades more than they offered.

### Offers
5. Nobody can see another person's offer before the round closes, or tell that it was made, changed or withdrawn. Officers see only how many boats have offered, and nothing that they do tells them more. A canceled round's offers stay sealed for good.
6. Only its owner can make, change or withdraw an offer, and only before the closing time.
7. A new or changed offer to lease out has to fit, with the boat's others, in what it holds. No boat leases out more than it holds at closing.
8. Nobody trades with themselves. If an owner is an officer, an admin or disabled when the round closes, all their offers in it lapse.

### The record
9. A species has one open round at most.
10. A round is settled once. Once it's closed or canceled, nothing about it changes.
11. Quota only moves by a trade, an adjustment, a landing, a voiding or a lapse. Each is a line on the boat's statement, and is never edited or removed. All but a trade say which officer made them, and when.
12. A closed round's price, trades and chart are those of its own offers, as they stood.
13. A boat or a species is never removed.
14. A closing time is within the 31 days after it's set, and is never brought forward.
15. A round and its trades are dated when it closed. That's its closing time, unless an officer closed it early.

### Landings and the fishing year
16. What a boat holds of a species, less what it owes, is the sum of its statement's lines for that species. It never both holds and owes one species. Sorting a statement by date never puts its balances out of order.
17. Only a landing makes a boat owe more.
18. Each landing counts exactly once until it's voided, however often it's sent and in whichever matching spelling. No landing is recorded on a sales note that has an unvoided one of that species, in any year.
19. An upload records all its new rows, or none. Moving between screens never makes a refused file look like a recorded one.
20. A landing is voided once at most, and only in the year in which it was recorded. That gives back just its weight.
21. A species' year never ends while it has an open round. When it ends, all that each boat holds of it lapses, even the officer's own, and what's owed carries over. Nothing lapses at any other time.

### Reminders
22. A round has one reminder at most, even if its closing time is moved, and it's sent before that time. So no owner is reminded twice of one round.
23. A restart doesn't lose a reminder.
24. A reminder goes only to that boat's owner, says nothing of another boat, and changes no offer, holding or closing time.

### Tables
25. A search never hides a row that shows what was typed, as it's shown to that reader and whatever its capitals. A button's label needn't count.

## Other rules that you'd notice

### Boats and species
- An account has one boat, which can be registered once its owner has joined or accepted their invitation.
- No two boats have the same registration, counting only its letters and digits. No two species have the same name, whatever its capitals, or its kinds of space and dash. An upload matches them in the same way, and if older data has two that match, it refuses the row until one is corrected.
- Renaming a species or a boat changes how it's shown everywhere, including in open and past rounds.

### Rounds and offers
- Weights are whole kilograms, up to 10,000,000. A limit is from £0.01 to £1,000.00 a kilogram, in whole pence.
- A boat can have ten offers in a round. It can be on both sides, if all its limits to take on are below all its limits to lease out.
- Changing an offer makes it the latest, so it loses its place among offers at the same price.
- An officer has to confirm closing a round early, and the round then shows that it closed early.
- If no offers meet, the round closes with no price, and nothing moves. Whatever part of an offer isn't filled lapses, and isn't carried into the next round.
- Quota that's taken on can be leased out in a later round. A lease ends when the species' year does.
- The chart has no names, but in a round with few offers a step may be one boat's.
- When a round closes or is canceled, each owner with an offer in it is sent one email, unless they've been disabled. It has the price and a link, and nothing private.

### Cuts
- Offers are only cut, or lapse, as their round is settled, by the holdings and accounts at that moment. For a round that falls due, that's just after its closing time, or as the server starts if it was down. Until then they keep their places, and their boats are in the officers' count.
- A boat's offers to lease out stand up to what it holds, from its lowest limit, and then its earliest offer. One that's cut keeps its place, and if nothing of it stood, its limit isn't an offered price. While they come to more than it holds, the round's page tells its owner by how much. They can still withdraw any offer, and make or change offers to take on.
- An owner's result, the officers' table and the spreadsheet show what was offered and, where less stood, how much and why. An admin's offers, and a disabled officer's, are shown as having lapsed because the owner was an officer.

### Quota and landings
- An officer can add quota, or deduct up to what a boat holds, at any time.
- A landing has a sales note's number of 1 to 40 characters, a date, a boat, a species and a weight. A note is shown as it was written, but its outer spaces aren't kept or counted.
- A landing takes effect when it's recorded. It's never refused for lack of quota, or because a round is open or the owner is disabled.
- Whatever a boat gains of a species pays off what it owes first. While it owes, it holds 0 kg, for offers, cuts and deductions alike. Owing gives no priority in a round.
- An owner sees what they owe under My quota, and on the page of that species' open round.
- A statement lists each species' changes in the order that they happened, even if they were saved at the same moment or the server's clock was set back. A balance below zero reads as "300 kg owed".
- Voiding takes a reason, and frees the note, so that the form accepts even the same five values. The landing's line keeps its weight and balance, and is marked "Voided", even after its year has ended.
- Older data may have two landings of a species whose notes now match. Each counts until it's voided, and their note is free only once both have been.
- To end a year, an officer confirms how many boats and kilograms will lapse, and is told to record the year's last landings first. That's refused if those figures have since changed, or if someone else has since ended that year. The Species screen shows the date on which each year was last ended.
- The Fleet list shows what each boat has landed this year, holds and owes of one species, which at first is the first in the alphabet. Voided landings don't count as landed, and nor do deductions, whatever their reason.

### Uploads
- The headings have to be README.md's, in that order, but can have any capitals. Blank rows, blank cells after the fifth, and spaces around a value are ignored. A file can have 10 MB, and 5,000 other rows, counting those that are skipped.
- A row is skipped if its five values all match an earlier row or a recorded landing, even a voided one, or one of the officer's own boat. A date matches itself in either form. If any other row can't be recorded, each such row is listed with its line in the file and the first thing that's wrong with it.
- The upload screen keeps the latest files' counts, or their rows to correct, until the officer chooses others. Every other screen in that tab names each file of which nothing was saved, whatever the cause and even if they've seen that, until they dismiss it or send a file of that name again. If the server can't say whether a file was saved, the message says that it may not have been. Reloading or signing out clears all of this, and whoever signs in next sees none of it.

### Reminders
- A reminder counts each boat that owes the round's species, unless its owner is an officer, an admin or disabled. If there's none, it's refused with "There's nobody to remind.", and can be sent later. Those owners are emailed, unless they have an offer to take some on in that round, of any size or limit. Their boats are still counted, and the page says so. If they've all offered, the reminder is used up though nobody is emailed.
- The email has the species, what the boat owes, the closing time in UTC and a link. Who gets it and what it says are settled when the officer sends it. It's tried until the mail relay takes it, and is dropped if its owner has been disabled meanwhile.

### The page
- A search finds the rows that have every word that was typed, in any order, even inside a longer word or in a column that's been hidden.
- Times are shown and entered in the time zone of the reader's device.
