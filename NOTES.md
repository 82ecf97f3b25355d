# Notes

## Open questions
The brief doesn't settle this, so the app does what's said here until the owner decides.

- **When does a lease end?** Never, since the app knows no fishing year. An officer records landings and each new year's allowance by deducting and adding quota.

## Rules that must always hold

### Who may see and do what
- **Anyone,** signed in or not, sees the rounds, and each closed round's price, weight and chart.
- **A boat owner** also sees their own boat, quota, offers and results, and nobody else's. Once an officer has registered their boat, they can make, change and withdraw their own offers.
- **An officer** lists species, registers boats, adds and deducts quota, invites and disables owners, and opens, moves, closes and cancels rounds. They see every boat's quota, and everyone's offers in a round that has closed. They can't make offers, or adjust their own quota.
- **An admin** is an officer who also gives out roles.

### The auction
These hold of the offers that stood at closing.
1. The kilograms leased out in a round equal the kilograms taken on.
2. Everyone in a round trades at the same price, and nobody at a price worse than their limit.
3. The price is the offered price that trades the most weight. If several trade the same weight, it's the lowest of them.
4. The best-priced offers are filled first, and then the earliest. Nobody trades more than they offered.

### Offers
5. Nobody can see another person's offer before the round closes, or tell that it was made, changed or withdrawn, beyond the officers' count of boats. That includes what an officer is told on deducting quota or changing an account. A canceled round's offers stay sealed for good.
6. Only its owner can make, change or withdraw an offer, and only before the closing time.
7. A new or changed offer to lease out has to fit, with the boat's others, in what it holds. No boat leases out more than it holds at closing, and nobody's quota goes below zero.
8. Nobody trades with themselves. If an owner is an officer, an admin or disabled when the round closes, all their offers in it lapse.

### The record
9. A species has one open round at most.
10. A round is settled once. Once it's closed or canceled, nothing about it changes.
11. Quota only moves by a trade or by an officer's adjustment, and neither is ever edited or removed. An adjustment says which officer made it, and when.
12. A closed round's price, trades and chart are those of its own offers, as they stood.
13. A boat or a species is never removed.
14. A closing time is within the 31 days after it's set, and is never brought forward.
15. A round and its trades are dated when it closed. That's its closing time, unless an officer closed it early.

## Other rules that you'd notice
- Anyone can create an account. An account has one boat, which can be registered once its owner has joined or accepted their invitation.
- No two boats have the same registration, counting only its letters and digits. No two species have the same name, whatever its capitals, or its kinds of space and dash.
- Weights are whole kilograms, up to 10,000,000. A limit is from £0.01 to £1,000.00 a kilogram, in whole pence.
- A round closes by itself at its closing time. Once that has passed, the round can't be moved or canceled.
- An officer may close a round early, after confirming. The round then shows that it closed early.
- The chart appears only at closing. It has no names, but in a round with few offers a step may be one boat's.
- Until a round closes, officers see only how many boats have made an offer. That includes boats whose offers would be cut or lapse.
- The office collects the money, outside the app. The app says what each boat pays or receives, in pounds sterling.
- If no offers meet, the round closes with no price, and nothing moves.
- An offer can be partly filled. What's left of it lapses, and isn't carried into the next round.
- A boat can have ten offers in a round. It can be on both sides, if all its limits to take on are below all its limits to lease out.
- Changing an offer makes it the latest, so it loses its place among offers at the same price.
- Quota that's taken on can be leased out in a later round.
- An officer can add quota, or deduct up to what a boat holds, at any time. That changes no offer, and its owner can still withdraw any offer, and make or change offers to take on.
- While a boat's offers to lease out come to more than it holds, the round's page tells its owner by how much, and that they'll be cut.
- At closing, a boat's offers to lease out stand only up to what it then holds: its lowest limit first, and then its earliest. An offer that's cut keeps its place. If nothing of it stood, its limit isn't an offered price.
- If an owner is enabled or made an owner again before closing, their offers stand in their old places. An admin's offers, and a disabled officer's, are shown as having lapsed because the owner was an officer.
- Holdings and accounts are read as the round is settled. For one that falls due, that's just after its closing time, or as the server starts if it was down.
- An owner's result, the officers' table and the spreadsheet show what was offered and, where less stood, how much and why. Rounds that closed before offers could be cut stood in full.
- A statement lists each species' changes in the order that they happened, even if the server's clock was set back.
- Renaming a species or a boat changes how it's shown everywhere, including in open and past rounds.
- When a round closes or is canceled, each owner with an offer in it is sent one email, unless they've been disabled. It has the price and a link, and nothing private.
- Times are shown and entered in the time zone of the reader's device.
