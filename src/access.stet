// Who may see and do what. An export that takes `Staff` is only for officers, and every other test
// of who the user is lives here.
import calls
import server/backend { Staff, Tx, User }
import server/private_rows
import server/private_rows { Private }
import ./roles { Role }
import ./state { Offer, OfferKey, State, Trade }

pub fn is_officer(user: User) -> Bool { user.role >= Role.officer.rank() }

// An owner who has become an officer still has their boat.
pub fn check_may_adjust(tx: Tx, owner_id: Str) {
  if owner_id == tx.user_id {
    fail calls.forbidden("Another officer has to adjust your own quota.")
  }
}

// Returns why this person can't make offers, or none if they can.
pub fn offer_refusal(db: State, user_id: Str, rank: Int) -> Str? {
  if rank >= Role.officer.rank() {
    return "Officers run the exchange, so they can't make offers."
  }

  if not db.boats.has(user_id) {
    return "You can make offers once the office has registered your boat."
  }

  none
}

pub fn check_may_offer(db: State, tx: Tx) {
  if offer_refusal(db, tx.user_id, tx.role) is some(reason) { fail calls.forbidden(reason) }
}

// Returns none if the row is someone else's.
pub fn own<T>(user: User, stored: Private<T>) -> read T? {
  from stored

  claim (result is not none) == (stored.owner == user.id)

  stored.read(private_rows.read_as(user.id))
}

// The user's offers in one round, by their numbers.
pub fn own_offers(db: State, user: User, round: Int) -> Map<Int, Offer> {
  var offers = Map<Int, Offer>()
  for row in db.offers.all().under((round, user.id)) {
    stored = row.value()
    if own(user, stored) is some(offer) { offers[row.key().2] = offer }
  }

  offers
}

// Returns none if the offer traded nothing, or is someone else's.
pub fn own_trade(db: State, user: User, key: OfferKey) -> Trade? {
  stored = try db.trades.get(key)
  copy (try own(user, stored))
}

// Officers may see everyone's rows in a round, but only once it has closed.
pub fn once_closed<T>(db: State, _officer: Staff, round: Int, stored: Private<T>) -> read T? {
  from stored

  claim (result is not none) == (db.rounds.row(round)?.status is some(:closed(_)))

  if db.rounds.get(round)?.status is not some(:closed(_)) { return none }
  stored.read(private_rows.read_as(stored.owner))
}

// Returns none if the offer traded nothing.
pub fn any_trade(db: State, officer: Staff, key: OfferKey) -> Trade? {
  stored = try db.trades.get(key)
  copy (try once_closed(db, officer, key.0, stored))
}
