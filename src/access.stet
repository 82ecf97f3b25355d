// Who may see and do what. An export that takes `Staff` is only for officers, and the app's other
// refusals that go by who the user is are here. Stet's server/members makes its own as it changes
// an account. rules.stet and `closing.settle` test the user again, but only to catch a bug.
import calls
import server/backend { Staff, Tx, User }
import server/members { Member, Members }
import server/private_rows
import server/private_rows { Private }
import ../share/terms { Cut, Terms }
import ./roles { Role }
import ./state { Offer, OfferKey, Offers, State, Trade }

pub fn is_officer(user: User) -> Bool { user.role >= Role.officer.rank() }

pub fn is_admin(user: User) -> Bool { user.role >= Role.admin.rank() }

pub fn check_may_give_roles(staff: Staff) {
  if staff.role < Role.admin.rank() { fail calls.forbidden("You aren't allowed to do that.") }
}

// Whether the page should offer to change this account. server/members refuses the others.
pub fn may_change_account(staff: Staff, member: Member) -> Bool {
  member.role < staff.role
    or (member.role == staff.role and staff.role >= Role.admin.rank() and member.id != staff.id)
}

// An owner who has become an officer still has their boat.
pub fn check_may_adjust(tx: Tx, owner_id: Str) {
  if owner_id == tx.user_id {
    fail calls.forbidden("Another officer has to adjust your own quota.")
  }
}

pub fn check_may_land(tx: Tx, owner_id: Str) {
  if owner_id == tx.user_id {
    fail calls.forbidden("Another officer has to record or void your own boat's landings.")
  }
}

// Returns why this person can't make offers, or none if they can.
pub fn offer_refusal(db: State, user_id: Str, rank: Int) -> Str? {
  if rank >= Role.officer.rank() {
    return "Officers run the exchange, so they can't make offers."
  }

  if not db.boats.has(user_id) {
    return "You can make offers once the office has registered your boat."
  }

  none
}

pub fn check_may_offer(db: State, tx: Tx) {
  if offer_refusal(db, tx.user_id, tx.role) is some(reason) { fail calls.forbidden(reason) }
}

// Returns why this owner's offers would lapse if their round closed now, or none if they wouldn't.
pub fn lapse(accounts: Members, owner_id: Str) -> Cut? {
  member = try accounts.get(owner_id)
  if member.role >= Role.officer.rank() { return :officer }
  if member.disabled { :disabled } else { none }
}

// Returns none if the row is someone else's.
pub fn own<T>(user: User, stored: Private<T>) -> read T? {
  from stored

  claim (result is not none) == (stored.owner == user.id)

  stored.read(private_rows.read_as(user.id))
}

// What its owner may know of an offer. That leaves out its place, which counts everyone's offers.
pub data OwnOffer { round: Int, number: Int, terms: Terms, made_at: Moment }

// The user's offers in one round, in the order of their numbers.
pub fn own_offers(db: State, user: User, round: Int) -> List<OwnOffer> {
  claim identical(result, offers_made(db.offers, user.id, round))

  keys = db.offers.keys_in(:under((round, user.id)))
  spec wanted = keys_of(db.offers, user.id, round)
  prove every key in keys { wanted.has(key) }
  prove every key in wanted { keys.has(key) }
  proof same_members_sorted(keys, wanted, (a, b) => a < b)
  keys.filter_map(key => {
    stored = try db.offers.get(key)
    offer = try own(user, stored)
    OwnOffer { round: key.0, number: key.2, terms: offer.terms, made_at: offer.made_at }
  })
}

// The same for several rounds.
pub fn own_offers_in(db: State, user: User, rounds: [Int]) -> List<OwnOffer> {
  claim identical(result, rounds.flat_map(round => offers_made(db.offers, user.id, round)))

  rounds.flat_map(round => own_offers(db, user, round))
}

// Returns none if the offer traded nothing, or is someone else's.
pub fn own_trade(db: State, user: User, key: OfferKey) -> Trade? {
  stored = try db.trades.get(key)
  copy (try own(user, stored))
}

// Returns none if the offer wasn't cut, or is someone else's.
pub fn own_cut(db: State, user: User, key: OfferKey) -> Cut? {
  stored = try db.cuts.get(key)
  try own(user, stored)
}

// Officers may see everyone's offers in a round, but only once it has closed. This takes a key and
// not a row, so that a caller can't name a closed round and pass another round's offer.
pub fn any_offer(db: State, _officer: Staff, key: OfferKey) -> Offer? {
  claim result == if has_closed(db, key.0) { contents(db.offers.row(key)) } else { none }

  if db.rounds.get(key.0)?.status is not some(:closed(_)) { return none }
  stored = try db.offers.get(key)
  copy (try stored.read(private_rows.read_as(stored.owner)))
}

// Returns none if the offer traded nothing.
pub fn any_trade(db: State, _officer: Staff, key: OfferKey) -> Trade? {
  claim result == if has_closed(db, key.0) { contents(db.trades.row(key)) } else { none }

  if db.rounds.get(key.0)?.status is not some(:closed(_)) { return none }
  stored = try db.trades.get(key)
  copy (try stored.read(private_rows.read_as(stored.owner)))
}

// Returns none if the offer wasn't cut.
pub fn any_cut(db: State, _officer: Staff, key: OfferKey) -> Cut? {
  claim result == if has_closed(db, key.0) { contents(db.cuts.row(key)) } else { none }

  if db.rounds.get(key.0)?.status is not some(:closed(_)) { return none }
  stored = try db.cuts.get(key)
  try stored.read(private_rows.read_as(stored.owner))
}

pub spec fn has_closed(db: State, round: Int) -> Bool {
  db.rounds.row(round)?.status is some(:closed(_))
}

spec fn contents<T>(row: Private<T>?) -> T? {
  stored = try row
  try stored.read(private_rows.read_as(stored.owner))
}

// ## What an owner has offered, for proofs

pub spec fn keys_of(offers: Offers, user_id: Str, round: Int) -> [OfferKey] {
  claim every key in result {
    key.0 == round and key.1 == user_id and offers.row(key) is not none
  }

  claim every key: OfferKey {
    if key.0 == round and key.1 == user_id and offers.row(key) is not none { result.has(key) }
  }

  claim result.strictly_sorted((a, b) => a < b)

  offers.entries().map(row => row.0).filter(key => key.0 == round and key.1 == user_id)
}

pub spec fn offers_made(offers: Offers, user_id: Str, round: Int) -> [OwnOffer] {
  keys_of(offers, user_id, round).filter_map(key => offer_made(offers, user_id, key))
}

pub spec fn offer_made(offers: Offers, user_id: Str, key: OfferKey) -> OwnOffer? {
  stored = try offers.row(key)
  offer = try stored.read(private_rows.read_as(user_id))
  OwnOffer { round: key.0, number: key.2, terms: offer.terms, made_at: offer.made_at }
}
