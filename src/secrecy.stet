// Proves that no answer or refusal gives a sealed offer away. Each proof runs an export on two
// states whose offers differ, and compares what the caller gets. Nothing calls this code, so add a
// case here for each new export that takes `db`.
//
// `book.turnout` is left out, since it's meant to tell officers how many boats have offered.
import calls { Edit, Seen }
import server/backend { Staff, Tx, User }
import ../share/terms { Terms }
import ./access
import ./account
import ./book
import ./fleet
import ./landings
import ./market
import ./offers
import ./people
import ./quota
import ./reminders
import ./roles { Role }
import ./rounds
import ./species
import ./state { Offer, OfferKey, Offers, Reason, State }
import ./upload
import ./years

// Another history of the sealed offers, in which any of them was made, changed or withdrawn.
pub data Sealed { offers: Offers, last_place: Int }

fn swapped(db: State, sealed: Sealed) -> State {
  var other = copy db
  other.offers = copy sealed.offers
  other.last_place = sealed.last_place
  other
}

type Outcome<T, E> = replied(T) | refused(E)

fn outcome<T, E>(call: fn() -> T fails E) -> Outcome<T, E> {
  :replied(call() catch failure { return :refused(failure) })
}

// The query gives the same answer, or the same refusal, whichever offers there are.
fn is_blind<T: Owned, E: Owned>(
  db: State,
  sealed: Sealed,
  query: fn(State) -> T fails E,
) -> ProofOnly<Bool> {
  (here, there) = (outcome(() => query(db)), outcome(() => query(swapped(db, sealed))))
  proof_only(identical(here, there))
}

// ## Queries

// Every query that has no business with offers, with its arguments.
pub type Query =
  | me
  | round(number: Int)
  | open_rounds
  | chart(number: Int)
  | past_rounds
  | trends
  | my_quota
  | round_totals
  | species
  | fleet(species_id: Int?)
  | boat(owner_id: Text)
  | boat_quota(owner_id: Text)
  | year_figures(species_id: Int)
  | reminder(number: Int)

pub fn no_query_depends_on_offers(
  db: State,
  sealed: Sealed,
  query: Query,
  visitor: User?,
  user: User,
  officer: Staff,
) -> ProofOnly<Bool> fails nothing {
  claim result

  match query {
    :me => is_blind(db, sealed, it => account.me(visitor, it))
    :round(number) => is_blind(db, sealed, it => market.round(it, number))
    :open_rounds => is_blind(db, sealed, it => market.open_rounds(it))
    :chart(number) => is_blind(db, sealed, it => market.chart(it, number))
    :past_rounds => is_blind(db, sealed, it => market.past_rounds(it))
    :trends => is_blind(db, sealed, it => market.trends(it))
    :my_quota => is_blind(db, sealed, it => quota.mine(user, it))
    :round_totals => is_blind(db, sealed, it => quota.round_totals(visitor, it))
    :species => is_blind(db, sealed, it => species.list(officer, it))
    :fleet(id) => is_blind(db, sealed, it => fleet.list(officer, it, id))
    :boat(id) => is_blind(db, sealed, it => fleet.one(officer, it, id))
    :boat_quota(id) => is_blind(db, sealed, it => quota.of_boat(officer, it, id))
    :year_figures(id) => is_blind(db, sealed, it => years.figures(officer, it, id))
    :reminder(number) => is_blind(db, sealed, it => reminders.sent(officer, it, number))
  }
}

// A round's book depends on no offers until it has closed, and never on another round's.
pub fn book_waits_for_closing(
  db: State,
  sealed: Sealed,
  officer: Staff,
  number: Int,
) -> ProofOnly<Bool> fails nothing {
  proved require not access.has_closed(db, number)
    or have_same_round(db.offers, sealed.offers, number)
  claim result

  proof if access.has_closed(db, number) { rounds_rows_agree(db.offers, sealed.offers, number) }
  is_blind(db, sealed, it => book.entries(officer, it, number))
}

spec fn have_same_round(a: Offers, b: Offers, number: Int) -> Bool {
  every key: OfferKey { key.0 != number or identical(a.row(key), b.row(key)) }
}

// ## Officers' changes

// Makes a change to copies of `db` and `tx`, and returns them after what its caller is told.
fn tried<T: Owned, E: Owned>(
  db: State,
  tx: Tx,
  mutation: fn(edit State, edit Tx) -> T fails E,
) -> (Outcome<T, E>, State, Tx) {
  var after = copy db, own_tx = copy tx
  told = outcome(() => mutation(edit after, edit own_tx))
  (told, after, own_tx)
}

// The caller is told the same, and the same is saved, so no later query can show a difference.
fn acts_blindly<T: Owned, E: Owned>(
  db: State,
  sealed: Sealed,
  tx: Tx,
  mutation: fn(edit State, edit Tx) -> T fails E,
) -> ProofOnly<Bool> {
  (told, after, _) = tried(db, tx, mutation)
  (other_told, other_after, _) = tried(swapped(db, sealed), tx, mutation)
  proof_only(identical(told, other_told) and identical(other_after, swapped(after, sealed)))
}

pub type RegisterChange =
  | add_species(species.Name)
  | rename_species(id: Int, name: Edit<species.Name>)
  | register(owner_id: Text, details: fleet.Details)
  | correct(owner_id: Text, details: Edit<fleet.Details>)

pub fn register_ignores_offers(
  db: State,
  sealed: Sealed,
  officer: Staff,
  tx: Tx,
  change: RegisterChange,
) -> ProofOnly<Bool> fails nothing {
  claim result

  match change {
    :add_species(name) =>
      acts_blindly(db, sealed, tx, (it, _) => species.add(officer, edit it, name))
    :rename_species(id, name) =>
      acts_blindly(db, sealed, tx, (it, _) => species.rename(officer, edit it, id, name))
    :register(id, details) => acts_blindly(
      db,
      sealed,
      tx,
      (it, its_tx) => fleet.register(officer, edit it, edit its_tx, id, details),
    )
    :correct(id, details) =>
      acts_blindly(db, sealed, tx, (it, _) => fleet.correct(officer, edit it, id, details))
  }
}

pub type AccountChange =
  | uninvite(id: Text)
  | set_role(id: Text, role: Role)
  | set_disabled(id: Text, is_disabled: Bool)

pub fn accounts_ignore_offers(
  db: State,
  sealed: Sealed,
  officer: Staff,
  tx: Tx,
  change: AccountChange,
) -> ProofOnly<Bool> fails nothing {
  claim result

  match change {
    :uninvite(id) => acts_blindly(
      db,
      sealed,
      tx,
      (it, its_tx) => people.withdraw(officer, edit it, edit its_tx, id),
    )
    :set_role(id, role) => acts_blindly(
      db,
      sealed,
      tx,
      (it, its_tx) => people.set_role(officer, edit it, edit its_tx, id, role),
    )
    :set_disabled(id, is_disabled) => acts_blindly(
      db,
      sealed,
      tx,
      (it, its_tx) => people.set_disabled(officer, edit it, edit its_tx, id, is_disabled),
    )
  }
}

pub fn adjusting_ignores_offers(
  db: State,
  sealed: Sealed,
  officer: Staff,
  tx: Tx,
  owner_id: Text,
  entry: quota.NewAdjustment,
) -> ProofOnly<Bool> fails nothing {
  claim result

  acts_blindly(
    db,
    sealed,
    tx,
    (it, its_tx) => quota.adjust(officer, edit it, edit its_tx, owner_id, entry),
  )
}

pub fn recording_ignores_offers(
  db: State,
  sealed: Sealed,
  officer: Staff,
  tx: Tx,
  owner_id: Text,
  entry: landings.NewLanding,
) -> ProofOnly<Bool> fails nothing {
  claim result

  acts_blindly(
    db,
    sealed,
    tx,
    (it, its_tx) => landings.record(officer, edit it, edit its_tx, owner_id, entry),
  )
}

pub fn voiding_ignores_offers(
  db: State,
  sealed: Sealed,
  officer: Staff,
  tx: Tx,
  owner_id: Text,
  number: Int,
  reason: Reason,
) -> ProofOnly<Bool> fails nothing {
  claim result

  acts_blindly(
    db,
    sealed,
    tx,
    (it, its_tx) => landings.void(officer, edit it, edit its_tx, owner_id, number, reason),
  )
}

pub fn uploading_ignores_offers(
  db: State,
  sealed: Sealed,
  officer: Staff,
  tx: Tx,
  file: calls.Upload<10_000_000>,
) -> ProofOnly<Bool> fails nothing {
  claim result

  acts_blindly(db, sealed, tx, (it, its_tx) => upload.send(officer, edit it, edit its_tx, file))
}

pub fn ending_ignores_offers(
  db: State,
  sealed: Sealed,
  officer: Staff,
  tx: Tx,
  seen: Seen<years.Figures>,
) -> ProofOnly<Bool> fails nothing {
  claim result

  acts_blindly(db, sealed, tx, (it, its_tx) => years.end(officer, edit it, edit its_tx, seen))
}

pub type RoundChange =
  | open(species_id: Int, closes_at: Moment)
  | move(number: Int, closes_at: Edit<Moment>)
  | cancel(seen: Seen<market.Round>, reason: Reason)

pub fn rounds_ignore_offers(
  db: State,
  sealed: Sealed,
  officer: Staff,
  tx: Tx,
  change: RoundChange,
) -> ProofOnly<Bool> fails nothing {
  claim result

  match change {
    :open(id, at) => acts_blindly(
      db,
      sealed,
      tx,
      (it, its_tx) => rounds.open(officer, edit it, edit its_tx, id, at),
    )
    :move(number, at) => acts_blindly(
      db,
      sealed,
      tx,
      (it, its_tx) => rounds.move(officer, edit it, edit its_tx, number, at),
    )
    :cancel(seen, reason) => acts_blindly(
      db,
      sealed,
      tx,
      (it, its_tx) => rounds.cancel(officer, edit it, edit its_tx, seen, reason),
    )
  }
}

// Who is mailed depends on the offers, but nothing that the officer can see does.
pub fn reminding_ignores_offers(
  db: State,
  sealed: Sealed,
  officer: Staff,
  tx: Tx,
  number: Int,
) -> ProofOnly<Bool> fails nothing {
  claim result

  acts_blindly(
    db,
    sealed,
    tx,
    (it, its_tx) => reminders.send(officer, edit it, edit its_tx, number),
  )
}

// Closing unseals the offers, but whether it's refused says nothing of them.
pub fn closing_is_refused_blindly(
  db: State,
  sealed: Sealed,
  officer: Staff,
  tx: Tx,
  seen: Seen<market.Round>,
) -> ProofOnly<Bool> fails nothing {
  claim result

  (told, _, _) = tried(db, tx, (it, its_tx) => rounds.close(officer, edit it, edit its_tx, seen))
  (other_told, _, _) = tried(
    swapped(db, sealed),
    tx,
    (it, its_tx) => rounds.close(officer, edit it, edit its_tx, seen),
  )
  proof_only(identical(told, other_told))
}

// ## Owners' own offers

// Two sets of offers that may differ in anything but what this user offered, and when. Even their
// own offers' places may differ.
spec fn have_same_own(a: Offers, b: Offers, user_id: Str) -> Bool {
  every key: OfferKey {
    key.1 != user_id
      or ((a.row(key) is none) == (b.row(key) is none)
        and identical(access.offer_made(a, user_id, key), access.offer_made(b, user_id, key)))
  }
}

pub fn position_is_own(db: State, sealed: Sealed, visitor: User?, round: Int) -> ProofOnly<Bool>
    fails nothing {
  proved require if visitor is some(user) { have_same_own(db.offers, sealed.offers, user.id) }
  claim result

  proof if visitor is some(user) { own_offers_agree(db.offers, sealed.offers, user.id, round) }
  is_blind(db, sealed, it => offers.position(visitor, it, round))
}

pub fn standing_is_own(db: State, sealed: Sealed, visitor: User?) -> ProofOnly<Bool> fails nothing {
  proved require if visitor is some(user) { have_same_own(db.offers, sealed.offers, user.id) }
  claim result

  open_rounds = db.rounds.all_by(it => it.open).keys()
  proof if visitor is some(user) {
    all_own_offers_agree(db.offers, sealed.offers, user.id, open_rounds)
  }

  is_blind(db, sealed, it => offers.standing(visitor, it))
}

// The owner is told the same, their own offers end up the same, and nothing else is touched. So
// the offer isn't copied to where someone else could see it.
fn offers_blindly<T: Owned, E: Owned>(
  db: State,
  sealed: Sealed,
  user: User,
  tx: Tx,
  mutation: fn(edit State, edit Tx) -> T fails E,
) -> ProofOnly<Bool> {
  (told, after, _) = tried(db, tx, mutation)
  (other_told, other_after, _) = tried(swapped(db, sealed), tx, mutation)
  (rest_before, rest_after) = (swapped(db, sealed), swapped(after, sealed))
  proof_only(
    identical(told, other_told)
      and have_same_own(after.offers, other_after.offers, user.id)
      and identical(rest_before, rest_after)
  )
}

pub fn making_is_own(
  db: State,
  sealed: Sealed,
  user: User,
  tx: Tx,
  round: Int,
  terms: Terms,
) -> ProofOnly<Bool> fails nothing {
  proved require have_same_own(db.offers, sealed.offers, user.id)
  claim result

  proof own_offers_agree(db.offers, sealed.offers, user.id, round)
  offers_blindly(
    db,
    sealed,
    user,
    tx,
    (it, its_tx) => offers.make(user, edit it, edit its_tx, round, terms),
  )
}

pub fn changing_is_own(
  db: State,
  sealed: Sealed,
  user: User,
  tx: Tx,
  round: Int,
  number: Int,
  terms: Edit<Terms>,
) -> ProofOnly<Bool> fails nothing {
  proved require have_same_own(db.offers, sealed.offers, user.id)
  claim result

  proof own_offers_agree(db.offers, sealed.offers, user.id, round)
  offers_blindly(
    db,
    sealed,
    user,
    tx,
    (it, its_tx) => offers.change(user, edit it, edit its_tx, round, number, terms),
  )
}

pub fn withdrawing_is_own(
  db: State,
  sealed: Sealed,
  user: User,
  tx: Tx,
  seen: Seen<offers.Offer>,
) -> ProofOnly<Bool> fails nothing {
  proved require have_same_own(db.offers, sealed.offers, user.id)
  claim result

  proof own_offers_agree(db.offers, sealed.offers, user.id, seen.value.round)
  offers_blindly(
    db,
    sealed,
    user,
    tx,
    (it, its_tx) => offers.withdraw(user, edit it, edit its_tx, seen),
  )
}

// ## Lemmas

proof fn rounds_rows_agree(a: Offers, b: Offers, number: Int) {
  require have_same_round(a, b, number)
  claim identical(a.all().under(number).to_list(), b.all().under(number).to_list())

  rows = a.all().under(number).to_list()
  other_rows = b.all().under(number).to_list()
  prove every (key, row) in rows { key.0 == number and identical(b.row(key), some(row)) }
  prove every (key, row) in other_rows { key.0 == number and identical(a.row(key), some(row)) }
  prove every x in rows {
    any y in other_rows { identical(x, y) }
  }

  prove every y in other_rows {
    any x in rows { identical(x, y) }
  }

  same_members_sorted(rows, other_rows, (x, y) => x.0 < y.0)
}

proof fn own_offers_agree(a: Offers, b: Offers, user_id: Str, round: Int) {
  require have_same_own(a, b, user_id)
  claim identical(access.offers_made(a, user_id, round), access.offers_made(b, user_id, round))

  keys = access.keys_of(a, user_id, round)
  other_keys = access.keys_of(b, user_id, round)
  same_members_sorted(keys, other_keys, (x, y) => x < y)
}

proof fn all_own_offers_agree(a: Offers, b: Offers, user_id: Str, rounds: [Int]) {
  require have_same_own(a, b, user_id)
  claim identical(
    rounds.flat_map(round => access.offers_made(a, user_id, round)),
    rounds.flat_map(round => access.offers_made(b, user_id, round)),
  )

  prove every round in rounds {
    identical(access.offers_made(a, user_id, round), access.offers_made(b, user_id, round))
  } by {
    own_offers_agree(a, b, user_id, round)
  }

  flat_map_same(
    rounds,
    round => access.offers_made(a, user_id, round),
    rounds,
    round => access.offers_made(b, user_id, round),
  )
}
