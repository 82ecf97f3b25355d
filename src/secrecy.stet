// Proves that no answer or refusal gives a sealed offer away. Each proof runs an export on two
// states whose offers differ, and compares what the caller gets. Nothing calls this code, so add a
// line here for each new export that takes `db`.
//
// `book.turnout` is left out, since it's meant to tell officers how many boats have offered.
import server/backend { Staff, Tx, User }
import ./access
import ./account
import ./book
import ./fleet
import ./market
import ./offers
import ./quota
import ./species
import ./state { OfferKey, Offers, State }

// Another history of the sealed offers, in which any of them was made, changed or withdrawn.
pub data Sealed { offers: Offers, last_place: Int }

fn swapped(db: State, sealed: Sealed) -> State {
  var other = copy db
  other.offers = copy sealed.offers
  other.last_place = sealed.last_place
  other
}

type Outcome<T, E> = replied(T) | refused(E)

fn outcome<T, E>(call: fn() -> T fails E) -> Outcome<T, E> {
  :replied(call() catch failure { return :refused(failure) })
}

fn is_blind<T: Owned, E: Owned>(db: State, sealed: Sealed, query: fn(State) -> T fails E) -> ProofOnly<Bool> {
  (here, there) = (outcome(() => query(db)), outcome(() => query(swapped(db, sealed))))
  proof_only(identical(here, there))
}

// Every query that has no business with offers, with its arguments.
pub type Query =
  | me
  | round(number: Int)
  | open_rounds
  | chart(number: Int)
  | past_rounds
  | trends
  | my_quota
  | round_totals
  | species
  | fleet
  | boat(owner_id: Text)
  | boat_quota(owner_id: Text)

pub fn no_query_depends_on_offers(db: State, sealed: Sealed, query: Query, visitor: User?, user: User, officer: Staff) -> ProofOnly<Bool> fails nothing {
  claim result

  match query {
    :me => is_blind(db, sealed, it => account.me(visitor, it))
    :round(number) => is_blind(db, sealed, it => market.round(it, number))
    :open_rounds => is_blind(db, sealed, it => market.open_rounds(it))
    :chart(number) => is_blind(db, sealed, it => market.chart(it, number))
    :past_rounds => is_blind(db, sealed, it => market.past_rounds(it))
    :trends => is_blind(db, sealed, it => market.trends(it))
    :my_quota => is_blind(db, sealed, it => quota.mine(user, it))
    :round_totals => is_blind(db, sealed, it => quota.round_totals(visitor, it))
    :species => is_blind(db, sealed, it => species.list(officer, it))
    :fleet => is_blind(db, sealed, it => fleet.list(officer, it))
    :boat(id) => is_blind(db, sealed, it => fleet.one(officer, it, id))
    :boat_quota(id) => is_blind(db, sealed, it => quota.of_boat(officer, it, id))
  }
}

pub fn book_waits_for_closing(db: State, sealed: Sealed, officer: Staff, number: Int) -> ProofOnly<Bool> fails nothing {
  claim result

  if db.rounds.get(number)?.status is some(:closed(_)) { return proof_only(true) }
  is_blind(db, sealed, it => book.entries(officer, it, number))
}
