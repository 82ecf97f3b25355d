// An owner's sealed offers. Nothing here depends on anyone else's, so no answer or refusal can give
// one away.
import calls { Edit, Seen }
import server/backend { Tx, User }
import server/private_rows { Private }
import ../share/amounts { kg, pounds }
import ../share/terms { leased_out, Cut, Terms }
import ./access
import ./market
import ./rounds
import ./state { OfferKey, State }

// This keeps one boat from making a round slow to settle.
const max_offers = 10

// Once the round has closed, `cut` says if less of it stood, and `traded` is the kilograms that
// were filled.
pub data Offer {
  round: Int,
  key number: Int,
  terms: Terms,
  made_at: Moment,
  cut: Cut?,
  traded: Int,
}

// The user's position in a round. `refusal` says why they can't make offers, if they can't.
pub data Position { refusal: Text?, held: Int, owed: Int, offers: List<Offer> }

fn listed(db: State, user: User, round: Int) -> List<Offer> {
  access.own_offers(db, user, round).map(saved => shown(db, user, saved))
}

fn shown(db: State, user: User, saved: access.OwnOffer) -> Offer {
  access.OwnOffer { round, number, terms, made_at } = saved
  key: OfferKey = (round, user.id, number)
  traded = access.own_trade(db, user, key)?.kilograms else 0
  Offer { round, number, terms, made_at, cut: access.own_cut(db, user, key), traded }
}

// Returns none for a visitor.
export query position(visitor: User?, db: State, round: Int) -> Position? by anyone {
  user = try visitor
  species = market.saved_round(db, round).species
  Position {
    refusal: access.offer_refusal(db, user.id, user.role).map(reason => Text(reason)),
    held: db.held(user.id, species),
    owed: db.owed(user.id, species),
    offers: listed(db, user, round),
  }
}

// The user's standing offers, which are those in all the rounds that are open.
export query standing(visitor: User?, db: State) -> List<Offer> by anyone {
  user = visitor else return []
  open_rounds = db.rounds.all_by(it => it.open).keys()
  access.own_offers_in(db, user, open_rounds).map(saved => shown(db, user, saved))
}

export mutation make(user: User, edit db: State, edit tx: Tx, round: Int, terms: Terms) {
  number = (listed(db, user, round).last()?.number else 0) + 1
  save(user, edit db, tx, round, number, terms)
}

export mutation change(
  user: User,
  edit db: State,
  edit tx: Tx,
  round: Int,
  number: Int,
  terms: Edit<Terms>,
) -> Terms {
  saved = find(db, user, round, number).terms
  new_terms = terms.over(saved)

  // Saving the form as it was mustn't cost them their place.
  if new_terms != saved { save(user, edit db, tx, round, number, new_terms) }
  new_terms
}

export mutation withdraw(user: User, edit db: State, edit tx: Tx, seen: Seen<Offer>) {
  (round, number) = (seen.value.round, seen.value.number)
  _ = rounds.still_open(db, round, tx.now)
  seen.check_unchanged(find(db, user, round, number))
  db.offers.remove((round, tx.user_id, number))
}

fn find(db: State, user: User, round: Int, number: Int) -> Offer {
  copy (listed(db, user, round).first_where(offer => offer.number == number)
    else fail calls.not_found("You no longer have that offer."))
}

// Saves an offer at the back of the queue.
fn save(user: User, edit db: State, tx: Tx, round: Int, number: Int, terms: Terms) {
  // What's saved is what was asked for, and no other offer changes.
  claim if succeeds {
    db.offers.differs_only_at((old db).offers, (round, tx.user_id, number))
      and access.offer_made(db.offers, tx.user_id, (round, tx.user_id, number))
        == access.OwnOffer { round, number, terms, made_at: tx.now }
  } else {
    identical(db, old db)
  }

  access.check_may_offer(db, tx)
  species = rounds.still_open(db, round, tx.now).species
  others = listed(db, user, round).filter(offer => offer.number != number).map(offer => offer.terms)
  check_fits(terms, others, db.held(tx.user_id, species))

  db.last_place += 1
  offer = state.Offer { terms, place: db.last_place, made_at: tx.now }
  db.offers.put((round, tx.user_id, number), Private(tx.user_id, offer))
}

// Refuses an offer that doesn't fit beside its owner's others. The saved data's rules would hold
// even if every offer were refused, so this claims exactly when one is accepted.
fn check_fits(terms: Terms, others: [Terms], held: Int) {
  claim succeeds
    == (others.size < 10
      and (terms.side is :take_on or leased_out(others) + terms.kilograms <= held)
      and every other in others { not terms.meets(other) })

  if others.size >= max_offers {
    fail calls.invalid("You can have {max_offers} offers in a round. Change or withdraw one.")
  }

  // After a deduction or a landing, the others may come to more than the boat holds.
  spare = max(held - leased_out(others), 0)
  if terms.side is :lease_out and terms.kilograms > spare {
    fail calls.invalid("You have {kg(spare)} left to lease out.", field: "kilograms")
  }

  if others.first_where(other => terms.meets(other)) is some(other) {
    bound = if terms.side is :lease_out { "above" } else { "below" }
    fail calls.invalid(
      "That could trade with your own offer. Choose a limit {bound} {pounds(other.limit)}.",
      field: "limit",
    )
  }
}
