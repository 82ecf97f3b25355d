// Builds a boat's statement: each change to its quota, in the order that they happened, with the
// balance that it left.
import fields
import time
import ../share/terms { Price }
import ./account
import ./fleet
import ./species
import ./species { Species }
import ./state { Adjustment, OfferKey, Posting, PostingKey, State, Trade }

pub data Holding { key species_id: Int, species: Text, kilograms: Int, owed: Int }

pub type Cause =
  | adjusted(reason: Text, officer: Text)
  | traded(round: Int, price: Price)
  | landed(date: time.Date, officer: Text)
  | voided(reason: Text, officer: Text)
  | lapsed(officer: Text)

// `number` counts from the oldest line. `change` is negative if quota left the boat, and `balance`
// is what it then held of that species, less what it owed. `note` is blank but for a landing or a
// voiding. While a landing can be voided, `voidable` is the number to void it by, and once it has
// been, it `is_voided`.
pub data Line {
  key number: Int,
  at: Moment,
  species: Text,
  cause: Cause,
  change: Int,
  balance: Int,
  note: Text,
  voidable: Int?,
  is_voided: Bool,
}

pub Line is fields.Fields

// The newest line is first.
pub data Statement { boat: fleet.Details, holdings: List<Holding>, lines: List<Line> }

// Trades are private, so the caller says how its user may read one.
pub fn build(db: State, owner_id: Str, read_trade: fn(OfferKey) -> Trade?) -> Statement {
  boat = fleet.find(db, owner_id).details
  trades = db.trade_keys(owner_id).map(key => {
    trade = read_trade(key) else panic("its owner and the officers may all read a trade")
    from_trade(key.0, trade)
  })

  adjustments = db.adjustments.all().under(owner_id).values().map(it => from_adjustment(db, it))
  postings =
    db.postings.all().under(owner_id).to_list().map(((key, it)) => from_posting(db, key, it))
  histories = species.all(db)
    .map(it => history_of(it, trades, adjustments, postings))
    .filter(history => not history.movements.is_empty())

  holdings = histories.map(history => Holding {
    species_id: history.species.id,
    species: history.species.name,
    kilograms: db.held(owner_id, history.species.id),
    owed: db.owed(owner_id, history.species.id),
  })

  Statement { boat, holdings, lines: lines_of(histories) }
}

// ## What's saved

// What a line says that doesn't depend on the other lines.
data Movement {
  species_id: Int,
  at: Moment,
  cause: Cause,
  change: Int,
  note: Text = "",
  voidable: Int? = none,
  is_voided: Bool = false,
}

// A movement that was saved with a count of those before it. `history_of` says what's counted.
data Placed { movement: Movement, others_before: Int? }

fn from_trade(round: Int, trade: Trade) -> Movement {
  Movement {
    species_id: trade.species,
    at: trade.at,
    cause: :traded(round, trade.price),
    change: trade.change(),
  }
}

fn from_adjustment(db: State, adjustment: Adjustment) -> Placed {
  kilograms: Int = adjustment.kilograms
  movement = Movement {
    species_id: adjustment.species,
    at: adjustment.at,
    cause: :adjusted(adjustment.reason, account.name_of(db, adjustment.officer_id)),
    change: if adjustment.direction is :add { kilograms } else { -kilograms },
  }

  Placed { movement, others_before: adjustment.trades_before }
}

fn from_posting(db: State, key: PostingKey, posting: Posting) -> Placed {
  officer = account.name_of(db, posting.officer_id)
  (cause, note): (Cause, Text) = match posting.event {
    :landed(landing) => (:landed(landing.date, officer), landing.note)
    :voided(_, landing, reason) => (:voided(reason, officer), landing.note)
    :lapsed(_) => (:lapsed(officer), "")
  }

  is_voided = db.is_voided(key)
  can_be_voided =
    posting.event is :landed(_) and posting.year == db.year(posting.species) and not is_voided
  movement = Movement {
    species_id: posting.species,
    at: posting.at,
    cause,
    change: posting.change(),
    note,
    voidable: if can_be_voided { key.1 } else { none },
    is_voided,
  }

  Placed { movement, others_before: posting.lines_before }
}

// ## Putting it in order

// One species' movements, in the order that they happened.
data History { species: Species, movements: List<Movement> }

// Trades, adjustments and postings are saved in three tables, each in its own order. Their times
// can't say how those fit together, since many share a moment and the clock can be set back. So an
// adjustment is saved with how many of its species' trades came before it, and a posting with how
// many trades and adjustments together did. They're slotted in by those counts, in that order.
fn history_of(
  listed: Species,
  all_trades: [Movement],
  adjustments: [Placed],
  postings: [Placed],
) -> History {
  trades = all_trades.filter(trade => trade.species_id == listed.id)
  trades_and_adjustments = slot_in(listed.id, adjustments, among: trades)
  History {
    species: listed,
    movements: slot_in(listed.id, postings, among: trades_and_adjustments),
  }
}

// Puts each of a species' `placed` after as many of `among` as came before it. The first release
// didn't save that count, so its adjustments go by their times.
fn slot_in(species_id: Int, placed: [Placed], among: [Movement]) -> List<Movement> {
  var movements = List<Movement>(), others_listed = 0
  for Placed { movement, others_before } in placed {
    if movement.species_id != species_id { continue }
    place = others_before else among.count(other => other.at < movement.at)
    while others_listed < place {
      movements.push(among[others_listed])
      others_listed += 1
    }

    movements.push(movement)
  }

  movements + among[others_listed..]
}

// `latest` is the latest time in its species' history so far, so it never goes back.
type Tallied { species: Str, movement: read Movement, balance: Int, latest: Moment }

// Interleaves the species' histories, and keeps each in its own order even where its times go back.
// The newest line is first.
fn lines_of(histories: [History]) -> List<Line> {
  var tallied = List<Tallied>()
  for history in histories {
    var latest = Moment.epoch(), balance = 0
    for movement in history.movements {
      latest = max(latest, movement.at)
      balance += movement.change
      tallied.push(Tallied { species: history.species.name, movement, balance, latest })
    }
  }

  tallied.sort_by(it => it.latest)
  var lines = List<Line>()
  for index, it in reverse tallied {
    Movement { at, cause, change, note, voidable, is_voided, .. } = it.movement
    (number, name, balance) = (index + 1, it.species, it.balance)
    lines.push(Line {
      number,
      at,
      species: name,
      cause,
      change,
      balance,
      note,
      voidable,
      is_voided,
    })
  }

  lines
}
