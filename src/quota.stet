// What each boat holds or owes, and the statement of how it came to.
import calls
import fields
import time
import server/backend { Staff, Tx, User }
import ../share/amounts { kg }
import ../share/terms { Kilograms, Price }
import ./access
import ./account
import ./fleet
import ./species
import ./state { Adjustment, Direction, OfferKey, Posting, PostingKey, Reason, State, Trade }

pub data Holding { key species_id: Int, species: Text, kilograms: Int, owed: Int }

pub type Cause =
  | adjusted(reason: Text, officer: Text)
  | traded(round: Int, price: Price)
  | landed(date: time.Date, officer: Text)
  | voided(reason: Text, officer: Text)
  | lapsed(officer: Text)

// `change` is negative if quota left the boat, and `balance` is what it then held of that species,
// less what it owed. `note` is blank but for a landing or a voiding. While a landing can be voided,
// `voidable` is the number to void it by, and once it has been, it `is_voided`.
pub data Line {
  key number: Int = 0,
  at: Moment,
  species: Text,
  cause: Cause,
  change: Int,
  balance: Int = 0,
  note: Text = "",
  voidable: Int? = none,
  is_voided: Bool = false,
}

pub Line is fields.Fields

// The newest line is first.
pub data Statement { boat: fleet.Details, holdings: List<Holding>, lines: List<Line> }

// Returns none until an officer has registered their boat.
export query mine(user: User, db: State) -> Statement? {
  if not db.boats.has(user.id) { return none }
  statement(db, user.id, key => access.own_trade(db, user, key))
}

export query of_boat(officer: Staff, db: State, owner_id: Text) -> Statement {
  statement(db, owner_id, key => access.any_trade(db, officer, key))
}

fn statement(db: State, owner_id: Str, read_trade: fn(OfferKey) -> Trade?) -> Statement {
  boat = fleet.find(db, owner_id).details
  adjustments = db.adjustments.all()
    .under(owner_id)
    .values()
    .map(it => (adjustment_line(db, it), it.trades_before))
  trades = db.trade_keys(owner_id).map(key => {
    trade = read_trade(key) else panic("its owner and the officers may all read a trade")
    trade_line(db, key.0, trade)
  })

  postings = db.postings.all()
    .under(owner_id)
    .to_list()
    .map(((key, it)) => (posting_line(db, key, it), some(it.lines_before)))

  all_species = species.all(db)
  var lines = by_date(
    all_species.map(it => history(it.name, postings, history(it.name, adjustments, trades)))
  )
  add_balances(edit lines)
  holdings = all_species
    .filter(it => lines.any(line => line.species == it.name))
    .map(it => Holding {
      species_id: it.id,
      species: it.name,
      kilograms: db.held(owner_id, it.id),
      owed: db.owed(owner_id, it.id),
    })

  Statement { boat, holdings, lines: lines.reversed() }
}

// One species' lines of two kinds, in the order that they happened. Each of `placed` says how many
// of the others came before it, unless the first release saved it.
fn history(name: Str, placed: [(Line, Int?)], all_others: [Line]) -> List<Line> {
  others = all_others.filter(line => line.species == name)
  var lines = List<Line>(), others_listed = 0
  for (line, others_before) in placed {
    if line.species != name { continue }
    place = others_before else others.count(other => other.at < line.at)
    while others_listed < place {
      lines.push(others[others_listed])
      others_listed += 1
    }

    lines.push(line)
  }

  lines + others[others_listed..]
}

// Interleaves the species' histories, and keeps each in its own order even where its dates go back.
fn by_date(histories: [List<Line>]) -> List<Line> {
  var dated = List<(Moment, Line)>()
  for lines in histories {
    var latest = Moment.epoch()
    for line in lines {
      latest = max(latest, line.at)
      dated.push((latest, line))
    }
  }

  dated.sorted_by(it => it.0).map(it => copy it.1)
}

fn adjustment_line(db: State, adjustment: Adjustment) -> Line {
  kilograms: Int = adjustment.kilograms
  Line {
    at: adjustment.at,
    species: species.name_of(db, adjustment.species),
    cause: :adjusted(adjustment.reason, account.name_of(db, adjustment.officer_id)),
    change: if adjustment.direction is :add { kilograms } else { -kilograms },
  }
}

fn trade_line(db: State, round: Int, trade: Trade) -> Line {
  Line {
    at: trade.at,
    species: species.name_of(db, trade.species),
    cause: :traded(round, trade.price),
    change: trade.change(),
  }
}

fn posting_line(db: State, key: PostingKey, posting: Posting) -> Line {
  officer = account.name_of(db, posting.officer_id)
  (cause, note): (Cause, Text) = match posting.event {
    :landed(landing) => (:landed(landing.date, officer), landing.note)
    :voided(_, landing, reason) => (:voided(reason, officer), landing.note)
    :lapsed(_) => (:lapsed(officer), "")
  }

  is_voided = db.is_voided(key)
  can_be_voided =
    posting.event is :landed(_) and posting.year == db.year(posting.species) and not is_voided
  Line {
    at: posting.at,
    species: species.name_of(db, posting.species),
    cause,
    change: posting.change(),
    note,
    voidable: if can_be_voided { key.1 } else { none },
    is_voided,
  }
}

fn add_balances(edit lines: List<Line>) {
  var balances = Map<Text, Int>()
  for index, edit line in lines {
    edit balance = balances.get_or_insert(line.species, 0)
    balance += line.change
    line.number = index + 1
    line.balance = balance
  }
}

pub data Entry { species_id: Int, direction: Direction, kilograms: Kilograms, reason: Reason }

export mutation adjust(_: Staff, edit db: State, edit tx: Tx, owner_id: Text, entry: Entry) {
  access.check_may_adjust(tx, owner_id)
  if not db.boats.has(owner_id) { fail calls.not_found("There's no such boat.") }
  name = species.name_of(db, entry.species_id)
  if entry.direction is :deduct { check_deduction(db, owner_id, entry, name) }

  Entry { species_id, direction, kilograms, reason } = entry
  db.adjustments.insert((owner_id, db.adjustments.count_under(owner_id) + 1), Adjustment {
    species: species_id,
    direction,
    kilograms,
    reason,
    officer_id: tx.user_id,
    at: tx.now,
    trades_before: db.trade_count(owner_id, species_id),
  })
}

// This doesn't ask what the owner has offered, since the answer would unseal it. The closing cuts
// any offers that the boat can no longer meet.
fn check_deduction(db: State, owner_id: Str, entry: Entry, name: Str) {
  held = db.held(owner_id, entry.species_id)
  if entry.kilograms > held {
    fail calls.invalid("This boat holds only {kg(held)} of {name}.", field: "kilograms")
  }
}

// How much a round changed the user's quota by.
pub data RoundTotal { round: Int, change: Int }

// This leaves out the rounds in which they didn't trade.
export query round_totals(visitor: User?, db: State) -> List<RoundTotal> by anyone {
  user = visitor else return []
  var totals = Map<Int, Int>()
  for key in db.trade_keys(user.id) {
    trade = access.own_trade(db, user, key) else panic("its owner may read a trade")
    totals.get_or_insert(key.0, 0) += trade.change()
  }

  totals.map((round, change) => RoundTotal { round, change })
}
