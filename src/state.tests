// These tests break each rule on purpose. The mutations never do, so nothing else would notice if a
// rule were weakened or removed.
import ./closing
import ./helpers { january, lease, want }

const cod = 1

fn adjustment(direction: Direction, kilograms: Kilograms) -> Adjustment {
  Adjustment {
    species: cod,
    direction,
    kilograms,
    reason: "Test",
    officer_id: "olga",
    at: Moment.epoch(),
  }
}

const cod_round = Round { species: cod, opened_at: Moment.epoch(), closes_at: Moment.epoch() + 24h }
const canceled_round = Round { ..cod_round, status: :canceled(Moment.epoch(), "Storm") }

// Saves an offer in round 2 at the back of the queue, without any of the mutations' checks.
fn force_offer(edit db: State, owner: Str, number: Int, terms: Terms) {
  db.last_place += 1
  db.offers.put((2, owner, number), Private(owner, Offer {
    terms,
    place: db.last_place,
    made_at: Moment.epoch(),
  }))
}

// Round 1 was canceled, and round 2 is open for a day. Ann holds 100 kg of cod, and has offered to
// lease out 60 at £2. Bo would take on 50 at £3. Olga has a boat too.
fn sample_state() -> State {
  var db = State {}
  db.species.put(cod, Species { name: "Cod" })
  db.adjustments.put(("ann", 1), adjustment(:add, 100))
  db.rounds.put(1, canceled_round)
  db.rounds.put(2, cod_round)
  for owner in ["ann", "bo", "olga"] {
    db.boats.put(owner, Boat { name: "Tern", registration: owner })
  }

  force_offer(edit db, "ann", 1, lease(60, 2.00))
  force_offer(edit db, "bo", 1, want(50, 3.00))
  db
}

// Returns the name of the rule that stops this edit, or none if it's allowed. Olga is the officer.
// `deducted` has already been taken from Ann.
fn broken_by(
  user_id: Str,
  delay: Duration = 0s,
  deducted: Kilograms? = none,
  make_edit: fn(edit State),
) -> Text? {
  var before = sample_state()
  if deducted is some(kilograms) { deduct(edit before, kilograms) }
  broken_from(before, user_id, delay, make_edit)
}

fn broken_from(
  before: State,
  user_id: Str,
  delay: Duration = 0s,
  make_edit: fn(edit State),
) -> Text? {
  role = if user_id == "olga" { Role.officer } else { Role.owner }
  var after = copy before, tx = saved_state.fake_tx(user_id, Moment.epoch() + delay, role.rank())
  make_edit(edit after)
  saved_state.run_rules(before, after, edit tx)
  tx.broken_rule.map(rule => "{rule.text()}")
}

test "only an officer sets someone else's name" {
  expect broken_by(each("ann", "olga"), db => db.names.put("ann", "Ann")) is none
  expect broken_by("bo", db => db.names.put("ann", "Ann"))
    == "only an officer sets someone else's name"
}

test "only an officer changes the register" {
  hake = Species { name: "Hake" }
  expect broken_by("olga", db => db.species.put(2, hake)) is none
  expect broken_by("ann", db => db.species.put(2, hake)) == "only an officer changes the register"

  boat = Boat { name: "Tern", registration: "PD 1" }
  expect broken_by("olga", db => db.boats.put("ann", boat)) is none
  expect broken_by("ann", db => db.boats.put("ann", boat)) == "only an officer changes the register"
}

test "a species or a boat is never removed" {
  rule = "a species or a boat is never removed"
  expect broken_by("olga", db => db.species.remove(cod)) == rule
  expect broken_by("olga", db => db.boats.remove(each("ann", "bo"))) == rule
}

test "a species or a boat is only listed once" {
  rule = "a species or a boat is only listed once"
  expect broken_by("olga", db => db.species.put(2, Species { name: "COD" })) == rule
  expect broken_by("olga", db => db.boats.put("bo", Boat { name: "Gull", registration: "A.N.N" }))
    == rule
}

test "an adjustment is never edited or removed" {
  rule = "an adjustment or a trade is never edited or removed"
  expect broken_by("olga", db => db.adjustments.remove(("ann", 1))) == rule
  expect broken_by("olga", db => db.adjustments.put(("ann", 1), adjustment(:add, 200))) == rule
}

test "only an officer adjusts quota, and never their own" {
  expect broken_by("olga", db => db.adjustments.put(("bo", 1), adjustment(:add, 5))) is none
  (user, owner) = each(("ann", "bo"), ("olga", "olga"))
  expect broken_by(user, db => db.adjustments.put((owner, 1), adjustment(:add, 5)))
    == "only an officer adjusts quota, and never their own"
}

test "an adjustment says who made it, and when" {
  forged = each(
    Adjustment { ..adjustment(:add, 5), officer_id: "oscar" },
    Adjustment { ..adjustment(:add, 5), at: Moment.epoch() - 1ms },
    Adjustment { ..adjustment(:add, 5), at: Moment.epoch() + 1ms },
  )
  expect broken_by("olga", db => db.adjustments.put(("bo", 1), forged))
    == "an adjustment says who made it, and when"
}

test "an adjustment's boat and species exist" {
  (owner, species) = each(("stranger", cod), ("bo", 2))
  added = Adjustment { ..adjustment(:add, 5), species }
  expect broken_by("olga", db => db.adjustments.put((owner, 1), added))
    == "an adjustment's boat and species exist"
}

fn deduct(edit db: State, kilograms: Kilograms) {
  db.adjustments.put(("ann", 2), adjustment(:deduct, kilograms))
}

fn landing(note: Note, kilograms: Kilograms) -> Event {
  :landed(Landing { note, date: january(4), kilograms })
}

fn by_olga(event: Event) -> Posting {
  Posting { species: cod, year: 1, event, officer_id: "olga", at: Moment.epoch(), lines_before: 0 }
}

// Saves a posting without any of the mutations' checks.
fn force_post(edit db: State, owner: Str, posting: Posting) {
  db.postings.put((owner, db.postings.count_under(owner) + 1), posting)
}

// Ann has landed 130 kg on note A1, and so owes 30.
fn state_after_landing() -> State {
  var db = sample_state()
  force_post(edit db, "ann", by_olga(landing("A1", 130)))
  db
}

fn broken_after_landing(make_edit: fn(edit State)) -> Text? {
  broken_from(state_after_landing(), "olga", make_edit)
}

test "only a landing makes a boat owe more" {
  rule = "only a landing makes a boat owe more"
  expect broken_by("olga", db => deduct(edit db, 100)) is none
  expect broken_by("olga", db => deduct(edit db, 101)) == rule
  expect broken_after_landing(db => force_post(edit db, "ann", by_olga(landing("A2", 5)))) is none
  expect broken_after_landing(db => db.adjustments.put(("ann", 2), adjustment(:add, 1))) is none
  expect broken_after_landing(db => deduct(edit db, 1)) == rule
  expect broken_after_landing(db => force_close(edit db, 2.00, 50, 50)) == rule
}

test "a posting is never edited or removed" {
  rule = "a posting or a year's end is never edited or removed"
  expect broken_after_landing(db => db.postings.remove(("ann", 1))) == rule
  expect broken_after_landing(db => db.postings.put(("ann", 1), by_olga(landing("A1", 13)))) == rule
}

test "only an officer posts, and not their own landings" {
  (user, owner) = each(("ann", "bo"), ("olga", "olga"))
  posting = Posting { ..by_olga(landing("A1", 5)), officer_id: user }
  expect broken_by(user, db => force_post(edit db, owner, posting))
    == "only an officer posts, and not their own landings"
}

test "a posting says who made it, and when" {
  real = by_olga(landing("A1", 5))
  forged = each(
    Posting { ..real, officer_id: "oscar" },
    Posting { ..real, at: real.at + 1ms },
    Posting { ..real, year: 2 },
  )
  expect broken_by("olga", db => force_post(edit db, "bo", forged))
    == "a posting says who made it, and when"
}

test "a posting's boat and species exist" {
  (owner, species) = each(("stranger", cod), ("bo", 2))
  posting = Posting { ..by_olga(landing("A1", 5)), species }
  expect broken_by("olga", db => force_post(edit db, owner, posting))
    == "a posting's boat and species exist"
}

test "a note has one unvoided landing of a species" {
  expect broken_after_landing(db => force_post(edit db, "bo", by_olga(landing("a1", 5))))
    == "a note has one unvoided landing of a species"
}

fn voiding(number: Int, kilograms: Kilograms) -> Posting {
  by_olga(:voided(number, Landing { note: "A1", date: january(4), kilograms }, "Misread"))
}

test "a voiding gives back one of this year's landings, once" {
  rule = "a voiding gives back one of this year's landings, once"
  expect broken_after_landing(db => {
    force_post(edit db, "ann", voiding(1, 130))
    force_post(edit db, "bo", by_olga(landing("A1", 5)))
  }) is none

  (owner, wrong) = each(
    ("bo", voiding(1, 130)),
    ("ann", voiding(2, 130)),
    ("ann", voiding(1, 131)),
    ("ann", Posting { ..voiding(1, 130), species: 2 }),
  )
  expect broken_after_landing(db => force_post(edit db, owner, wrong)) == rule
  expect broken_after_landing(db => {
    for _ in 0..2 { force_post(edit db, "ann", voiding(1, 130)) }
  }) == rule
}

const olgas_ending = YearEnd { officer_id: "olga", at: Moment.epoch() }

// No round is open. Ann owes 30 kg, and Olga holds 5.
fn state_at_years_end() -> State {
  var db = state_after_landing()
  db.rounds.put(2, canceled_round)
  db.adjustments.put(("olga", 1), adjustment(:add, 5))
  db
}

fn force_end(edit db: State, lapses: [(Str, Size)]) {
  for (owner, kilograms) in lapses { force_post(edit db, owner, by_olga(:lapsed(kilograms))) }
  db.year_ends.put((cod, 1), olgas_ending)
}

test "only an officer ends a year, and not in an open round" {
  rule = "only an officer ends a year, and not in an open round"
  before = state_at_years_end()
  expect broken_after_landing(db => force_end(edit db, [])) == rule

  (user, year, ending) = each(
    ("ann", 1, YearEnd { ..olgas_ending, officer_id: "ann" }),
    ("olga", 1, YearEnd { ..olgas_ending, officer_id: "oscar" }),
    ("olga", 2, olgas_ending),
  )
  expect broken_from(before, user, db => db.year_ends.put((cod, year), ending)) == rule
}

test "just what's held lapses, as its year ends" {
  (before, rule) = (state_at_years_end(), "just what's held lapses, as its year ends")
  expect broken_from(before, "olga", db => force_end(edit db, [("olga", 5)])) is none
  expect broken_from(before, "olga", db => force_post(edit db, "olga", by_olga(:lapsed(5)))) == rule

  wrong: List<(Str, Size)> =
    each([], [("olga", 4)], [("olga", 6)], [("olga", 5), ("olga", 5)], [("olga", 5), ("ann", 0)])
  expect broken_from(before, "olga", db => force_end(edit db, wrong)) == rule
}

test "an ended year isn't reopened, and its landings aren't voided" {
  var before = state_at_years_end()
  force_end(edit before, [("olga", 5)])
  expect broken_from(before, "olga", db => db.year_ends.remove((cod, 1)))
    == "a posting or a year's end is never edited or removed"
  late = Posting { ..voiding(1, 130), year: 2 }
  expect broken_from(before, "olga", db => force_post(edit db, "ann", late))
    == "a voiding gives back one of this year's landings, once"
}

const olgas_reminder = SentReminder { officer_id: "olga", at: Moment.epoch(), boats: 1 }

test "a round's reminder is never replaced or removed" {
  var before = sample_state()
  before.sent_reminders.put(2, olgas_reminder)
  rule = "a round's reminder is never replaced or removed"
  second = SentReminder { ..olgas_reminder, at: Moment.epoch() + 1h }
  expect broken_from(before, "olga", 1h, db => db.sent_reminders.put(2, second)) == rule
  expect broken_from(before, "olga", db => db.sent_reminders.remove(2)) == rule
}

test "only an officer sends a reminder, before closing" {
  expect broken_by("olga", db => db.sent_reminders.put(2, olgas_reminder)) is none
  (user, delay, round, reminder) = each(
    ("ann", 0h, 2, SentReminder { ..olgas_reminder, officer_id: "ann" }),
    ("olga", 0h, 2, SentReminder { ..olgas_reminder, officer_id: "oscar" }),
    ("olga", 1h, 2, olgas_reminder),
    ("olga", 24h, 2, SentReminder { ..olgas_reminder, at: cod_round.closes_at }),
    ("olga", 0h, 1, olgas_reminder),
    ("olga", 0h, 3, olgas_reminder),
  )
  expect broken_by(user, delay, db => db.sent_reminders.put(round, reminder))
    == "only an officer sends a reminder, before closing"
}

test "a round that's over never changes" {
  reworded = Round { ..cod_round, status: :canceled(Moment.epoch(), "Fog") }
  expect broken_by("olga", db => db.rounds.put(1, reworded)) == "a round that's over never changes"
}

test "a round is never removed, or given another species" {
  rule = "a round is never removed, or given another species"
  expect broken_by("olga", db => db.rounds.remove(2)) == rule
  expect broken_by("olga", db => db.rounds.put(2, Round { ..cod_round, species: 2 })) == rule
}

test "a round's species exists" {
  expect broken_by("olga", db => db.rounds.put(3, Round { ..cod_round, species: 2 }))
    == "a round's species exists"
}

test "a species has one open round at most" {
  expect broken_by("olga", db => db.rounds.put(3, cod_round))
    == "a species has one open round at most"
  expect broken_by("olga", db => {
    db.rounds.put(2, canceled_round)
    db.rounds.put(3, cod_round)
  }) is none
}

test "only an officer changes a round, and a due one can only close" {
  rule = "only an officer changes a round, and a due one can only close"
  expect broken_by("olga", db => db.rounds.put(2, canceled_round)) is none
  expect broken_by("ann", db => db.rounds.put(each(2, 3), canceled_round)) == rule
  expect broken_by("olga", delay: 24h, db => db.rounds.put(2, canceled_round)) == rule
}

fn move_round(edit db: State, by: Duration) {
  db.rounds.put(2, Round { ..cod_round, closes_at: cod_round.closes_at + by })
}

test "a closing time is never brought forward" {
  expect broken_by("olga", db => move_round(edit db, each(0ms, 1ms))) is none
  expect broken_by("olga", db => move_round(edit db, -1ms))
    == "a closing time is never brought forward"
}

test "a closing time is within the next 31 days" {
  rule = "a closing time is within the next 31 days"
  expect broken_by("olga", db => move_round(edit db, 24h * 30)) is none
  expect broken_by("olga", db => move_round(edit db, 24h * 30 + 1ms)) == rule
  expect broken_by("olga", db => {
    db.rounds.put(2, canceled_round)
    db.rounds.put(3, Round { ..cod_round, closes_at: Moment.epoch() + each(0ms, 24h * 31 + 1ms) })
  }) == rule
}

test "only its owner makes, changes or withdraws an offer" {
  rule = "only its owner makes, changes or withdraws an offer"
  expect broken_by("ann", db => db.offers.remove((2, "ann", 1))) is none
  expect broken_by(each("bo", "olga"), db => db.offers.remove((2, "ann", 1))) == rule
  expect broken_by("bo", db => force_offer(edit db, "ann", each(1, 2), lease(1, 2.00))) == rule
}

test "an offer only changes before its round closes" {
  rule = "an offer only changes before its round closes"
  expect broken_by("bo", delay: 24h - 1ms, db => force_offer(edit db, "bo", 1, want(1, 2.00)))
    is none
  expect broken_by("bo", delay: 24h, db => force_offer(edit db, "bo", 1, want(1, 2.00))) == rule
  expect broken_by("ann", delay: 24h, db => db.offers.remove((2, "ann", 1))) == rule
}

test "only a boat's owner makes offers, and no officer" {
  user = each("stranger", "olga")
  expect broken_by(user, db => force_offer(edit db, user, 1, want(1, 2.00)))
    == "only a boat's owner makes offers, and no officer"
}

test "nobody jumps the queue" {
  early = Offer { terms: want(1, 2.00), place: 1, made_at: Moment.epoch() }
  expect broken_by("bo", db => db.offers.put((2, "bo", 1), Private("bo", early)))
    == "nobody jumps the queue"
}

test "nobody offers more than they hold, or to trade with themselves" {
  expect broken_by(
    "ann",
    db => force_offer(edit db, "ann", 2, each(lease(40, 1.00), want(500, 1.99))),
  ) is none
  expect broken_by(
    "ann",
    db => force_offer(edit db, "ann", 2, each(lease(41, 1.00), want(1, 2.00))),
  ) == "nobody offers more than they hold, or to trade with themselves"
}

test "after a deduction, only a new or changed offer to lease out has to fit" {
  expect broken_by("ann", deducted: 70, db => force_offer(edit db, "ann", 2, want(5, 1.00))) is none
  expect broken_by("ann", deducted: 70, db => force_offer(edit db, "ann", 1, lease(30, 2.00)))
    is none
  expect broken_by(
    "ann",
    deducted: 70,
    db => force_offer(edit db, "ann", each(1, 2), lease(31, 2.00)),
  ) == "nobody offers more than they hold, or to trade with themselves"
}

const cod_chart: List<Level> = [
  Level { price: 2.00, supply: 60, demand: 50 },
  Level { price: 3.00, supply: 60, demand: 50 },
]

// Closes round 2 by hand, with Ann leasing out `leased` and Bo taking on `taken`.
fn force_close(
  edit db: State,
  price: Price,
  leased: Kilograms,
  taken: Kilograms,
  delay: Duration = 0s,
) {
  at = Moment.epoch() + delay
  for (owner, terms, kilograms) in [
    ("ann", lease(60, 2.00), leased),
    ("bo", want(50, 3.00), taken),
  ] {
    db.trades.put((2, owner, 1), Private(owner, Trade {
      species: cod,
      terms,
      price,
      kilograms,
      at,
    }))
  }

  db.charts.put(2, cod_chart)
  db.rounds.put(2, Round { ..cod_round, status: :closed(Outcome { at, price, kilograms: taken }) })
}

test "only an officer closes a round before it's due" {
  expect broken_by("olga", db => force_close(edit db, 2.00, 50, 50)) is none
  expect broken_by("", delay: 24h, db => force_close(edit db, 2.00, 50, 50, delay: 24h)) is none
  expect broken_by(each("", "ann"), db => force_close(edit db, 2.00, 50, 50))
    == "only an officer changes a round, and a due one can only close"
}

test "a round is dated when it closed" {
  (delay, right, wrong) = each((5h, 5h, 0h), (5h, 5h, 24h), (30h, 24h, 30h))
  expect broken_by("olga", delay, db => force_close(edit db, 2.00, 50, 50, delay: right)) is none
  expect broken_by("olga", delay, db => force_close(edit db, 2.00, 50, 50, delay: wrong))
    == "a round is dated when it closed"
}

test "the kilograms leased out equal the kilograms taken on" {
  expect broken_by("olga", db => force_close(edit db, 2.00, each(49, 51), 50))
    == "the kilograms leased out equal the kilograms taken on"
}

test "a round closes with just the price and the trades that the auction gives" {
  rule = "a round closes with just the price and the trades that the auction gives"
  expect broken_by("olga", db => force_close(edit db, 3.00, 50, 50)) == rule
  expect broken_by("olga", db => force_close(edit db, 2.00, 40, 40)) == rule
  no_trade = Outcome { at: Moment.epoch(), price: none, kilograms: 0 }
  expect broken_by("olga", db => db.rounds.put(2, Round { ..cod_round, status: :closed(no_trade) }))
    == rule
}

test "a trade is saved for its own offer, and the round's outcome is what was traded" {
  at = Moment.epoch()
  trade = Trade { species: cod, terms: want(50, 3.00), price: 2.00, kilograms: 50, at }
  (number, owner, forged, weight) = each(
    (2, "bo", trade, 50),
    (1, "olga", trade, 50),
    (1, "bo", Trade { ..trade, species: 2 }, 50),
    (1, "bo", Trade { ..trade, terms: want(50, 9.00) }, 50),
    (1, "bo", Trade { ..trade, price: 2.01 }, 50),
    (1, "bo", trade, 51),
  )
  broken = broken_by("olga", db => {
    force_close(edit db, 2.00, 50, 50)
    db.trades.remove((2, "bo", 1))
    db.trades.put((2, "bo", number), Private(owner, forged))
    outcome = Outcome { at, price: 2.00, kilograms: weight }
    db.rounds.put(2, Round { ..cod_round, status: :closed(outcome) })
  })

  expect broken == "a round closes with just the price and the trades that the auction gives"
}

test "a round closes with the chart of its own offers" {
  (low, high) = (cod_chart[0], cod_chart[1])
  chart: List<Level>? = each(
    none,
    [low],
    [high, low],
    [low, low, high],
    [low, Level { ..low, price: 2.50 }, high],
    [low, Level { ..high, supply: 61 }],
    [Level { ..low, demand: 0 }, high],
  )
  broken = broken_by("olga", db => {
    force_close(edit db, 2.00, 50, 50)
    if chart is some(levels) { db.charts.put(2, levels) } else { db.charts.remove(2) }
  })

  expect broken == "a round closes with the chart of its own offers"
}

test "trades and charts are only made as their round closes" {
  broken = broken_by("olga", db => {
    force_close(edit db, 2.00, 50, 50)
    db.rounds.put(2, each(cod_round, canceled_round))
  })

  rule = "trades and charts are only made as their round closes"
  expect broken == rule and broken_by("olga", db => db.charts.put(each(1, 2), [])) == rule
}

fn force_cut(edit db: State, owner: Str, cut: Cut) {
  db.cuts.put((2, owner, 1), Private(owner, cut))
}

test "an offer is only cut as its round closes" {
  expect broken_by("olga", deducted: 70, db => force_cut(edit db, "ann", :not_held(30)))
    == "an offer is only cut as its round closes"
}

// Closes round 2 as it should be once 70 kg have been deducted from Ann, and then makes the edit.
fn broken_after_cutting(make_edit: fn(edit State)) -> Text? {
  broken_by("olga", deducted: 70, db => {
    force_close(edit db, 2.00, 30, 30)
    force_cut(edit db, "ann", :not_held(30))
    db.charts.put(2, cod_chart.map(level => Level { ..level, supply: 30 }))
    make_edit(edit db)
  })
}

test "just what can be honored stands at closing, and the chart has only that" {
  rule = "just what can be honored stands at closing"
  expect broken_after_cutting(_ => {}) is none
  expect broken_after_cutting(db => db.cuts.remove((2, "ann", 1))) == rule
  expect broken_after_cutting(db => force_cut(edit db, "ann", :not_held(each(29, 31)))) == rule
  expect broken_after_cutting(db => force_cut(edit db, "bo", :not_held(30))) == rule
  expect broken_after_cutting(db => db.cuts.put((2, "ann", 1), Private("bo", :not_held(30))))
    == rule
  expect broken_after_cutting(db => db.charts.put(2, cod_chart))
    == "a round closes with the chart of its own offers"
}

// Gives Bo's offer to someone who has an account, and has Olga close the round. `change_account`
// comes after the closing has looked at the accounts, as if it hadn't.
fn broken_by_account(limit: Price, change_account: fn(edit Tx, Str)) -> Text? {
  var before = sample_state(), tx = saved_state.fake_tx("olga", Moment.epoch(), Role.officer.rank())
  id = members.add_account(edit tx, "cy", members.no_password(), database).to_member().id
  before.offers.remove((2, "bo", 1))
  force_offer(edit before, id, 1, want(50, limit))
  var after = copy before
  closing.settle(edit after, edit tx, 2)
  change_account(edit tx, id)
  saved_state.run_rules(before, after, edit tx)
  tx.broken_rule.map(rule => "{rule.text()}")
}

fn bar_account(edit tx: Tx, id: Str, is_disabled: Bool) {
  if is_disabled {
    members.disable(edit tx, id, members.allowed_by_app(), database)
  } else {
    members.set_role(edit tx, id, Role.officer.rank(), members.allowed_by_app(), database)
  }
}

test "no officer or disabled owner trades" {
  expect broken_by_account(3.00, (_, _) => {}) is none
  expect broken_by_account(3.00, (tx, id) => bar_account(edit tx, id, each(false, true)))
    == "no officer or disabled owner trades"
}

test "an officer's or a disabled owner's offer doesn't stand, even if it trades nothing" {
  expect broken_by_account(1.00, (tx, id) => bar_account(edit tx, id, each(false, true)))
    == "just what can be honored stands at closing"
}

test "a trade is never edited or removed" {
  var before = sample_state()
  force_close(edit before, 2.00, 50, 50)
  var after = copy before, tx = saved_state.fake_tx("olga", Moment.epoch(), Role.officer.rank())
  after.trades.remove((2, "bo", 1))
  saved_state.run_rules(before, after, edit tx)
  expect tx.broken_rule.map(rule => "{rule.text()}")
    == "an adjustment or a trade is never edited or removed"
}

// Every other save waits for a closing. If any part of it, or of the rules, does work for each pair
// of offers or of boats, this runs out of steps.
test "10,000 boats' offers, all at different prices, are settled and saved in one change" {
  // With 45 kg, each boat that leases out has one offer cut to half, and five to nothing.
  (held, price, kilograms): (Kilograms, Price, Int) =
    each((100, 499.90, 250_000), (45, 689.64, 155_200))
  var before = sample_state()
  for owner in ["ann", "bo"] { before.offers.remove((2, owner, 1)) }
  for boat in 0..10_000 {
    owner: Text = "{boat}"
    before.adjustments.put((owner, 1), adjustment(:add, held))
    for number in 1..=10 {
      limit = Price.units(boat * 10 + number)
      terms = if boat % 2 == 0 { lease(10, limit) } else { want(10, limit) }
      force_offer(edit before, owner, number, terms)
    }
  }

  var after = copy before, tx = saved_state.fake_tx("olga", Moment.epoch(), Role.officer.rank())
  closing.settle(edit after, edit tx, 2)
  saved_state.run_rules(before, after, edit tx)
  expect tx.broken_rule is none
  expect after.rounds.get(2)?.status == :closed(Outcome { at: Moment.epoch(), price, kilograms })
}
