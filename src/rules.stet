// The rules that every change to the saved data has to keep, whichever mutation or job makes it. If
// one is broken, nothing is saved. One that's followed by `proved require` is proved never to be.
// The mutations still refuse a mistake themselves, so that they can say what's wrong.
part of state

pub State is saved_state.Stored {
  keeps_members = true
  keeps_jobs = true
  staff_role = Role.officer.rank()  // The lowest rank for an export that takes `Staff`.

  fn rules(before: State, after: State, edit tx: Tx) {
    // A new table won't compile until it's listed here, as a reminder to give it a rule.
    State {
      names: _,
      species: _,
      boats: _,
      adjustments: _,
      postings: _,
      year_ends: _,
      rounds: _,
      sent_reminders: _,
      offers: _,
      last_place: _,
      cuts: _,
      trades: _,
      charts: _,
    } = after

    is_officer = tx.role >= Role.officer.rank()
    register_rules(before, after, edit tx, is_officer)
    quota_rules(before, after, edit tx, is_officer)
    landing_rules(before, after, edit tx, is_officer)
    round_rules(before, after, edit tx, is_officer)
    reminder_rules(before, after, edit tx, is_officer)
    offer_rules(before, after, edit tx, is_officer)
    closing_rules(before, after, edit tx)

    // `closing_rules` checks a round's price, trades and chart as it closes, and this proves the
    // same of every change. It has to stay in this function. The helpers' `proved require` lines
    // only pass up to the mutations and jobs, which can prove them, while `rules` has one of its
    // own.
    if not tx.skips_proof {
      proved require every number: Int {
        if after.rounds.row(number)?.status is some(:closed(_)) {
          before.rounds.row(number)?.status is some(:closed(_)) or after.is_settled(number)
        }
      }
    }
  }

  // These are also tested of all the rows when a release starts on data that another one saved.
  // `rules` sees to it that nothing which they refer to is removed.
  fn invariants(before: State, after: State, edit checks: saved_state.Checks) {
    State { species, boats, adjustments, postings, rounds, offers, .. } = after

    is_registered = adjustments.all_changes(before.adjustments, (key, _, row) => {
      adjustment = row else return true
      boats.has(key.0) and species.has(adjustment.species)
    })

    kept_adjustment_references =
      checks.keeps_rule("an adjustment's boat and species exist", is_registered)
    proved require kept_adjustment_references

    has_boat = postings.all_changes(before.postings, (key, _, row) => {
      posting = row else return true
      boats.has(key.0) and species.has(posting.species)
    })

    kept_posting_references = checks.keeps_rule("a posting's boat and species exist", has_boat)
    proved require kept_posting_references

    is_listed = rounds.all_new_values(before.rounds, round => round.species, id => species.has(id))
    kept_round_references = checks.keeps_rule("a round's species exists", is_listed)
    proved require kept_round_references

    is_placed = offers.all_changes(before.offers, (key, _, row) => {
      row is none or (rounds.has(key.0) and boats.has(key.1))
    })

    kept_offer_references = checks.keeps_rule("an offer's round and boat exist", is_placed)
    proved require kept_offer_references

    is_alone = rounds.all_changes(before.rounds, (_, old_round, new_round) => {
      round = new_round else return true
      old_round is not none or rounds.count_by(it => it.open, round.species) <= 1
    })

    kept_one_open_round = checks.keeps_rule("a species has one open round at most", is_alone)
    proved require kept_one_open_round
  }
}

// main.stet only lets `State.rules` get here, so no query can use this to look inside a row.
fn unsealed<T: Copy>(stored: Private<T>) -> T {
  copy (stored.read(private_rows.read_as(stored.owner)) else panic("the reader is its owner's"))
}

// ## The register

fn register_rules(before: State, after: State, edit tx: Tx, is_officer: Bool) {
  State { names, species, boats, .. } = after

  own_name = names.all_changes(before.names, (id, _, _) => id == tx.user_id)
  kept_who_sets_names =
    tx.keeps_rule("only an officer sets someone else's name", own_name or is_officer)
  proved require kept_who_sets_names

  by_office = species.all_changes(before.species, (_, _, _) => is_officer)
    and boats.all_changes(before.boats, (_, _, _) => is_officer)
  kept_who_registers = tx.keeps_rule("only an officer changes the register", by_office)
  proved require kept_who_registers

  // Quota, offers and trades refer to these, and a new species is numbered by counting the rest.
  stays_listed = species.all_changes(before.species, (_, _, row) => row is not none)
    and boats.all_changes(before.boats, (_, _, row) => row is not none)
  kept_register_whole = tx.keeps_rule("a species or a boat is never removed", stays_listed)
  proved require kept_register_whole

  tx.guard_rule("a species or a boat is only listed once", lists_no_double(before, after))
}

fn lists_no_double(before: State, after: State) -> Bool {
  after.species.all_changes(before.species, (_, _, row) => {
    species = row else return true
    after.species.count_by(it => it.name, species.key()) == 1
  })
    and after.boats.all_changes(before.boats, (_, _, row) => {
      boat = row else return true
      after.boats.count_by(it => it.registration, boat.key()) == 1
    })
}

// ## Quota

fn quota_rules(before: State, after: State, edit tx: Tx, is_officer: Bool) {
  State { adjustments, trades, .. } = after

  is_fixed = adjustments.all_old_rows(before.adjustments, _ => false)
    and trades.all_old_rows(before.trades, _ => false)
  kept_quota_history =
    tx.keeps_rule("an adjustment or a trade is never edited or removed", is_fixed)
  proved require kept_quota_history

  for_another =
    adjustments.all_changes(before.adjustments, (key, _, _) => is_officer and key.0 != tx.user_id)
  kept_who_adjusts =
    tx.keeps_rule("only an officer adjusts quota, and never their own", for_another)
  proved require kept_who_adjusts

  is_signed = adjustments.all_changes(before.adjustments, (_, _, row) => {
    row is some(adjustment) and adjustment.officer_id == tx.user_id and adjustment.at == tx.now
  })

  kept_adjustments_signed = tx.keeps_rule("an adjustment says who made it, and when", is_signed)
  proved require kept_adjustments_signed

  tx.guard_rule("only a landing makes a boat owe more", only_landings_add_debt(before, after))
}

fn owes_no_more(before: State, after: State, owner_id: Str, species: Int) -> Bool {
  after.owed(owner_id, species) <= before.owed(owner_id, species)
}

fn only_landings_add_debt(before: State, after: State) -> Bool {
  after.adjustments.all_changes(before.adjustments, (key, _, row) => {
    adjustment = row else return true
    owes_no_more(before, after, key.0, adjustment.species)
  })
    and after.trades.all_changes(before.trades, (key, _, row) => {
      stored = row else return true
      owes_no_more(before, after, key.1, unsealed(stored).species)
    })
}

// ## Landings and the fishing year

fn landing_rules(before: State, after: State, edit tx: Tx, is_officer: Bool) {
  State { postings, year_ends, rounds, .. } = after

  stays_posted = postings.all_old_rows(before.postings, _ => false)
    and year_ends.all_old_rows(before.year_ends, _ => false)
  kept_posting_history =
    tx.keeps_rule("a posting or a year's end is never edited or removed", stays_posted)
  proved require kept_posting_history

  by_another = postings.all_changes(before.postings, (key, _, row) => {
    is_officer and (key.0 != tx.user_id or row?.event is some(:lapsed(_)))
  })

  kept_who_posts = tx.keeps_rule("only an officer posts, and not their own landings", by_another)
  proved require kept_who_posts

  has_author = postings.all_changes(before.postings, (_, _, row) => {
    row is some(posting)
      and (posting.officer_id, posting.at) == (tx.user_id, tx.now)
      and posting.year == before.year(posting.species)
  })

  kept_postings_signed = tx.keeps_rule("a posting says who made it, and when", has_author)
  proved require kept_postings_signed

  tx.guard_rule("a note has one unvoided landing of a species", uses_notes_once(before, after))

  kept_voidings_exact = tx.keeps_rule(
    "a voiding gives back one of this year's landings, once",
    voids_once(before, after),
  )
  proved require kept_voidings_exact

  may_end = year_ends.all_changes(before.year_ends, (key, _, row) => {
    is_officer
      and row == YearEnd { officer_id: tx.user_id, at: tx.now }
      and key.1 == before.year(key.0)
      and rounds.count_by(it => it.open, key.0) == 0
  })

  kept_who_ends_years =
    tx.keeps_rule("only an officer ends a year, and not in an open round", may_end)
  proved require kept_who_ends_years

  tx.guard_rule("just what's held lapses, as its year ends", lapses_in_full(before, after))
}

fn uses_notes_once(before: State, after: State) -> Bool {
  after.postings.all_changes(before.postings, (_, _, row) => {
    some(Posting { species, event: :landed(landing), .. }) = row else return true
    keys = after.postings.all_with_key(it => it.note, (note_key(landing.note), species)).keys()
    keys.size - keys.sum(key => after.postings.count_by(it => it.voids, key)) <= 1
  })
}

fn voids_once(before: State, after: State) -> Bool {
  after.postings.all_changes(before.postings, (key, _, row) => {
    some(Posting { species, year, event: :voided(number, landing, _), .. }) = row else return true
    voided = before.postings.get((key.0, number)) else return false
    (voided.species, voided.year) == (species, year)
      and voided.event == :landed(landing)
      and after.postings.count_by(it => it.voids, (key.0, number)) == 1
  })
}

fn lapses_in_full(before: State, after: State) -> Bool {
  after.postings.all_changes(before.postings, (key, _, row) => {
    some(Posting { species, year, event: :lapsed(kilograms), .. }) = row else return true
    after.year_ends.has((species, year)) and 0 < kilograms == before.held(key.0, species)
  })
    and after.year_ends.all_changes(before.year_ends, ((species, _), _, _) => {
      after.boats.all().keys().all(id => after.balance(id, species) == -before.owed(id, species))
    })
}

// ## Rounds

fn round_rules(before: State, after: State, edit tx: Tx, is_officer: Bool) {
  State { rounds, .. } = after

  was_open = rounds.all_old_rows(before.rounds, round => round.status is :open)
  kept_past_rounds_fixed = tx.keeps_rule("a round that's over never changes", was_open)
  proved require kept_past_rounds_fixed

  same_species = rounds.all_changes(before.rounds, (_, old_round, new_round) => {
    old_round is none or old_round?.species == new_round?.species
  })

  kept_round_species_fixed =
    tx.keeps_rule("a round is never removed, or given another species", same_species)
  proved require kept_round_species_fixed

  is_allowed = rounds.all_changes(before.rounds, (_, old_round, new_round) => {
    is_due = old_round is some(round) and tx.now >= round.closes_at
    if is_due { new_round?.status is some(:closed(_)) } else { is_officer }
  })

  kept_who_runs_rounds =
    tx.keeps_rule("only an officer changes a round, and a due one can only close", is_allowed)
  proved require kept_who_runs_rounds

  only_later = rounds.all_changes(before.rounds, (_, old_round, new_round) => {
    (some(was), some(round)) = (old_round, new_round) else return true
    round.closes_at >= was.closes_at
  })

  kept_closing_no_earlier = tx.keeps_rule("a closing time is never brought forward", only_later)
  proved require kept_closing_no_earlier

  is_near = rounds.all_new_values(
    before.rounds,
    round => round.closes_at,
    closes_at => tx.now < closes_at and closes_at <= tx.now + 24h * 31,
  )

  kept_closing_in_31_days = tx.keeps_rule("a closing time is within the next 31 days", is_near)
  proved require kept_closing_in_31_days

  // One that fell due while the server was down stopped taking offers at its closing time.
  is_dated = rounds.all_changes(before.rounds, (_, old_round, new_round) => {
    some(Round { status: :closed(outcome), .. }) = new_round else return true
    old_round is some(was) and outcome.at == min(tx.now, was.closes_at)
  })

  kept_closing_dated = tx.keeps_rule("a round is dated when it closed", is_dated)
  proved require kept_closing_dated
}

// ## Reminders

fn reminder_rules(before: State, after: State, edit tx: Tx, is_officer: Bool) {
  State { sent_reminders, .. } = after

  stays_sent = sent_reminders.all_old_rows(before.sent_reminders, _ => false)
  kept_reminders_fixed =
    tx.keeps_rule("a round's reminder is never replaced or removed", stays_sent)
  proved require kept_reminders_fixed

  may_remind = sent_reminders.all_changes(before.sent_reminders, (number, _, row) => {
    (some(reminder), some(round)) = (row, before.rounds.get(number)) else return false
    is_officer
      and (reminder.officer_id, reminder.at) == (tx.user_id, tx.now)
      and round.status is :open
      and tx.now < round.closes_at
  })

  kept_who_reminds = tx.keeps_rule("only an officer sends a reminder, before closing", may_remind)
  proved require kept_who_reminds
}

// ## Offers

fn offer_rules(before: State, after: State, edit tx: Tx, is_officer: Bool) {
  State { offers, .. } = after

  own_offers = offers.all_changes(before.offers, (key, _, row) => {
    key.1 == tx.user_id and (row is none or row?.owner == tx.user_id)
  })

  kept_who_changes_offers =
    tx.keeps_rule("only its owner makes, changes or withdraws an offer", own_offers)
  proved require kept_who_changes_offers

  in_time = offers.all_changes(before.offers, (key, _, _) => {
    before.rounds.get(key.0) is some(round) and round.status is :open and tx.now < round.closes_at
  })

  kept_offers_in_time = tx.keeps_rule("an offer only changes before its round closes", in_time)
  proved require kept_offers_in_time

  may_offer = offers.all_changes(before.offers, (_, _, row) => {
    row is none or (before.boats.has(tx.user_id) and not is_officer)
  })

  kept_who_offers = tx.keeps_rule("only a boat's owner makes offers, and no officer", may_offer)
  proved require kept_who_offers

  kept_queue_order = tx.keeps_rule("nobody jumps the queue", offers_go_last(before, after))
  proved require kept_queue_order

  can_be_met = offers.all_changes(before.offers, (key, _, _) => can_meet_offer(after, key))
  tx.guard_rule("nobody offers more than they hold, or to trade with themselves", can_be_met)
}

fn offers_go_last(before: State, after: State) -> Bool {
  after.last_place >= before.last_place and after.offers.all_changes(before.offers, (_, _, row) => {
    stored = row else return true
    before.last_place < unsealed(stored).place <= after.last_place
  })
}

// A deduction or a landing may have left the owner's other offers at more than they hold. That only
// stops a new or changed offer to lease out.
fn can_meet_offer(db: State, key: OfferKey) -> Bool {
  (number, owner_id, _) = key
  round = db.rounds.get(number) else return false
  side = unsealed(db.offers.get(key) else return true).terms.side
  offers = db.offers.all().under((number, owner_id)).values().map(stored => unsealed(stored).terms)
  (side is :take_on or leased_out(offers) <= db.held(owner_id, round.species))
    and not offers.any(a => offers.any(b => a.meets(b)))
}

// ## Closing a round

fn closing_rules(before: State, after: State, edit tx: Tx) {
  State { rounds, cuts, trades, charts, .. } = after

  at_closing = trades.all_changes(before.trades, (key, _, _) => is_closing(before, after, key.0))
    and charts.all_changes(before.charts, (number, _, _) => is_closing(before, after, number))
  kept_trades_at_closing =
    tx.keeps_rule("trades and charts are only made as their round closes", at_closing)
  proved require kept_trades_at_closing

  by_owners = trades.all_changes(before.trades, (key, _, _) => {
    member = tx.members.get(key.1) else return true
    member.role < Role.officer.rank() and not member.disabled
  })

  tx.guard_rule("no officer or disabled owner trades", by_owners)

  cut_at_closing = cuts.all_changes(before.cuts, (key, _, _) => is_closing(before, after, key.0))
  kept_cuts_at_closing = tx.keeps_rule("an offer is only cut as its round closes", cut_at_closing)
  proved require kept_cuts_at_closing

  is_cut = rounds.all_changes(
    before.rounds,
    (number, _, _) => has_due_cuts(before, after, tx.members, number),
  )
  tx.guard_rule("just what can be honored stands at closing", is_cut)

  is_balanced = rounds.all_changes(before.rounds, (number, _, _) => {
    trades.all().under(number).values().sum(stored => unsealed(stored).change()) == 0
  })

  tx.guard_rule("the kilograms leased out equal the kilograms taken on", is_balanced)

  by_auction = rounds.all_changes(before.rounds, (number, _, _) => follows_auction(after, number))
  tx.guard_rule(
    "a round closes with just the price and the trades that the auction gives",
    by_auction,
  )

  is_charted = rounds.all_changes(before.rounds, (number, _, _) => has_own_chart(after, number))
  tx.guard_rule("a round closes with the chart of its own offers", is_charted)
}

fn is_closing(before: State, after: State, number: Int) -> Bool {
  before.rounds.get(number)?.status is some(:open)
    and after.rounds.get(number)?.status is some(:closed(_))
}

// This works the cuts out another way than the closing does, for each offer by itself.
fn has_due_cuts(before: State, after: State, accounts: members.Members, number: Int) -> Bool {
  some(Round { species, status: :closed(_), .. }) = after.rounds.get(number) else return true
  after.owners_in(number).all(owner_id => {
    rows = after.offers.all().under((number, owner_id)).to_list()
    (own, held) = (rechecked_orders_made(rows), before.held(owner_id, species))
    owner = accounts.get(owner_id)
    own.all(order => {
      due = due_cut(order, own, held, owner)
      after.cuts.get(rows[order.id].0) == due.map(cut => Private(owner_id, cut))
    })
  })
}

fn due_cut(order: auction.Order, own: [auction.Order], held: Int, owner: members.Member?) -> Cut? {
  if owner is some(member) and member.role >= Role.officer.rank() { return :officer }
  if owner?.disabled == true { return :disabled }
  if order.terms.side is :take_on { return none }
  left = held - own.sum(it => {
    is_ahead = (it.terms.limit, it.place) < (order.terms.limit, order.place)
    if it.terms.side is :lease_out and is_ahead { it.terms.kilograms } else { 0 }
  })

  if left < order.terms.kilograms { :not_held(max(left, 0)) } else { none }
}

// Checks `closing.orders_that_stood` at each closing, so the two mustn't share code.
fn rechecked_orders_that_stood(rows: [OfferRow], cuts: Cuts) -> List<auction.Order> {
  rechecked_orders_made(rows).filter_map(order => as_it_stood(order, cuts.get(rows[order.id].0)))
}

// settled.stet uses this too. Both check the closing, which has its own.
fn as_it_stood(order: auction.Order, cut: Private<Cut>?) -> auction.Order? {
  stored = cut else return order
  :not_held(stood) = unsealed(stored) else return none
  auction.Order { ..order, terms: Terms { ..order.terms, kilograms: try Kilograms.of(stood) } }
}

// Checks `closing.orders_made` in the same way. Each order's id is its row's index.
fn rechecked_orders_made(rows: [OfferRow]) -> List<auction.Order> {
  List.filled_by(rows.size, id => {
    offer = unsealed(rows[id].1)
    auction.Order { id, place: offer.place, terms: offer.terms }
  })
}

// This settles a closed round a second time, and compares that with what's about to be saved. It
// doesn't call `Settlement.filled`, since the closing does.
fn follows_auction(db: State, number: Int) -> Bool {
  some(Round { species, status: :closed(outcome), .. }) = db.rounds.get(number) else return true
  rows = db.offers.all().under(number).to_list()
  settlement = auction.settle(rechecked_orders_that_stood(rows, db.cuts))
  fills = settlement.map(it => it.leased_out + it.taken_on) else []

  outcome.price == settlement?.price
    and outcome.kilograms * 2 == fills.sum(fill => fill.kilograms)
    and db.trades.count_under(number) == fills.count(fill => fill.kilograms > 0)
    and fills.all(fill => {
      (key, offer) = rows[fill.order.id]
      stored = db.trades.get(key) else return fill.kilograms == 0
      trade = unsealed(stored)
      stored.owner == key.1
        and (trade.species, trade.terms) == (species, unsealed(offer).terms)
        and outcome.price == trade.price
        and trade.kilograms == fill.kilograms
    })
}

// This works the chart out another way than `auction.levels` does, in one pass from the lowest
// price.
fn has_own_chart(db: State, number: Int) -> Bool {
  if db.rounds.get(number)?.status is not some(:closed(_)) { return true }
  rows = db.offers.all().under(number).to_list()
  offers = rechecked_orders_that_stood(rows, db.cuts).map(order => order.terms)
  var chart = List<Level>(), supply = 0
  var demand = offers.sum(offer => if offer.side is :take_on { offer.kilograms } else { 0 })
  for offer in offers.sorted_by(it => it.limit.units) {
    if chart.last()?.price != offer.limit {
      chart.push(Level { price: offer.limit, supply, demand })
    }

    match offer.side {
      :lease_out => supply += offer.kilograms
      :take_on => demand -= offer.kilograms
    }

    chart[chart.size - 1].supply = supply
  }

  db.charts.get(number) == chart
}
