// The whole server against a plain model of NOTES.md. The saved data's rules would hold of a server
// that refused everything, so this also expects exactly which calls are accepted.
import calls { Edit, Seen }
import server/scenarios { TestClient, anonymous, checkpoint, kill, start, wait }
import ../share/terms { Cut, Level, Price, Side, Terms }
import ./helpers {
  add_species, Bar, cancel_round, close_round, impose, january, restore, send_rows, Traders,
  traders_in_open_round,
}
import ./main { play }
import ./people { id_of }
import ./reminders

// Weights are in lots of 250 kg, and prices in pence. With so few, ties and exact fits are common.
const lot = 250
type Lots = Int where 1 <= it <= 4
type Pence = Int where 1 <= it <= 3
type Person = ann | bo | cy
type Fish = cod | hake

data Wish { person: Person, side: Side, lots: Lots, pence: Pence }

type Ending = close | cancel | fall_due | fall_due_while_down

// What happens in a species' round, and just after it.
data Week {
  fish: Fish,
  made: [Wish; 6],
  deducted: [(Person, Lots); 3],
  granted: (Person, Lots)?,
  changed: [Wish; 2],
  withdrawn_by: Person,
  barred: (Person, Bar)?,
  is_restored_in_time: Bool,
  ending: Ending,
  adjusted: [(Person, state.Direction, Lots); 2],
}

// A landing. With so few notes, they often clash.
type NoteNumber = Int where 1 <= it <= 6
type Day = Int where 1 <= it <= 2
data Slip { note: NoteNumber, day: Day, person: Person, fish: Fish, lots: Lots }

// One of the ways to write its note. Half of the notes are only digits.
fn Slip.written(self, way: Int) -> Text {
  starts: [Str] = if @note % 2 == 0 { ["", "0", "000"] } else { ["N ", "n  ", "n\u{a0}"] }
  "{starts[way % 3]}{@note}"
}

// `upload_again` sends every landing that's been recorded, and then one more twice. `void` counts
// round the landings.
type Chore =
  | record(Slip)
  | upload([Slip; 3])
  | upload_again(Slip)
  | void(u8)
  | end_year(Fish)
  | remind

// What the office does while a week's round is open, and once it's over.
data Chores { during: List<Chore> = [], afterward: List<Chore> = [] }

fn Wish.terms(self) -> Terms {
  Terms { side: @side, kilograms: @lots * lot, limit: Price.units(@pence) }
}

// ## The model

// `offers` are those of the open round, with the earliest first.
type Model {
  held: Map<(Person, Fish), Int>,
  owed: Map<(Person, Fish), Int> = Map(),
  landings: List<Recorded> = [],
  offers: List<Wish> = [],
  barred: (Person, Bar)? = none,
  reminded: Map<Int, Int> = Map(),  // the boats that each round's reminder counted
}

fn Model.lots(self, person: Person, fish: Fish) -> Int { @held.get((person, fish)) else 0 }

fn Model.lots_owed(self, person: Person, fish: Fish) -> Int { @owed.get((person, fish)) else 0 }

// What's gained pays off what's owed first.
fn Model.gain(edit self, person: Person, fish: Fish, lots: Int) {
  paid = min(lots, @lots_owed(person, fish))
  @owed[(person, fish)] = @lots_owed(person, fish) - paid
  @held[(person, fish)] = @lots(person, fish) + lots - paid
}

data Recorded { slip: Slip, is_voided: Bool = false, is_this_years: Bool = true }

// Returns false if the note is taken. What goes beyond the holding is owed.
fn Model.land(edit self, slip: Slip) -> Bool {
  Slip { note, person, fish, lots, .. } = slip
  if @landings.any(it => it.slip.note == note and it.slip.fish == fish and not it.is_voided) {
    return false
  }

  covered = min(lots, @lots(person, fish))
  @held[(person, fish)] = @lots(person, fish) - covered
  @owed[(person, fish)] = @lots_owed(person, fish) + lots - covered
  @landings.push(Recorded { slip })
  true
}

fn Model.lots_landed(self, person: Person, fish: Fish) -> Int {
  counted = @landings.filter(it => it.is_this_years and not it.is_voided).map(it => it.slip)
  counted.filter(it => it.person == person and it.fish == fish).sum(it => it.lots)
}

// Whether someone may make this offer, which is the last of `offers`.
fn Model.allows(self, wish: Wish, fish: Fish, offers: [Wish]) -> Bool {
  leasing = offers.filter(it => it.person == wish.person and it.side is :lease_out)
  taking = offers.filter(it => it.person == wish.person and it.side is :take_on)
  (wish.side is :take_on or leasing.sum(it => it.lots) <= @lots(wish.person, fish))
    and leasing.all(leased => taking.all(taken => taken.pence < leased.pence))
}

// What's left of an offer at closing, which may be no lots at all.
data Stood { side: Side, lots: Int, pence: Pence }

// Each boat puts its lots behind its offers to lease out, from the lowest price up.
fn Model.at_closing(self, fish: Fish) -> List<Stood> {
  var stood = @offers.map(it => Stood { side: it.side, lots: it.lots, pence: it.pence })
  var left = Person.all.map(person => @lots(person, fish))
  for pence in 1..=3 {
    for i, offer in @offers {
      if offer.side is :take_on or offer.pence != pence { continue }
      stood[i].lots = min(stood[i].lots, left[Int(offer.person)])
      left[Int(offer.person)] -= stood[i].lots
    }
  }

  for i, offer in @offers {
    if @barred?.0 == offer.person { stood[i].lots = 0 }
  }

  stood
}

fn Model.cut_of(self, offer: Wish, stood: Stood) -> Cut? {
  if @barred is some((person, bar)) and person == offer.person {
    return if bar is :disabled { :disabled } else { :officer }
  }

  if stood.lots < offer.lots { :not_held(stood.lots * lot) } else { none }
}

// Pairs off the two sides' best lots until a pair can't agree. Returns the last price that was
// needed, and the lots that each offer traded.
fn paired_off(offers: [Stood]) -> (Price?, List<Int>) {
  var leasing = List<(Int, Int)>(), taking = List<(Int, Int)>()
  for i, offer in offers {
    for _ in 0..offer.lots {
      if offer.side is :lease_out {
        leasing.push((offer.pence, i))
      } else {
        taking.push((-offer.pence, i))
      }
    }
  }

  leasing.sort()
  taking.sort()
  var price: Price? = none, traded = List.filled(offers.size, 0)
  for i in 0..min(leasing.size, taking.size) {
    ((least, leaser), (minus_most, taker)) = (leasing[i], taking[i])
    if least > -minus_most { break }
    price = Price.units(least)
    traded[leaser] += 1
    traded[taker] += 1
  }

  (price, traded)
}

fn chart_of(offers: [Stood]) -> List<Level> {
  [1, 2, 3]
    .filter(pence => offers.any(it => it.pence == pence and it.lots > 0))
    .map(pence => Level {
      price: Price.units(pence),
      supply: lot
        * offers.filter(it => it.side is :lease_out and it.pence <= pence).sum(it => it.lots),
      demand: lot
        * offers.filter(it => it.side is :take_on and it.pence >= pence).sum(it => it.lots),
    })
}

// ## The server beside it

type Run {
  office: TestClient,
  owners: List<TestClient>,
  model: Model,
  fish: Fish = :cod,
  round: Int = 1,
}

fn Run.offers_of(self, person: Person) -> List<offers.Offer> {
  @owners[Int(person)].send(Server.offers.position(@round))?.offers else []
}

fn Run.make(edit self, wish: Wish) {
  wanted = @model.offers + [wish]
  is_allowed = @model.allows(wish, @fish, wanted)
  reply = @owners[Int(wish.person)].post_call(Server.offers.make(@round, wish.terms()))
  expect reply.status() == if is_allowed { 200 } else { 400 }
  if is_allowed { @model.offers = wanted }
}

// Returns the server's copy of someone's earliest offer, and where the model has it.
fn Run.earliest(self, person: Person) -> (offers.Offer, Int)? {
  index = try @model.offers.find_where(it => it.person == person)
  (copy (try @offers_of(person).min_by(it => it.made_at)), index)
}

fn Run.change(edit self, wish: Wish) {
  (offer, index) = @earliest(wish.person) else return
  var wanted = copy @model.offers
  is_unchanged = wanted[index] == wish
  if not is_unchanged {
    wanted.remove(index)
    wanted.push(wish)
  }

  is_allowed = is_unchanged or @model.allows(wish, @fish, wanted)
  call = Server.offers.change(@round, offer.number, Edit.of(offer.terms, wish.terms()))
  expect @owners[Int(wish.person)].post_call(call).status() == if is_allowed { 200 } else { 400 }
  if is_allowed { @model.offers = wanted }
}

fn Run.withdraw(edit self, person: Person) {
  (offer, index) = @earliest(person) else return
  @owners[Int(person)].send(Server.offers.withdraw(Seen.of(offer)))
  @model.offers.remove(index)
}

fn Run.adjust(edit self, person: Person, direction: state.Direction, lots: Lots) {
  is_allowed = direction is :add or lots <= @model.lots(person, @fish)
  entry = quota.NewAdjustment {
    species_id: Int(@fish) + 1,
    direction,
    kilograms: lots * lot,
    reason: "Test",
  }

  reply = @office.post_call(Server.quota.adjust(id_of(@office, person.name), entry))
  expect reply.status() == if is_allowed { 200 } else { 400 }
  if direction is :add {
    @model.gain(person, @fish, lots)
  } else if is_allowed {
    @model.held[(person, @fish)] = @model.lots(person, @fish) - lots
  }
}

fn Run.record(edit self, slip: Slip) {
  entry = landings.NewLanding {
    note: slip.written(@model.landings.size),
    date: january(slip.day),
    species_id: Int(slip.fish) + 1,
    kilograms: slip.lots * lot,
  }

  reply = @office.post_call(Server.landings.record(id_of(@office, slip.person.name), entry))
  expect reply.status() == if @model.land(slip) { 200 } else { 400 }
}

fn Run.upload(edit self, slips: [Slip]) {
  var wanted = copy @model, bad_lines = List<Int>(), skipped = 0
  for i, slip in slips {
    if slips[..i].has(slip) or @model.landings.any(it => it.slip == slip) {
      skipped += 1
    } else if not wanted.land(slip) {
      bad_lines.push(i + 2)
    }
  }

  rows = List.filled_by(slips.size, i => {
    it = slips[i]
    date: Text = if i % 2 == 0 { "2027-01-0{it.day}" } else { "0{it.day}/01/2027" }
    "{it.written(i)},{date},PD-{it.person.name},{it.fish.name},{it.lots * lot}"
  })

  told = send_rows(@office, rows)
  if bad_lines.is_empty() {
    expect told == :recorded(slips.size - skipped, skipped)
    @model = wanted
  } else {
    expect told is :refused(problems) and problems.map(it => it.line) == bad_lines
  }
}

fn Run.void(edit self, index: Int) {
  Recorded { slip, is_voided, is_this_years } = @model.landings[index]
  if is_voided or not is_this_years { return }
  id = id_of(@office, slip.person.name)
  lines = @office.send(Server.quota.of_boat(id)).lines
  offered = lines.filter(line => line.voidable is not none and line.note.ends_with("{slip.note}"))
  number = offered.first_where(line => line.species.lower_ascii() == slip.fish.name)?.voidable
  call = Server.landings.void(id, number else panic("it can be voided"), "Misread")
  expect @office.post_call(call).status() == 200 and @office.post_call(call).status() == 400
  @model.landings[index].is_voided = true
  @model.gain(slip.person, slip.fish, slip.lots)
}

fn Run.end_year(edit self, fish: Fish, is_round_open: Bool) {
  asking = Server.years.figures(Int(fish) + 1)
  if is_round_open and fish == @fish {
    expect @office.post_call(asking).status() == 400
    return
  }

  (figures, lapsing) = (@office.send(asking), Person.all.map(person => @model.lots(person, fish)))
  expect (figures.boats, figures.kilograms) == (lapsing.count(it => it > 0), lapsing.sum() * lot)
  @office.send(Server.years.end(Seen.of(figures)))
  for person in Person.all { @model.held[(person, fish)] = 0 }
  for edit landing in @model.landings {
    if landing.slip.fish == fish { landing.is_this_years = false }
  }
}

// Whoever has offered to take some on is counted, but gets no mail.
fn Run.remind(edit self, is_round_open: Bool) {
  owing = Person.all.filter(it => @model.lots_owed(it, @fish) > 0 and @model.barred?.0 != it)
  is_allowed = is_round_open and not @model.reminded.has(@round) and not owing.is_empty()
  since = checkpoint()
  reply = @office.post_call(Server.reminders.send(@round))
  expect reply.status() == if is_allowed { 200 } else { 400 }
  if is_allowed { @model.reminded[@round] = owing.size }
  expect @office.send(Server.reminders.sent(@round))?.boats == @model.reminded.get(@round)

  wait(5s)
  for person in Person.all {
    has_offered = @model.offers.any(it => it.person == person and it.side is :take_on)
    mails = since.outgoing_calls("MAIL {person.name}@example.com").filter(it => it.contains("owes"))
    expect mails.size == if is_allowed and owing.has(person) and not has_offered { 1 } else { 0 }
    owed = @model.lots_owed(person, @fish) * lot
    expect mails.all(
      it => it.body.lower_ascii().contains(" {owed.with_commas()} kg of {@fish.name}")
    )
  }
}

fn Run.do_chore(edit self, chore: Chore, is_round_open: Bool) {
  match chore {
    :record(slip) => @record(slip)
    :upload(slips) => @upload(slips)
    :upload_again(slip) => @upload(@model.landings.map(it => it.slip) + [slip, slip])
    :void(count) => if not @model.landings.is_empty() { @void(count % @model.landings.size) }
    :end_year(fish) => @end_year(fish, is_round_open)
    :remind => @remind(is_round_open)
  }
}

fn Run.bar(edit self, person: Person, bar: Bar) {
  impose(@office, person.name, bar)
  @model.barred = (person, bar)
}

// This leaves the model as it is, since it may be too late for the round.
fn Run.restore_account(edit self) {
  if @model.barred is some((person, _)) { @owners[Int(person)] = restore(@office, person.name) }
}

fn Run.end(self, ending: Ending) {
  match ending {
    :close => close_round(@office, @round)
    :cancel => cancel_round(@office, @round)
    :fall_due => wait(24h + 1s)
    :fall_due_while_down => {
      kill()
      wait(25h)
      start([])
      wait(5s)
    }
  }
}

// Settles the model's round, and expects everyone to see the same of the server's.
fn Run.compare_results(edit self, is_canceled: Bool) {
  stood = @model.at_closing(@fish)
  made = replace(edit @model.offers, [])
  (price, traded) = if is_canceled { (none, List.filled(made.size, 0)) } else { paired_off(stood) }
  past = anonymous().send(Server.market.past_rounds())[0]
  expect (past.number, past.price, past.kilograms * 2) == (@round, price, traded.sum() * lot)
  expect anonymous().send(Server.market.chart(@round))
    == chart_of(if is_canceled { [] } else { stood })

  for person in Person.all {
    var expected = List<(Terms, Cut?, Int)>()
    for i, wish in made {
      if wish.person != person { continue }
      cut = if is_canceled { none } else { @model.cut_of(wish, stood[i]) }
      expected.push((wish.terms(), cut, traded[i] * lot))
      if wish.side is :take_on {
        @model.gain(person, @fish, traded[i])
      } else {
        @model.held.get_or_insert((person, @fish), 0) -= traded[i]
      }
    }

    expect @offers_of(person).sorted_by(it => it.made_at).map(it => (it.terms, it.cut, it.traded))
      == expected
  }
}

// What each boat holds, owes and has landed is the model's, and its statement adds up to that.
fn Run.compare_quota(self) {
  for person in Person.all {
    statement = @owners[Int(person)].send(Server.quota.mine()) else panic("they have a boat")
    for line in statement.lines {
      expect line.cause is :landed(..) or line.balance >= 0 or line.change > 0
    }

    for (fish, name) in [(Fish.cod, "Cod"), (Fish.hake, "Hake")] {
      (held, owed) = (@model.lots(person, fish) * lot, @model.lots_owed(person, fish) * lot)
      holding = statement.holdings.first_where(it => it.species == name)
      expect (holding?.kilograms else 0, holding?.owed else 0) == (held, owed)

      lines = statement.lines.filter(it => it.species == name)
      expect (lines.first()?.balance else 0) == held - owed == lines.sum(it => it.change)
      expect lines.count(it => it.voidable is not none) == @model.landings.count(it => {
        it.slip.person == person and it.slip.fish == fish and it.is_this_years and not it.is_voided
      })

      voided = @model.landings.filter(
        it => it.slip.person == person and it.slip.fish == fish and it.is_voided
      )
      expect lines.reversed().filter(it => it.is_voided).map(it => -it.change)
        == voided.map(it => it.slip.lots * lot)

      rows = @office.send(Server.fleet.list(Int(fish) + 1)).rows
      expect rows
          .filter(it => it.boat.owner_name == person.name)
          .map(it => (it.landed, it.held, it.owed))
        == [(@model.lots_landed(person, fish) * lot, held, owed)]
    }
  }
}

test "the server accepts, settles and accounts for just what a plain model does" (weeks: [Week; 3])
    with scenarios {
  set_time_limit(5m)
  play_weeks(weeks.map(week => (week, Chores {})))
}

// Landings and lapses leave less to trade, so the test above does without them.
test "so it does while landings are recorded and voided, and years end" (
  weeks: [(Week, [Chore; 5], [Chore; 3]); 3],
) with scenarios {
  set_time_limit(5m)
  play_weeks(weeks.map(((week, during, afterward)) => (week, Chores { during, afterward })))
}

fn play_weeks(weeks: [(Week, Chores)]) {
  play(() => {
    Traders { office, ann, bo, cy } = traders_in_open_round()
    _ = add_species(office, "Hake")
    model = Model { held: Map.of([Person.ann, :bo], person => ((person, Fish.cod), 4)) }
    var run = Run { office, owners: [ann, bo, cy], model, fish: :hake }
    for person in [Person.bo, :cy] { run.adjust(person, :add, 4) }
    run.end(:cancel)

    for (week, chores) in weeks {
      run.fish = week.fish
      run.round = run.office.send(Server.rounds.open(Int(week.fish) + 1, Clock.now() + 24h))
      for wish in week.made { run.make(wish) }
      for (person, lots) in week.deducted { run.adjust(person, :deduct, lots) }
      for chore in chores.during { run.do_chore(chore, is_round_open: true) }
      if week.granted is some((person, lots)) { run.adjust(person, :add, lots) }
      for wish in week.changed { run.change(wish) }
      run.withdraw(week.withdrawn_by)
      if week.barred is some((person, bar)) { run.bar(person, bar) }
      run.remind(is_round_open: true)
      if week.is_restored_in_time {
        run.restore_account()
        run.model.barred = none
      }

      run.end(week.ending)
      run.restore_account()
      run.compare_results(week.ending is :cancel)
      run.model.barred = none
      for (person, direction, lots) in week.adjusted { run.adjust(person, direction, lots) }
      for chore in chores.afterward { run.do_chore(chore, is_round_open: false) }
      run.compare_quota()
    }
  })
}
