// The rows of State's tables, and their indexes.
part of state

// ## The register

// A form shows the message that follows each `where`.
pub type UserName = Text
  where not it.is_blank() and it.char_count() <= 100, "Enter a name of up to 100 characters."

pub type Name = Text
  where not it.is_blank() and it.char_count() <= 40, "Enter a name of up to 40 characters."

pub data Species { name: Name }
pub data SpeciesIndexes { name: store.Index<Text> }

pub fn Species.key(self) -> Text { species_key(@name) }

// Names that read the same have one key, whichever spaces and dashes they were typed with.
pub fn species_key(name: Str) -> Text {
  var plain = ""
  for c in unicode.nfkc(name).chars {
    if unicode.is_default_ignorable(c) { continue }
    plain.push_char(if unicode.category(c) is :dash_punctuation { '-' } else { c })
  }

  unicode.name_key(unicode.words(plain).join(" "))
}

// A rule keeps these keys apart, and the boats' too. With `add_unique`, the server wouldn't start
// on data that already has two alike, so nobody could correct one.
pub SpeciesIndexes is store.Indexes<Int, Species> {
  fn add_keys(edit self, _id: Int, species: Species) { @name.add(species.key()) }
}

pub type Registration = Text
  where not it.is_blank() and it.char_count() <= 12, "Enter a registration, such as PD 340."

pub data Boat { name: Name, registration: Registration }
pub data BoatIndexes { registration: store.Index<Text> }

pub fn Boat.key(self) -> Text { registration_key(@registration) }

// Only letters and digits count, since people write PD 340, PD-340 and pd.340 for the same boat.
pub fn registration_key(registration: Str) -> Text {
  var plain = ""
  for c in unicode.nfkc(registration).chars {
    if unicode.is_letter(c) or unicode.is_digit(c) { plain.push_char(c) }
  }

  unicode.name_key(plain)
}

pub BoatIndexes is store.Indexes<Text, Boat> {
  fn add_keys(edit self, _owner: Text, boat: Boat) { @registration.add(boat.key()) }
}

// ## Quota

pub type Reason = Text
  where not it.is_blank() and it.char_count() <= 200, "Give a reason, in up to 200 characters."

pub type Direction = add | deduct

// A change that an officer made to a boat's quota, as for a year's allowance.
// `trades_before` is how many trades the boat had made in that species, which places it on the
// statement (`statements.history_of`). The first release didn't save that.
pub data Adjustment {
  species: Int,
  direction: Direction,
  kilograms: Kilograms,
  reason: Reason,
  officer_id: Text,
  at: Moment,
  trades_before: Int? = none,
}

// The kilograms that each owner has gained and lost of each species. The store keeps these totals,
// so a boat's quota is never saved by itself, and can't disagree with its statement.
pub data Totals { gained: store.Index<(Text, Int)>, lost: store.Index<(Text, Int)> }

pub Totals is store.Indexes<(Text, Int), Adjustment> {
  fn add_keys(edit self, key: (Text, Int), adjustment: Adjustment) {
    match adjustment.direction {
      :add => @gained.add_amount((key.0, adjustment.species), adjustment.kilograms)
      :deduct => @lost.add_amount((key.0, adjustment.species), adjustment.kilograms)
    }
  }
}

// ## Landings and the fishing year

pub type Note = Text where not it.is_blank() and it.char_count() <= 40

pub const note_rule = "A sales note's number has 1 to 40 characters."

// For a note that was typed on the form, or is in a file.
pub fn read_note(typed: Str) -> Note? { Note.of(unicode.trim(typed)) }

pub data Landing { note: Note, date: time.Date, kilograms: Kilograms }

// Notes match whatever their capitals and outer spaces, and a run of spaces counts as one. A
// spreadsheet may save 00123 as 123, so a note that's only digits matches whatever its leading
// zeros.
pub fn note_key(note: Str) -> Text {
  key = unicode.words(unicode.name_key(note)).join(" ")
  if not key.bytes.all(byte => byte.is_digit()) { return key }
  var number = key[..]
  while number.size > 1 and number.strip_prefix("0") is some(rest) { number = rest }
  Text(number)
}

// A voiding has the number of the boat's posting that it voids, and a copy of that landing.
pub type Event =
  | landed(Landing)
  | voided(number: Int, landing: Landing, reason: Reason)
  | lapsed(kilograms: Size)

// A line on a boat's statement that's neither an adjustment nor a trade. `lines_before` is how many
// of those the boat had in that species, which places it there (`statements.history_of`).
// `year` is the species' fishing year when it was made.
pub data Posting {
  species: Int,
  year: Int,
  event: Event,
  officer_id: Text,
  at: Moment,
  lines_before: Int,
}

// The change to its boat's quota.
pub fn Posting.change(self) -> Int {
  match @event {
    :landed(landing) => -Int(landing.kilograms)
    :voided(_, landing, _) => landing.kilograms
    :lapsed(kilograms) => -kilograms
  }
}

pub data PostingIndexes {
  gained: store.Index<(Text, Int)>,  // These two are as in Totals.
  lost: store.Index<(Text, Int)>,
  landed: store.Index<(Text, Int, Int)>,  // These two are by owner, species and year.
  voided: store.Index<(Text, Int, Int)>,
  note: store.Index<(Text, Int)>,  // each landing's note and species, which older data may repeat
  voids: store.Index<PostingKey>,  // each voiding's landing
}

pub PostingIndexes is store.Indexes<PostingKey, Posting> {
  fn add_keys(edit self, key: PostingKey, posting: Posting) {
    match posting.event {
      :landed(landing) => {
        @lost.add_amount((key.0, posting.species), landing.kilograms)
        @landed.add_amount((key.0, posting.species, posting.year), landing.kilograms)
        @note.add((note_key(landing.note), posting.species))
      }
      :voided(number, landing, _) => {
        @gained.add_amount((key.0, posting.species), landing.kilograms)
        @voided.add_amount((key.0, posting.species, posting.year), landing.kilograms)
        @voids.add((key.0, number))
      }
      :lapsed(kilograms) => @lost.add_amount((key.0, posting.species), kilograms)
    }
  }
}

// An owner's id, and a number that's counted from 1 for each.
pub type PostingKey = (Text, Int)
pub type Postings = store.Table<PostingKey, Posting, store.InMemory, PostingIndexes>

pub data YearEnd { officer_id: Text, at: Moment }

// ## Rounds

// `price` is none if no offers met.
pub data Outcome { at: Moment, price: Price?, kilograms: Int }

pub type Status = open | closed(Outcome) | canceled(at: Moment, reason: Reason)

pub data Round { species: Int, opened_at: Moment, closes_at: Moment, status: Status = :open }

pub fn Round.takes_offers(self, now: Moment) -> Bool { @status is :open and now < @closes_at }

// `open` has the species of each open round, so no species can have two. `priced` has the
// species of each round that set a price.
pub data RoundIndexes { open: store.Index<Int>, due: store.Due, priced: store.Index<Int> }

pub RoundIndexes is store.Indexes<Int, Round> {
  fn add_keys(edit self, _number: Int, round: Round) {
    if round.status is :closed(Outcome { price: some(_), .. }) { @priced.add(round.species) }
    if round.status is not :open { return }
    @open.add_unique(round.species)
    @due.add(round.closes_at)
  }
}

// The record that an officer sent a round's reminder. Each owner's mail is a job in
// round_mail.stet. `boats` counts those that owed and could trade, whether or not they had offered.
pub data SentReminder { officer_id: Text, at: Moment, boats: Int }

// ## Offers and trades

// A round's number, an owner's id, and a number that tells their offers in that round apart. That's
// counted for each owner, so it says nothing of how many offers other people have made.
pub type OfferKey = (Int, Text, Int)

// `place` says which of two offers came first, even if the server's clock was changed. It counts
// everyone's offers, so it's never sent to the page.
pub data Offer { terms: Terms, place: Int, made_at: Moment }
pub type OfferRow = (OfferKey, Private<Offer>)
pub type Offers = store.Table<OfferKey, Private<Offer>>
pub type Cuts = store.Table<OfferKey, Private<Cut>>

// What an offer traded. One that's for more than was offered, or at a price that's worse than its
// limit, can't be made or saved.
pub data Trade { species: Int, terms: Terms, price: Price, kilograms: Kilograms, at: Moment }
  where kilograms <= terms.kilograms and terms.accepts(price)

pub type Trades = store.Table<OfferKey, Private<Trade>, store.InMemory, Totals>

// The change to its owner's quota.
pub fn Trade.change(self) -> Int {
  if @terms.side is :take_on { @kilograms } else { -Int(@kilograms) }
}

pub Totals is store.Indexes<OfferKey, Private<Trade>> {
  fn add_keys(edit self, key: OfferKey, stored: Private<Trade>) {
    trade = stored.read_for_index(@gained)
    match trade.terms.side {
      :take_on => @gained.add_amount((key.1, trade.species), trade.kilograms)
      :lease_out => @lost.add_amount((key.1, trade.species), trade.kilograms)
    }
  }
}
