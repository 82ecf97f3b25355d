// What the server saves. Rows are held in memory, and each change is synced to a log on disk before
// the reply is sent. rows.stet has the tables' rows, and rules.stet what every change keeps to.
part rows
part rules
part settled

import time
import unicode
import server/members
import server/private_rows
import server/private_rows { Private }
import server/saved_state
import server/saved_state { Tx }
import server/store
import ../share/terms { leased_out, Cut, Kilograms, Level, Price, Terms }
import ./auction
import ./roles { Role }

pub type State {
  // By user id. Show these to others, and not email addresses.
  pub names: store.Table<Text, UserName> = store.Table(),
  // Numbered from 1, in the order that they were listed.
  pub species: store.Table<Int, Species, store.InMemory, SpeciesIndexes> = store.Table(),
  // By their owner's user id.
  pub boats: store.Table<Text, Boat, store.InMemory, BoatIndexes> = store.Table(),
  // By owner, and numbered from 1 for each.
  pub adjustments: store.Table<(Text, Int), Adjustment, store.InMemory, Totals> = store.Table(),
  // Each boat's landings, voidings and lapses.
  pub postings: Postings = store.Table(),
  // By species, and the year that ended.
  pub year_ends: store.Table<(Int, Int), YearEnd> = store.Table(),
  // Numbered from 1, in the order that they were opened.
  pub rounds: store.Table<Int, Round, store.InMemory, RoundIndexes> = store.Table(),
  // By the round's number.
  pub sent_reminders: store.Table<Int, SentReminder> = store.Table(),
  pub offers: store.Table<OfferKey, Private<Offer>> = store.Table(),
  pub last_place: Int = 0,
  // Under the key of each offer that didn't stand in full when its round closed.
  pub cuts: store.Table<OfferKey, Private<Cut>> = store.Table(),
  // Under the key of the offer that was filled.
  pub trades: store.Table<OfferKey, Private<Trade>, store.InMemory, Totals> = store.Table(),
  // Each closed round's supply and demand. It names nobody, and anyone may see it.
  pub charts: store.Table<Int, List<Level>> = store.Table(),
}

pub State is store.Tables { sent_reminders as "reminders" }

// The kilograms of a species that an owner holds. That's none while they owe some.
pub fn State.held(self, owner_id: Str, species: Int) -> Int { max(@balance(owner_id, species), 0) }

pub fn State.owed(self, owner_id: Str, species: Int) -> Int { max(-@balance(owner_id, species), 0) }

// The sum of an owner's statement's lines for a species.
fn State.balance(self, owner_id: Str, species: Int) -> Int {
  key: (Text, Int) = (owner_id, species)
  gained: Int = @adjustments.sum_by(it => it.gained, key) + @trades.sum_by(it => it.gained, key)
  lost: Int = @adjustments.sum_by(it => it.lost, key) + @trades.sum_by(it => it.lost, key)
  gained - lost + @postings.sum_by(it => it.gained, key) - @postings.sum_by(it => it.lost, key)
}

// A species' fishing years are numbered from 1.
pub fn State.year(self, species: Int) -> Int { @year_ends.count_under(species) + 1 }

// The kilograms of a species that an owner has landed this year, leaving out voided landings.
pub fn State.landed(self, owner_id: Str, species: Int) -> Int {
  key: (Text, Int, Int) = (owner_id, species, @year(species))
  Int(@postings.sum_by(it => it.landed, key)) - @postings.sum_by(it => it.voided, key)
}

// The landings of a species that have been recorded on a note, even if they've been voided.
pub fn State.landings_on(self, note: Str, species: Int) -> List<(PostingKey, Landing)> {
  rows = @postings.all_with_key(it => it.note, (note_key(note), species)).to_list()
  rows.map(((key, posting)) => {
    :landed(landing) = posting.event else panic("the index only has landings")
    (key, landing)
  })
}

pub fn State.is_voided(self, landing: PostingKey) -> Bool {
  @postings.count_by(it => it.voids, landing) > 0
}

// A posting that this change's officer makes now, for `post` to save.
pub fn State.posting(self, tx: Tx, owner_id: Str, species: Int, event: Event) -> (Text, Posting) {
  key: (Text, Int) = (owner_id, species)
  adjusted = @adjustments.count_by(it => it.gained, key) + @adjustments.count_by(it => it.lost, key)
  lines_before = adjusted + @trade_count(owner_id, species)
  (
    owner_id,
    Posting {
      species,
      year: @year(species),
      event,
      officer_id: tx.user_id,
      at: tx.now,
      lines_before,
    },
  )
}

// Adds each posting to the end of its owner's.
pub fn post(edit postings: Postings, made: [(Text, Posting)]) {
  claim every key: PostingKey {
    identical(postings.row(key), (old postings).row(key))
      or ((old postings).row(key) is none and any (owner_id, posting) in made {
        owner_id == key.0 and identical(postings.row(key), some(posting))
      })
  }

  for (owner_id, posting) in made {
    postings.insert((owner_id, postings.count_under(owner_id) + 1), posting)
  }
}

// How many trades an owner has made in a species.
pub fn State.trade_count(self, owner_id: Str, species: Int) -> Int {
  key: (Text, Int) = (owner_id, species)
  @trades.count_by(it => it.gained, key) + @trades.count_by(it => it.lost, key)
}

// The ids of the owners who have an offer in a round.
pub fn State.owners_in(self, round: Int) -> Set<Text> {
  Set.of(@offers.all().under(round).keys().map(key => key.1))
}

// The keys of an owner's trades, from the first round on.
pub fn State.trade_keys(self, owner_id: Str) -> List<OfferKey> {
  gains = @trades.all_by(it => it.gained).under(owner_id).keys()
  (gains + @trades.all_by(it => it.lost).under(owner_id).keys()).sorted()
}

pub fn State.open_round(self, species: Int) -> (Int, Round)? {
  @rounds.find(it => it.open, species)
}

pub const database = saved_state.Database<State>.new()

// Users sign in with an email address that they've shown is theirs. Their session is in a cookie.
pub const store_options: saved_state.Options = saved_state.Options {
  members: members.Options {
    token_transport: :cookie,
    names: :confirmed_emails,
    // So that an admin who leaves can be removed by another. Any admin can then demote or disable
    // the rest.
    top_role: Role.admin.rank(),
  },
}
