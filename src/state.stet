// What the server saves. Rows are held in memory, and each change is synced to a log on disk before
// the reply is sent. rules.stet has what every change has to keep to.
import unicode
import server/members
import server/saved_state
import server/store
import ./roles { Role }
import ./rules

// A form shows the message that follows each `where`.
pub type UserName = Text
  where not it.is_blank() and it.char_count() <= 100, "Enter a name of up to 100 characters."

pub type Name = Text
  where not it.is_blank() and it.char_count() <= 40, "Enter a name of up to 40 characters."

pub data Species { name: Name }
pub data SpeciesIndexes { name: store.Index<Text> }

pub SpeciesIndexes is store.Indexes<Int, Species> {
  fn add_keys(edit self, _id: Int, species: Species) {
    @name.add_unique(unicode.name_key(species.name))
  }
}

pub type Registration = Text
  where not it.is_blank() and it.char_count() <= 12, "Enter a registration, such as PD 340."

pub data Boat { name: Name, registration: Registration }
pub data BoatIndexes { registration: store.Index<Text> }

// People write PD 340, PD-340 and pd340 for the same boat.
pub BoatIndexes is store.Indexes<Text, Boat> {
  fn add_keys(edit self, _owner: Text, boat: Boat) {
    @registration.add_unique(unicode.name_key(boat.registration.replace(" ", "").replace("-", "")))
  }
}

pub type State {
  // By user id. Show these to others, and not email addresses.
  pub names: store.Table<Text, UserName> = store.Table(),
  // Numbered from 1, in the order that they were listed.
  pub species: store.Table<Int, Species, store.InMemory, SpeciesIndexes> = store.Table(),
  // By their owner's user id.
  pub boats: store.Table<Text, Boat, store.InMemory, BoatIndexes> = store.Table(),
}

pub State is store.Tables

pub const database = saved_state.Database<State>.new()

// Users sign in with an email address that they've shown is theirs. Their session is in a cookie.
pub const store_options: saved_state.Options = saved_state.Options {
  members: members.Options {
    token_transport: :cookie,
    names: :confirmed_emails,
    // So that an admin who leaves can be removed by another. Any admin can then demote or disable
    // the rest, so say that in your README.
    top_role: Role.admin.rank(),
  },
}

pub State is saved_state.Stored {
  keeps_members = true
  keeps_jobs = true
  staff_role = Role.officer.rank()  // The lowest rank for an export that takes `Staff`.

  // This runs after every change, whichever mutation, job or sign-up made it. If a rule is broken,
  // nothing is saved.
  fn rules(before: State, after: State, edit tx: saved_state.Tx) {
    // A new table won't compile until it's listed here, as a reminder to give it a rule.
    State { names: _, species: _, boats: _ } = after

    rules.keep_register(before, after, edit tx)
  }
}
