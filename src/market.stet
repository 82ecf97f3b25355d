// What anyone may see of the rounds, without signing in. Nothing here reads an offer.
import calls
import ../share/terms { Level }
import ./species
import ./state { State }

pub type Status = state.Status
pub type Outcome = state.Outcome

pub data Round {
  key number: Int,
  species: Text,
  opened_at: Moment,
  closes_at: Moment,
  status: Status,
}

pub fn saved_round(db: State, number: Int) -> state.Round {
  db.rounds.get(number) else fail calls.not_found("There's no such round.")
}

pub fn shown(db: State, number: Int) -> Round {
  state.Round { species: id, opened_at, closes_at, status } = saved_round(db, number)
  Round { number, species: species.name_of(db, id), opened_at, closes_at, status }
}

export query round(db: State, number: Int) -> Round by anyone { shown(db, number) }

// The one that closes soonest is first.
export query open_rounds(db: State) -> List<Round> by anyone {
  db.rounds
    .all_by(it => it.open)
    .keys()
    .map(number => shown(db, number))
    .sorted_by(it => it.closes_at)
}

// This is empty until the round has closed.
export query chart(db: State, number: Int) -> List<Level> by anyone {
  db.charts.get(number) else []
}
