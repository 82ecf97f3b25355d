// What anyone may see of the rounds, without signing in. Nothing here reads an offer.
import calls
import fields
import ../share/terms { Level, Price }
import ./species
import ./state { State }

pub type Status = state.Status
pub type Outcome = state.Outcome

pub data Round {
  key number: Int,
  species: Text,
  opened_at: Moment,
  closes_at: Moment,
  status: Status,
}

pub fn saved_round(db: State, number: Int) -> state.Round {
  db.rounds.get(number) else fail calls.not_found("There's no such round.")
}

pub fn shown(db: State, number: Int) -> Round {
  state.Round { species: id, opened_at, closes_at, status } = saved_round(db, number)
  Round { number, species: species.name_of(db, id), opened_at, closes_at, status }
}

export query round(db: State, number: Int) -> Round by anyone { shown(db, number) }

// The one that closes soonest is first.
export query open_rounds(db: State) -> List<Round> by anyone {
  db.rounds
    .all_by(it => it.open)
    .keys()
    .map(number => shown(db, number))
    .sorted_by(it => it.closes_at)
}

// This is empty until the round has closed.
export query chart(db: State, number: Int) -> List<Level> by anyone {
  db.charts.get(number) else []
}

// A round that's over. It has no price if it was canceled, or if no offers met.
pub data PastRound {
  key number: Int,
  species: Text,
  ended_at: Moment,
  price: Price? = none,
  kilograms: Int = 0,
  is_canceled: Bool = false,
}

pub PastRound is fields.Fields

fn past_round(db: State, number: Int) -> PastRound? {
  Round { species: name, status, .. } = shown(db, number)
  match status {
    :open => none
    :closed(Outcome { at, price, kilograms }) => PastRound {
      number,
      species: name,
      ended_at: at,
      price,
      kilograms,
    }
    :canceled(at, _) => PastRound { number, species: name, ended_at: at, is_canceled: true }
  }
}

export query past_rounds(db: State) -> List<PastRound> by anyone {
  db.rounds.all().reversed().keys().filter_map(number => past_round(db, number))
}

pub data PricePoint { key round: Int, at: Moment, price: Price, kilograms: Int }

// The newest point is first, and there's at least one.
pub data Trend { key species: Text, points: List<PricePoint> }

const points_in_trend = 12

// The recent prices of each species that has had one.
export query trends(db: State) -> List<Trend> by anyone {
  species.all(db)
    .map(it => Trend { species: it.name, points: recent_prices(db, it.id) })
    .filter(trend => not trend.points.is_empty())
}

fn recent_prices(db: State, species_id: Int) -> List<PricePoint> {
  numbers =
    db.rounds.all_with_key(it => it.priced, species_id).reversed().limit(points_in_trend).keys()
  numbers.map(number => {
    some(PastRound { ended_at, price: some(price), kilograms, .. }) =
      past_round(db, number) else panic("the index only has rounds that set a price")
    PricePoint { round: number, at: ended_at, price, kilograms }
  })
}
