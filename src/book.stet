// What officers may see of a round's offers. That's a count while it's open, and everything once it
// has closed, so that they can collect and pay out the money.
import calls
import csv
import fields
import server/backend
import server/backend { Staff }
import server/http
import server/http { Request }
import server/sheets
import server/verbs { Verbs }
import ../share/terms { Money, Price, Side }
import ./access
import ./market
import ./state { database, Offer, OfferKey, State }

// One offer. `order` counts from the round's earliest, and `amount` is what's paid or received.
// `why_cut` is blank if it stood in full.
pub data Entry {
  key order: Int,
  owner_id: Text,
  boat: Text,
  registration: Text,
  side: Side,
  limit: Price,
  offered: Int,
  stood: Int,
  why_cut: Text,
  traded: Int,
  amount: Money,
}

pub Entry is fields.Fields

// How many boats have an offer in the round.
export query turnout(_: Staff, db: State, number: Int) -> Int { db.owners_in(number).size }

export query entries(officer: Staff, db: State, number: Int) -> List<Entry> {
  if market.saved_round(db, number).status is not :closed(_) {
    fail calls.forbidden("Offers stay sealed unless their round has closed.")
  }

  offers = db.offers.all().under(number).to_list().map(((key, _)) => {
    offer = access.any_offer(db, officer, key) else panic("the round has closed")
    (key, offer)
  })

  var book = offers
    .sorted_by(((_, offer)) => offer.place)
    .map(((key, offer)) => entry(db, officer, key, offer))
  number_entries(edit book)
  book
}

// The proof in secrecy.stet can't compare two runs of a loop in `entries` itself.
fn number_entries(edit book: List<Entry>) {
  for index, edit it in book { it.order = index + 1 }
}

fn entry(db: State, officer: Staff, key: OfferKey, offer: Offer) -> Entry {
  boat = db.boats.get(key.1) else panic("only a boat's owner makes offers")
  (cut, trade) = (access.any_cut(db, officer, key), access.any_trade(db, officer, key))
  Entry {
    order: 0,
    owner_id: key.1,
    boat: boat.name,
    registration: boat.registration,
    side: offer.terms.side,
    limit: offer.terms.limit,
    offered: offer.terms.kilograms,
    stood: offer.terms.stood(cut),
    why_cut: cut?.reason() else "",
    traded: trade?.kilograms else 0,
    amount: trade.map(it => it.price * it.kilograms) else 0,
  }
}

pub fn add_download(edit router: backend.Router) {
  router.read("GET /rounds/:number/offers.csv", (officer: Staff, request: Request, number: Int) => {
    database.read(request, db => {
      book = entries(officer, db, number) catch calls.CallError(refusal) {
        return http.text(if refusal.kind is :not_found { 404 } else { 403 }, refusal.message)
      }

      sheets.download("round-{number}.csv", spreadsheet(book))
    })
  })
}

fn spreadsheet(book: [Entry]) -> csv.Writer {
  var sheet = csv.Writer.for_people(',', [:words, :words, :words])
  sheet.write_row([
    "Boat", "Registration", "Side", "Limit (GBP per kg)", "Offered (kg)", "Traded (kg)",
    "Pays (GBP)", "Receives (GBP)", "Stood (kg)", "Why cut",
  ])
  for it in book {
    (pays, receives): (Money, Money) = if it.side is :take_on {
      (it.amount, 0)
    } else {
      (0, it.amount)
    }

    sheet.write_row([
      it.boat,
      it.registration,
      it.side.label(),
      "{it.limit}",
      "{it.offered}",
      "{it.traded}",
      "{pays}",
      "{receives}",
      "{it.stood}",
      it.why_cut,
    ])
  }

  sheet
}
