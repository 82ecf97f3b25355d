// What became of an owner's offers, and why.
import ../../share/amounts { describe, kg, pounds }
import ../../share/terms { Cut, Price }
import ../../src/offers { Offer }

// `price` is none if no offers met.
pub view OwnResult(offers: List<Offer>, price: Price?) {
  <div class="card stack own-result">
    <hgroup>
      <p>"Your result"</p>
      <h2>{headline(offers, price)}</h2>
    </hgroup>
    <ul class="list">
      for offer in offers {
        <li class={offer.terms.side.name}>
          <div class="side-mark">
            <strong>{describe(offer.terms)}</strong>
            if offer.cut is some(cut) { <small>{what_stood(cut)}</small> }
            if offer.terms.stood(offer.cut) > 0 { <small>{explanation(offer, price)}</small> }
          </div>
          <FillBadge offer={offer}/>
        </li>
      }
    </ul>
  </div>
}

view FillBadge(offer: Offer) {
  if offer.traded == offer.terms.kilograms {
    <span class="badge success">"Filled"</span>
  } else if offer.traded > 0 {
    <span class="badge warning">"{kg(offer.traded)} filled"</span>
  } else if offer.cut is some(:officer | :disabled) {
    <span class="badge">"Lapsed"</span>
  } else {
    <span class="badge">"Not filled"</span>
  }
}

// An owner's offers can't meet each other, so all those that traded are on one side.
fn headline(offers: [Offer], round_price: Price?) -> Text {
  (some(filled), some(price)) = (offers.first_where(offer => offer.traded > 0), round_price)
    else return "You didn't trade in this round"
  weight = offers.sum(offer => offer.traded)
  match filled.terms.side {
    :lease_out => "You leased out {kg(weight)}, and receive {pounds(price * weight)}"
    :take_on => "You took on {kg(weight)}, and pay {pounds(price * weight)}"
  }
}

fn what_stood(cut: Cut) -> Text {
  match cut {
    :not_held(stood) if stood > 0 => "{cut.reason()}, so only {kg(stood)} stood."
    else => "{cut.reason()}, so none of it stood."
  }
}

// What became of the part that stood.
fn explanation(offer: Offer, round_price: Price?) -> Text {
  price = round_price else return "Nobody on the other side met your limit."
  terms = offer.terms
  if not terms.accepts(price) {
    return "The price was {if price < terms.limit { "below" } else { "above" }} your limit."
  }

  if offer.traded < terms.stood(offer.cut) {
    return "The other side ran out at this price. The best-priced offers went first, then the earliest."
  }

  if price == terms.limit { return "The price was just at your limit." }
  "That's {pounds((price - terms.limit).abs() * offer.traded)} better than your limit, in all."
}
