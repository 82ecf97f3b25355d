// What each kind of person sees of a round while it's open.
import calls
import icons { Icon }
import locale
import widgets/dialog
import ../../share/amounts { describe, kg }
import ../../share/terms { leased_out }
import ../../src/market { Round, Trend }
import ../../src/offers { Offer, Position }
import ./offer_forms { ChangeOfferDialog, NewOfferForm }
import ./round_controls { RoundControls }
import ./trends { RecentPrices }

// `position` is none for a visitor.
pub view OpenRound(round: Round, trend: Trend?, position: Position?, is_officer: Bool) {
  <div class="columns">
    <div class="wide stack">
      if is_officer { <RoundControls round={round}/> }
      match position {
        some(own) => <OwnOffers round={round.number} position={own} is_officer={is_officer}/>
        none => <p class="empty"><a href="/">"Sign in to make an offer"</a></p>
      }
    </div>
    <aside class="stack">
      if position is some(own) and own.refusal is none { <QuotaSummary position={own}/> }
      if trend is some(known) { <RecentPrices points={known.points}/> }
      <div class="card stack">
        <h2 class="row"><Icon name={icons.lock}/>"Sealed until closing"</h2>
        <p class="muted">
          "Nobody sees another's offer while the round is open, and that includes the office. The price and the chart of supply and demand appear here when it closes."
        </p>
      </div>
    </aside>
  </div>
}

view OwnOffers(round: Int, position: Position, is_officer: Bool) {
  live excess = leased_out(position.offers.map(offer => offer.terms)) - position.held

  if not position.offers.is_empty() {
    <div class="card stack">
      <h2>"Your offers"</h2>
      if @excess > 0 {
        <p class="alert warning">
          "You've offered to lease out {kg(@excess)} more than your boat holds. At closing, your offers will be cut to what it then holds, from the highest limit down."
        </p>
      }
      <ul class="list offers" tabindex="-1">
        for offer in position.offers {
          <OfferRow offer={offer} may_change={position.refusal is none}/>
        }
      </ul>
    </div>
  }
  match position.refusal {
    none => <NewOfferForm round={round}/>
    some(reason) => if not is_officer { <p class="empty">{reason}</p> }
  }
}

view OfferRow(offer: Offer, may_change: Bool) {
  live summary = describe(offer.terms)
  live decision = calls.deciding_on(offer)
  var is_changing = false

  <li class={offer.terms.side.name}>
    <div class="side-mark">
      <strong>{@summary}</strong>
      <small>"Made {locale.date_time(offer.made_at)}"</small>
    </div>
    if may_change {
      <button class="small" aria-label="Change: {@summary}" on.click={@is_changing = true}>
        "Change"
      </button>
    }
    <button
      class="small ghost"
      aria-label="Withdraw: {@summary}"
      on.click={
        if await dialog.confirm(
          "Withdraw this offer?",
          detail: @summary,
          accept: "Withdraw it",
          decline: "Keep it",
        ) {
          await Server.offers.withdraw(@decision.seen)
        }
      }
    >
      "Withdraw"
    </button>
    if @is_changing {
      <ChangeOfferDialog offer={offer} on.close={@is_changing = false}/>
    }
  </li>
}

view QuotaSummary(position: Position) {
  live offered = leased_out(position.offers.map(offer => offer.terms))

  <div class="card stack">
    <h2>"Your quota"</h2>
    <dl class="facts position">
      <dt>"You hold"</dt>
      <dd>{kg(position.held)}</dd>
      if position.owed > 0 {
        <dt>"You owe"</dt>
        <dd class="danger">{kg(position.owed)}</dd>
      }
      <dt>"Offered to lease out"</dt>
      <dd>{kg(@offered)}</dd>
      <dt>"Left to offer"</dt>
      <dd>{kg(max(position.held - @offered, 0))}</dd>
    </dl>
  </div>
}
