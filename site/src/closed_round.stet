// A round's result.
import ../../share/amounts { kg, pounds }
import ../../share/terms { Level }
import ../../src/market { Outcome }
import ../../src/offers { Offer }
import ./own_result { OwnResult }
import ./supply_and_demand { SupplyAndDemand }

pub view ClosedRound(outcome: Outcome, levels: List<Level>, own_offers: List<Offer>) {
  if outcome.price is some(price) {
    <dl class="stats outcome">
      <div><dt>"Price per kg"</dt><dd>{pounds(price)}</dd></div>
      <div><dt>"Weight traded"</dt><dd>{kg(outcome.kilograms)}</dd></div>
      <div><dt>"Value"</dt><dd>{pounds(price * outcome.kilograms)}</dd></div>
    </dl>
  } else {
    <p class="alert">"No offers met, so there's no price and nothing was traded."</p>
  }
  if not own_offers.is_empty() { <OwnResult offers={own_offers} price={outcome.price}/> }
  if not levels.is_empty() { <SupplyAndDemand levels={levels} price={outcome.price}/> }
}
