// The first screen, with the rounds that are open.
import locale
import widgets/relative_time { RelativeTime }
import ../../share/amounts { kg, pounds }
import ../../src/account
import ../../src/fleet
import ../../src/market { Round, Trend }
import ../../src/offers
import ../../src/species
import ./layout { Shell }
import ./round_controls { OpenRoundButton }
import ./sign_in { SignInForm }
import ./trends { PriceChange, Sparkline }

view MarketScreen() at "/" in Shell {
  live me = await Server.account.me()
  live open = await Server.market.open_rounds()
  live my_offers = await Server.offers.standing()
  live trends = await Server.market.trends()

  if @me is some(person) {
    <header>
      <hgroup>
        <h1>"This week's market"</h1>
        <p>"Offers stay sealed until a round closes. Then everyone trades at one price."</p>
      </hgroup>
      if person.is_officer { <OpenRoundButton/> }
    </header>
    if person.is_officer {
      <OfficeReminders/>
    } else if not person.has_boat {
      <p class="alert">
        "Your account is ready. You can make offers once the office has registered your boat."
      </p>
    }
  } else {
    <Welcome/>
  }
  <h2>"Open rounds"</h2>
  if @open.is_empty() { <p class="empty">"No round is open just now."</p> }
  <ul class="tiles" aria-label="Open rounds">
    for round in @open {
      <RoundTile round={round} offer_count={@my_offers.count(it => it.round == round.number)}/>
    }
  </ul>
  if not @trends.is_empty() {
    <h2>"Latest prices"</h2>
    <ul class="tiles" aria-label="Latest prices">
      for trend in @trends { <PriceTile trend={trend}/> }
    </ul>
  }
}

view OfficeReminders() {
  live listed = Server.species.list()
  live newcomers = Server.fleet.newcomers()

  if @listed?.size == 0 {
    <p class="alert">
      <span>
        "To begin, "
        <a href="/species">"list a species"</a>
        ". Then register the boats, and give each its quota."
      </span>
    </p>
  }
  if @newcomers?.size is some(count) and count > 0 {
    <p class="alert">
      <a href="/fleet">
        "{count.with_noun("owner is", "owners are")} waiting for a boat to be registered"
      </a>
    </p>
  }
}

view PriceTile(trend: Trend) {
  latest = trend.points.first() else return

  <li class="card tile price-tile">
    <h3>
      <a href="/rounds/{latest.round}" aria-label="{trend.species}'s last result">
        {trend.species}
      </a>
    </h3>
    <div class="price-row">
      <p><strong>{pounds(latest.price)}</strong> " per kg"</p>
      <Sparkline points={trend.points}/>
    </div>
    <PriceChange points={trend.points}/>
    <p class="muted">"{kg(latest.kilograms)} traded on {locale.moment_date(latest.at)}"</p>
  </li>
}

view RoundTile(round: Round, offer_count: Int) {
  <li class="card tile round-tile">
    <h3><a href="/rounds/{round.number}">{round.species}</a></h3>
    <p class="figure">"Closes " <RelativeTime at={round.closes_at}/></p>
    <p class="muted">"Round {round.number} · {locale.date_time(round.closes_at)}"</p>
    if offer_count > 0 {
      <p>
        <span class="badge primary">"You've made {offer_count.with_noun("offer", "offers")}"</span>
      </p>
    }
  </li>
}

view Welcome() {
  <div class="welcome">
    <div class="stack">
      <h1>"Lease quota at one fair price"</h1>
      <p>"The fisheries office's weekly exchange for catch allowance."</p>
      <ol>
        <li>
          <strong>"Make a sealed offer."</strong>
          "Say how many kilograms you'd lease out or take on, and your limit."
        </li>
        <li>
          <strong>"The round closes."</strong>
          "The price that trades the most weight becomes everyone's price."
        </li>
        <li>
          <strong>"Your quota moves."</strong>
          "The best prices are filled first, and never beyond your limit."
        </li>
      </ol>
    </div>
    <SignInForm/>
  </div>
}
