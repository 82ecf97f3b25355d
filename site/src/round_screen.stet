// One round, from its opening to its result.
import locale
import widgets/relative_time { RelativeTime }
import ../../src/account
import ../../src/market { Round }
import ../../src/offers
import ./book_table { BookTable }
import ./closed_round { ClosedRound }
import ./layout { Shell }
import ./open_round { OpenRound }

view RoundScreen(number: Int) at "/rounds/{number}" in Shell {
  live me = await Server.account.me()
  live is_officer = @me?.is_officer == true
  live round = await Server.market.round(number)
  live position = await Server.offers.position(number)
  live levels = await Server.market.chart(number)
  live trends = await Server.market.trends()
  live trend: market.Trend? = @trends.first_where(it => it.species == @round.species)

  <title>"{@round.species}, round {number}"</title>
  <header>
    <hgroup>
      <h1>{@round.species}</h1>
      <p>"Round {number} · " <Timing round={@round}/></p>
    </hgroup>
    <StatusBadge status={@round.status}/>
  </header>
  match @round.status {
    :open => <OpenRound
      round={@round}
      trend={@trend}
      position={@position}
      is_officer={@is_officer}
    />
    :closed(outcome) => <ClosedRound
      outcome={outcome}
      levels={@levels}
      own_offers={@position?.offers else []}
    />
    :canceled(_, reason) => {
      <p class="alert warning">"The office canceled this round, so nothing was traded: {reason}"</p>
    }
  }
  if @is_officer and @round.status is :closed(_) { <BookTable number={number}/> }
}

view Timing(round: Round) {
  live closing_time = locale.date_time(round.closes_at)

  match round.status {
    :open => <span>"Closes " <RelativeTime at={round.closes_at}/> ", on {@closing_time}"</span>
    :closed(outcome)
      if outcome.at
        < round.closes_at => "Closed early by the office, on {locale.date_time(outcome.at)}"
    :closed(_) => "Closed on {@closing_time}"
    :canceled(at, _) => "Canceled on {locale.date_time(at)}"
  }
}

view StatusBadge(status: market.Status) {
  match status {
    :open => <span class="badge success">"Open for offers"</span>
    :closed(_) => <span class="badge">"Closed"</span>
    :canceled(..) => <span class="badge warning">"Canceled"</span>
  }
}
