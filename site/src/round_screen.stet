// One round, from its opening to its result.
import locale
import widgets/relative_time { RelativeTime }
import ../../src/account
import ../../src/market { Round }
import ./layout { Shell }
import ./round_controls { RoundControls }

view RoundScreen(number: Int) at "/rounds/{number}" in Shell {
  live me = await Server.account.me()
  live round = await Server.market.round(number)

  <title>"{@round.species}, round {number}"</title>
  <header>
    <hgroup>
      <h1>{@round.species}</h1>
      <p>"Round {number} · " <Timing round={@round}/></p>
    </hgroup>
    <StatusBadge status={@round.status}/>
  </header>
  match @round.status {
    :open => if @me?.is_officer == true { <RoundControls round={@round}/> }
    :canceled(_, reason) => {
      <p class="alert warning">"The office canceled this round, so nothing was traded: {reason}"</p>
    }
  }
}

view Timing(round: Round) {
  live closing_time = locale.date_time(round.closes_at)

  match round.status {
    :open => <span>"Closes " <RelativeTime at={round.closes_at}/> ", on {@closing_time}"</span>
    :canceled(at, _) => "Canceled on {locale.date_time(at)}"
  }
}

view StatusBadge(status: market.Status) {
  match status {
    :open => <span class="badge success">"Open for offers"</span>
    :canceled(..) => <span class="badge warning">"Canceled"</span>
  }
}
