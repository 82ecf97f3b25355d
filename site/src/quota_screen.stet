// An owner's own quota.
import ../../src/quota
import ./layout { Shell }
import ./statement { Holdings, StatementTable }

view QuotaScreen() at "/quota" in Shell {
  live statement = await Server.quota.mine()

  <title>"My quota"</title>
  <header>
    <hgroup>
      <h1>"My quota"</h1>
      if @statement?.boat is some(boat) { <p>"{boat.name} · {boat.registration}"</p> }
    </hgroup>
  </header>
  if @statement is some(statement) {
    <Holdings holdings={statement.holdings}/>
    <StatementTable lines={statement.lines}/>
  } else {
    <p class="empty">"Your quota will be here once the office has registered your boat."</p>
  }
}
