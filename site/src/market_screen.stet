// The first screen.
import ../../src/account
import ./layout { Shell }
import ./sign_in { SignInForm }

view MarketScreen() at "/" in Shell {
  live me = await Server.account.me()

  if @me is none { <Welcome/> } else { <h1>"This week's market"</h1> }
}

view Welcome() {
  <div class="welcome">
    <div class="stack">
      <h1>"Lease quota at one fair price"</h1>
      <p>"The fisheries office's weekly exchange for catch allowance."</p>
      <ol>
        <li>
          <strong>"Make a sealed offer."</strong>
          "Say how many kilograms you'd lease out or take on, and your limit."
        </li>
        <li>
          <strong>"The round closes."</strong>
          "The price that trades the most weight becomes everyone's price."
        </li>
        <li>
          <strong>"Your quota moves."</strong>
          "The best prices are filled first, and never beyond your limit."
        </li>
      </ol>
    </div>
    <SignInForm/>
  </div>
}
