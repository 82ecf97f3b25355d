// The officers' buttons for opening a round and running it.
import calls
import editing { Draft }
import icons { Icon }
import locale
import router
import time
import widgets/dialog
import ../../src/book
import ../../src/market { Round }
import ../../src/reminders
import ../../src/rounds
import ../../src/species
import ./layout { Field, FormButtons, FormDialog }
import ./species_screen { SpeciesField }

pub view OpenRoundButton() {
  live choices = Server.species.list()
  var is_opening = false

  <button class="primary" on.click={@is_opening = true}>
    <Icon name={icons.plus}/>"Open a round"
  </button>
  if @is_opening and @choices is some(choices) {
    <OpenRoundDialog choices={choices} on.close={@is_opening = false}/>
  }
}

fn noon_next_week(now: Moment) -> Moment? {
  locale.moment_at(try locale.local_date(now + 24h * 7), try time.TimeOfDay.parse("12:00"))
}

view OpenRoundDialog(choices: List<species.Species>, on.close) {
  var closes_at = noon_next_week(Clock.now())

  <FormDialog title="Open a round" on.close={on.close()}>
    // allow(unchecked-edit): the closing time is only a suggestion, and replaces nothing.
    <form
      on.submit={
        number = await Server.rounds.open(form)
        router.push("/rounds/{number}")
      }
    >
      <SpeciesField choices={choices}/>
      <Field
        label="Closing time"
        name="closes_at"
        type="datetime-local"
        value={@closes_at}
        required
      />
      <p class="muted">
        "Owners can make offers at once. The round settles by itself at this time."
      </p>
      <FormButtons submit="Open the round" on.cancel={on.close()}/>
    </form>
  </FormDialog>
}

type Step = moving | canceling

pub view RoundControls(round: Round) {
  live decision = calls.deciding_on(round)
  live turnout = Server.book.turnout(round.number)
  var step: Step? = none

  <div class="card stack">
    <h2>"Run this round"</h2>
    <p class="turnout">
      match @turnout {
        none => "Counting the offers…"
        some(0) => "No boat has made an offer yet."
        some(1) => "One boat has made an offer."
        some(boats) => "{boats} boats have made offers."
      }
    </p>
    <p class="muted">
      "You needn't do anything, since the round settles by itself at its closing time."
    </p>
    <div class="row">
      <button
        on.click={
          detail = "Owners who haven't made an offer yet will miss it. Quota moves at once, and this can't be undone."
          if await dialog.confirm(
            "Close round {round.number} early?",
            detail: detail,
            accept: "Close and settle",
          ) {
            await Server.rounds.close(@decision.seen)
          }
        }
      >
        "Close it now"
      </button>
      <button on.click={@step = :moving}>"Change the closing time"</button>
      <button class="ghost" on.click={@step = :canceling}>"Cancel the round"</button>
    </div>
  </div>
  <ReminderCard round={round}/>
  match @step {
    some(:moving) => <MoveDialog round={round} on.close={@step = none}/>
    some(:canceling) => {
      <FormDialog title="Cancel round {round.number}?" on.close={@step = none}>
        <form on.submit={await Server.rounds.cancel(@decision.seen, form)}>
          <p>
            "Nothing will be traded, and the offers stay sealed for good. This can't be undone."
          </p>
          <Field label="Reason, which everyone will see" name="reason" required autocomplete="off"/>
          <footer>
            <button class="danger">"Cancel it"</button>
            <button type="button" class="ghost" on.click={@step = none}>"Keep it open"</button>
          </footer>
        </form>
      </FormDialog>
    }
    none => {}
  }
}

view ReminderCard(round: Round) {
  live answer = Server.reminders.sent(round.number)

  <div class="card stack">
    <h2>"Remind boats that owe"</h2>
    match @answer {
      none => <p>"Looking for a reminder…"</p>
      some(none) => <div class="row">
        <button on.click={await Server.reminders.send(round.number)}>"Send a reminder"</button>
      </div>
      some(some(sent)) => <p class="reminded" role="status">
        "{sent.officer} sent a reminder on {locale.date_time(sent.at)}, for {sent.boats.with_noun("boat", "boats")}."
      </p>
    }
    <p class="muted">
      "A round has one reminder, for the boats that owe {round.species}. A boat that has already offered to take some on gets no email, but is still counted, since offers are sealed."
    </p>
  </div>
}

view MoveDialog(round: Round, on.close) {
  var draft = Draft.of(round.closes_at)

  <FormDialog title="Change the closing time" on.close={on.close()}>
    <form
      edits={edit @draft}
      key={round.number}
      on.submit={
        await Server.rounds.move(round.number, form)
        on.close()
      }
    >
      <Field label="Closing time" type="datetime-local" value={edit @draft} required/>
      <FormButtons submit="Save" on.cancel={on.close()}/>
    </form>
  </FormDialog>
}
