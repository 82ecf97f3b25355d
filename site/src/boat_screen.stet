// One boat, as an officer sees it.
import editing { Draft }
import ../../share/amounts { kg }
import ../../src/fleet { Boat }
import ../../src/landings
import ../../src/quota
import ../../src/species { Species }
import ../../src/statements { Line }
import ./layout { Field, FormButtons, FormDialog, Shell }
import ./species_screen { SpeciesField }
import ./statement { Holdings, StatementTable }

view BoatScreen(owner_id: Text) at "/fleet/{owner_id}" in Shell {
  live boat = await Server.fleet.one(owner_id)
  live statement = await Server.quota.of_boat(owner_id)
  live all_species = await Server.species.list()
  var is_correcting = false
  var is_adjusting = false
  var is_recording = false
  var voiding: Line? = none

  <title>{@boat.details.name}</title>
  <header>
    <hgroup>
      <h1>{@boat.details.name}</h1>
      <p>"{@boat.details.registration} · Owned by {@boat.owner_name}"</p>
    </hgroup>
    <button class="ghost" on.click={@is_correcting = true}>"Edit details"</button>
    <button on.click={@is_adjusting = true}>"Adjust quota"</button>
    <button class="primary" on.click={@is_recording = true}>"Record a landing"</button>
  </header>
  <Holdings holdings={@statement.holdings}/>
  <StatementTable lines={@statement.lines}>
    view controls(line) {
      if line.voidable is not none {
        <button
          class="small void"
          aria-label="Void {line.species} on note {line.note}"
          on.click={@voiding = line}
        >
          "Void"
        </button>
      }
    }
  </StatementTable>
  if @voiding is some(line) and line.voidable is some(number) {
    <VoidDialog owner_id={owner_id} number={number} line={line} on.close={@voiding = none}/>
  }
  if @is_adjusting {
    <AdjustDialog boat={@boat} all_species={@all_species} on.close={@is_adjusting = false}/>
  }
  if @is_recording {
    <LandingDialog boat={@boat} all_species={@all_species} on.close={@is_recording = false}/>
  }
  if @is_correcting {
    <DetailsDialog boat={@boat} on.close={@is_correcting = false}/>
  }
}

view DetailsDialog(boat: Boat, on.close) {
  var draft = Draft.of(boat.details)

  <FormDialog title="Edit the boat's details" on.close={on.close()}>
    <form
      edits={edit @draft}
      key={boat.owner_id}
      on.submit={
        await Server.fleet.correct(boat.owner_id, form)
        on.close()
      }
    >
      <Field label="Boat's name" value={edit @draft.name} required/>
      <Field label="Registration" value={edit @draft.registration} required/>
      <FormButtons submit="Save" on.cancel={on.close()}/>
    </form>
  </FormDialog>
}

view AdjustDialog(boat: Boat, all_species: List<Species>, on.close) {
  <FormDialog title="Adjust {boat.details.name}'s quota" on.close={on.close()}>
    // allow(unchecked-edit): it adds a line to the statement, and replaces nothing.
    <form
      key={boat.owner_id}
      on.submit={
        await Server.quota.adjust(boat.owner_id, form)
        on.close()
      }
    >
      <SpeciesField choices={all_species}/>
      <label>
        "Change"
        <select name="direction">
          <option value="add">"Add quota"</option>
          <option value="deduct">"Deduct quota"</option>
        </select>
      </label>
      <Field label="Kilograms" name="kilograms" inputmode="numeric" required autocomplete="off"/>
      <Field label="Reason" name="reason" required placeholder="This year's allowance"/>
      <FormButtons submit="Save" on.cancel={on.close()}/>
    </form>
  </FormDialog>
}

view LandingDialog(boat: Boat, all_species: List<Species>, on.close) {
  <FormDialog title="Record a landing for {boat.details.name}" on.close={on.close()}>
    // allow(unchecked-edit): it adds a line to the statement, and replaces nothing.
    <form
      key={boat.owner_id}
      on.submit={
        await Server.landings.record(boat.owner_id, form)
        on.close()
      }
    >
      <Field label="Sales note's number" name="note" required autocomplete="off"/>
      <Field label="Date landed" name="date" type="date" required/>
      <SpeciesField choices={all_species}/>
      <Field label="Kilograms" name="kilograms" inputmode="numeric" required autocomplete="off"/>
      <FormButtons submit="Record" on.cancel={on.close()}/>
    </form>
  </FormDialog>
}

view VoidDialog(owner_id: Text, number: Int, line: Line, on.close) {
  <FormDialog title="Void the landing on note {line.note}?" on.close={on.close()}>
    <form
      key={number}
      on.submit={
        await Server.landings.void(owner_id, number, form)
        on.close()
      }
    >
      <p>"The boat gets {kg(-line.change)} of {line.species} back. This can't be undone."</p>
      <Field label="Reason" name="reason" required autocomplete="off"/>
      <footer>
        <button class="danger">"Void it"</button>
        <button type="button" class="ghost" on.click={on.close()}>"Keep it"</button>
      </footer>
    </form>
  </FormDialog>
}
