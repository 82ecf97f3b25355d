// The officers' register of boats, and the owners who are waiting to be added to it.
import router
import extra/data_table { column, Column }
import ../../share/amounts { kg }
import ../../src/fleet { Newcomer, Row }
import ../../src/species
import ./layout { Field, FormButtons, FormDialog, Shell }
import ./worded_table { WordedTable }

view FleetScreen(edit species: Int? = none) at "/fleet" in Shell {
  live listing = await Server.fleet.list(@species)
  live all_species = await Server.species.list()
  live newcomers = await Server.fleet.newcomers()
  var registering: Newcomer? = none

  <title>"Fleet"</title>
  <header>
    <hgroup>
      <h1>"Fleet"</h1>
      <p>"Open a boat to see its statement, record a landing or adjust its quota."</p>
    </hgroup>
    <a class="button" href="/people">"Invite an owner"</a>
    <a class="button primary" href="/fleet/upload">"Upload landings"</a>
  </header>
  if not @newcomers.is_empty() {
    <Waiting newcomers={@newcomers} on.pick={@registering = value}/>
  }
  <WordedTable
    records={@listing.rows}
    id_of={row => row.boat.owner_id}
    columns={FleetColumn.all}
    layout_of={layout}
    text_of={((row, shown)) => cell_text(row, shown)}
    default_sort={FleetColumn.boat}
    label="Boats"
    empty="No boats yet. Owners appear here once they've joined."
  >
    view filters() {
      if @listing.species_id is some(shown) {
        <select aria-label="Species shown" value={shown} on.change={@species = value}>
          for choice in @all_species { <option value="{choice.id}">{choice.name}</option> }
        </select>
      }
    }
    view cell(row, shown, text) {
      match shown {
        :boat => <a class="row-link" href="/fleet/{row.boat.owner_id}">{text}</a>
        :owed => <span class.danger={row.owed > 0}>{text}</span>
        else => "{text}"
      }
    }
  </WordedTable>
  if @registering is some(newcomer) {
    <RegisterDialog newcomer={newcomer} on.close={@registering = none}/>
  }
}

type FleetColumn = boat | registration | owner | landed | held | owed

fn layout(shown: FleetColumn) -> Column {
  match shown {
    :boat => column("boat.details.name", "Boat")
    :registration => column("boat.details.registration", "Registration")
    :owner => column("boat.owner_name", "Owner")
    :landed => column("landed", "Landed this year")
    :held => column("held", "Holds")
    :owed => column("owed", "Owes")
  }
}

fn cell_text(row: Row, shown: FleetColumn) -> Text {
  match shown {
    :boat => row.boat.details.name
    :registration => row.boat.details.registration
    :owner => row.boat.owner_name
    :landed => kg(row.landed)
    :held => kg(row.held)
    :owed => kg(row.owed)
  }
}

view Waiting(newcomers: List<Newcomer>, on.pick: Newcomer) {
  <div class="card stack">
    <h2>"Waiting for a boat to be registered"</h2>
    <ul class="list">
      for newcomer in newcomers {
        <li>
          <div>{newcomer.name} <small>{newcomer.email}</small></div>
          <button aria-label="Register a boat for {newcomer.email}" on.click={on.pick(newcomer)}>
            "Register a boat"
          </button>
        </li>
      }
    </ul>
  </div>
}

view RegisterDialog(newcomer: Newcomer, on.close) {
  <FormDialog title="Register {newcomer.name}'s boat" on.close={on.close()}>
    <form
      key={newcomer.id}
      on.submit={
        await Server.fleet.register(newcomer.id, form)
        router.push("/fleet/{newcomer.id}")
      }
    >
      <p class="muted">
        "Check that {newcomer.email} is the owner's address, since anyone can join."
      </p>
      <Field label="Boat's name" name="name" required autocomplete="off"/>
      <Field
        label="Registration"
        name="registration"
        required
        placeholder="PD 340"
        autocomplete="off"
      />
      <FormButtons submit="Register" on.cancel={on.close()}/>
    </form>
  </FormDialog>
}
