// The officers' register of boats, and the owners who are waiting to be added to it.
import router
import extra/data_table { DataTable, column }
import ../../share/amounts { kg }
import ../../src/fleet { Newcomer }
import ./layout { Field, FormButtons, FormDialog, Shell }

view FleetScreen() at "/fleet" in Shell {
  live boats = await Server.fleet.list()
  live newcomers = await Server.fleet.newcomers()
  live columns = [
    column("details.name", "Boat"),
    column("details.registration", "Registration"),
    column("owner_name", "Owner"),
    column("held", "Quota held"),
  ]
  live table =
    data_table.table(@boats, boat => boat.owner_id, @columns, default_sort: "details.name")
  var registering: Newcomer? = none

  <title>"Fleet"</title>
  <header>
    <hgroup>
      <h1>"Fleet"</h1>
      <p>"Open a boat to see its quota, and to add or deduct some."</p>
    </hgroup>
    <a class="button" href="/people">"Invite an owner"</a>
  </header>
  if not @newcomers.is_empty() {
    <Waiting newcomers={@newcomers} on.pick={@registering = value}/>
  }
  <DataTable
    table={@table}
    label="Boats"
    empty="No boats yet. Owners appear here once they've joined."
  >
    view cell(boat, field) {
      match field {
        "details.name" => <a class="row-link" href="/fleet/{boat.owner_id}">{boat.details.name}</a>
        "held" => "{kg(boat.held)}"
        else => "{@table.cell_text(boat, field)}"
      }
    }
  </DataTable>
  if @registering is some(newcomer) {
    <RegisterDialog newcomer={newcomer} on.close={@registering = none}/>
  }
}

view Waiting(newcomers: List<Newcomer>, on.pick: Newcomer) {
  <div class="card stack">
    <h2>"Waiting for a boat to be registered"</h2>
    <ul class="list">
      for newcomer in newcomers {
        <li>
          <div>{newcomer.name} <small>{newcomer.email}</small></div>
          <button aria-label="Register a boat for {newcomer.email}" on.click={on.pick(newcomer)}>
            "Register a boat"
          </button>
        </li>
      }
    </ul>
  </div>
}

view RegisterDialog(newcomer: Newcomer, on.close) {
  <FormDialog title="Register {newcomer.name}'s boat" on.close={on.close()}>
    <form
      key={newcomer.id}
      on.submit={
        await Server.fleet.register(newcomer.id, form)
        router.push("/fleet/{newcomer.id}")
      }
    >
      <p class="muted">
        "Check that {newcomer.email} is the owner's address, since anyone can join."
      </p>
      <Field label="Boat's name" name="name" required autocomplete="off"/>
      <Field
        label="Registration"
        name="registration"
        required
        placeholder="PD 340"
        autocomplete="off"
      />
      <FormButtons submit="Register" on.cancel={on.close()}/>
    </form>
  </FormDialog>
}
