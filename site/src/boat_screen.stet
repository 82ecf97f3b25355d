// One boat, as an officer sees it.
import editing { Draft }
import ../../src/fleet { Boat }
import ./layout { Field, FormButtons, FormDialog, Shell }

view BoatScreen(owner_id: Text) at "/fleet/{owner_id}" in Shell {
  live boat = await Server.fleet.one(owner_id)
  var is_correcting = false

  <title>{@boat.details.name}</title>
  <header>
    <hgroup>
      <h1>{@boat.details.name}</h1>
      <p>"{@boat.details.registration} · Owned by {@boat.owner_name}"</p>
    </hgroup>
    <button class="ghost" on.click={@is_correcting = true}>"Edit details"</button>
  </header>
  if @is_correcting {
    <DetailsDialog boat={@boat} on.close={@is_correcting = false}/>
  }
}

view DetailsDialog(boat: Boat, on.close) {
  var draft = Draft.of(boat.details)

  <FormDialog title="Edit the boat's details" on.close={on.close()}>
    <form
      edits={edit @draft}
      key={boat.owner_id}
      on.submit={
        await Server.fleet.correct(boat.owner_id, form)
        on.close()
      }
    >
      <Field label="Boat's name" value={edit @draft.name} required/>
      <Field label="Registration" value={edit @draft.registration} required/>
      <FormButtons submit="Save" on.cancel={on.close()}/>
    </form>
  </FormDialog>
}
