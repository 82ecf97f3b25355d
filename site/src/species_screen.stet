// The officers' list of species.
import calls { Seen }
import editing { Draft }
import locale
import widgets/dialog
import widgets/toasts
import ../../share/amounts { kg }
import ../../src/species { Species }
import ../../src/years
import ./layout { Shell }

view SpeciesScreen() at "/species" in Shell {
  live listed = await Server.species.list()

  <title>"Species"</title>
  <header>
    <hgroup>
      <h1>"Species"</h1>
      <p>"If a species has separate quota in each sea area, list it once for each."</p>
    </hgroup>
  </header>
  <form
    class="row short-form"
    on.submit={
      await Server.species.add(form)
      form.reset()
    }
  >
    <div>
      <input
        name="name"
        aria-label="New species"
        placeholder="A name, such as North Sea cod"
        required
      />
    </div>
    <button class="primary">"Add species"</button>
  </form>
  if @listed.is_empty() {
    <p class="empty">"No species are listed yet. Add one, and you can open a round for it."</p>
  }
  <ul class="list short-form">
    for species in @listed { <SpeciesRow species={species}/> }
  </ul>
}

view SpeciesRow(species: Species) {
  var is_renaming = false

  <li tabindex="-1">
    if @is_renaming {
      <RenameForm species={species} on.close={@is_renaming = false}/>
    } else {
      <div>
        <strong>{species.name}</strong>
        if species.year_ended_at is some(at) {
          <small class="year-ended">"Year last ended on {locale.moment_date(at)}"</small>
        }
      </div>
      <button class="small ghost" aria-label="Rename {species.name}" on.click={@is_renaming = true}>
        "Rename"
      </button>
      <button
        class="small"
        aria-label="End the year for {species.name}"
        on.click={await end_year(species)}
      >
        "End the year"
      </button>
    }
  </li>
}

const late_landings = "Record this year's last landings first. Any that are recorded afterwards count against the new year."

fn end_year(species: Species) {
  figures = await Server.years.figures(species.id)
  lapsing = "{kg(figures.kilograms)} will lapse, from {figures.boats.with_noun("boat", "boats")}."
  if await dialog.confirm(
    "End the year for {species.name}?",
    detail: "{lapsing} What's owed carries over. This can't be undone. {late_landings}",
    accept: "End it",
    is_destructive: true,
  ) {
    // allow(unchecked-edit): nothing refreshes these figures, so they're just those that were read.
    await Server.years.end(Seen.of(figures))
    toasts.show("{species.name}'s year has ended.", kind: :success)
  }
}

view RenameForm(species: Species, on.close) {
  var draft = Draft.of(species.name)

  <form
    class="row"
    edits={edit @draft}
    key={species.id}
    on.submit={
      await Server.species.rename(species.id, form)
      on.close()
    }
  >
    <div><input aria-label="Name" value={edit @draft} required autofocus/></div>
    <button>"Save"</button>
    <button type="button" class="ghost" on.click={on.close()}>"Cancel"</button>
  </form>
}

// A form's choice of species. None is chosen at first, so that one isn't saved by accident.
pub view SpeciesField(choices: List<Species>) {
  <div>
    <label>
      "Species"
      <select name="species_id" required>
        <option value="">"Choose a species"</option>
        for choice in choices { <option value="{choice.id}">{choice.name}</option> }
      </select>
    </label>
    if choices.is_empty() {
      <small>"There's none to choose. " <a href="/species">"List a species"</a></small>
    }
  </div>
}
