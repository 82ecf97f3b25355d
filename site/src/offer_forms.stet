// The forms that make an offer and change one.
import editing { Draft }
import widgets/toasts
import ../../share/amounts { pounds }
import ../../share/terms { Side, Terms }
import ../../src/offers { Offer }
import ./layout { Field, FormButtons, FormDialog }

pub view NewOfferForm(round: Int) {
  var draft = Draft<Terms>.blank()

  // A sealed offer isn't left on the device, which may be the harbor's.
  <form
    class="card"
    data-never-store=""
    edits={edit @draft}
    key={round}
    on.submit={
      await Server.offers.make(round, form)
      form.reset()
      toasts.show("Your offer is in, and sealed.", kind: :success)
    }
  >
    <h2>"Make an offer"</h2>
    <TermsFields terms={edit @draft}/>
    <footer><button class="primary">"Make a sealed offer"</button></footer>
  </form>
}

pub view ChangeOfferDialog(offer: Offer, on.close) {
  var draft = Draft.of(offer.terms)

  <FormDialog title="Change your offer" on.close={on.close()}>
    <form
      data-never-store=""
      edits={edit @draft}
      key={offer.number}
      on.submit={
        await Server.offers.change(offer.round, offer.number, form)
        on.close()
      }
    >
      <TermsFields terms={edit @draft}/>
      <p class="muted">"A changed offer goes behind any others at the same price."</p>
      <FormButtons submit="Save" on.cancel={on.close()}/>
    </form>
  </FormDialog>
}

view TermsFields(edit terms: Draft<Terms>) {
  <fieldset class="sides">
    <legend class="sr-only">"What would you like to do?"</legend>
    for side in Side.all key side {
      <label class={side.name}>
        <input type="radio" value={side.name} checked={edit @terms.side}/>
        {side.label()}
      </label>
    }
  </fieldset>
  <div class="amounts">
    <Field label="Kilograms" inputmode="numeric" value={edit @terms.kilograms} required/>
    <Field
      label={limit_label(@terms.side.value())}
      inputmode="decimal"
      value={edit @terms.limit}
      required
    />
  </div>
  <output>{worst_case(@terms.value())}</output>
}

table limit_label(side: Side?) -> Str {
  some(:lease_out) => "Lowest price, in £ per kg"
  some(:take_on)   => "Highest price, in £ per kg"
  none             => "Limit, in £ per kg"
}

fn worst_case(typed: Terms?) -> Text {
  terms =
    typed else return "You'll trade at the round's price, which is never worse than your limit."
  total = pounds(terms.limit * terms.kilograms)
  match terms.side {
    :lease_out => "If it's all filled, you'll receive at least {total}."
    :take_on => "If it's all filled, you'll pay at most {total}."
  }
}
