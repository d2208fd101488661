// The forms that add a part and change one.
import calls { Edit }
import editing { Draft }
import form_state
import widgets/combobox { Combobox }
import widgets/toasts
import ../../share/money { Currency }
import ../../share/parts { Part, PartDetails }
import ../../share/searching { Phrase }
import ../../src/part_lists
import ../../src/prices
import ../../src/summaries { Summary }
import ./forms { FormButtons, FormDialog }
import ./layout { Field }

pub view NewPartDialog(summary: Summary, on.close) {
  var draft = Draft<PartDetails>.blank()

  <FormDialog title="New part" on.close={on.close()}>
    <form
      edits={edit @draft}
      key={summary.id}
      on.submit={
        await Server.part_lists.add(summary.id, form)
        on.close()
      }
    >
      <PartFields part={edit @draft} currency={summary.details.currency}/>
      <FormButtons submit="Add part" on.cancel={on.close()}/>
    </form>
  </FormDialog>
}

pub view EditPartDialog(summary: Summary, part: Part, on.close) {
  var draft = Draft.of(part.details)
  var is_carrying = false

  fn carry(change: Edit<PartDetails>) {
    count = await Server.prices.carry(summary.id, part.id, form_state.for_later(change))
    toasts.show(
      if count == 0 {
        "No other assembly was changed."
      } else {
        "Also changed in {count.with_noun("other assembly", "other assemblies")}."
      }
    )
  }

  <FormDialog title="Edit the part" on.close={on.close()}>
    <form
      edits={edit @draft}
      key={part.id}
      on.submit={
        if @is_carrying {
          await carry(form)
        } else {
          await Server.part_lists.update(summary.id, part.id, form)
        }

        on.close()
      }
    >
      <PartFields part={edit @draft} currency={summary.details.currency}/>
      <label>
        <input type="checkbox" checked={edit @is_carrying}/>
        "Use this unit cost in the team's other assemblies too"
      </label>
      <small class="muted">
        "That leaves out any that aren't in {summary.details.currency.code}, or whose shipping date has passed."
      </small>
      <FormButtons submit="Save" on.cancel={on.close()}/>
    </form>
  </FormDialog>
}

view PartFields(edit part: Draft<PartDetails>, currency: Currency) {
  // A statement is found by its supplier's name, so this offers the spellings that are in use.
  live found = Server.part_lists.suppliers(@part.supplier.text())
  live suppliers = calls.keep_previous(@found)
  live typed = Phrase(@part.supplier.text())

  <div class="pair">
    <Field label="Part number" value={edit @part.number} required/>
    <div class="labeled">
      <label for="supplier">"Supplied by"</label>
      <Combobox
        id="supplier"
        form-part={edit @part.supplier}
        text={@part.supplier.text()}
        options={(@suppliers.value else []).filter(name => @typed.is_in(name))}
        on.input={editing.enter(edit @part.supplier, value)}
        on.pick={editing.enter(edit @part.supplier, value)}
      >
        view row(name) { {name} }
      </Combobox>
    </div>
  </div>
  <Field label="Description" value={edit @part.description}/>
  <div class="pair">
    <Field label="Quantity per assembly" inputmode="numeric" value={edit @part.quantity} required/>
    <Field
      label="Unit cost ({currency.code})"
      inputmode="decimal"
      value={edit @part.unit_cost}
      required
    />
  </div>
}
