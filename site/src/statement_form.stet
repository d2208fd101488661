// The form in which an analyst records a supplier's statement.
import time { Date }
import widgets/combobox { SearchableSelect }
import widgets/toasts
import ../../src/statements
import ./country_search { countries_matching }
import ./forms { FormButtons, FormDialog }
import ./layout { Field }
import ./wording

// The part that the form starts with, and the shipping dates that are waiting for its statement.
pub data Wanted { supplier: Text = "", part_number: Text = "", needed_on: List<Date> = [] }

pub view RecordDialog(wanted: Wanted, on.close) {
  var search = ""

  <FormDialog title="Record a statement of origin" on.close={on.close()}>
    // allow(unchecked-edit): this adds a statement, and replaces none.
    <form
      key={(wanted.supplier, wanted.part_number)}
      on.submit={
        _ = await Server.statements.record(form)
        toasts.show("The statement is on file.", kind: :success)
        on.close()
      }
    >
      <div class="pair">
        <Field
          label="Declared by"
          name="supplier"
          placeholder="Supplier"
          value={wanted.supplier}
          required
        />
        <Field label="Part number" name="part_number" value={wanted.part_number} required/>
      </div>
      <div class="labeled">
        <label for="country">"Country of origin"</label>
        <SearchableSelect
          id="country"
          name="country"
          placeholder="Type a name or a code"
          autofocus={not wanted.supplier.is_empty()}
          required
          mode={:auto_highlight}
          options={countries_matching(@search)}
          on.search={@search = value}
        />
      </div>
      <div class="pair">
        <Field label="First day" name="valid_from" type="date" value="{wording.today}" required/>
        <Field label="Expiry date" name="expires" type="date" required/>
      </div>
      if not wanted.needed_on.is_empty() {
        <p class="muted">
          "It's needed for {wording.dates(wanted.needed_on)}. It counts on its first day and on its expiry date."
        </p>
      }
      <Field label="Document reference (optional)" name="reference"/>
      <FormButtons submit="Put on file" on.cancel={on.close()}/>
    </form>
  </FormDialog>
}
