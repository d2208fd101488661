// How the register and the screens for letters show a statement, and withdraw one.
import locale
import extra/data_table { column, Column, FilterOption }
import ../../src/register { Entry, Validity }
import ../../src/statements
import ./forms { FormButtons, FormDialog }
import ./layout { Field }

table label_and_tone(validity: Validity) -> (Str, Literal) {
  :in_force  => ("In force", "success")
  :expiring  => ("Expires soon", "warning")
  :expired   => ("Expired", "danger")
  :upcoming  => ("Starts later", "primary")
  :withdrawn => ("Withdrawn", "muted")
}

pub fn status_column() -> Column {
  column(
    "validity",
    "Status",
    options: Validity.all.map(it => FilterOption { value: it.name, label: label_and_tone(it).0 }),
    cell_class: "wrap",
  )
}

pub view Status(validity: Validity) {
  (label, tone) = label_and_tone(validity)

  <span class="status {tone}">{label}</span>
}

pub view EntryCell(entry: Entry, field: Str, on.withdraw) {
  match field {
    "part_number" => <div class="two-lines">
      <b>{entry.part_number}</b><small>{entry.reference}</small>
      if entry.letter_id is some(id) {
        <small>
          <a href="/letters/{id}" aria-label="Open the letter with {entry.part_number}">
            "Open its letter"
          </a>
        </small>
      }
    </div>
    "supplier" => "{entry.supplier}"
    "country" => "{entry.country}"
    "expires" => <div class="two-lines">
      {locale.date(entry.expires)}<small>"from {locale.date(entry.valid_from)}"</small>
    </div>
    "validity" => <div class="two-lines">
      <Status validity={entry.validity}/><small>{entry.withdrawal}</small>
    </div>
    "recorded_at" => <div class="two-lines">
      {locale.moment_date(entry.recorded_at)}<small>"by {entry.analyst}"</small>
    </div>
    else => if entry.validity is not :withdrawn {
      <button
        class="ghost small"
        aria-label="Withdraw {entry.part_number}"
        on.click={on.withdraw()}
      >
        "Withdraw"
      </button>
    }
  }
}

pub view WithdrawDialog(entry: Entry, on.close) {
  <FormDialog title="Withdraw this statement?" on.close={on.close()}>
    <form
      key={entry.id}
      on.submit={
        await Server.statements.withdraw(entry.id, form)
        on.close()
      }
    >
      <p>
        "{entry.supplier} declared {entry.country} for {entry.part_number}, until {locale.date(entry.expires)}. It will stay in the register, but won't count for any assembly."
      </p>
      <Field label="Reason" name="reason" required/>
      <FormButtons submit="Withdraw it" on.cancel={on.close()}/>
    </form>
  </FormDialog>
}
