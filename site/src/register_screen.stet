// The analysts' register of every statement.
import locale
import extra/data_table { column, Column, DataTable, FilterOption, Query }
import ../../src/register { Entry, Validity }
import ../../src/statements
import ./forms { FormButtons, FormDialog }
import ./layout { Field, Shell }
import ./statement_form { RecordDialog, Wanted }

table label_and_tone(validity: Validity) -> (Str, Literal) {
  :in_force  => ("In force", "success")
  :expiring  => ("Expires soon", "warning")
  :expired   => ("Expired", "danger")
  :upcoming  => ("Starts later", "primary")
  :withdrawn => ("Withdrawn", "muted")
}

pub fn status_column() -> Column {
  column(
    "validity",
    "Status",
    options: Validity.all.map(it => FilterOption { value: it.name, label: label_and_tone(it).0 }),
    cell_class: "wrap",
  )
}

pub view Status(validity: Validity) {
  (label, tone) = label_and_tone(validity)

  <span class="status {tone}">{label}</span>
}

view RegisterScreen(
  edit search: Text = "",
  edit filter: Text = "",
  edit sort: Text = "",
  edit page: Int = 1,
  edit page_size: Int = 25,
) at "/statements" in Shell {
  live found = await Server.register.list(Query {
    search: @search,
    filter: @filter,
    sort: @sort,
    page: @page,
    page_size: @page_size,
  })

  live query = Query {
    search: @search,
    filter: @filter,
    sort: @sort,
    page: @page,
    page_size: @page_size,
  }

  live columns = [
    column("part_number", "Part"),
    column("supplier", "Supplier", cell_class: "wrap"),
    column("country", "Origin"),
    column("expires", "Expires"),
    status_column(),
    column("recorded_at", "Recorded"),
    data_table.actions_column("Actions", width: 104),
  ]
  live table = data_table.table(
    @found.rows,
    entry => entry.id,
    @columns,
    @query,
    default_sort: "-recorded_at",
    server_total: @found.total,
    is_loading: @found.query != @query,
    on.query: (@search, @filter, @sort, @page, @page_size) = value.parts(),
  )
  var is_recording = false
  var withdrawing: Entry? = none

  <title>"Statements"</title>
  <header>
    <hgroup>
      <h1>"Statements"</h1>
      <p>
        "All that suppliers have declared, as it stands today. To correct one, withdraw it and record it again."
      </p>
    </hgroup>
    <button class="primary" on.click={@is_recording = true}>"Record a statement"</button>
  </header>
  <DataTable table={@table} label="Statements" empty="No statements have been recorded yet.">
    view cell(entry, field) {
      <Cell entry={entry} field={field} on.withdraw={@withdrawing = entry}/>
    }
  </DataTable>
  if @is_recording {
    <RecordDialog wanted={Wanted {}} on.close={@is_recording = false}/>
  }
  if @withdrawing is some(entry) {
    <WithdrawDialog entry={entry} on.close={@withdrawing = none}/>
  }
}

pub view Cell(entry: Entry, field: Str, on.withdraw) {
  match field {
    "part_number" => <div class="two-lines">
      <b>{entry.part_number}</b><small>{entry.reference}</small>
      if entry.letter_id is some(id) {
        <small>
          <a href="/letters/{id}" aria-label="Open the letter with {entry.part_number}">
            "Open its letter"
          </a>
        </small>
      }
    </div>
    "supplier" => "{entry.supplier}"
    "country" => "{entry.country}"
    "expires" => <div class="two-lines">
      {locale.date(entry.expires)}<small>"from {locale.date(entry.valid_from)}"</small>
    </div>
    "validity" => <div class="two-lines">
      <Status validity={entry.validity}/><small>{entry.withdrawal}</small>
    </div>
    "recorded_at" => <div class="two-lines">
      {locale.moment_date(entry.recorded_at)}<small>"by {entry.analyst}"</small>
    </div>
    else => if entry.validity is not :withdrawn {
      <button
        class="ghost small"
        aria-label="Withdraw {entry.part_number}"
        on.click={on.withdraw()}
      >
        "Withdraw"
      </button>
    }
  }
}

pub view WithdrawDialog(entry: Entry, on.close) {
  <FormDialog title="Withdraw this statement?" on.close={on.close()}>
    <form
      key={entry.id}
      on.submit={
        await Server.statements.withdraw(entry.id, form)
        on.close()
      }
    >
      <p>
        "{entry.supplier} declared {entry.country} for {entry.part_number}, until {locale.date(entry.expires)}. It will stay in the register, but won't count for any assembly."
      </p>
      <Field label="Reason" name="reason" required/>
      <FormButtons submit="Withdraw it" on.cancel={on.close()}/>
    </form>
  </FormDialog>
}
