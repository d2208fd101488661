// The analysts' register of every statement.
import extra/data_table { column, DataTable, Query }
import ../../src/register { Entry }
import ./entry_widgets { EntryCell, status_column, WithdrawDialog }
import ./layout { Shell }
import ./statement_form { RecordDialog, Wanted }

view RegisterScreen(
  edit search: Text = "",
  edit filter: Text = "",
  edit sort: Text = "",
  edit page: Int = 1,
  edit page_size: Int = 25,
) at "/statements" in Shell {
  live found = await Server.register.list(Query {
    search: @search,
    filter: @filter,
    sort: @sort,
    page: @page,
    page_size: @page_size,
  })

  live query = Query {
    search: @search,
    filter: @filter,
    sort: @sort,
    page: @page,
    page_size: @page_size,
  }

  live columns = [
    column("part_number", "Part"),
    column("supplier", "Supplier", cell_class: "wrap"),
    column("country", "Origin"),
    column("expires", "Expires"),
    status_column(),
    column("recorded_at", "Recorded"),
    data_table.actions_column("Actions", width: 104),
  ]
  live table = data_table.table(
    @found.rows,
    entry => entry.id,
    @columns,
    @query,
    default_sort: "-recorded_at",
    server_total: @found.total,
    is_loading: @found.query != @query,
    on.query: (@search, @filter, @sort, @page, @page_size) = value.parts(),
  )
  var is_recording = false
  var withdrawing: Entry? = none

  <title>"Statements"</title>
  <header>
    <hgroup>
      <h1>"Statements"</h1>
      <p>
        "All that suppliers have declared, as it stands today. To correct one, withdraw it and record it again."
      </p>
    </hgroup>
    <button class="primary" on.click={@is_recording = true}>"Record a statement"</button>
  </header>
  <DataTable table={@table} label="Statements" empty="No statements have been recorded yet.">
    view cell(entry, field) {
      <EntryCell entry={entry} field={field} on.withdraw={@withdrawing = entry}/>
    }
  </DataTable>
  if @is_recording {
    <RecordDialog wanted={Wanted {}} on.close={@is_recording = false}/>
  }
  if @withdrawing is some(entry) {
    <WithdrawDialog entry={entry} on.close={@withdrawing = none}/>
  }
}
