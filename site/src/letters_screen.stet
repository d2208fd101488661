// The analysts' list of letters.
import locale
import extra/data_table { column, DataTable, Query }
import ../../src/letter_list { ListedLetter }
import ./entry_widgets { Status }
import ./layout { Shell }
import ./letter_form { LetterDialog, Start }
import ./wording

view LettersScreen(
  edit search: Text = "",
  edit page: Int = 1,
  edit page_size: Int = 25,
) at "/letters" in Shell {
  live found =
    await Server.letter_list.search(Query { search: @search, page: @page, page_size: @page_size })
  live query = Query { search: @search, page: @page, page_size: @page_size }
  live columns = [
    column("supplier", "Supplier", sortable: false, cell_class: "wrap"),
    column("expires", "Expires", sortable: false),
    column("validity", "Status", sortable: false),
    column("remaining_count", "Lines left", sortable: false),
    column("recorded_at", "Recorded", sortable: false),
  ]
  live table = data_table.table(
    @found.rows,
    letter => letter.id,
    @columns,
    @query,
    server_total: @found.total,
    is_loading: @found.query != @query,
    on.query: (@search, @page, @page_size) = (value.search, value.page, value.page_size),
  )
  var is_recording = false

  <title>"Letters"</title>
  <header>
    <hgroup>
      <h1>"Letters"</h1>
      <p>"Newest first. Search by supplier, reference or part number."</p>
    </hgroup>
    <button class="primary" on.click={@is_recording = true}>"Record a letter"</button>
  </header>
  <DataTable table={@table} label="Letters" empty="No letters have been recorded yet.">
    view cell(letter, field) { <Cell letter={letter} field={field}/> }
  </DataTable>
  if @is_recording {
    <LetterDialog start={Start { valid_from: wording.today }} on.close={@is_recording = false}/>
  }
}

view Cell(letter: ListedLetter, field: Str) {
  match field {
    "supplier" => <div class="two-lines">
      <a class="row-link" href="/letters/{letter.id}"><b>{letter.supplier}</b></a>
      <small>{letter.reference}</small>
    </div>
    "expires" => <div class="two-lines">
      {locale.date(letter.expires)}<small>"from {locale.date(letter.valid_from)}"</small>
    </div>
    "validity" => <Status validity={letter.validity}/>
    "remaining_count" => "{letter.remaining_count.with_commas()} of {letter.line_count.with_commas()}"
    else => <div class="two-lines">
      {locale.moment_date(letter.recorded_at)}<small>"by {letter.analyst}"</small>
    </div>
  }
}
