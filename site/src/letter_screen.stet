// One letter, and its lines.
import icons { Icon }
import locale
import extra/data_table { column, DataTable, Query }
import ../../share/countries
import ../../src/letter_list { ListedLetter }
import ../../src/letters
import ../../src/register { Entry }
import ./entry_widgets { EntryCell, Status, status_column, WithdrawDialog }
import ./forms { FormButtons, FormDialog }
import ./layout { Field, Shell }
import ./letter_form { LetterDialog, Start }

view LetterScreen(
  id: Text,
  edit search: Text = "",
  edit filter: Text = "",
  edit sort: Text = "",
  edit page: Int = 1,
  edit page_size: Int = 25,
) at "/letters/{id}" in Shell {
  live letter = await Server.letter_list.one(id)
  live found = await Server.register.lines_of(id, Query {
    search: @search,
    filter: @filter,
    sort: @sort,
    page: @page,
    page_size: @page_size,
  })

  live query = Query {
    search: @search,
    filter: @filter,
    sort: @sort,
    page: @page,
    page_size: @page_size,
  }

  live columns = [
    column("part_number", "Part"),
    column("country", "Origin"),
    status_column(),
    data_table.actions_column("Actions", width: 104),
  ]
  live table = data_table.table(
    @found.rows,
    entry => entry.id,
    @columns,
    @query,
    server_total: @found.total,
    is_loading: @found.query != @query,
    on.query: (@search, @filter, @sort, @page, @page_size) = value.parts(),
  )
  var withdrawing: Entry? = none

  <title>"Letter from {@letter.supplier}"</title>
  <header>
    <hgroup>
      <a class="back" href="/letters"><Icon name={icons.arrow_left}/>"All letters"</a>
      <h1>"Letter from {@letter.supplier}"</h1>
      <p>
        if not @letter.reference.is_empty() { "{@letter.reference} · " }
        "Recorded {locale.moment_date(@letter.recorded_at)} by {@letter.analyst}"
      </p>
    </hgroup>
    <Actions letter={@letter}/>
  </header>
  <dl class="stats">
    <div><dt>"Status"</dt><dd><Status validity={@letter.validity}/></dd></div>
    <div><dt>"First day"</dt><dd>{locale.date(@letter.valid_from)}</dd></div>
    <div><dt>"Expiry date"</dt><dd>{locale.date(@letter.expires)}</dd></div>
    <div>
      <dt>"Lines left"</dt>
      <dd>"{@letter.remaining_count.with_commas()} of {@letter.line_count.with_commas()}"</dd>
    </div>
  </dl>
  <DataTable table={@table} label="Lines">
    view cell(entry, field) {
      <LineCell entry={entry} field={field} on.withdraw={@withdrawing = entry}/>
    }
  </DataTable>
  if @withdrawing is some(entry) {
    <WithdrawDialog entry={entry} on.close={@withdrawing = none}/>
  }
}

view LineCell(entry: Entry, field: Str, on.withdraw) {
  if field == "part_number" {
    <b>{entry.part_number}</b>
  } else if field == "validity" and entry.withdrawn_at is some(at) {
    <div class="two-lines">
      <Status validity={entry.validity}/>
      <small>{entry.withdrawal}</small>
      <small>{locale.date_time(at)}</small>
    </div>
  } else {
    <EntryCell entry={entry} field={field} on.withdraw={on.withdraw()}/>
  }
}

view Actions(letter: ListedLetter) {
  var is_withdrawing = false
  var renewing: Start? = none

  fn renew() {
    renewal = await Server.letters.renewal(letter.id)
    @renewing = Start {
      supplier: renewal.supplier,
      lines: renewal.lines.map(((number, country)) => (Text(number), countries.name_of(country))),
      valid_from: renewal.valid_from,
      renewed_id: letter.id,
    }
  }

  if letter.validity is not :withdrawn {
    <div class="row">
      <button class="ghost" on.click={@is_withdrawing = true}>"Withdraw letter"</button>
      <button class="primary" on.click={await renew()}>"Renew"</button>
    </div>
  }
  if @renewing is some(start) {
    <LetterDialog start={start} on.close={@renewing = none}/>
  }
  if @is_withdrawing {
    <FormDialog title="Withdraw this letter?" on.close={@is_withdrawing = false}>
      <form
        key={letter.id}
        on.submit={
          await Server.letters.withdraw(letter.id, form)
          @is_withdrawing = false
        }
      >
        <p>
          "This withdraws its {letter.remaining_count.with_noun("remaining line", "remaining lines")}. The letter will stay on file, but won't count for any assembly."
        </p>
        <Field label="Reason" name="reason" required/>
        <FormButtons submit="Withdraw it" on.cancel={@is_withdrawing = false}/>
      </form>
    </FormDialog>
  }
}
