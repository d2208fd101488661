// An assembly's parts, each with its cost and what its statements show.
import calls
import fields
import icons { Icon }
import locale
import time { Date }
import extra/data_table { column, DataTable, FilterOption, Query }
import widgets/dialog
import widgets/menus { Menu, MenuItem }
import ../../share/content { Percent }
import ../../share/naming
import ../../share/parts { Part }
import ../../share/searching { Words }
import ../../share/shipping
import ../../src/part_lists
import ../../src/reports { Report, ReportedPart }
import ../../src/summaries { Summary }
import ./findings { FindingNote }
import ./import_form { ImportDialog }
import ./part_forms { EditPartDialog, NewPartDialog }
import ./wording
import ./worksheet

// What the table sorts, filters and searches by.
data Row {
  id: Text,
  number: Text,
  description: Text,
  supplier_key: Text,
  quantity: Int,
  unit_cost: Int,
  cost: Int,
  share: Percent,
  status: Text,
  found_by: Text = "",
}

Row is fields.Fields

fn row_of(summary: Summary, reported: ReportedPart) -> Row {
  details = reported.part.details
  Row {
    id: reported.part.id,
    number: details.number,
    description: details.description,
    supplier_key: naming.key(details.supplier),
    quantity: details.quantity,
    unit_cost: details.unit_cost.units,
    cost: details.cost(),
    share: summary.split.share(details.cost()),
    status: findings.label(reported.finding.status, summary.goal is not none),
  }
}

// The table's own search ignores only case and accents. So a row that matches is given the search
// itself, as a field in which the table is sure to find it.
fn searched(rows: [Row], search: Str) -> List<Row> {
  words = Words(search)
  rows.map(row => {
    text = "{row.number} {row.description} {row.supplier_key} {row.status}"
    Row { ..row, found_by: if words.are_all_in(text) { search } else { "" } }
  })
}

// Each supplier once, as its first listed part spells it.
fn supplier_options(parts: [ReportedPart]) -> List<FilterOption> {
  var names = Map<Text, Text>()
  for reported in parts {
    name = reported.part.details.supplier
    _ = names.get_or_insert(naming.key(name), name)
  }

  var options = names.map((value, label) => FilterOption { value, label })
  locale.sort_by(edit options, option => option.label)
  options
}

pub view PartsSection(report: Report, today: Date, on.record: Part) {
  live is_locked = shipping.are_parts_locked(report.summary.details.ships_on, today)
  live may_edit = report.may_change and not @is_locked
  var is_adding = false
  var is_importing = false

  <section class="parts">
    <header>
      <h2>"Parts"</h2>
      if not report.parts.is_empty() {
        <button class="ghost" on.click={worksheet.download(report)}>
          <Icon name={icons.download}/>"Download"
        </button>
      }
      if @may_edit {
        <button class="ghost" on.click={@is_importing = true}>
          <Icon name={icons.clipboard_paste}/>"Import"
        </button>
        <button class="primary" on.click={@is_adding = true}>"New part"</button>
      }
    </header>
    if @is_locked {
      <p class="muted locked"><Icon name={icons.lock}/>{shipping.locked_advice}</p>
    }
    if report.parts.is_empty() {
      <p class="empty">
        "No parts are listed yet."
        if not @is_locked {
          " The team can add them one at a time, or import a spreadsheet."
        }
      </p>
    } else {
      <PartTable report={report} may_edit={@may_edit} on.record={on.record(value)}/>
    }
  </section>
  if @is_importing {
    <ImportDialog report={report} on.close={@is_importing = false}/>
  }
  if @is_adding {
    <NewPartDialog summary={report.summary} on.close={@is_adding = false}/>
  }
}

view PartTable(report: Report, may_edit: Bool, on.record: Part) {
  live columns = [
    column("number", "Part", cell_class: "wrap", also_shows: ["description", "found_by"]),
    column("supplier_key", "Supplier", options: supplier_options(report.parts), cell_class: "wrap"),
    column("status", "Statement", filter: true),
    column("quantity", "Quantity", searchable: false),
    column("unit_cost", "Unit cost", searchable: false),
    column("cost", "Cost", searchable: false),
    column("share", "Share", searchable: false),
    data_table.actions_column("Actions"),
  ]
  live by_id = Map.of(report.parts, reported => (reported.part.id, reported))
  live rows = report.parts.map(reported => row_of(report.summary, reported))
  var query = Query {}
  live table = data_table.table(
    searched(@rows, @query.search),
    row => row.id,
    @columns,
    @query,
    default_sort: "-cost",
    on.query: @query = value,
  )
  live currency = report.summary.details.currency
  var editing_id = ""

  <DataTable table={@table} label="Parts">
    view cell(row, field) {
      if @by_id.get(row.id) is some(reported) {
        match field {
          "number" => <div class="two-lines">
            <b>{row.number}</b><small>{row.description}</small>
          </div>
          "supplier_key" => "{reported.part.details.supplier}"
          "status" => <FindingNote
            reported={reported}
            has_target={report.summary.goal is not none}
          />
          "unit_cost" => "{wording.cost(row.unit_cost, @currency)}"
          "cost" => "{wording.cost(row.cost, @currency)}"
          "share" => "{row.share}%"
          "actions" => <PartMenu
            report={report}
            part={reported.part}
            may_edit={may_edit}
            on.edit={@editing_id = row.id}
            on.record={on.record(reported.part)}
          />
          else => "{@table.cell_text(row, field)}"
        }
      }
    }
  </DataTable>
  if @by_id.get(@editing_id) is some(reported) {
    <EditPartDialog summary={report.summary} part={reported.part} on.close={@editing_id = ""}/>
  }
}

view PartMenu(report: Report, part: Part, may_edit: Bool, on.edit, on.record) {
  live decision = calls.deciding_on(part)

  action remove() {
    skip if running

    if await dialog.confirm(
      "Remove {part.details.number}?",
      accept: "Remove",
      is_destructive: true,
    ) {
      await Server.part_lists.remove(report.summary.id, @decision.seen)
    }
  }

  if may_edit or report.may_record {
    <Menu class="ghost icon small" aria-label="Actions for {part.details.number}">
      view label() { <Icon name={icons.ellipsis}/> }
      if may_edit {
        <MenuItem on.click={on.edit()}>"Edit part"</MenuItem>
        <MenuItem on.click={remove()}>"Remove part"</MenuItem>
      }
      if report.may_record {
        <MenuItem on.click={on.record()}>"Record a statement"</MenuItem>
      }
    </Menu>
  }
}
