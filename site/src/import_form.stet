// The form that takes many parts at once, from a spreadsheet.
import calls
import ../../share/parts { PartDetails }
import ../../src/part_lists
import ../../src/reports { Report }
import ./forms { FormButtons, FormDialog, SheetField }
import ./part_sheet

pub view ImportDialog(report: Report, on.close) {
  var text = ""
  live listed = report.parts.map(reported => reported.part.details)
  live decision = calls.deciding_on(report.version)

  <FormDialog title="Import parts" on.close={on.close()}>
    <form
      on.submit={
        rows = part_sheet.read(@text, @listed) catch e { fail calls.invalid(e.reason) }
        await Server.part_lists.merge(@decision.seen, rows)
        on.close()
      }
    >
      <SheetField
        text={edit @text}
        placeholder="{part_sheet.headings.join(", ")}\nFR-2210, Seat frame, Saltillo Stamping, 1, 142.00"
      />
      <p role="status">{preview(@listed, @text)}</p>
      <FormButtons submit="Import parts" on.cancel={on.close()}/>
    </form>
  </FormDialog>
}

// A mistake isn't reported until the form is sent, since the text may be half typed.
fn preview(listed: [PartDetails], text: Str) -> Text {
  rows = part_sheet.read(text, listed) catch _ { return "" }
  sources = Set.of(listed.map(part => part.source()))
  updated = rows.count(row => sources.has(row.source()))
  "This adds {(rows.size - updated).with_noun("part", "parts")}, and updates {updated} already listed."
}
