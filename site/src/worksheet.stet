// An assembly's parts and their statements as a CSV file, which can be edited and imported again.
import csv
import ../../share/countries
import ../../share/money { Amount }
import ../../src/reports { Report }
import ./findings
import ./part_sheet

pub fn download(report: Report) {
  details = report.summary.details
  Files.download(
    Files.from_bytes("{details.name} {details.ships_on}.csv", "text/csv", text_of(report))
  )
}

fn text_of(report: Report) -> Text {
  var sheet = csv.Writer.for_people(',', [:codes, :words, :words])
  sheet.write_row(
    part_sheet.headings + [
      "Cost ({report.summary.details.currency.code})",
      "Statement",
      "Origin",
      "Expires",
      "Reference",
    ]
  )
  for reported in report.parts {
    (part, declared) = (reported.part.details, reported.finding.declared)
    sheet.write_row([
      part.number,
      part.description,
      part.supplier,
      "{part.quantity}",
      "{part.unit_cost}",
      "{Amount.units(part.cost())}",
      findings.label(reported.finding.status, report.summary.goal is not none),
      declared.map(it => countries.name_of(it.country)) else "",
      declared.map(it => "{it.expires}") else "",
      declared?.reference else "",
    ])
  }

  // Excel reads the file as UTF-8 only if it begins with this mark.
  "\u{feff}{sheet.take_text()}"
}
