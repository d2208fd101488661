import ./support/strays { Stray }

test "columns are found by their headings, whatever separates them" {
  text = "unit cost|Notes| SUPPLIER|Quantity|Part number\n0.0375|x|\"Acme, Inc.\"|32| 007\n"
  expect read(text.replace("|", each("\t", ",", ";")), [])
    == [PartDetails { number: "007", supplier: "Acme, Inc.", quantity: 32, unit_cost: 0.0375 }]
}

test "a cost that's unclear is refused with its line, and isn't guessed or rounded" {
  cost = each("1,250", "$5", "0", "1.00005", "")
  expect read(
    "Part number\tSupplier\tQuantity\tUnit cost\nA\tAcme\t1\t2\nB\tAcme\t1\t{cost}",
    [],
  ) fails e
    and e.reason == "Line 3: the unit cost has to be a plain number from 0.0001 to 10000000."
}

test "missing headings and missing rows are explained" {
  expect read("A,Acme,1,2\nB,Bolt,3,4", []) fails e and e.reason.contains("heading “part number”")
  expect read(headings.join(","), []) fails e
    and e.reason == "There are no parts below the headings."
}

const pieces: List<Text> = ["\"", "\"", "1", " ", ",", ";", "|", "\t", "\n"]

data DrawnCell { picks: [u8; 3], starts_with_quote: Bool, is_always_quoted: Bool }

fn DrawnCell.value(self) -> Text {
  start = if @starts_with_quote { "\"" } else { "x" }
  start + @picks.map(pick => pieces[Int(pick) % pieces.size]).join("")
}

// An inch mark isn't a reason to put a cell in quotes.
fn DrawnCell.written(self, separator: Str) -> Text {
  value = @value()
  if @is_always_quoted or @starts_with_quote or value.contains(separator) or value.has('\n') {
    "\"{value.replace("\"", "\"\"")}\""
  } else {
    value
  }
}

test "each part gets its own cells, wherever their quotes are" (
  has_returns: Bool,
  drawn: [(DrawnCell, DrawnCell, DrawnCell); 3],
) {
  separator = each("\t", ",", ";", "|")
  var lines: List<Text> = [
    "Part number|Quantity|Unit cost|Supplier|Description".replace("|", separator),
  ]
  var expected = List<PartDetails>()
  for (number, supplier, description) in drawn {
    lines.push(
      [
        number.written(separator),
        "4",
        "2.5",
        supplier.written(separator),
        description.written(separator),
      ].join(separator)
    )
    expected.push(PartDetails {
      number: number.value().trim(),
      description: description.value().trim(),
      supplier: supplier.value().trim(),
      quantity: 4,
      unit_cost: 2.5,
    })
  }

  expect read(lines.join(if has_returns { "\r\n" } else { "\n" }), []) == expected
}

test "commas and line breaks in the cells don't hide the separator that the headings have" {
  inch = each("", "\"")
  rows = List.filled_by(3, i => "H-{i}\tHose, 3/8{inch}\t\"Acme\nInc., Ohio\"\t1\t2")
  expect read("{headings.join("\t")}\n{rows.join("\n")}", [])
    == List.filled_by(3, i => PartDetails {
      number: "H-{i}",
      description: "Hose, 3/8{inch}",
      supplier: "Acme\nInc., Ohio",
      unit_cost: 2,
    })
}

test "a cell with a line break is refused once it has as many separators as the headings" {
  top = "{headings.join(",")}\nA,,Acme,1,2\n"
  expect read("{top}B,\"a,b,c,\n\td\",Acme,1,2", [])[1].description == "a,b,c,\n\td"
  expect read("{top}B,\"a,b,c,\n,d\",Acme,1,2", []) fails e
    and e.reason == "Line 3: a quote there seems to join rows."
}

test "wherever quotes stray, each row keeps its own cost or the import is refused" (
  has_returns: Bool,
  drawn: [(Stray, Stray); 3],
) {
  separator = each("\t", ",", ";", "|")
  var lines: List<Text> = [headings.join(separator)], expected = List<Text>()
  for i, (number, description) in drawn {
    cells: List<Text> = [number.on("W-{i}"), description.on("Rim 17"), "Acme", "1", "{i + 1}"]
    lines.push(cells.join(separator))
    expected.push("{cells[0]} at {i + 1}.0000")
  }

  found = read(lines.join(if has_returns { "\r\n" } else { "\n" }), []) catch _ {
    expect drawn.any(row => row.0.opens_cell or row.1.opens_cell)
    return
  }

  expect found.map(part => "{part.number} at {part.unit_cost}") == expected
}

const empty_cells: List<Text> = ["", "", " ", "\"\"", "\"\n\"", "\u{a0}\u{200b}"]

// It may have any number of cells, and it ends its line.
fn empty_row(picks: [u8], separator: Str) -> Text {
  picks.map(pick => empty_cells[Int(pick) % empty_cells.size]).join(separator) + "\n"
}

test "empty rows change nothing but the lines' numbers, wherever they are" (gaps: [List<u8>?; 4]) {
  (separator, cost) = (each("\t", ",", ";", "|"), each("3", "x"))
  lines: List<Text> = [
    "Supplier|Quantity|Unit cost|Part number",
    "Acme|1|2|A",
    "Bolt|4|{cost}|B",
    "",
  ]
  var text = "", numbers = List<Int>()
  for i, line in lines {
    if gaps[i] is some(picks) { text += empty_row(picks, separator) }
    numbers.push(text.bytes.count(byte => byte == '\n') + 1)
    text += "{line.replace("|", separator)}\n"
  }

  if cost == "x" {
    expect read(text, []) fails e and e.reason.starts_with("Line {numbers[2]}: the unit cost")
  } else {
    expect read(text, []) == [
      PartDetails { number: "A", supplier: "Acme", unit_cost: 2 },
      PartDetails { number: "B", supplier: "Bolt", quantity: 4, unit_cost: 3 },
    ]
  }
}
