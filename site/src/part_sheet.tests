test "columns are found by their headings, whatever separates them" {
  text = "unit cost|Notes| SUPPLIER|Quantity|Part number\n0.0375|x|\"Acme, Inc.\"|32| 007\n"
  expect read(text.replace("|", each("\t", ",", ";")), [])
    == [PartDetails { number: "007", supplier: "Acme, Inc.", quantity: 32, unit_cost: 0.0375 }]
}

test "a cost that's unclear is refused with its line, and isn't guessed or rounded" {
  cost = each("1,250", "$5", "0", "1.00005", "")
  expect read(
    "Part number\tSupplier\tQuantity\tUnit cost\nA\tAcme\t1\t2\nB\tAcme\t1\t{cost}",
    [],
  ) fails e
    and e.reason == "Line 3: the unit cost has to be a plain number from 0.0001 to 10000000."
}

test "missing headings and missing rows are explained" {
  expect read("A,Acme,1,2\nB,Bolt,3,4", []) fails e and e.reason.contains("heading “part number”")
  expect read(headings.join(","), []) fails e
    and e.reason == "There are no parts below the headings."
}
