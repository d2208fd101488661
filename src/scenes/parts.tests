import test_tabs { css }
import server/scenarios { wait }
import ../../share/parts { PartDetails }
import ../main { play }
import ../support/door { Door }
import ../support/front_seat { FrontSeat }
import ../support/page_steps {
  begin_editing, cells, cost_field, open_assembly, send_import, submit_import,
}
import ../support/page_texts { figures_on }
import ../support/samples { part }
import ../support/server_calls { add_assembly, add_parts, listed_parts, on_new_team, set_target }

with scenarios, test_tabs

test "each part shows its cost, its share and its statement, costliest first" {
  play(() => {
    FrontSeat { sam, seat, .. } = front_seat.set_up()
    expect open_assembly(sam, seat).texts(css(".parts tbody tr")) == [
      "FR-2210 Seat frame Saltillo Stamping Local Mexico, until Aug 31, 2027 1 $142.00 $142.00 29.58%",
      "LT-904 Leather cover León Hides Expired by shipping Mexico, until Jun 14, 2027 1 $88.00 $88.00 18.33%",
      "TR-550 Slide rail Ontario Precision Local Canada, until Dec 31, 2027 2 $27.25 $54.50 11.35%",
      "EC-77 Memory module Shenzhen Lumen Outside the region China, until Dec 31, 2027 1 $52.00 $52.00 10.83%",
      "FM-118 Foam cushion Great Lakes Foam Local United States, until Dec 31, 2027 2 $24.50 $49.00 10.20%",
      "MT-031 Recline motor Dayton Drives Missing 2 $21.40 $42.80 8.91%",
      "AB-700 Side airbag Ogden Safety Starts after shipping United States, from Jul 1, 2027 1 $36.00 $36.00 7.50%",
      "HT-12 Heater mat Dayton Drives Missing 1 $14.50 $14.50 3.02%",
      "CL-5 Trim clip Ontario Precision Missing 32 $0.0375 $1.20 0.25%",
    ]
  })
}

test "a part is added once though the reply is lost, and is then removed" {
  play(() => {
    FrontSeat { sam, seat, .. } = front_seat.set_up()
    tab = open_assembly(sam, seat)
    tab.click("New part")
    tab.type("Part number", "BT-1")
    tab.type("Supplied by", "Acme")
    tab.type("Quantity per assembly", "4")
    tab.type(cost_field, "-5")
    tab.click("Add part")
    expect tab.is_visible("Enter a cost above 0 and up to 10,000,000.")
    tab.type(cost_field, "5")
    tab.set_network(:lost_reply(1))
    tab.click("Add part")
    wait(45s)
    expect tab.is_visible("Total $500.00")
    tab.click("Actions for BT-1")
    tab.click("Remove part")
    tab.click("Remove")
    expect tab.is_visible("Total $480.00")
  })
}

test "of two people who reprice a part, the second is asked which price to keep" {
  play(() => {
    FrontSeat { sam, seat, .. } = front_seat.set_up()
    tabs = [open_assembly(sam, seat), sam.open_tab("/assemblies/{seat}", browser: "phone")]
    for i, tab in tabs {
      begin_editing(tab, "LT-904")
      tab.type(cost_field, "{98 + i}")
    }

    for tab in tabs { tab.click("Save") }
    expect tabs[0].is_visible("Total $490.00") and tabs[1].is_visible("Keep mine")
  })
}

test "parts are pasted from a spreadsheet, and a mistake in it saves none" {
  play(() => {
    FrontSeat { sam, seat, .. } = front_seat.set_up()
    text = "Part number\tSupplier\tQuantity\tUnit cost\nHT-12\tDayton Drives\t2\t14.5\nA\tAcme\t1\t2\nB\tAcme\t1\t"
    tab = send_import(sam, seat, [text])
    expect tab.has_text(css("dialog"), "Line 4: the unit cost")
      and tab.has_text(css(".legend"), "$480.00")
    tab.type(cells, "{text}3.5")
    expect tab.is_visible("This adds 2 parts, and updates 1 already listed.")
    submit_import(tab)
    expect tab.is_visible("Total $500.00")
  })
}

test "a price list with no descriptions leaves those that are listed" {
  play(() => {
    FrontSeat { sam, seat, .. } = front_seat.set_up()
    _ = send_import(sam, seat, [
      "Part number,Supplier,Quantity,Unit cost",
      "HT-12,Dayton Drives,1,15",
    ])
    expect listed_parts(sam, seat)[7].details == part("HT-12", "Heater mat", "Dayton Drives", 1, 15)
  })
}

// Every value differs from the heater mat's own.
const new_cells: List<(Text, Text)> = [
  ("Part number", "ht-12"),
  ("Description", ""),
  ("Supplier", "DAYTON DRIVES"),
  ("Quantity", "3"),
  ("Unit cost", "2.5000"),
]

fn cells_of(part: PartDetails) -> List<Text> {
  [part.number, part.description, part.supplier, "{part.quantity}", "{part.unit_cost}"]
}

test "whichever column a sheet lacks, it's refused or changes just what its columns say" {
  absent = each(0..=new_cells.size)
  play(() => {
    FrontSeat { sam, seat, .. } = front_seat.set_up()
    var sheet = List<(Text, Text)>()
    var expected = listed_parts(sam, seat).map(it => cells_of(it.details))
    is_enough = new_cells.get(absent)?.0 is none | some("Description")
    for i, cell in new_cells {
      if i == absent { continue }
      sheet.push(cell)
      if is_enough { expected[7][i] = cell.1 }
    }

    tab = send_import(sam, seat, [sheet.map(it => it.0).join(","), sheet.map(it => it.1).join(",")])
    expect (tab.count(css("dialog")) == 0) == is_enough
    expect listed_parts(sam, seat).map(it => cells_of(it.details)) == expected
  })
}

test "a download has each part's statement, and imports again unchanged" {
  play(() => {
    FrontSeat { sam, seat, .. } = front_seat.set_up()
    add_parts(sam, seat, [part("007", "=1+1", "Acme, Inc.", 1, 1)])
    (before, tab) = (listed_parts(sam, seat), open_assembly(sam, seat))
    tab.click("Download")
    file = tab.downloads()[0]
    expect file.text().contains(
      `"'LT-904","Leather cover","León Hides","1","88.0000","88.0000","Expired by shipping","Mexico","2027-06-14",""`
    )
    tab.add_file("seat.csv", "text/csv", file.body)
    tab.click("Import")
    tab.type(css("input[type=file]"), "seat.csv")
    expect tab.is_visible("This adds 0 parts, and updates 10 already listed.")
    submit_import(tab)
    expect tab.count(css("dialog")) == 0 and listed_parts(sam, seat) == before
  })
}

test "a download is marked so that Excel keeps its accents and its part numbers" {
  play(() => {
    FrontSeat { sam, seat, .. } = front_seat.set_up()
    add_parts(sam, seat, [part("SEP-12", "Separator", "Acme", 1, 1)])
    tab = open_assembly(sam, seat)
    tab.click("Download")
    file = tab.downloads()[0].body
    expect file.starts_with("\u{feff}Part number,") and file.contains(`"'SEP-12",`)
  })
}

const tabbed_headings = "Part number\tDescription\tSupplier\tQuantity\tUnit cost"

test "inch marks are imported as they were typed, and survive a download" {
  play(() => {
    FrontSeat { ana, sam, .. } = front_seat.set_up()
    id = add_assembly(sam, "Axle")
    set_target(ana, id, 75)  // The total is shown beside the target.
    rows = "W-1\t17\" wheel\tAcme\t4\t50\nH 3/8\"\tHose, 3/8\" x 12\"\tAcme\t1\t2.50"
    tab = send_import(sam, id, [tabbed_headings, rows], is_pasted: true)
    imported = listed_parts(sam, id)
    expect imported.map(it => it.details) == [
      part("W-1", `17" wheel`, "Acme", 4, 50),
      part(`H 3/8"`, `Hose, 3/8" x 12"`, "Acme", 1, 2.5),
    ]
    expect tab.is_visible("Total $202.50")

    tab.click("Download")
    tab.add_file("axle.csv", "text/csv", tab.downloads()[0].body)
    tab.click("Import")
    tab.type(css("input[type=file]"), "axle.csv")
    expect tab.is_visible("This adds 0 parts, and updates 2 already listed.")
    submit_import(tab)
    expect tab.count(css("dialog")) == 0 and listed_parts(sam, id) == imported
  })
}

test "an imported cell that starts with a quote has to end with one" {
  play(() => {
    sam = on_new_team("sam", "Chassis")
    id = add_assembly(sam, "Axle")
    tab = send_import(sam, id, [tabbed_headings, "W-1\t\"Wheel\tAcme\t4\t50"])
    expect tab.is_visible("Line 2: a quote isn't closed.") and listed_parts(sam, id) == []

    tab.type(cells, "{tabbed_headings}\nW-1\t\"17\"\" wheel\"\tAcme\t4\t50")
    submit_import(tab)
    expect listed_parts(sam, id).map(it => Text(it.details.description)) == [`17" wheel`]
  })
}

test "the longest list of parts can have an inch mark in every name" {
  set_time_limit(2m)
  play(() => {
    sam = on_new_team("sam", "Chassis")
    id = add_assembly(sam, "Axle")
    parts = List.filled_by(500, i => {
      part("{"車".repeat(36)}{i.zero_pad(3)}\"", "車\"".repeat(60), "車\"".repeat(40), 1, 2)
    })

    rows = parts.map(it => cells_of(it).join("\t"))
    _ = send_import(sam, id, [tabbed_headings, rows.join("\n")], is_pasted: true)
    expect listed_parts(sam, id).map(it => it.details) == parts
  })
}

test "a change of currency doesn't stop a form that's open, whose cost is saved in the new one" {
  play(() => {
    Door { sam, id, .. } = door.set_up()
    (tab, phone) = (open_assembly(sam, id), sam.open_tab("/assemblies/{id}", browser: "phone"))
    begin_editing(tab, "B-1")
    tab.type(cost_field, "30")
    phone.click("Edit details")
    phone.type("Currency", "EUR")
    phone.click("Save")
    wait(2s)
    expect tab.value("Unit cost (EUR)") == "30"
    tab.click("Save")
    expect tab.is_visible("Total €105.00") and figures_on(tab)[0] == "14.28%"
  })
}
