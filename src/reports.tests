import calls { Edit }
import server/scenarios { kill, start, wait }
import ../share/content { Split }
import ./main { play }
import ./regions { Region }
import ./statements
import ./support/front_seat { FrontSeat }
import ./support/samples { day, declaration, details, part }
import ./support/server_calls { add_assembly, add_parts, record_all, set_target, summary_for }

test "the fewest statements bring a pass, which a restart keeps and a withdrawal ends"
    with scenarios {
  play(() => {
    FrontSeat { ana, sam, seat } = front_seat.set_up()
    expect summary_for(sam, seat).split
      == Split { local: 245_5000, owed: 182_5000, total: 480_0000 }
    expect summary_for(sam, seat).fewest_count == 2
    record_all(ana, [declaration("León Hides", "LT-904", "MX", valid_from: "2027-06-15")])
    expect summary_for(sam, seat).verdict is :unproven and summary_for(sam, seat).fewest_count == 1
    motor = ana.send(Server.statements.record(declaration("Dayton Drives", "MT-031", "US")))
    kill()
    start([])
    expect summary_for(sam, seat).verdict is :passes
    expect sam.send(Server.reports.one(seat)).passes_through == day("2027-08-31")
    ana.send(Server.statements.withdraw(motor, "Unsigned"))
    expect summary_for(sam, seat).verdict is :unproven
  })
}

test "a statement covers only its own supplier's part" with scenarios {
  play(() => {
    FrontSeat { ana, sam, seat } = front_seat.set_up()
    before = summary_for(sam, seat)
    record_all(ana, [
      declaration("Acme", "MT-031", "US"),
      declaration("Dayton Drives", "MT-03", "US"),
    ])
    expect summary_for(sam, seat) == before
  })
}

test "a part number that's pasted with a zero-width space is the part that it looks like"
    with scenarios {
  play(() => {
    FrontSeat { ana, sam, .. } = front_seat.set_up()
    id = add_assembly(sam, "Bench")
    add_parts(sam, id, [part("EC-77\u{200b}", "Memory module", "Shenzhen Lumen", 1, 52)])
    set_target(ana, id, 75)

    // China is on file for EC-77.
    expect summary_for(sam, id).verdict is :out_of_reach
    expect record_all(ana, [declaration("Shenzhen Lumen", "EC-77\u{200b}", "US")]) fails e
      and e.message.contains("A statement on file says China")
  })
}

test "the shares follow the shipping date and the region, but not today's date" with scenarios {
  play(() => {
    FrontSeat { ana, sam, seat } = front_seat.set_up()
    record_all(ana, [declaration("Dayton Drives", "MT-031", "US", expires: "2027-03-01")])
    _ = sam.send(
      Server.assemblies.update(
        seat,
        Edit.of(details("Front seat"), details("Front seat", "2027-03-01")),
      )
    )
    wait(48h)
    expect summary_for(sam, seat).verdict is :passes
      and summary_for(sam, seat).split.local == 376_3000

    usmca = ana.send(Server.regions.list())[0]
    _ = ana.send(Server.regions.update(usmca.id, Edit.of(usmca.region, Region {
      name: "North",
      countries: ["CA", "US"],
    })))

    expect summary_for(sam, seat).verdict is :out_of_reach
  })
}
