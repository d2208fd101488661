import test_tabs { css }
import server/scenarios { wait }
import ../main { play }
import ../support/front_seat { FrontSeat }
import ../support/page_steps { change_shipping_date, open_assembly }
import ../support/page_texts { figures_on, verdict_on }
import ../support/samples { declaration, part }
import ../support/server_calls { add_assembly, add_parts, record_all, set_target }

with scenarios, test_tabs

test "the figures and the bar are those worked out by hand" {
  play(() => {
    FrontSeat { sam, seat, .. } = front_seat.set_up()
    tab = open_assembly(sam, seat)
    expect verdict_on(tab)
      == ["Not yet proven", "Another $114.50 has to be proven local. 2 statements could settle it."]
    expect tab.texts(css(".legend li")) == [
      "Proven local $245.50",
      "Statement owed $182.50",
      "Outside the region $52.00",
      "Total $480.00",
    ]

    // These are 51.1458% and 89.1667%, so rounding to the nearest would show more.
    expect figures_on(tab) == ["51.14%", "89.16%", "75%"]
    for (piece, place) in [
      (".fill.proven", "51.14%"), (".fill.owed", "89.16%"), (".target-mark", "left: 75"),
    ] {
      expect tab.attribute(css(piece), "style") is some(style) and style.contains(place)
    }

    expect not tab.is_visible("Change target")
  })
}

test "a team's screen follows the target that an analyst sets" {
  play(() => {
    FrontSeat { ana, sam, .. } = front_seat.set_up()
    id = add_assembly(sam, "Bench")
    (team, desk) = (open_assembly(sam, id), open_assembly(ana, id))
    expect verdict_on(team)[0] == "Needs parts" and not desk.is_visible("Edit details")
    add_parts(sam, id, [
      part("FR-2210", "", "Saltillo Stamping", 1, 60),
      part("EC-77", "", "Shenzhen Lumen", 1, 30),
      part("X-1", "", "Acme", 1, 10),
    ])
    wait(2s)
    expect verdict_on(team)[0] == "Needs a target"
    desk.click("Set target")
    desk.type("Region", "USMCA")
    desk.type("Local share of cost (%)", "101")
    desk.click("Save target")
    expect desk.is_visible("Enter a target above 0 and up to 100.")
    desk.type("Local share of cost (%)", "72.5")
    desk.click("Save target")
    wait(2s)
    expect verdict_on(team)[0] == "Out of reach" and verdict_on(team)[1].contains("$2.50 short")
    set_target(ana, id, 55)
    wait(2s)
    expect verdict_on(team) == [
      "Passes",
      "The proven share reaches the target with $5.00 to spare. It still passes if shipping slips as far as Aug 31, 2027.",
    ]
  })
}

test "shipping a day sooner catches a statement's last day, and the screen warns once that has passed" {
  play(() => {
    FrontSeat { ana, sam, .. } = front_seat.set_up()
    id = add_assembly(sam, "Bench", "2027-03-02")
    add_parts(sam, id, [part("X-1", "", "Acme", 1, 10)])
    record_all(ana, [declaration("Acme", "X-1", "US", expires: "2027-03-01")])
    set_target(ana, id, 100)
    tab = open_assembly(sam, id)
    expect verdict_on(tab)[0] == "Not yet proven"
    change_shipping_date(tab, "2027-03-01")
    expect verdict_on(tab)[1]
      .ends_with("$0.00 to spare. It won't pass if shipping slips by even a day.")
    expect tab.count(css(".alert")) == 0
    tab.close()
    wait(24h)
    expect open_assembly(sam, id).has_text(css(".alert"), "a date that has passed")
  })
}

test "a team deletes an assembly, and an analyst who has it open is told" {
  play(() => {
    FrontSeat { ana, sam, seat } = front_seat.set_up()
    (team, desk) = (open_assembly(sam, seat), open_assembly(ana, seat))
    team.click("Delete assembly")
    team.click("Delete")
    wait(2s)
    expect team.address() == "/" and not team.is_visible("Front seat")
    expect desk.is_visible("That assembly has been deleted, or isn't one of your team's.")
  })
}
