import test_tabs { css }
import server/scenarios { becomes_true, wait }
import ../main { play }
import ../support/front_seat { FrontSeat }
import ../support/page_steps { fill_in_statement, open_assembly }
import ../support/page_texts { figures_on, statements_on, steps_on }
import ../support/samples { declaration, part }
import ../support/server_calls { add_assembly, add_parts, record_all, set_target }

with scenarios, test_tabs

test "the fewest statements are listed, and can be tried without one" {
  play(() => {
    FrontSeat { sam, seat, .. } = front_seat.set_up()
    tab = open_assembly(sam, seat)
    cover: List<Text> = ["LT-904 Leather cover", "to 69.47% adds $88.00", "Can't pass without it"]
    expect steps_on(tab) == cover + ["MT-031 Recline motor", "to 78.39% adds $42.80"]
    expect not tab.is_visible("Record LT-904")
    tab.click("Try without MT-031")
    expect steps_on(tab)
      == cover + ["AB-700 Side airbag", "to 76.97% adds $36.00", "Can't pass without it"]
    tab.click("Start over")
    expect steps_on(tab).has("MT-031 Recline motor")
  })
}

test "the list changes as an analyst records what comes back, until the team sees a pass" {
  play(() => {
    FrontSeat { ana, sam, seat } = front_seat.set_up()
    (team, desk) = (open_assembly(sam, seat), open_assembly(ana, seat))
    desk.click("Record MT-031")
    fill_in_statement(desk, "Germany", "2027-02-01")
    expect desk.has_text(css("dialog"), "A statement can't expire before it begins.")
    fill_in_statement(desk, "Germany", "2027-12-31")
    expect statements_on(desk) == ["LT-904 Leather cover", "AB-700 Side airbag"]
    for (number, country) in [("LT-904", "Mexico"), ("AB-700", "United States")] {
      wait(1s)
      desk.click("Record {number}")
      fill_in_statement(desk, country, "2027-06-15")
    }

    expect becomes_true(2s, () => team.is_visible("Passes")) and steps_on(team).is_empty()
    expect figures_on(team) == ["76.97%", "80.25%", "75%"]
  })
}

test "a statement that reaches the target exactly is enough, and another like it can stand in" {
  play(() => {
    FrontSeat { ana, sam, .. } = front_seat.set_up()
    id = add_assembly(sam, "Bench")
    add_parts(sam, id, [part("A", "Left", "Acme", 1, 5), part("B", "Right", "Acme", 1, 5)])
    set_target(ana, id, 50)
    tab = open_assembly(sam, id)
    expect steps_on(tab) == ["A Left", "to 50.00% adds $5.00"]
    expect tab.texts(css(".steps b.success")) == ["to 50.00%"]
  })
}

test "a trial follows the statements that come back while it's open" {
  play(() => {
    FrontSeat { ana, sam, seat } = front_seat.set_up()
    tab = open_assembly(sam, seat)
    tab.click("Try without MT-031")
    expect tab.is_visible("Trying it without MT-031.")

    // The cover, the heater mat and the clips add $103.70 of the $114.50 that's needed.
    record_all(ana, [declaration("Ogden Safety", "AB-700", "CN", expires: "2027-06-30")])
    wait(2s)
    expect tab.is_visible("The other missing statements wouldn't reach the target.")

    record_all(ana, [declaration("Dayton Drives", "MT-031", "US")])
    wait(2s)
    expect steps_on(tab)
      == ["LT-904 Leather cover", "to 78.39% adds $88.00", "Can't pass without it"]
    expect not tab.is_visible("Start over")
  })
}
