import test_tabs { css }
import server/scenarios { wait }
import ../../share/content { Percent }
import ../main { play }
import ../people
import ../reports
import ../support/front_seat { FrontSeat }
import ../support/samples { part }
import ../support/server_calls { add_assembly, add_parts, on_new_team, set_target }

with scenarios, test_tabs

test "each person's list has just their assemblies, soonest first, with shares and verdicts" {
  play(() => {
    (FrontSeat { ana, sam, .. }, cy) = (front_seat.set_up(), on_new_team("cy", "Chassis"))
    planned: List<(Text, Text, Percent)> = [
      ("Axle", "2027-03-02", 66.66), ("Strut", "2027-07-01", 66.67),
    ]
    for (name, ships_on, percent) in planned {
      id = add_assembly(cy, name, ships_on)
      add_parts(cy, id, [
        part("TR-550", "", "Ontario Precision", 2, 1),
        part("EC-77", "", "Shenzhen Lumen", 1, 1),
      ])
      set_target(ana, id, percent)
    }

    _ = add_assembly(cy, "Brake", "2027-08-01")
    tab = ana.open_tab("/")
    seat = "Front seat Seating Jun 15, 2027 in 106 days 51.14% 89.16% 75% USMCA Not yet proven 2 statements away"
    expect tab.texts(css("tbody tr")) == [
      "Axle Chassis Mar 2, 2027 in 1 day 66.66% 66.66% 66.66% USMCA Passes",
      seat,
      "Strut Chassis Jul 1, 2027 in 122 days 66.66% 66.66% 66.67% USMCA Out of reach",
      "Brake Chassis Aug 1, 2027 in 153 days Needs parts",
    ]
    _ = add_assembly(cy, "Hub")
    wait(1s)
    expect tab.texts(css(".stats dd")) == ["1", "1", "1", "2"]
    expect sam.open_tab("/").texts(css("tbody tr")) == [seat]
    set_target(ana, sam.send(Server.reports.all())[0].id, 50)
    wait(1s)
    expect tab.texts(css(".stats dd")) == ["2", "0", "1", "2"]
  })
}

test "someone who is on no team is told what to do" {
  play(() => {
    tab = people.invited("bo").0.open_tab("/")
    expect tab.is_visible("You aren't on a team yet. Ask an admin to put you on one.")
    expect not tab.is_visible("New assembly")
  })
}

test "a team adds an assembly, after being told that its date has passed" {
  play(() => {
    sam = on_new_team("sam", "Seating")
    tab = sam.open_tab("/")
    tab.click("New assembly")
    tab.type("Name", "Bench")
    tab.type("Shipping date", "2027-02-01")
    tab.click("Add assembly")
    expect tab.is_visible("Choose a shipping date from 2027-03-01 on.")
    tab.type("Shipping date", "2027-04-01")
    tab.click("Add assembly")
    expect tab.address() == "/assemblies/{sam.send(Server.reports.all())[0].id}"
  })
}
