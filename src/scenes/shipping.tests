// What happens once a shipping date has gone by.
import calls { Edit, Seen }
import test_tabs { css }
import server/scenarios { TestClient, wait }
import ../assemblies
import ../main { play }
import ../part_lists
import ../people { invited }
import ../reports
import ../summaries { Summary }
import ../support/door { Door }
import ../support/page_steps { begin_editing, change_shipping_date, cost_field, open_assembly }
import ../support/page_texts { figures_on, statements_on }
import ../support/samples { day, declaration, details, part }
import ../support/server_calls {
  add_assembly, add_parts, add_usmca, listed_parts, on_new_team, record_all, set_target,
  summary_for, wait_until,
}

with scenarios, test_tabs

const x1 = part("X-1", "", "Acme", 1, 10)
const x2 = part("X-2", "", "Acme", 1, 90)

const advice = "The parts are locked, since the shipping date has passed. To change them, the team must first set a new shipping date."

data Bench { ana: TestClient, sam: TestClient, id: Text }

// It ships on March 2, needs 75%, and lists X-1. Only X-2 has a statement, which lasts to March 3.
fn set_up() -> Bench {
  ((ana, _), sam) = (invited("ana", :analyst), on_new_team("sam", "Seating"))
  id = add_assembly(sam, "Bench", "2027-03-02")
  add_parts(sam, id, [x1])
  record_all(ana, [declaration("Acme", "X-2", "US", expires: "2027-03-03")])
  _ = add_usmca(ana)
  set_target(ana, id, 75)
  Bench { ana, sam, id }
}

fn Bench.summary(self) -> Summary { summary_for(@sam, @id) }

fn Bench.change(self, name: Str, ships_on: Str) {
  change = Edit.of(@summary().details, details(name, ships_on))
  _ = @sam.send(Server.assemblies.update(@id, change))
}

test "a part can be added in the last minute of the shipping day" {
  play(() => {
    bench = set_up()
    wait_until("2027-03-02T23:59:00Z")
    bench.sam.send(Server.part_lists.add(bench.id, x2))
    expect bench.summary().verdict is :passes and bench.summary().split.proven_share() == 90
  })
}

test "from midnight on, no part is added, imported, edited or removed" {
  play(() => {
    bench = set_up()
    Bench { sam, id, .. } = copy bench
    listed = listed_parts(sam, id)[0]
    repricing = Edit.of(x1, part("X-1", "", "Acme", 1, 11))
    wait_until(each("2027-03-03T00:00:00Z", "2027-03-11T09:00:00Z"))
    expect sam.send(Server.part_lists.add(id, x2)) fails e and e.message == advice
    expect add_parts(sam, id, [x2]) fails e and e.message == advice
    expect sam.send(Server.part_lists.update(id, listed.id, repricing)) fails e
      and e.message == advice
    expect sam.send(Server.part_lists.remove(id, Seen.of(listed))) fails e and e.message == advice
    expect listed_parts(sam, id) == [listed] and bench.summary().verdict is :unproven
  })
}

test "a new date unlocks the parts, and the expired statement doesn't count for it" {
  ships_on = each("2027-03-11", "2027-03-20")
  play(() => {
    bench = set_up()
    wait_until("2027-03-11T09:00:00Z")
    bench.change("Bench", ships_on)
    bench.sam.send(Server.part_lists.add(bench.id, x2))
    summary = bench.summary()
    expect summary.verdict is :unproven
    expect summary.split.proven_share() == 0 and summary.split.best_share() == 100
    expect statements_on(open_assembly(bench.sam, bench.id)) == ["X-2"]
  })
}

test "a renamed assembly stays locked, a late statement still counts, and it can be deleted" {
  play(() => {
    bench = set_up()
    wait_until("2027-03-11T09:00:00Z")
    bench.change("Rear bench", "2027-03-02")
    expect bench.sam.send(Server.part_lists.add(bench.id, x2)) fails e and e.message == advice
    record_all(bench.ana, [declaration("Acme", "X-1", "US", expires: "2027-03-05")])
    report = bench.sam.send(Server.reports.one(bench.id))
    expect report.summary.verdict is :passes and report.summary.split.proven_share() == 100
    expect report.summary.details.name == "Rear bench"
      and report.summary.details.ships_on == day("2027-03-02")
    bench.sam.send(Server.assemblies.delete(Seen.of(report.version)))
    expect bench.sam.send(Server.reports.all()).is_empty()
  })
}

test "the page offers no change to locked parts, until the team sets a new date" {
  play(() => {
    Bench { ana, sam, id } = set_up()
    wait_until("2027-03-03T00:00:00Z")
    (tab, desk) = (open_assembly(sam, id), open_assembly(ana, id))
    changes = ["New part", "Import", "Actions for X-1"]
    expect tab.is_visible(advice) and not changes.any(label => tab.is_visible(label))
    expect ["Download", "Edit details", "Delete assembly"].all(label => tab.is_visible(label))
    desk.click("Actions for X-1")
    expect desk.texts(css("[role=menuitem]")) == ["Record a statement"]
    change_shipping_date(tab, "2027-03-03")
    expect not tab.is_visible(advice) and changes.all(label => tab.is_visible(label))
  })
}

test "a form that was opened before midnight is refused with the same advice" {
  play(() => {
    Bench { sam, id, .. } = set_up()
    wait_until("2027-03-02T23:59:00Z")
    tab = open_assembly(sam, id)
    begin_editing(tab, "X-1")
    tab.type(cost_field, "11")
    wait(70s)
    tab.click("Save")
    expect tab.has_text(css("dialog"), advice) and listed_parts(sam, id)[0].details == x1
  })
}

test "a foreign statement that runs out before shipping is owed, until the date is moved into it" {
  play(() => {
    Door { ana, sam, id } = door.set_up()
    record_all(ana, [declaration("Elm", "E-1", "CN", expires: "2027-06-14")])
    tab = open_assembly(sam, id)
    expect figures_on(tab) == ["15.00%", "100.00%", "75%"]
    expect statements_on(tab) == ["B-1", "E-1", "A-1"]
    expect tab.texts(css(".steps > li"))[1]
      .contains("Expired by shipping China, until Jun 14, 2027")

    change_shipping_date(tab, "2027-06-14")
    expect figures_on(tab) == ["15.00%", "80.00%", "75%"]
    expect statements_on(tab) == ["B-1", "A-1", "A-2", "A-3"]
    expect tab.texts(css(".steps .badge")) == List.filled(4, "Can't pass without it")
  })
}
