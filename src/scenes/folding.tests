import test_tabs { BrowserTab, css }
import server/scenarios { TestClient, wait }
import ../../share/content { TargetPercent }
import ../main { play }
import ../support/door { Door }
import ../support/page_steps { open_assembly }
import ../support/samples { declaration, part }
import ../support/server_calls { add_assembly, add_parts, record_all, set_target }

with scenarios, test_tabs

data Bench { ana: TestClient, id: Text, tab: BrowserTab }

// It lists P-1 to P-20 from S-1 to S-20, each at $5 and with no statement. The tab is its team's.
fn open_bench(target: TargetPercent) -> Bench {
  Door { ana, sam, .. } = door.set_up()
  id = add_assembly(sam, "Bench")
  add_parts(sam, id, List.filled_by(20, i => part("P-{i + 1}", "", "S-{i + 1}", 1, 5)))
  set_target(ana, id, target)
  tab = open_assembly(sam, id)
  Bench { ana, id, tab }
}

// Each row's name and running share, and then the button if there is one.
fn statement_rows_on(tab: BrowserTab) -> List<Text> {
  tab.texts(css(".steps .what b, .steps .gain b, .fewest .fold"))
}

fn supplier_rows_on(tab: BrowserTab) -> List<Text> {
  tab.texts(css(".supplier-steps .what b, .supplier-steps .gain b, .fewest-suppliers .fold"))
}

// Each row adds 5% to what's `proven`.
fn rows(prefix: Str, first: Int, last: Int, proven: Int = 0) -> List<Text> {
  var found = List<Text>()
  for n in first..=last {
    found.extend(["{prefix}-{n}", "to {proven + 5 * (n - first + 1)}.00%"])
  }

  found
}

test "each list starts with 10 rows, opens and folds by itself, and stays so through a trial" {
  play(() => {
    Bench { tab, .. } = open_bench(75)
    expect statement_rows_on(tab) == rows("P", 1, 10) + ["Show all 15"]
    expect supplier_rows_on(tab) == rows("S", 1, 10) + ["Show all 15"]

    tab.click("Show all 15 statements")
    expect statement_rows_on(tab) == rows("P", 1, 15) + ["Show the first 10"]
    expect supplier_rows_on(tab) == rows("S", 1, 10) + ["Show all 15"]
    expect tab.is_focused("Show the first 10 statements")

    tab.click("Try without P-1")
    tab.click("Try without S-1")
    expect statement_rows_on(tab) == rows("P", 2, 16) + ["Show the first 10"]
    expect supplier_rows_on(tab) == rows("S", 2, 11) + ["Show all 15"]

    tab.click("Show all 15 suppliers")
    tab.click("Show the first 10 statements")
    expect statement_rows_on(tab) == rows("P", 2, 11) + ["Show all 15"]
    expect supplier_rows_on(tab) == rows("S", 2, 16) + ["Show the first 10"]
  })
}

test "a list of 10 has no button, and a longer one's button follows other people's changes" {
  play(() => {
    Bench { ana, id, tab } = open_bench(50)
    expect statement_rows_on(tab) == rows("P", 1, 10) and supplier_rows_on(tab) == rows("S", 1, 10)
    for (target, button) in [(TargetPercent(100), "Show all 20"), (50.01, "Show all 11")] {
      set_target(ana, id, target)
      wait(2s)
      expect statement_rows_on(tab) == rows("P", 1, 10) + [button]
      expect supplier_rows_on(tab) == rows("S", 1, 10) + [button]
    }

    record_all(ana, [declaration("S-1", "P-1", "US")])
    wait(2s)
    expect statement_rows_on(tab) == rows("P", 2, 11, proven: 5)
    expect supplier_rows_on(tab) == rows("S", 2, 11, proven: 5)
  })
}

test "an open list is still open after it has been short, or gone with the verdict" {
  play(() => {
    Bench { ana, id, tab } = open_bench(75)
    tab.click("Show all 15 suppliers")
    record_all(ana, [declaration("S-1", "P-1", "US"), declaration("S-20", "P-20", "CN")])

    // Those need 9 more statements, pass, and are out of reach.
    for (target, count) in [(TargetPercent(50), 9), (5, 0), (100, 0)] {
      set_target(ana, id, target)
      wait(2s)
      expect tab.count(css(".supplier-steps > li")) == count and tab.count(css(".fold")) == 0

      set_target(ana, id, 75)
      wait(2s)
      expect statement_rows_on(tab) == rows("P", 2, 11, proven: 5) + ["Show all 14"]
      expect supplier_rows_on(tab) == rows("S", 2, 15, proven: 5) + ["Show the first 10"]
    }
  })
}

test "folding a list leaves its button in sight, below the top bar, and a printout keeps the count" {
  play(() => {
    Bench { tab, .. } = open_bench(100)
    tab.resize(390, 800)
    tab.click("Show all 20 statements")
    tab.click("Show the first 10 statements")
    wait(1s)
    expect 100.0 < tab.bounding_box("Show all 20 statements").y < 700.0

    tab.set_printing(true)
    expect tab.texts(css(".fold")) == ["Show all 20", "Show all 20"]
  })
}
