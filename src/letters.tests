import tasks
import extra/data_table { Query }
import server/scenarios { kill, start, TestClient }
import ./letter_list
import ./main { play }
import ./owed
import ./people { invited }
import ./support/door { Door }
import ./support/samples { from_acme, lines_for }
import ./support/server_calls { marked_parts, on_register, record_all, summary_for }

with scenarios

fn letter_sizes(analyst: TestClient) -> List<Int> {
  analyst.send(Server.letter_list.search(Query {})).rows.map(letter => letter.remaining_count)
}

fn numbered(count: Int) -> List<Text> { List.filled_by(count, i => "P-{i + 1}") }

test "each line becomes a statement, and clears its part's mark" {
  play(() => {
    Door { ana, sam, id } = door.set_up()
    ana.send(Server.owed.mark_asked("Acme", ["A-1", "A-2", "A-3"]))
    lines = lines_for(["a-1"]) + lines_for(["A-3", "A-9"], "CN")
    _ = ana.send(Server.letters.record(from_acme("R-1"), lines))
    expect on_register(ana)[1..].map(
      it => "{it.supplier} {it.part_number} {it.country} {it.valid_from} {it.expires} {it.reference} {it.analyst}"
    )
      == [
        "Acme a-1 United States 2027-01-01 2027-12-31 R-1 ana",
        "Acme A-3 China 2027-01-01 2027-12-31 R-1 ana",
        "Acme A-9 China 2027-01-01 2027-12-31 R-1 ana",
      ]
    expect marked_parts(sam, id) == ["A-2"]
    split = summary_for(sam, id).split
    expect split.proven_share() == 30 and split.best_share() == 90
  })
}

test "one refusal names each line that clashes or repeats, and changes nothing" {
  play(() => {
    Door { ana, sam, id } = door.set_up()
    record_all(ana, [
      samples.declaration("Acme", "A-2", "US"),
      samples.declaration("Acme", "A-3", "CN"),
    ])
    ana.send(Server.owed.mark_asked("Acme", ["A-1"]))
    before = on_register(ana)
    expect ana.send(
      Server.letters.record(from_acme(), lines_for(["A-1", "A-2", "A-3", "a-1"]))
    ) fails e
      and e.message.lines() == [
        "Nothing was saved.",
        "Line 3: A-2 is already on file: United States from 2027-01-01 to 2027-12-31.",
        "Line 4: A-3 is contradicted by a statement on file: China from 2027-01-01 to 2027-12-31.",
        "Line 5: a-1 is repeated from line 2.",
      ]
    expect on_register(ana) == before and marked_parts(sam, id) == ["A-1"]
    expect letter_sizes(ana).is_empty()
  })
}

test "a refusal names up to 20 lines, and counts the rest" {
  (count, ending) = each(
    (20, "Line 21: P-20 is already on file: United States from 2027-01-01 to 2027-12-31."),
    (21, "And 1 more line."),
    (25, "And 5 more lines."),
  )
  play(() => {
    (ana, _) = invited("ana", :analyst)
    recording = Server.letters.record(from_acme(), lines_for(numbered(count)))
    _ = ana.send(recording)
    expect ana.send(recording) fails e
      and e.message.lines().count(line => line.starts_with("Line")) == 20
      and e.message.ends_with(ending)
  })
}

test "a letter has from 1 to 1,000 lines, and no name that can't be seen" {
  set_time_limit(2m)
  play(() => {
    (ana, _) = invited("ana", :analyst)
    for count in [0, 1001] {
      expect ana.send(Server.letters.record(from_acme(), lines_for(numbered(count)))) fails e
        and e.message == "A letter has to have from 1 to 1,000 lines."
    }

    expect ana.send(Server.letters.record(from_acme(), lines_for(["A-1", "\u{ad}"]))) fails e
      and e.message == "Line 3: the part number has to be 1 to 40 characters."
    from_nobody = Heading { ..from_acme(), supplier: "\u{ad}" }
    expect ana.send(Server.letters.record(from_nobody, lines_for(["A-1"]))) fails e
      and e.field == "supplier"
    expect on_register(ana).is_empty()

    _ = ana.send(Server.letters.record(from_acme(), lines_for(numbered(1000))))
    expect on_register(ana).map(it => it.part_number) == numbered(1000)
  })
}

test "of two letters that clash and are sent at once, one is saved whole and none of the other" {
  play(() => {
    analysts = ["ana", "ben"].map(name => invited(name, :analyst).0)
    letters = [lines_for(["A-1", "A-2"]), lines_for(["A-2", "A-3"], "CN")]
    simulate(only: [], () => {
      statuses = tasks.map_index(
        2,
        i => analysts[i].post_call(Server.letters.record(from_acme(), letters[i])).status(),
      )
      expect statuses.sorted() == [200, 400]
      expected: List<Text> = if statuses[0] == 200 {
        ["A-1 United States", "A-2 United States"]
      } else {
        ["A-2 China", "A-3 China"]
      }

      saved = on_register(analysts[0])
      expect saved.map(it => "{it.part_number} {it.country}") == expected
      kill()
      start([])
      expect on_register(analysts[0]) == saved and letter_sizes(analysts[0]) == [2]
    })
  })
}

test "whatever fails while a letter is saved, it's on file whole or not at all" {
  set_time_limit(2m)
  play(() => {
    (ana, _) = invited("ana", :analyst)
    recording = Server.letters.record(from_acme(), lines_for(numbered(3)))
    is_confirmed = simulate(() => {
      _ = ana.send(recording) catch _ { return false }
      true
    })

    kill()
    start([])
    found = (letter_sizes(ana), on_register(ana).size)
    expect found is ([3], 3) or (found is ([], 0) and not is_confirmed)
  })
}

fn proven_share(member: TestClient, id: Str) -> Text {
  "{summary_for(member, id).split.proven_share()}"
}

test "withdrawing a letter takes its remaining lines, and no other statement" {
  play(() => {
    (Door { ana, sam, id }, (ben, _)) = (door.set_up(), invited("ben", :analyst))
    record_all(ana, [Declaration { ..samples.declaration("Bolt", "B-1", "US"), reference: "R-1" }])
    recording = Server.letters.record(from_acme("R-1"), lines_for(["A-1", "A-2", "A-3"]))
    letter_id = ana.send(recording)

    // These look just like its lines.
    record_all(ana, [Declaration { ..samples.declaration("Acme", "A-7", "US"), reference: "R-1" }])
    _ = ana.send(Server.letters.record(from_acme("R-1"), lines_for(["A-8"])))
    expect proven_share(sam, id) == "80.00"

    ana.send(Server.statements.withdraw(on_register(ana)[4].id, "Typo"))
    expect proven_share(sam, id) == "70.00"
    expect ben.send(Server.letters.withdraw(letter_id, "\u{ad}")) fails e and e.field == "reason"
    ben.send(Server.letters.withdraw(letter_id, "Forged"))
    expect proven_share(sam, id) == "40.00"
    expect on_register(ana).map(it => "{it.part_number} {it.withdrawal}")
      == ["O-1 ", "B-1 ", "A-1 ben: Forged", "A-2 ben: Forged", "A-3 ana: Typo", "A-7 ", "A-8 "]

    expect ana.send(Server.letters.withdraw(letter_id, "Again")) fails e
      and e.message == "That letter has already been withdrawn."
    expect ana.send(Server.letters.withdraw("none", "Again")) fails e and e.kind is :not_found
    _ = ana.send(recording)
    expect proven_share(sam, id) == "80.00"
  })
}

test "when a letter and its lines are withdrawn at once, each line has just one withdrawal" {
  play(() => {
    analysts = ["ana", "ben", "di"].map(name => invited(name, :analyst).0)
    id = analysts[0].send(Server.letters.record(from_acme(), lines_for(["A-1", "A-2"])))
    line_id = on_register(analysts[0])[0].id
    simulate(only: [], () => {
      statuses = tasks.map_index(3, i => if i == 0 {
        analysts[i].post_call(Server.statements.withdraw(line_id, "Typo")).status()
      } else {
        analysts[i].post_call(Server.letters.withdraw(id, "Forged")).status()
      })

      expect statuses[1..].sorted() == [200, 400]
      forged = if statuses[1] == 200 { "ben: Forged" } else { "di: Forged" }
      expect on_register(analysts[0]).map(it => it.withdrawal)
        == [if statuses[0] == 200 { "ana: Typo" } else { forged }, forged]
    })
  })
}
