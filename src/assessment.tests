import ../share/parts { PartDetails }
import ./support/samples { day, statement }

type Small = Int where 1 <= it <= 9

// Each period is a statement's first day in June, and how many more days it lasts.
data Drawn { cost: Small, is_foreign: Bool, periods: List<(Small, Small)> }

fn june(date: Int) -> Text { "2027-06-{date.zero_pad(2)}" }

fn dossier_of(drawn: [Drawn], tenths: Small) -> Dossier {
  filed = List.filled_by(drawn.size, i => FiledPart {
    part: Part {
      id: "{i}",
      details: PartDetails {
        number: "{i}",
        supplier: "Acme",
        quantity: drawn[i].cost,
        unit_cost: 0.0001,
      },
    },
    statements: drawn[i].periods.map(((first, more)) => {
      statement(if drawn[i].is_foreign { "CN" } else { "US" }, june(first), june(first + more))
    }),
  })

  Dossier { parts: filed, region: ["US"], target: content.Percent.units(tenths * 1000) }
}

fn verdict(dossier: Dossier, ships_on: Date) -> Verdict {
  content.verdict(dossier.lines(ships_on), dossier.target)
}

test "a pass lasts for as long as trying each day says" (drawn: [Drawn; 4], tenths: Small) {
  dossier = dossier_of(drawn, tenths)
  var last_pass: Date? = none
  for date in 8..=30 {
    if verdict(dossier, day(june(date))) is not :passes { break }
    last_pass = day(june(date))
  }

  expect dossier.passes_through(day(june(8))) == last_pass
}

test "an assembly passes as soon as the last of the fewest is recorded" (
  drawn: [Drawn; 6],
  tenths: Small,
) {
  var dossier = dossier_of(drawn, tenths)
  ships_on = day(june(16))
  picked = fewest.to_pass(dossier.lines(ships_on), content.Percent.units(tenths * 1000))
  for line in picked else [] {
    expect verdict(dossier, ships_on) is :unproven
    at = line.id.to_int() else panic("an id is a position")
    dossier.parts[at].statements.push(statement("US", june(16), june(16)))
  }

  expect verdict(dossier, ships_on)
    == if picked is none { Verdict.out_of_reach } else { Verdict.passes }
}

test "a statement can last to the end of the calendar" {
  var dossier = dossier_of([Drawn { cost: 1, is_foreign: false, periods: [] }], 9)
  dossier.parts[0].statements.push(statement("US", june(1), "9999-12-31"))
  expect dossier.passes_through(day(june(8))) == day("9999-12-31")
}
