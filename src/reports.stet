// What the page shows of assemblies: a summary of each, and one in full. No verdict is saved, so
// none can be out of date.
import time { Date }
import server/backend { User }
import ../share/content { Line, Split, Verdict }
import ../share/parts { Part }
import ./access { Opened }
import ./account
import ./assemblies { Version }
import ./assessment { Dossier, FiledPart }
import ./evidence
import ./standings { Standings }
import ./state { Details, Region, State, Target }

pub type Finding = evidence.Finding
pub type Status = evidence.Status

pub data Goal { target: Target, region: Region, analyst: Text }

// `fewest_count` is 0 unless some statements could settle the verdict.
pub data Summary {
  key id: Text,
  team: Text,
  details: Details,
  goal: Goal?,
  split: Split,
  verdict: Verdict,
  fewest_count: Int,
}

pub data ReportedPart { part: Part, finding: Finding, asked_at: Moment? }

// The page works on `lines` to show what would happen if a statement didn't come.
pub data Report {
  summary: Summary,
  parts: List<ReportedPart>,
  lines: List<Line>,
  passes_through: Date?,
  version: Version,
  may_change: Bool,
  may_record: Bool,
}

// Whether a dossier has just what's saved: the assembly's parts, each one's statements, its target
// and that target's region.
spec fn is_dossier_of(dossier: Dossier, db: State, opened: Opened) -> Bool {
  opaque

  has_its_goal = if db.targets.row(opened.id) is some(target) {
    dossier.target == target.value.percent
      and dossier.region == db.regions.row(target.value.region_id)?.value.countries
  } else {
    dossier.target is none and dossier.region.is_empty()
  }

  has_its_goal
    and dossier.parts.map(filed => filed.part) == opened.saved.parts
    and every filed in dossier.parts {
      db.has_on_record(filed.part.details.source(), filed.statements)
    }
}

// Whether a summary has the dossier's figures for the saved shipping date.
spec fn sums_up(shown: Summary, opened: Opened, dossier: Dossier) -> Bool {
  day = opened.saved.details.ships_on
  shown.id == opened.id
    and shown.details == opened.saved.details
    and shown.goal?.target.percent == dossier.target
    and (if shown.goal is some(goal) { goal.region.countries == dossier.region })
    and dossier.has_split(day, shown.split)
    and shown.verdict == dossier.due_verdict(day)
    and shown.fewest_count == dossier.fewest(day).size
}

// The overview makes no dossiers, so this is about any that could be made.
spec fn is_summary_of(shown: Summary, db: State, opened: Opened) -> Bool {
  every dossier: Dossier {
    if is_dossier_of(dossier, db, opened) { sums_up(shown, opened, dossier) }
  }
}

export query all(user: User, db: State) -> List<Summary> {
  claim if succeeds {
    result.map(shown => shown.id) == access.assembly_ids(db, user)
  }

  claim if succeeds {
    every shown in result {
      is_summary_of(shown, db, access.assembly(db, user, shown.id))
    }
  }

  // Each is just what that assembly's own screen has, whatever was read for the others.
  claim succeeds and every i, id in access.assembly_ids(db, user) {
    if summary_of(db, user, id) returns alone { identical(alone, result[i]) }
  }

  var summaries = List<Summary>(), known = Standings()
  ids = access.assembly_ids(db, user)
  for at, id in ids {
    invariant known.follows(db) and summaries.size == at
    invariant every i in 0..at {
      summaries[i].id == ids[i]
        and is_summary_of(summaries[i], db, access.assembly(db, user, ids[i]))
    }

    invariant every i in 0..at {
      if summary_of(db, user, ids[i]) returns alone { identical(alone, summaries[i]) }
    }

    summaries.push(next_summary(db, access.assembly(db, user, id), edit known))
  }

  summaries
}

fn next_summary(db: State, opened: Opened, edit known: Standings) -> Summary {
  proved require known.follows(db)
  claim known.follows(db)
  claim result.id == opened.id and is_summary_of(result, db, opened)
  claim if lone_summary(db, opened) returns alone { identical(alone, result) }

  summary(db, opened, lines_of(db, opened, edit known))
}

// One assembly's summary by itself, as its own screen works it out. Only the proofs call these.
pub fn summary_of(db: State, user: User, id: Str) -> Summary {
  lone_summary(db, access.assembly(db, user, id))
}

fn lone_summary(db: State, opened: Opened) -> Summary {
  summary(db, opened, dossier_of(db, opened).lines(opened.saved.details.ships_on))
}

export query one(user: User, db: State, id: Text) -> Report {
  claim succeeds == access.may_see(db, user, id)
  claim if succeeds {
    asked = access.assembly(db, user, id)
    facts = dossier_of(db, asked)
    sums_up(result.summary, asked, facts)
      and facts.has_lines(asked.saved.details.ships_on, result.lines)
      and result.passes_through == facts.passes_through(asked.saved.details.ships_on)
      and result.parts.map(shown => shown.part) == asked.saved.parts
      and result.parts.map(shown => shown.finding.status.standing)
        == result.lines.map(line => line.standing)
  }

  opened = access.assembly(db, user, id)
  (dossier, day) = (dossier_of(db, opened), opened.saved.details.ships_on)
  lines = dossier.lines(day)
  Report {
    summary: summary(db, opened, lines),
    parts: dossier.parts.map(filed => ReportedPart {
      part: filed.part,
      finding: dossier.finding(filed, day),
      asked_at: db.asked_at(filed.part.details.source()),
    }),
    lines,
    passes_through: dossier.passes_through(day),
    version: Version(opened),
    may_change: access.may_change(db, user, opened.team_id),
    may_record: access.is_analyst(user.role),
  }
}

fn dossier_of(db: State, opened: Opened) -> Dossier {
  claim is_dossier_of(result, db, opened)

  goal = goal_of(db, opened)
  Dossier {
    parts: List.filled_by(opened.saved.parts.size, i => FiledPart {
      part: opened.saved.parts[i],
      statements: db.statements_for(opened.saved.sources[i]),
    }),
    region: goal?.region.countries else [],
    target: goal?.target.percent,
  }
}

// A dossier's lines on the shipping date, without the cost of making one.
pub fn lines_of(db: State, opened: Opened, edit known: Standings) -> List<Line> {
  proved require known.follows(db)
  claim known.follows(db)
  claim every dossier: Dossier {
    if is_dossier_of(dossier, db, opened) {
      dossier.has_lines(opened.saved.details.ships_on, result)
    }
  }

  (region, day) = (goal_of(db, opened)?.region.countries else [], opened.saved.details.ships_on)
  var lines = List<Line>()
  for i, part in opened.saved.parts {
    invariant known.follows(db) and lines.size == i
    invariant every j, line in lines {
      listed = opened.saved.parts[j]
      line.id == listed.id
        and line.cost == listed.details.cost()
        and standings.is_right(line.standing, db, opened.saved.sources[j], region, day)
    }

    standing = known.of(db, opened.saved.sources[i], region, day)
    lines.push(Line { id: part.id, cost: part.details.cost(), standing })
  }

  lines
}

fn goal_of(db: State, opened: Opened) -> Goal? {
  target = try db.targets.get(opened.id)
  region = db.regions.get(target.value.region_id) else panic("a region that's in use isn't deleted")
  Goal {
    target: target.value,
    region: region.value,
    analyst: account.name_of(db, target.analyst_id),
  }
}

fn summary(db: State, opened: Opened, lines: [Line]) -> Summary {
  claim every dossier: Dossier {
    if is_dossier_of(dossier, db, opened)
        and dossier.has_lines(opened.saved.details.ships_on, lines) {
      sums_up(result, opened, dossier)
    }
  }

  goal = goal_of(db, opened)
  Summary {
    id: opened.id,
    team: db.team_name(opened.team_id),
    details: opened.saved.details,
    goal,
    split: content.split(lines),
    verdict: content.verdict(lines, goal?.target.percent),
    fewest_count: assessment.fewest_of(lines, goal?.target.percent).size,
  }
}
