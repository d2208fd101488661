// What the page shows of assemblies: a summary of each, and one in full. No verdict is saved, so
// none can be out of date.
import time { Date }
import server/backend { User }
import ../share/content { Line }
import ../share/parts { Part }
import ./access
import ./assemblies { Version }
import ./dossiers
import ./evidence
import ./standings { Standings }
import ./state { State }
import ./summaries { Summary }
import ./summary_claims { on_own_screen, shows_dossier, shows_saved_data }

pub type Finding = evidence.Finding
pub type Status = evidence.Status

pub data ReportedPart { part: Part, finding: Finding, asked_at: Moment? }

// The page works on `lines` to show what would happen if a statement didn't come.
pub data Report {
  summary: Summary,
  parts: List<ReportedPart>,
  lines: List<Line>,
  passes_through: Date?,
  version: Version,
  may_change: Bool,
  may_record: Bool,
}

export query all(user: User, db: State) -> List<Summary> {
  claim if succeeds {
    result.map(shown => shown.id) == access.assembly_ids(db, user)
  }

  claim if succeeds {
    every shown in result {
      shows_saved_data(shown, db, access.assembly(db, user, shown.id))
    }
  }

  // Each is just what that assembly's own screen has, whatever was read for the others.
  claim succeeds and every i, id in access.assembly_ids(db, user) {
    if on_own_screen(db, access.assembly(db, user, id)) returns alone {
      identical(alone, result[i])
    }
  }

  var found = List<Summary>(), known = Standings()
  ids = access.assembly_ids(db, user)
  for at, id in ids {
    invariant known.follows(db) and found.size == at
    invariant every i in 0..at {
      found[i].id == ids[i] and shows_saved_data(found[i], db, access.assembly(db, user, ids[i]))
    }

    invariant every i in 0..at {
      if on_own_screen(db, access.assembly(db, user, ids[i])) returns alone {
        identical(alone, found[i])
      }
    }

    found.push(summaries.for_overview(db, access.assembly(db, user, id), edit known))
  }

  found
}

export query one(user: User, db: State, id: Text) -> Report {
  claim succeeds == access.may_see(db, user, id)
  claim if succeeds {
    asked = access.assembly(db, user, id)
    facts = dossiers.load(db, asked)
    shows_dossier(result.summary, asked, facts)
      and facts.has_lines(asked.saved.details.ships_on, result.lines)
      and result.passes_through == facts.passes_through(asked.saved.details.ships_on)
      and result.parts.map(shown => shown.part) == asked.saved.parts
      and result.parts.map(shown => shown.finding.status.standing)
        == result.lines.map(line => line.standing)
  }

  opened = access.assembly(db, user, id)
  (dossier, day) = (dossiers.load(db, opened), opened.saved.details.ships_on)
  lines = dossier.lines(day)
  Report {
    summary: summaries.from_lines(db, opened, lines),
    parts: dossier.parts.map(filed => ReportedPart {
      part: filed.part,
      finding: dossier.finding(filed, day),
      asked_at: db.asked_at(filed.part.details.source()),
    }),
    lines,
    passes_through: dossier.passes_through(day),
    version: Version(opened),
    may_change: access.may_change(db, user, opened.team_id),
    may_record: access.is_analyst(user.role),
  }
}
