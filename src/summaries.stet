// An assembly's figures and verdict, which the overview and its own screen both show.
import ../share/content { Line, Split, Verdict }
import ./access { Opened }
import ./assessment { Dossier }
import ./dossiers { Goal, goal_of, is_dossier_of }
import ./standings { Standings }
import ./state { Details, State }
import ./summary_claims { on_own_screen, shows_dossier, shows_saved_data }

// `fewest_count` is 0 unless some statements could settle the verdict.
pub data Summary {
  key id: Text,
  team: Text,
  details: Details,
  goal: Goal?,
  split: Split,
  verdict: Verdict,
  fewest_count: Int,
}

// `lines` are the assembly's on its shipping date.
pub fn from_lines(db: State, opened: Opened, lines: [Line]) -> Summary {
  claim every dossier: Dossier {
    if is_dossier_of(dossier, db, opened)
        and dossier.has_lines(opened.saved.details.ships_on, lines) {
      shows_dossier(result, opened, dossier)
    }
  }

  goal = goal_of(db, opened)
  Summary {
    id: opened.id,
    team: db.team_name(opened.team_id),
    details: opened.saved.details,
    goal,
    split: content.split(lines),
    verdict: content.verdict(lines, goal?.target.percent),
    fewest_count: assessment.fewest_of(lines, goal?.target.percent).size,
  }
}

// Loads no dossier, and reads only the statements that aren't `known` yet.
pub fn for_overview(db: State, opened: Opened, edit known: Standings) -> Summary {
  proved require known.follows(db)
  claim known.follows(db)
  claim result.id == opened.id and shows_saved_data(result, db, opened)
  claim if on_own_screen(db, opened) returns alone { identical(alone, result) }

  from_lines(db, opened, known.lines(db, opened))
}
