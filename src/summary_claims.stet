// What the claims about summaries are written in. The server runs none of this.
import ./access { Opened }
import ./assessment { Dossier }
import ./dossiers { is_dossier_of }
import ./state { State }
import ./summaries { Summary }

// Whether a summary has the dossier's figures for the saved shipping date.
pub spec fn shows_dossier(shown: Summary, opened: Opened, dossier: Dossier) -> Bool {
  day = opened.saved.details.ships_on
  shown.id == opened.id
    and shown.details == opened.saved.details
    and shown.goal?.target.percent == dossier.target
    and (if shown.goal is some(goal) { goal.region.countries == dossier.region })
    and dossier.has_split(day, shown.split)
    and shown.verdict == dossier.due_verdict(day)
    and shown.fewest_count == assessment.fewest_of(dossier.lines(day), dossier.target).size
}

// The same for any dossier that could be loaded, since the overview loads none.
pub spec fn shows_saved_data(shown: Summary, db: State, opened: Opened) -> Bool {
  every dossier: Dossier {
    if is_dossier_of(dossier, db, opened) { shows_dossier(shown, opened, dossier) }
  }
}

// The summary as `reports.one` works it out. It's ordinary code, since privacy.stet has to call it.
pub fn on_own_screen(db: State, opened: Opened) -> Summary {
  summaries.from_lines(db, opened, dossiers.load(db, opened).lines(opened.saved.details.ships_on))
}
