// An assembly's verdict, and the shares behind it.
import locale
import ../../share/countries
import ../../src/dossiers { Goal }
import ../../src/reports { Report }
import ../../src/summaries { Summary }
import ./share_bar { ShareBar, VerdictIcon }
import ./wording

pub view VerdictCard(report: Report) {
  live summary = report.summary

  <article class="card stack verdict">
    <div class="verdict-line">
      <span class="seal badge {share_bar.tone(@summary.verdict)}">
        <VerdictIcon verdict={@summary.verdict}/>
      </span>
      <div><h2>{@summary.verdict.label}</h2><p>{explanation(report)}</p></div>
    </div>
    if @summary.goal is some(goal) and not report.parts.is_empty() {
      <ShareBar split={@summary.split} target={goal.target.percent} is_large={true}/>
      <Legend summary={@summary}/>
      <Shares summary={@summary} goal={goal}/>
      <small class="muted">
        "Local means from {locale.list(goal.region.countries.map(countries.name_of), :disjunction)}. Shares are rounded down, and the verdict uses the exact costs."
      </small>
    }
  </article>
}

fn explanation(report: Report) -> Text {
  Summary { details, split, verdict, fewest_count, .. } = report.summary
  if verdict is :no_parts {
    return "There's no verdict until the team has listed some parts."
  }

  goal = report.summary.goal
    else return "There's no verdict until an analyst has set a region and a target."
  shortfall = split.shortfall(goal.target.percent)
  if report.passes_through is some(last_day) {
    slack = if last_day == details.ships_on {
      "It won't pass if shipping slips by even a day."
    } else {
      "It still passes if shipping slips as far as {locale.date(last_day)}."
    }

    return "The proven share reaches the target with {wording.cost(-shortfall, details.currency)} to spare. {slack}"
  }

  if verdict is :out_of_reach {
    gap = wording.cost(shortfall - split.owed, details.currency)
    return "Even with every missing statement it would be {gap} short. That much has to be sourced in the region instead."
  }

  "Another {wording.cost(shortfall, details.currency)} has to be proven local. {wording.statements(fewest_count)} could settle it."
}

view Legend(summary: Summary) {
  live split = summary.split
  live currency = summary.details.currency

  <ul class="legend">
    <li>
      <span class="swatch proven"></span>
      "Proven local "
      <b>{wording.cost(@split.local, @currency)}</b>
    </li>
    <li>
      <span class="swatch owed"></span>
      "Statement owed "
      <b>{wording.cost(@split.owed, @currency)}</b>
    </li>
    <li>
      <span class="swatch outside"></span>
      "Outside the region "
      <b>{wording.cost(@split.total - @split.local - @split.owed, @currency)}</b>
    </li>
    <li>"Total " <b>{wording.cost(@split.total, @currency)}</b></li>
  </ul>
}

view Shares(summary: Summary, goal: Goal) {
  <dl class="stats">
    <div>
      <dt>"Proven share"</dt>
      <dd>"{summary.split.proven_share()}%"</dd>
      <dd>"By statements in force at shipping"</dd>
    </div>
    <div>
      <dt>"Best possible share"</dt>
      <dd>"{summary.split.best_share()}%"</dd>
      <dd>"If all that's owed comes back local"</dd>
    </div>
    <div>
      <dt>"Target"</dt>
      <dd>{wording.target(goal.target.percent)}</dd>
      <dd>"{goal.region.name}, set by {goal.analyst}"</dd>
    </div>
  </dl>
}
