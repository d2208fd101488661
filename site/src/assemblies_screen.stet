// The first screen, which lists the assemblies that the person may see.
import fields
import icons { Icon }
import locale
import time { Date }
import extra/data_table { column, DataTable, FilterOption }
import ../../share/content { Percent, Verdict }
import ../../src/reports
import ../../src/summaries { Summary }
import ../../src/roles { Role }
import ./assembly_forms { NewAssemblyDialog }
import ./layout { Shell }
import ./share_bar { ShareBar, VerdictBadge }
import ./wording
import ../../src/account
import ../../src/assemblies

view AssembliesScreen() at "/" in Shell {
  live me = await Server.account.me()
  live summaries = await Server.reports.all()
  live own_teams = await Server.assemblies.own_teams()
  var is_adding = false

  <title>"Assemblies"</title>
  <header>
    <hgroup>
      <h1>"Assemblies"</h1>
      if @me.role is :analyst {
        <p>"Every team's, each judged for its shipping date"</p>
      } else if not @own_teams.is_empty() {
        <p>
          "{locale.list(@own_teams.map(team => team.name))} · each judged for its shipping date"
        </p>
      }
    </hgroup>
    if not @own_teams.is_empty() {
      <button class="primary" on.click={@is_adding = true}>"New assembly"</button>
    }
  </header>
  if @summaries.is_empty() {
    <div class="empty">
      <Icon name={icons.boxes}/>
      <p>{why_empty(@me.role, is_on_team: not @own_teams.is_empty())}</p>
      if @me.role is :admin {
        <div class="row">
          <a class="button" href="/people">"Invite people"</a>
          <a class="button" href="/teams">"Set up teams"</a>
        </div>
      }
    </div>
  } else {
    <Tally verdicts={@summaries.map(summary => summary.verdict)}/>
    <AssemblyTable summaries={@summaries}/>
  }
  if @is_adding {
    <NewAssemblyDialog teams={@own_teams} on.close={@is_adding = false}/>
  }
}

table why_empty(role: Role, is_on_team: Bool) -> Str {
  _        | true => "Add an assembly and list its parts, to see how much of it is proven local."
  :analyst | _    => "No team has added an assembly yet. Meanwhile, you can define regions and record statements."
  :admin   | _    => "Admins don't see the teams' assemblies. Invite an analyst and the teams' members, and they'll do the rest."
  :member  | _    => "You aren't on a team yet. Ask an admin to put you on one."
}

view Tally(verdicts: [Verdict]) {
  <dl class="stats">
    <div><dt class="status success">"Pass"</dt><dd>{verdicts.count(it => it is :passes)}</dd></div>
    <div>
      <dt class="status warning">"Not yet proven"</dt>
      <dd>{verdicts.count(it => it is :unproven)}</dd>
    </div>
    <div>
      <dt class="status danger">"Out of reach"</dt>
      <dd>{verdicts.count(it => it is :out_of_reach)}</dd>
    </div>
    <div>
      <dt class="status">"Not ready to judge"</dt>
      <dd>{verdicts.count(it => it is :no_target | :no_parts)}</dd>
    </div>
  </dl>
}

// What the table sorts and searches by.
data Row {
  id: Text,
  name: Text,
  team: Text,
  ships_on: Date,
  proven: Percent?,
  best: Percent?,
  target: Percent?,
  verdict: Verdict,
}

Row is fields.Fields

fn row_of(summary: Summary) -> Row {
  is_judged = summary.verdict is not (:no_target | :no_parts)
  Row {
    id: summary.id,
    name: summary.details.name,
    team: summary.team,
    ships_on: summary.details.ships_on,
    proven: if is_judged { summary.split.proven_share() } else { none },
    best: if is_judged { summary.split.best_share() } else { none },
    target: summary.goal?.target.percent,
    verdict: summary.verdict,
  }
}

view AssemblyTable(summaries: [Summary]) {
  live columns = [
    column("name", "Assembly", cell_class: "wrap"),
    column("team", "Team", filter: true, cell_class: "wrap"),
    column("ships_on", "Ships"),
    column("bar", "Local content", has_data: false),
    column("proven", "Proven"),
    column("best", "At best"),
    column("target", "Target"),
    column("verdict", "Verdict", options: Verdict.all.map(it => FilterOption {
      value: it.name,
      label: it.label,
    })),
  ]
  live by_id = Map.of(summaries, summary => (summary.id, summary))
  live table =
    data_table.table(summaries.map(row_of), row => row.id, @columns, default_sort: "ships_on")

  <DataTable table={@table} label="Assemblies">
    view cell(row, field) {
      if @by_id.get(row.id) is some(summary) { <Cell row={row} summary={summary} field={field}/> }
    }
  </DataTable>
}

view Cell(row: Row, summary: Summary, field: Str) {
  match field {
    "name" => <a class="row-link" href="/assemblies/{row.id}"><b>{row.name}</b></a>
    "team" => "{row.team}"
    "ships_on" => <div class="two-lines">
      {locale.date(row.ships_on)}<small>{wording.days_until(row.ships_on)}</small>
    </div>
    "bar" => if row.target is some(target) { <ShareBar split={summary.split} target={target}/> }
    "proven" => if row.proven is some(share) { <b>"{share}%"</b> }
    "best" => if row.best is some(share) { "{share}%" }
    "target" => if summary.goal is some(goal) {
      <div class="two-lines">
        {wording.target(goal.target.percent)}<small>{goal.region.name}</small>
      </div>
    }
    else => <div class="two-lines">
      <VerdictBadge verdict={row.verdict}/>
      if summary.fewest_count > 0 {
        <small>"{wording.statements(summary.fewest_count)} away"</small>
      }
    </div>
  }
}
