// What people do and read by calling the server, with no page.
import calls { Edit, LateEdit, Seen }
import time
import extra/data_table { Query }
import server/scenarios { TestClient, wait }
import ../../share/content { TargetPercent }
import ../../share/parts { Part, PartDetails }
import ../account { signed_in }
import ../assemblies
import ../evidence { Declaration }
import ../part_lists
import ../people { invited }
import ../prices
import ../regions { Region }
import ../register { Entry }
import ../reports
import ../summaries { Summary }
import ../state { Target }
import ../statements
import ../targets
import ../teams
import ./samples { details }

// Invites someone, and makes a team of just them.
pub fn on_new_team(name: Str, team: Str) -> TestClient {
  (admin, (member, id)) = (signed_in("admin"), invited(name))
  admin.send(Server.teams.add_member(admin.send(Server.teams.add(team)), id))
  member
}

pub fn wait_until(moment: Str) {
  wait((time.parse(moment) else panic("that's a time")) - Clock.now())
}

// ## A team's work

// Adds an assembly to the member's first team, and returns its id.
pub fn add_assembly(member: TestClient, name: Str, ships_on: Str = "2027-06-15") -> Text {
  team_id = member.send(Server.assemblies.own_teams())[0].id
  member.send(Server.assemblies.add(team_id, details(name, ships_on)))
}

pub fn add_parts(member: TestClient, id: Str, rows: List<PartDetails>) {
  member.send(Server.part_lists.merge(Seen.of(member.send(Server.reports.one(id)).version), rows))
}

// Saves `now` over an assembly's first part, and carries its cost.
pub fn carry_first(member: TestClient, id: Str, now: PartDetails) -> Int {
  first = listed_parts(member, id)[0]
  member.send(Server.prices.carry(id, first.id, LateEdit { was: first.details, now }))
}

// ## An analyst's work

pub fn add_usmca(analyst: TestClient) -> Text {
  analyst.send(Server.regions.add(Region { name: "USMCA", countries: ["CA", "MX", "US"] }))
}

// It's for the first region, in the order of their names.
pub fn set_target(analyst: TestClient, id: Str, percent: TargetPercent) {
  target = Target { region_id: analyst.send(Server.regions.list())[0].id, percent }
  was = analyst.send(Server.reports.one(id)).summary.goal?.target
  _ = analyst.send(Server.targets.set(id, Edit.of(was, some(target))))
}

pub fn record_all(analyst: TestClient, declarations: [Declaration]) {
  for declared in declarations { _ = analyst.send(Server.statements.record(declared)) }
}

// ## What they read

pub fn summary_for(person: TestClient, id: Str) -> Summary {
  person.send(Server.reports.one(id)).summary
}

pub fn listed_parts(member: TestClient, id: Str) -> List<Part> {
  member.send(Server.reports.one(id)).parts.map(reported => reported.part)
}

// The numbers of those that are marked as asked for.
pub fn marked_parts(member: TestClient, id: Str) -> List<Text> {
  reported = member.send(Server.reports.one(id)).parts
  reported.filter(it => it.asked_at is not none).map(it => Text(it.part.details.number))
}

// Oldest first.
pub fn on_register(analyst: TestClient) -> List<Entry> {
  analyst.send(Server.register.list(Query { sort: "recorded_at", page_size: 1000 })).rows
}
