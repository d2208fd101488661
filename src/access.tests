import calls { Edit, LateEdit, Seen }
import extra/data_table { Query }
import server/access_test { Customer }
import server/scenarios { anonymous, Reply, TestClient }
import server/two_worlds
import ../share/content { TargetPercent }
import ../share/parts { PartDetails }
import ./account { joined, signed_in }
import ./assemblies { Version }
import ./letter_list
import ./letters
import ./main { play }
import ./owed
import ./part_lists
import ./people { invited }
import ./prices
import ./regions { ListedRegion, Region }
import ./register
import ./reports
import ./state { Target }
import ./statements
import ./support/door { Door }
import ./support/front_seat { FrontSeat }
import ./support/samples { declaration, details, from_acme, lines_for, part }
import ./support/server_calls {
  add_assembly, add_parts, add_usmca, carry_first, listed_parts, on_new_team, set_target,
}
import ./targets

// This fails if a user can see or change what's another's, or use what's only for staff. It finds
// each export by itself.
test "each route keeps users apart" with scenarios {
  set_time_limit(5m)
  access_test.run(play, set_up_users, [
    :shared("/_calls/account/join"),
    :shared("/_calls/reset/*"),
  ])
}

// This plays a scene twice, changing only a secret, and fails if any route then sends an outsider
// something different.
test "only an admin can tell what a member's email address is" with scenarios {
  set_time_limit(5m)
  two_worlds.run(play, worlds => {
    (admin, (bo, _)) = (signed_in("admin"), invited("bo"))
    _ = worlds.secretly_either(
      owner: admin,
      outsiders: [bo, anonymous()],
      () => admin.post_call(Server.people.invite("Ann", "ann@example.com", :member)),
      () => admin.post_call(Server.people.invite("Ann", "amy@example.com", :member)),
    )
    try_analysts_work([bo, anonymous()])
  })
}

test "no reply tells another team or an admin what a team buys, from whom or for how much"
    with scenarios {
  set_time_limit(5m)
  two_worlds.run(
    play,
    worlds => {
      (FrontSeat { sam, seat, .. }, cy, admin) =
        (front_seat.set_up(), on_new_team("cy", "Chassis"), signed_in("admin"))
      add_parts(cy, add_assembly(cy, "Axle"), [part("A-1", "Bolt", "Acme", 1, 3)])
      _ = worlds.secretly_either(
        owner: sam,
        outsiders: [cy, admin, anonymous()],
        () => sam.post_call(Server.part_lists.add(seat, part("A-1", "Bolt", "Acme", 4, 7))),
        () => sam.post_call(Server.part_lists.add(seat, part("Z-9", "Fan", "Zenith", 1, 900))),
      )
      edit_own_part(cy)
      try_analysts_work([cy, admin, anonymous()])
    },
    except: [joining_a_team],
  )
}

test "no reply tells another team or an admin whether an assembly exists" with scenarios {
  set_time_limit(5m)
  two_worlds.run(
    play,
    worlds => {
      Cast { ana, sam, outsiders } = gather_cast()
      added = worlds.secretly(
        owner: sam,
        outsiders: outsiders,
        () => add_with_bolt(sam, ana, "Seat", "2027-04-01", 75),
      )
      pry(outsiders, added)
    },
    except: [joining_a_team],
  )
}

test "no reply tells another team or an admin an assembly's name, shipping date or target"
    with scenarios {
  set_time_limit(5m)
  two_worlds.run(
    play,
    worlds => {
      Cast { ana, sam, outsiders } = gather_cast()
      added = worlds.secretly_either(
        owner: sam,
        outsiders: outsiders,
        () => add_with_bolt(sam, ana, "Axle", "2027-06-15", 60),  // This is just like Cy's own.
        () => add_with_bolt(sam, ana, "Hydrogen tank", "2027-03-02", 99.5),
      )
      pry(outsiders, added)
    },
    except: [joining_a_team],
  )
}

test "a team sees its own line of a letter, and nothing of the others or how many there are"
    with scenarios {
  set_time_limit(5m)
  two_worlds.run(
    play,
    worlds => {
      (Door { ana, sam, id }, cy) = (door.set_up(), on_new_team("cy", "Chassis"))
      add_parts(cy, add_assembly(cy, "Axle"), [part("Z-1", "Fan", "Acme", 1, 3)])
      outsiders = [copy sam, signed_in("admin"), anonymous()]
      recorded = worlds.secretly_either(
        owner: ana,
        outsiders: outsiders,
        () => ana.post_call(Server.letters.record(from_acme(), lines_for(["Z-1", "A-1"]))),
        () => ana.post_call(Server.letters.record(from_acme(), lines_for(["A-1"]))),
      )
      expect sam.send(Server.reports.one(id)).parts[1].finding.status is :local
      edit_own_part(sam)
      for outsider in outsiders { try_letter(outsider, recorded.text_at("")) }
      try_analysts_work(outsiders)
    },
    except: [joining_a_team],
  )
}

fn try_letter(outsider: TestClient, id: Str) {
  renewing = Server.letters.record(from_acme(expires: "2028-12-31"), lines_for(["A-1"]), id)
  for reply in [
    outsider.post_call(Server.letter_list.search(Query {})),
    outsider.post_call(Server.letter_list.one(id)),
    outsider.post_call(Server.register.lines_of(id, Query {})),
    outsider.post_call(Server.letters.unlisted("Acme", ["Z-1"])),
    outsider.post_call(Server.letters.renewal(id)),
    outsider.post_call(renewing),
    outsider.post_call(Server.letters.withdraw(id, "Forged")),
  ] {
    expect reply.status() is 401 | 403
  }
}

// two_worlds can't guess which ids go together. This takes the name of one world's secret part.
fn edit_own_part(member: TestClient) {
  id = member.send(Server.reports.all())[0].id
  listed = listed_parts(member, id)[0]
  change = Edit.of(listed.details, part("Z-9", "Fan", "Zenith", 1, 3))
  _ = member.send(Server.part_lists.update(id, listed.id, change))
  expect carry_first(member, id, part("Z-9", "Fan", "Zenith", 1, 4)) == 0
}

// An admin may put themselves on a team.
const joining_a_team = "POST /_calls/teams/add_member"

// The first outsider is Cy, whose team has an axle.
data Cast { ana: TestClient, sam: TestClient, outsiders: List<TestClient> }

fn gather_cast() -> Cast {
  ((ana, _), sam, cy) =
    (invited("ana", :analyst), on_new_team("sam", "Seating"), on_new_team("cy", "Chassis"))
  _ = add_usmca(ana)
  _ = add_with_bolt(cy, ana, "Axle", "2027-06-15", 60)
  Cast { ana, sam, outsiders: [cy, signed_in("admin"), anonymous()] }
}

// Adds an assembly with a bolt and a target, and returns the reply that has its id.
fn add_with_bolt(
  member: TestClient,
  analyst: TestClient,
  name: Str,
  ships_on: Str,
  percent: TargetPercent,
) -> Reply {
  team_id = member.send(Server.assemblies.own_teams())[0].id
  added = member.post_call(Server.assemblies.add(team_id, details(name, ships_on)))
  add_parts(member, added.text_at(""), [acme_bolt])
  set_target(analyst, added.text_at(""), percent)
  added
}

const acme_bolt = part("A-1", "Bolt", "Acme", 1, 3)

// The outsiders try calls with the hidden id, whose refusals are compared too, and Cy makes ids of
// their own.
fn pry(outsiders: [TestClient], added: Reply) {
  id = added.text_at("")
  seen = Seen.of(Version { id, revision: 2 })
  for outsider in outsiders {
    expect outsider.send(Server.reports.one(id)) fails _
    expect outsider.send(
      Server.assemblies.update(id, Edit.of(details("Axle"), details("Mine")))
    ) fails _
    expect outsider.send(Server.assemblies.delete(seen)) fails _
    expect outsider.send(Server.part_lists.add(id, acme_bolt)) fails _
    expect outsider.send(Server.part_lists.merge(seen, [acme_bolt])) fails _
    expect outsider.send(Server.prices.carry(id, "1", LateEdit {
      was: acme_bolt,
      now: acme_bolt,
    })) fails _

    expect outsider.send(Server.targets.set(id, Edit.of(none, some(Target {
      region_id: "north",
      percent: 1,
    })))) fails _
  }

  own_id = add_assembly(outsiders[0], "Seat")
  add_parts(outsiders[0], own_id, [acme_bolt])
  expect carry_first(outsiders[0], own_id, PartDetails { ..acme_bolt, unit_cost: 4 }) == 1
  try_analysts_work(outsiders)
}

// two_worlds can't find good arguments, so the scenes make these calls for it.
fn try_analysts_work(outsiders: [TestClient]) {
  region = Region { name: "North", countries: ["US"] }
  listed = ListedRegion { id: "north", region, analyst: "ana", target_count: 0 }
  for outsider in outsiders {
    expect outsider.send(Server.owed.worklist(:everything, "", 1)) fails _
    expect outsider.send(Server.regions.add(region)) fails _
    expect outsider.send(Server.regions.update(listed.id, Edit.of(region, region))) fails _
    expect outsider.send(Server.regions.delete(Seen.of(listed))) fails _
    expect outsider.send(Server.statements.record(declaration("Acme", "A-1", "US"))) fails _
    expect outsider.send(Server.letters.record(from_acme(), lines_for(["A-1"]))) fails _
    expect outsider.send(Server.letters.withdraw("letter", "Forged")) fails _
    expect outsider.send(Server.letters.unlisted("Zenith", ["Z-9"])) fails _
  }
}

const only_for_admins = "/_calls/people/* /_calls/teams/*"

const only_for_analysts = "/_calls/letter_list/* /_calls/letters/* /_calls/owed/* /_calls/regions/* /_calls/register/* /_calls/statements/* /_calls/targets/*"

// This is called for each of two users, on one server. If the test can't make an export work, it
// prints a line to add here, and a release waits for that.
fn set_up_users(name: Str) -> Customer {
  (user, signed_out, admin) =
    (on_new_team(name, "Team {name}"), joined("old-{name}"), signed_in("admin"))
  expect signed_out.post("/_calls/sign_out", "").status() == 204
  ((analyst, _), (leaver, leaver_id)) =
    (invited("analyst-{name}", :analyst), invited("left-{name}", :analyst))
  list_parts(user, name)
  _ = analyst.send(Server.regions.add(Region { name: "Region {name}", countries: ["US"] }))
  _ = analyst.send(Server.statements.record(declaration("Supplier {name}", "A-1", "US")))
  _ = analyst.send(Server.letters.record(from_acme(), lines_for(["L-{name}"])))
  Customer {
    people: [user],
    staff: [copy admin, copy analyst],  // They may see every user's data.
    staff_only: "{only_for_admins} {only_for_analysts}".words().list().map(route => Text(route)),
    refused: [
      (signed_out, "/_calls/account/me"),
      (analyst, only_for_admins),
      (copy admin, only_for_analysts),
    ],
    leavers: [(leaver, admin.new_call(Server.people.set_disabled(leaver_id, true)))],
  }
}

// The test copies these calls, since it can't guess which ids go together.
fn list_parts(member: TestClient, name: Str) {
  id = add_assembly(member, "Seat of {name}")
  add_parts(member, id, ["A-1", "A-2", "A-3"].map(number => PartDetails {
    number,
    supplier: "Supplier {name}",
    unit_cost: 12.5,
  }))

  listed = listed_parts(member, id)
  _ = member.send(
    Server.part_lists.update(id, listed[0].id, Edit.of(listed[0].details, listed[0].details))
  )
  _ = carry_first(member, id, listed[0].details)
  member.send(Server.part_lists.remove(id, Seen.of(listed[2])))
}
