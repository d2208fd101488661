// These tests break each rule and each invariant on purpose. The mutations never do, so nothing
// else would notice if one were weakened or removed.
import calls
import ../share/parts { Part, PartDetails }
import ./assemblies
import ./part_lists
import ./prices
import ./statements
import ./support/samples { day, part, statement }

const by_acme = statement("US", "2027-01-01", "2027-12-31")
const renewal = statement("US", "2028-01-01", "2028-12-31")
const usmca = by_ana(Region { name: "USMCA", countries: ["US"] })
const place = Place { since: Moment.epoch() }

// Sam's team has a seat, and Cy is on another team.
fn sample_state() -> State {
  var db = State {}
  db.teams.insert("seating", Team { name: "Seating" })
  db.places.insert(("seating", "sam"), place)
  db.teams.insert("chassis", Team { name: "Chassis" })
  db.places.insert(("chassis", "cy"), place)
  db.assemblies.insert("seat", assembly_of("seating", "Seat"))
  db.regions.insert("usmca", usmca)
  db.targets.insert("seat", by_ana(Target { region_id: "usmca", percent: 75 }))
  db.statements.insert("first", by_acme)
  db
}

fn by_ana<T>(take value: T) -> Decided<T> { Decided { value, analyst_id: "ana" } }

// It ships `days` from today.
fn assembly_of(
  team_id: Str,
  name: Name = "Seat",
  take parts: List<Part> = [],
  days: Int = 0,
) -> Private<Assembly> {
  details = Details { name, ships_on: time.date(Moment.epoch() + 24h * days) }
  Private(team_id, Assembly(details, parts))
}

// Its number is its id too.
fn listed(number: Str, supplier: Str = "Acme") -> Part {
  Part { id: number, details: part(number, "", supplier, 1, 1) }
}

// Returns the name of the rule that stops `user_id` from making this edit, if one does.
fn broken_rule(
  user_id: Str,
  role: Role = :member,
  before: State = sample_state(),
  make_edit: fn(edit State),
) -> Text? {
  var after = copy before, tx = saved_state.fake_tx(user_id, Moment.epoch(), role.rank())
  make_edit(edit after)
  saved_state.run_rules(before, after, edit tx)
  tx.broken_rule.map(rule => "{rule.text()}")
}

fn is_allowed(user_id: Str, role: Role = :member, make_edit: fn(edit State)) -> Bool {
  broken_rule(user_id, role, make_edit) is none
}

test "only an admin can set someone else's name" {
  expect is_allowed("ann", current => current.names.put("ann", "Ann"))
  expect not is_allowed("bo", current => current.names.put("ann", "Ann"))
  expect is_allowed("bo", :admin, current => current.names.put("ann", "Ann"))
}

test "only an admin changes a team" {
  role: Role = each(:member, :analyst, :admin)
  expect is_allowed("ann", role, db => db.teams.put("seats", Team { name: "Seats" }))
    == (role is :admin)
  expect is_allowed("cy", role, db => db.places.put(("seating", "cy"), place)) == (role is :admin)
}

fn delete_seat(edit db: State) {
  db.assemblies.remove("seat")
  db.targets.remove("seat")
}

test "only its team changes an assembly" {
  (user_id, role) = (each("sam", "cy"), each(Role.member, Role.analyst, Role.admin))
  bench = assembly_of("seating", "Bench")
  expect is_allowed(user_id, role, db => db.assemblies.put(each("seat", "new"), bench))
    == (user_id == "sam")
  expect is_allowed(user_id, role, delete_seat) == (user_id == "sam")
  expect not is_allowed(
    user_id,
    role,
    db => db.assemblies.put("seat", assembly_of("chassis", "Seat")),
  )
}

test "no assembly lists a part twice, or is backdated" {
  (days, second_number) = (each(-1, 0, 1), each("a-1", "A-2"))
  stored = assembly_of("seating", parts: [listed("A-1"), listed(second_number)], days: days)
  expect is_allowed("sam", db => db.assemblies.put("seat", stored))
    == (days >= 0 and second_number == "A-2")
}

test "no part changes after its shipping date, even in a change that moves the date" {
  days = each(-1, 0, 1)
  var before = sample_state()
  before.assemblies.put("seat", assembly_of("seating", parts: [listed("A-1")], days: days))
  numbers: List<Text> = each([], ["A-1"], ["a-1"], ["A-1", "A-2"])
  changed = assembly_of("seating", "Bench", numbers.map(number => listed(number)), each(days, 9))
  expect broken_rule("sam", before: before, db => db.assemblies.put("seat", changed))
    == if days < 0 and numbers != ["A-1"] {
      "no part changes after its shipping date"
    } else {
      none
    }

  expect broken_rule("sam", before: before, delete_seat) is none
}

// No mutation moves an assembly, but the rules would let someone who is on both teams.
test "an assembly that changes teams is new to its team, though its parts stay locked" {
  (name, days, number, rule) = each(
    ("Seat", 0, "A-1", none),
    ("Seat", -1, "A-1", some("no assembly is backdated")),
    ("Seat", -1, "A-2", some("no part changes after its shipping date")),
    ("\u{ad}", 0, "A-1", some("no name is entered that can't be seen")),
  )
  var before = sample_state()
  before.places.put(("chassis", "sam"), place)
  before.assemblies.put("seat", assembly_of("seating", name, [listed("A-1")], days))
  moved = assembly_of("chassis", name, [listed(number)], if number == "A-1" { days } else { 9 })
  expect broken_rule("sam", before: before, db => db.assemblies.put("seat", moved)) == rule
}

test "no assembly takes its team over 200, but a team that has more can work on them" {
  count = each(199, 200, 202)
  var before = sample_state()
  for i in 1..count {
    before.assemblies.put("{i}", assembly_of("seating", "Spare"))
  }

  bench = assembly_of("seating", "Bench")
  expect broken_rule("sam", before: before, db => db.assemblies.put("new", bench))
    == if count < 200 { none } else { "no assembly takes its team over the limit" }
  expect broken_rule("sam", before: before, db => db.assemblies.put("seat", bench)) is none
  expect broken_rule("sam", before: before, delete_seat) is none
}

test "no two parts of an assembly have one id" {
  stored = assembly_of("seating", parts: [listed("A-1"), Part { ..listed("A-2"), id: "A-1" }])
  expect broken_rule("sam", db => db.assemblies.put("seat", stored))
    == "no assembly lists a part twice"
}

test "only an analyst defines a region or sets a target" {
  role: Role = each(:member, :analyst, :admin)
  (region, target) =
    (Region { name: "USMCA", countries: ["CN"] }, Target { region_id: "usmca", percent: 1 })
  expect is_allowed("sam", role, db => db.regions.put("usmca", by_ana(region)))
    == (role is :analyst)
  expect is_allowed("sam", role, db => db.targets.put("seat", by_ana(target))) == (role is :analyst)
  expect is_allowed("sam", role, db => db.targets.remove("seat")) == (role is :analyst)
}

fn withdrawn_by(analyst_id: Str) -> Statement {
  Statement {
    ..by_acme,
    withdrawal: evidence.Withdrawal { analyst_id, at: Moment.epoch(), reason: "Unsigned" },
  }
}

test "only an analyst asks for, records or withdraws a statement" {
  role: Role = each(:member, :analyst, :admin)
  expect is_allowed("ana", role, db => db.requests.put(("acme", "a-1"), by_ana(Moment.epoch())))
    == (role is :analyst)
  expect is_allowed("ana", role, db => db.statements.put("second", renewal)) == (role is :analyst)
  expect is_allowed("ana", role, db => db.statements.put("first", withdrawn_by("ana")))
    == (role is :analyst)
}

test "a statement is signed, and can only be withdrawn" {
  var extended = withdrawn_by("ana")
  extended.declared.expires = day("2030-01-01")
  expect not is_allowed("ana", :analyst, db => db.statements.put("first", extended))
  expect not is_allowed("ana", :analyst, db => db.statements.remove("first"))
  expect not is_allowed("bo", :analyst, db => db.statements.put("second", renewal))
  expect not is_allowed("bo", :analyst, db => db.statements.put("first", withdrawn_by("ana")))
}

test "a withdrawal can't be undone or signed again, and no statement begins with one" {
  var before = sample_state()
  before.statements.put("first", withdrawn_by("bo"))
  (id, statement) =
    each(("first", by_acme), ("first", withdrawn_by("ana")), ("second", withdrawn_by("ana")))
  expect broken_rule("ana", :analyst, before, db => db.statements.put(id, statement))
    == "a statement is signed, and can only be withdrawn"
}

fn letter_of(line_count: Int, analyst_id: Str = "ana") -> Letter {
  evidence.Declaration { supplier, valid_from, expires, .. } = by_acme.declared
  heading = evidence.Heading { supplier, valid_from, expires }
  Letter { heading, line_count, analyst_id, recorded_at: Moment.epoch() }
}

fn line_for(part_number: Str) -> Statement {
  var line = Statement { ..by_acme, letter_id: "letter" }
  line.declared.part_number = part_number
  line
}

fn add_letter(edit db: State, letter: Letter, lines: [Statement]) {
  db.letters.put("letter", letter)
  for i, line in lines { db.statements.put("line {i}", line) }
}

test "only an analyst records a letter, which is signed and never changes" {
  role: Role = each(:member, :analyst, :admin)
  lines = [line_for("B-1")]
  expect is_allowed("ana", role, db => add_letter(edit db, letter_of(1), lines))
    == (role is :analyst)
  expect broken_rule("ana", :admin, db => add_letter(edit db, letter_of(1), []))
    == "only an analyst asks for, records or withdraws a statement"
  rule = "a letter is signed, and never changes"
  expect broken_rule("ana", :analyst, db => add_letter(edit db, letter_of(1, "bo"), lines)) == rule

  var before = sample_state(), edited = letter_of(1)
  add_letter(edit before, letter_of(1), lines)
  edited.heading.reference = "R-2"
  expect broken_rule("ana", :analyst, before, db => db.letters.put("letter", edited)) == rule
  expect broken_rule("ana", :analyst, before, db => db.letters.remove("letter")) == rule
}

test "a letter comes with all of its lines, which match it, and none joins it later" {
  rule = "a letter is recorded whole"
  lines = [line_for("B-1"), line_for("B-2")]
  for (count, saved) in [(0, 0), (2, 0), (2, 1), (1, 2), (2, 2)] {
    expect broken_rule("ana", :analyst, db => add_letter(edit db, letter_of(count), lines[..saved]))
      == if (count, saved) == (2, 2) { none } else { rule }
  }

  var unlike = letter_of(2)
  match each(0..4) {
    0 => unlike.heading.supplier = "Bolt"
    1 => unlike.heading.valid_from = day("2027-01-02")
    2 => unlike.heading.expires = day("2027-12-30")
    else => unlike.heading.reference = "R-2"
  }

  expect broken_rule("ana", :analyst, db => add_letter(edit db, unlike, lines)) == rule
  expect broken_rule("ana", :analyst, db => db.statements.put("stray", lines[0])) == rule
  var before = sample_state()
  add_letter(edit before, letter_of(1), lines[..1])
  expect broken_rule("ana", :analyst, before, db => db.statements.put("late", lines[1])) == rule
}

test "a team is never removed, and nobody is put on one that doesn't exist" {
  expect broken_rule("ann", :admin, db => db.teams.remove(each("seating", "chassis")))
    == "a team is never removed"
  expect broken_rule("ann", :admin, db => db.places.put(("body", "cy"), place))
    == "a place's team exists"
}

test "no assembly belongs to a team that doesn't exist, even one that has a member" {
  var before = sample_state()
  before.places.put(("body", "cy"), place)
  door = assembly_of("body", "Door")
  expect broken_rule("cy", before: before, db => db.assemblies.put("door", door))
    == "an assembly's team exists"
}

test "a target's region exists, and can only be deleted once no target uses it" {
  stray = by_ana(Target { region_id: "eu", percent: 55 })
  expect broken_rule("ana", :analyst, db => db.targets.put("seat", stray))
    == "a target's region exists"
  expect broken_rule("ana", :analyst, db => db.regions.remove("usmca"))
    == "a target's region exists"
  expect is_allowed("ana", :analyst, db => {
    db.targets.remove("seat")
    db.regions.remove("usmca")
  })
}

test "a target's assembly exists, and takes the target with it" {
  target = by_ana(Target { region_id: "usmca", percent: 55 })
  expect broken_rule("ana", :analyst, db => db.targets.put("door", target))
    == "a target's assembly exists"
  expect broken_rule("sam", db => db.assemblies.remove("seat")) == "a target's assembly exists"
  expect is_allowed("sam", delete_seat)
}

fn may_join_the_first(country: Country, valid_from: Str, expires: Str, part_number: Str) -> Bool {
  var second = statement(country, valid_from, expires)
  second.declared.part_number = part_number
  is_allowed("ana", :analyst, db => db.statements.put("second", second))
}

// The first says US for all of 2027.
test may_join_the_first {
  "US", "2027-01-01", "2027-12-31", " a-1" => false
  "US", "2027-01-01", "2027-12-31", "A-2"  => true
  "US", "2027-01-02", "2027-12-31", "A-1"  => true
  "US", "2027-01-01", "2027-12-30", "A-1"  => true
  "CN", "2026-01-01", "2026-12-31", "A-1"  => true
  "CN", "2026-01-01", "2027-01-01", "A-1"  => false
  "CN", "2027-06-01", "2027-06-01", " a-1" => false
  "CN", "2027-06-01", "2027-06-01", "A-2"  => true
  "CN", "2027-12-31", "9999-12-31", "A-1"  => false
  "CN", "2028-01-01", "9999-12-31", "A-1"  => true
}

test "a withdrawn statement can be replaced, but not by twins that come in one change" {
  expect is_allowed("ana", :analyst, db => {
    db.statements.put("first", withdrawn_by("ana"))
    db.statements.put("second", statement(each("US", "CN"), "2027-01-01", "2027-12-31"))
  })

  expect broken_rule(
    "ana",
    :analyst,
    db => for id in ["second", "third"] { db.statements.put(id, renewal) },
  ) == "no statement on file has a twin, or contradicts another"
}

test "no two teams or regions have one name" {
  (id, name) = (each("chassis", "new"), each(" SEATING", "Seats"))
  expect is_allowed("ann", :admin, db => db.teams.put(id, Team { name })) == (name == "Seats")
  for (region_name, is_free) in [("usmca ", false), ("EU", true)] {
    region = by_ana(Region { name: region_name, countries: ["DE"] })
    expect is_allowed("ana", :analyst, db => db.regions.put("new", region)) == is_free
    expect is_allowed("ana", :analyst, db => db.regions.put("usmca", region))
  }
}

test "no name is entered that can't be seen" {
  name = each("\u{ad}", "\u{ad}Z")
  expected = if name == "\u{ad}" { "no name is entered that can't be seen" } else { none }
  seat = each(
    assembly_of("seating", parts: [listed("A-1", supplier: name)]),
    assembly_of("seating", parts: [listed(name)]),
    assembly_of("seating", name, [listed("A-1")]),
  )
  expect broken_rule("sam", db => db.assemblies.put("seat", seat)) == expected
  expect broken_rule("ann", db => db.names.put("ann", name)) == expected
  expect broken_rule("ann", :admin, db => db.teams.put("seating", Team { name })) == expected
  region = by_ana(Region { name, countries: ["US"] })
  expect broken_rule("ana", :analyst, db => db.regions.put("usmca", region)) == expected
  var of_supplier = renewal, of_number = renewal
  of_supplier.declared.supplier = name
  of_number.declared.part_number = name
  withdrawal = evidence.Withdrawal { analyst_id: "ana", at: Moment.epoch(), reason: name }
  for (id, statement) in [
    ("new", of_supplier),
    ("new", of_number),
    ("first", Statement { ..by_acme, withdrawal }),
  ] {
    expect broken_rule("ana", :analyst, db => db.statements.put(id, statement)) == expected
  }
}

test "names that were saved blank still open, stop no other change, and can be corrected" {
  var db = sample_state(), of_nobody = copy renewal
  of_nobody.declared.supplier = "\u{200b}"
  db.statements.put("old", of_nobody)
  db.assemblies.put("seat", assembly_of("seating", "\u{200b}", [
    listed("A-1", supplier: "\u{200b}"),
  ]))
  db.teams.put("seating", Team { name: "\u{200b}" })
  db.regions.put("usmca", by_ana(Region { name: "\u{200b}", countries: ["US"] }))
  was = part("A-1", "", "\u{200b}", 1, 1)
  corrected = PartDetails { ..was, supplier: "Acme" }
  today = time.date(Moment.epoch())
  renaming = calls.Edit.of(
    Details { name: "\u{200b}", ships_on: today },
    Details { name: "Seat", ships_on: today },
  )

  var before = copy db, tx = saved_state.fake_tx("sam", Moment.epoch(), Role.analyst.rank())
  match each(0..4) {
    0 => part_lists.add(edit db, edit tx, "seat", corrected)
    1 => _ = part_lists.update(edit db, edit tx, "seat", "A-1", calls.Edit.of(was, corrected))
    2 => _ = assemblies.update(edit db, edit tx, "seat", renaming)
    else => statements.withdraw(edit db, edit tx, "old", "No supplier")
  }

  saved_state.run_rules(before, db, edit tx)
  expect tx.broken_rule is none
}

test "a part that was saved blank doesn't stop a price from reaching its assembly" {
  var db = sample_state(), tx = saved_state.fake_tx("sam", Moment.epoch(), Role.member.rank())
  db.assemblies.put("seat", assembly_of("seating", parts: [listed("A-1", supplier: "\u{200b}")]))
  db.assemblies.put("bench", assembly_of("seating", parts: [listed("A-1")]))
  was = part("A-1", "", "Acme", 1, 1)
  part_lists.add(edit db, edit tx, "seat", was)
  before = copy db
  change = calls.LateEdit { was, now: PartDetails { ..was, unit_cost: 2 } }
  count = prices.carry(edit db, edit tx, "bench", "A-1", change)
  saved_state.run_rules(before, db, edit tx)
  expect count == 1 and tx.broken_rule is none
}
