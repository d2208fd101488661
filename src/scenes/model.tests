// Runs generated calls on the server and on a plain model of NOTES.md, and compares what each team
// and the analyst are sent. This covers what the proofs don't: that a valid call is accepted and
// saves what was sent, how names are matched, the worklist and the list of letters.
import calls { Edit, LateEdit, Seen }
import time { Date }
import extra/data_table { Query }
import server/scenarios { kill, start, TestClient, wait }
import ../../share/content { Percent, Split, Verdict }
import ../../share/money
import ../../share/parts { PartDetails }
import ../assemblies
import ../evidence { Heading }
import ../letter_list
import ../letters
import ../main { play }
import ../owed
import ../part_lists
import ../people { invited }
import ../prices
import ../regions { Region }
import ../register
import ../reports { Report }
import ../state { Details, Target }
import ../statements
import ../support/samples { day, declaration, details, lines_for, part }
import ../support/server_calls { add_assembly, add_parts, listed_parts, on_new_team }
import ../targets

type Small = Int where 1 <= it <= 4
type Day = Int where 1 <= it <= 5  // in March

// The assemblies.
table Slot | team: Str {
  seat     | "Seating"
  axle     | "Chassis"
  bench    | "Seating"
}

// Each shares its supplier or its number with another.
table Item | supplier: Str | number: Str {
  bolt     | "Acme Co"     | "A-1"
  nut      | "Acme Co"     | "A-2"
  fan      | "Zenith"      | "A-1"
}

table Origin | code: Str {
  us         | "US"
  mexico     | "MX"
  china      | "CN"
}

type Zone = home | north

type Action =
  | list(Slot, Item, quantity: Small, unit_cost: Small, is_import: Bool)
  | carry(Slot, Item, quantity: Small, unit_cost: Small)
  | remove(Slot, Item)
  | switch_currency(Slot)
  | ship(Slot, Day)
  | aim(Slot, Zone, quarters: Small)
  | start_over(Slot)
  | record(Item, Origin, Day, Day)
  | withdraw(Small)
  | send_letter(first: (Item, Origin), second: (Item, Origin)?, Day, Day)
  | withdraw_letter(Small)
  | ask(Item)
  | sleep
  | crash

// ## The model

data Paper { id: Text, item: Item, origin: Origin, first: Int, last: Int, letter_id: Text = "" }

data Plan {
  id: Text,
  costs: List<(Item, Int)> = [],  // in dollars
  quantities: Map<Item, Int> = Map(),
  is_in_euros: Bool = false,
  ships_on: Int = 3,
  goal: (Zone, Int)? = none,
}

data Model {
  plans: List<Plan>,
  papers: List<Paper> = [],
  letter_ids: List<Text> = [],
  asked: List<Item> = [],
  today: Int = 1,
}

fn Model.is_locked(self, slot: Slot) -> Bool { @plans[Int(slot)].ships_on < @today }

// Gives a part's unit cost to the team's other assemblies, and counts those that change.
fn Model.carry(edit self, from: Slot, item: Item, unit_cost: Int) -> Int {
  before = copy @plans
  for slot in Slot.all {
    if slot == from or slot.team != from.team or @is_locked(slot) { continue }
    edit plan = @plans[Int(slot)]
    if plan.is_in_euros != before[Int(from)].is_in_euros { continue }
    at = plan.costs.find_where(it => it.0 == item) else continue
    plan.costs[at].1 = unit_cost * (plan.quantities.get(item) else panic("it's listed"))
  }

  Slot.all.count(slot => @plans[Int(slot)] != before[Int(slot)])
}

fn Plan.details(self, slot: Slot) -> Details {
  Details {
    ..details(slot.name, march(@ships_on)),
    currency: if @is_in_euros { :eur } else { :usd },
  }
}

fn Model.plans_by_urgency(self) -> List<Plan> {
  coming = @plans.filter(plan => plan.ships_on >= @today).sorted_by(it => (it.ships_on, it.id[..]))
  gone = @plans.filter(plan => plan.ships_on < @today).sorted_by(it => (-it.ships_on, it.id[..]))
  coming + gone
}

fn Model.origin(self, item: Item, date: Int) -> Origin? {
  @papers.first_where(paper => paper.item == item and paper.first <= date <= paper.last)?.origin
}

fn Model.clashes(self, item: Item, origin: Origin, first: Int, last: Int) -> Bool {
  for date in first..=last {
    if @origin(item, date) is some(other) and other != origin { return true }
  }

  @papers.any(it => (it.item, it.first, it.last) == (item, first, last))
}

fn Model.lines_left(self, letter_id: Str) -> Int { @papers.count(it => it.letter_id == letter_id) }

fn Model.proven(self, plan: Plan, date: Int) -> Int {
  plan.costs.sum(((item, cost)) => match (plan.goal?.0, @origin(item, date)) {
    (some(_), some(:us)) | (some(:north), some(:mexico)) => cost
    else => 0
  })
}

fn Model.owed(self, plan: Plan) -> List<(Item, Int)> {
  plan.costs.filter(((item, _)) => @origin(item, plan.ships_on) is none)
}

fn Plan.is_met_by(self, local: Int) -> Bool {
  (_, quarters) = @goal else return false
  not @costs.is_empty() and local * 4 >= quarters * @costs.sum(it => it.1)
}

fn Model.verdict(self, plan: Plan) -> Verdict {
  if plan.costs.is_empty() { return :no_parts }
  if plan.goal is none { return :no_target }
  proven = @proven(plan, plan.ships_on)
  if plan.is_met_by(proven) { return :passes }
  if plan.is_met_by(proven + @owed(plan).sum(it => it.1)) { :unproven } else { :out_of_reach }
}

fn Model.fewest(self, plan: Plan) -> List<Item> {
  if @verdict(plan) is not :unproven { return [] }
  var picked = List<Item>(), local = @proven(plan, plan.ships_on)
  for (item, cost) in @owed(plan).sorted_by(it => -it.1) {
    if plan.is_met_by(local) { break }
    picked.push(item)
    local += cost
  }

  picked
}

// The owed items of the fewest suppliers.
fn Model.of_fewest_suppliers(self, plan: Plan) -> List<Item> {
  if @verdict(plan) is not :unproven { return [] }
  var rest = @owed(plan), picked = List<Item>(), local = @proven(plan, plan.ships_on)
  while not plan.is_met_by(local) {
    ranked = rest.sorted_by(
      ((item, _)) => -rest.filter(it => it.0.supplier == item.supplier).sum(it => it.1)
    )
    theirs = rest.filter(it => it.0.supplier == ranked[0].0.supplier)
    picked += theirs.map(it => it.0)
    local += theirs.sum(it => it.1)
    rest.retain(it => not theirs.has(it))
  }

  picked
}

fn Model.deciding(self, plan: Plan, scope: owed.Scope) -> List<Item> {
  if scope is :suppliers { @of_fewest_suppliers(plan) } else { @fewest(plan) }
}

fn Model.passes_through(self, plan: Plan) -> Date? {
  var date = plan.ships_on
  while plan.is_met_by(@proven(plan, date)) { date += 1 }
  if date == plan.ships_on { none } else { day(march(date - 1)) }
}

fn march(date: Int) -> Text { "2027-03-{date.zero_pad(2)}" }

// ## Acting on both

// `members` is by Slot, and `region_ids` by Zone.
data Office { ana: TestClient, members: List<TestClient>, region_ids: List<Text> }

fn Office.report(self, model: Model, slot: Slot) -> Report {
  @members[Int(slot)].send(Server.reports.one(model.plans[Int(slot)].id))
}

// Each action's call comes before its change to the model, so a refusal leaves that as it was.
fn Office.attempt(self, edit model: Model, action: Action) {
  is_refused = match action {
    :list(slot, _, _, _, _) => model.is_locked(slot)
    :carry(slot, item, _, _) | :remove(slot, item) =>
      model.is_locked(slot) and model.plans[Int(slot)].costs.any(it => it.0 == item)
    :ship(slot, date) => date < model.today and date != model.plans[Int(slot)].ships_on
    else => false
  }

  if is_refused {
    expect @act(edit model, action) fails e and e.kind is :invalid
  } else {
    @act(edit model, action)
  }
}

fn row_of(item: Item, quantity: Small, unit_cost: Small) -> PartDetails {
  part(item.number, "", item.supplier, quantity, money.Amount.units(unit_cost * 10_000))
}

fn Office.act(self, edit model: Model, action: Action) {
  match action {
    :list(slot, item, quantity, unit_cost, is_import) => {
      member = @members[Int(slot)]
      edit plan = model.plans[Int(slot)]
      row = row_of(item, quantity, unit_cost)
      found = plan.costs.find_where(it => it.0 == item)
      if is_import {
        add_parts(member, plan.id, [row])
      } else if found is some(at) {
        was = listed_parts(member, plan.id)[at]
        _ = member.send(Server.part_lists.update(plan.id, was.id, Edit.of(was.details, row)))
      } else {
        member.send(Server.part_lists.add(plan.id, row))
      }

      cost: Int = quantity * unit_cost
      if found is some(at) { plan.costs[at].1 = cost } else { plan.costs.push((item, cost)) }
      plan.quantities[item] = quantity
    }
    :carry(slot, item, quantity, unit_cost) => {
      member = @members[Int(slot)]
      edit plan = model.plans[Int(slot)]
      at = plan.costs.find_where(it => it.0 == item) else return
      was = listed_parts(member, plan.id)[at]
      change = LateEdit { was: was.details, now: row_of(item, quantity, unit_cost) }
      count = member.send(Server.prices.carry(plan.id, was.id, change))
      plan.costs[at].1 = quantity * unit_cost
      plan.quantities[item] = quantity
      expected = model.carry(slot, item, unit_cost)
      expect count == expected
    }
    :switch_currency(slot) => {
      edit plan = model.plans[Int(slot)]
      was = plan.details(slot)
      plan.is_in_euros = not plan.is_in_euros
      _ = @members[Int(slot)].send(
        Server.assemblies.update(plan.id, Edit.of(was, plan.details(slot)))
      )
    }
    :remove(slot, item) => {
      member = @members[Int(slot)]
      edit plan = model.plans[Int(slot)]
      at = plan.costs.find_where(it => it.0 == item) else return
      member.send(Server.part_lists.remove(plan.id, Seen.of(listed_parts(member, plan.id)[at])))
      plan.costs.remove(at)
    }
    :ship(slot, date) => {
      edit plan = model.plans[Int(slot)]
      was = plan.details(slot)
      change = Edit.of(was, Details { ..was, ships_on: day(march(date)) })
      _ = @members[Int(slot)].send(Server.assemblies.update(plan.id, change))
      plan.ships_on = date
    }
    :aim(slot, zone, quarters) => {
      was = @report(model, slot).summary
      target = Target { region_id: @region_ids[Int(zone)], percent: Percent.units(quarters * 2500) }
      _ = @ana.send(Server.targets.set(was.id, Edit.of(was.goal?.target, some(target))))
      model.plans[Int(slot)].goal = (zone, quarters)
    }
    :start_over(slot) => {
      member = @members[Int(slot)]
      member.send(Server.assemblies.delete(Seen.of(@report(model, slot).version)))
      ships_on = max(3, model.today)
      model.plans[Int(slot)] = Plan {
        id: add_assembly(member, slot.name, march(ships_on)),
        ships_on,
      }
    }
    :record(item, origin, one, other) =>
      @record(edit model, item, origin, min(one, other), max(one, other))
    :withdraw(place) => if place <= model.papers.size {
      @ana.send(Server.statements.withdraw(model.papers.remove(place - 1).id, "Unsigned"))
    }
    :send_letter(line, second, one, other) => {
      // A letter has only one supplier.
      var lines: List<(Item, Origin)> = [line]
      if second is some(more) and more.0.supplier == line.0.supplier { lines.push(more) }
      @send_letter(edit model, lines, min(one, other), max(one, other))
    }
    :withdraw_letter(place) => if not model.letter_ids.is_empty() {
      id = copy model.letter_ids[place % model.letter_ids.size]
      if model.lines_left(id) == 0 {
        expect @ana.send(Server.letters.withdraw(id, "Forged")) fails e and e.kind is :invalid
      } else {
        @ana.send(Server.letters.withdraw(id, "Forged"))
        model.papers.retain(it => it.letter_id != id)
      }
    }
    :ask(item) => {
      @ana.send(Server.owed.mark_asked(item.supplier.lower_ascii(), [item.number]))
      model.asked.push(item)
    }
    :sleep => {
      days = if model.today == 1 { 2 } else { 1 }  // so that most runs reach a shipping date
      wait(24h * days)
      model.today += days
    }
    :crash => {
      kill()
      start([])
    }
  }
}

// What pasted text can carry, with one for each Day.
const unseen: List<Text> = ["", "\u{200b}", "\u{ad}", "\u{200e}", "\u{feff}"]

fn Office.record(self, edit model: Model, item: Item, origin: Origin, first: Int, last: Int) {
  supplier = item.supplier.upper_ascii().replace(" ", "  ").replace("I", "İ")
  number = item.number.lower_ascii().replace("-", "{unseen[first - 1]}-")
  recording =
    Server.statements.record(declaration(supplier, number, origin.code, march(first), march(last)))
  if model.clashes(item, origin, first, last) {
    expect @ana.send(recording) fails e and e.kind is :invalid
  } else {
    model.papers.push(Paper { id: @ana.send(recording), item, origin, first, last })
    model.asked.retain(other => other != item)
  }
}

fn Office.send_letter(self, edit model: Model, lines: [(Item, Origin)], first: Int, last: Int) {
  supplier = lines[0].0.supplier.lower_ascii().replace("i", "ı")
  heading = Heading { supplier, valid_from: day(march(first)), expires: day(march(last)) }
  sent = lines.flat_map(((item, origin)) => lines_for([item.number], origin.code))
  is_repeat = lines is [one, other] and one.0 == other.0
  if is_repeat or lines.any(((item, origin)) => model.clashes(item, origin, first, last)) {
    expect @ana.send(Server.letters.record(heading, sent)) fails e and e.kind is :invalid
    return
  }

  letter_id = @ana.send(Server.letters.record(heading, sent))
  saved = @ana.send(Server.register.lines_of(letter_id, Query {})).rows
  for i, (item, origin) in lines {
    model.papers.push(Paper { id: saved[i].id, item, origin, first, last, letter_id })
    model.asked.retain(other => other != item)
  }

  model.letter_ids.push(letter_id)
}

// ## Comparing them

fn Office.check_letters(self, model: Model) {
  listed = @ana.send(Server.letter_list.search(Query {})).rows
  expect listed.map(it => (it.id, it.remaining_count, it.validity is :withdrawn))
    == model.letter_ids.reversed().map(id => (id, model.lines_left(id), model.lines_left(id) == 0))
}

fn Office.check_reports(self, model: Model, slot: Slot) {
  (plan, report) = (model.plans[Int(slot)], @report(model, slot))
  own = Slot.all.filter(it => it.team == slot.team).map(it => @report(model, it).summary)
  expect @members[Int(slot)].send(Server.reports.all()) == own.sorted_by(it => it.id[..])
  expect report.summary.split == Split {
    local: model.proven(plan, plan.ships_on) * 10_000,
    owed: model.owed(plan).sum(it => it.1) * 10_000,
    total: plan.costs.sum(it => it.1) * 10_000,
  }

  expect report.summary.verdict == model.verdict(plan)
  expect report.summary.fewest_count == model.fewest(plan).size
  expect report.passes_through == model.passes_through(plan)
  expect report.parts.map(it => it.asked_at is not none)
    == plan.costs.map(it => model.asked.has(it.0))
}

fn Office.check_worklist(self, model: Model, scope: owed.Scope) {
  var needs = List<(Item, Text)>()
  for plan in model.plans_by_urgency() {
    for (item, _) in model.owed(plan) {
      is_deciding = model.deciding(plan, scope).has(item)
      is_wanted =
        scope is :everything or model.plans.any(other => model.deciding(other, scope).has(item))
      if is_wanted {
        needs.push((item, "{item.supplier} {item.number} {plan.id} {is_deciding}"))
      }
    }
  }

  // A supplier, and each of its parts, goes where it's first needed.
  expected = needs.sorted_by(
    ((item, _)) => (
      needs.find_where(it => it.0.supplier == item.supplier) else panic("it's there"),
      needs.find_where(it => it.0 == item) else panic("it's there"),
    )
  )

  var listed = List<Text>()
  for debtor in @ana.send(Server.owed.worklist(scope, "", 1)).debtors {
    for part in debtor.parts {
      listed += part.waiting.map(it => "{debtor.name} {part.number} {it.id} {it.is_deciding}")
    }
  }

  expect listed == expected.map(it => it.1)
}

// The opening calls give each run something to judge from its start.
const opening: List<Action> = [
  :list(:seat, :bolt, 2, 2, true),
  :list(:seat, :nut, 1, 2, false),
  :list(:seat, :fan, 2, 1, false),
  :list(:axle, :nut, 3, 1, false),
  :list(:axle, :bolt, 1, 1, true),
  :list(:bench, :bolt, 3, 1, true),
  :list(:bench, :fan, 1, 4, true),
  :list(:bench, :nut, 2, 3, true),
  :aim(:seat, :north, 2),
  :aim(:bench, :north, 1),
  :aim(:axle, :home, 3),
  :record(:bolt, :mexico, 2, 3),
  :send_letter((:bolt, :us), some((:nut, :us)), 4, 4),
]

test "the server agrees with a plain model" (actions: [Action; 20]) with scenarios {
  set_time_limit(5m)
  play(() => {
    (ana, _) = invited("ana", :analyst)
    zones = [
      Region { name: "Home", countries: ["US"] },
      Region { name: "North", countries: ["MX", "US"] },
    ]
    (sam, cy) = (on_new_team("sam", "Seating"), on_new_team("cy", "Chassis"))
    office = Office {
      members: [copy sam, cy, sam],
      region_ids: zones.map(region => ana.send(Server.regions.add(region))),
      ana,
    }

    var model = Model {
      plans: Slot.all.map(slot => Plan {
        id: add_assembly(office.members[Int(slot)], slot.name, march(3)),
      }),
    }

    for action in opening { office.act(edit model, action) }
    for action in actions {
      office.attempt(edit model, action)
      for slot in Slot.all { office.check_reports(model, slot) }
      for scope in owed.Scope.all { office.check_worklist(model, scope) }
      office.check_letters(model)
    }
  })
}
