// Local content: how an assembly's cost divides, and whether that meets a target. It's all done in
// whole numbers, and nothing that's rounded decides a verdict.
import ./money { max_parts }

pub type Percent = Decimal(2)

pub type TargetPercent = Percent where 0 < it <= 100, "Enter a target above 0 and up to 100."

// What's known of a part on the shipping date. One that's `owed` has no statement in force, and
// could still turn out either way.
pub type Standing = local | owed | outside

// One part, under its id. In suppliers.stet the id is a supplier's key, and a line can stand for
// several parts, so it may cost more than any one of them can.
pub data Line { id: Text, cost: LineCost, standing: Standing }

pub type LineCost = Int where 1 <= it

pub data Split { local: Int, owed: Int, total: Int }

pub spec fn cost_of(lines: [Line]) -> Int { lines.sum(line => line.cost) }

pub spec fn cost_with(lines: [Line], standing: Standing) -> Int {
  lines.sum(line => if line.standing == standing { line.cost } else { 0 })
}

pub fn split(lines: [Line]) -> Split {
  require lines.size <= max_parts
  claim result.local == cost_with(lines, :local) and result.owed == cost_with(lines, :owed)
  claim result.total == cost_of(lines)
  claim 0 <= result.local and 0 <= result.owed and result.local + result.owed <= result.total

  var sums = Split { local: 0, owed: 0, total: 0 }
  for line in lines {
    sums.total += line.cost
    match line.standing {
      :local => sums.local += line.cost
      :owed => sums.owed += line.cost
      :outside => {}
    }
  }

  sums
}

// Says that `cost / total` is at least the target, with no division to round.
pub spec fn reaches(cost: Int, total: Int, target: TargetPercent) -> Bool {
  cost * 10_000 >= target.units * total
}

// How much more cost has to be proven local. If there's some to spare, this is negative.
pub fn Split.shortfall(self, target: TargetPercent) -> Int {
  require 0 <= @local <= @total
  claim every more: Int { reaches(@local + more, @total, target) == (more >= result) }

  least_local = (i128(@total) * i128(target.units) + 9_999) / 10_000
  Int(least_local) - @local
}

// Says that `shown` is `cost / total`, rounded down.
pub spec fn is_share(shown: Percent, cost: Int, total: Int) -> Bool {
  if total == 0 { return shown.units == 0 }
  shown.units * total <= cost * 10_000 < (shown.units + 1) * total
}

// A cost as a share of the total, for showing. It's rounded down, so that it never looks as if it
// had reached a target that it hasn't.
pub fn Split.share(self, cost: Int) -> Percent {
  require 0 <= cost <= @total
  claim is_share(result, cost, @total)
  claim if @total > 0 {
    every target: TargetPercent { (result >= target) == reaches(cost, @total, target) }
  }

  if @total == 0 { return 0 }
  Percent.units(Int(i128(cost) * 10_000 / i128(@total)))
}

pub fn Split.proven_share(self) -> Percent {
  claim is_share(result, @local, @total)

  @share(@local)
}

pub fn Split.best_share(self) -> Percent {
  claim is_share(result, @local + @owed, @total)

  @share(@local + @owed)
}

// These are in the order in which they need attention.
pub table Verdict | label: Str {
  out_of_reach    | "Out of reach"
  unproven        | "Not yet proven"
  no_target       | "Needs a target"
  no_parts        | "Needs parts"
  passes          | "Passes"
}

pub fn verdict(lines: [Line], target: TargetPercent?) -> Verdict {
  require lines.size <= max_parts
  spec proven = cost_with(lines, :local)
  spec best = proven + cost_with(lines, :owed)
  claim if target is some(goal) and not lines.is_empty() {
    (result is :passes) == reaches(proven, cost_of(lines), goal)
      and (result is :passes | :unproven) == reaches(best, cost_of(lines), goal)
      and result is :passes | :unproven | :out_of_reach
  } else {
    result == if lines.is_empty() { Verdict.no_parts } else { Verdict.no_target }
  }

  if lines.is_empty() { return :no_parts }
  percent = target else return :no_target
  sums = split(lines)
  shortfall = sums.shortfall(percent)
  if shortfall <= 0 { :passes } else if shortfall <= sums.owed { :unproven } else { :out_of_reach }
}
