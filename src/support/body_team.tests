// The assemblies that the tests of carrying a price start from.
import server/scenarios { TestClient }
import ../../share/money { UnitCost }
import ../../share/parts { PartDetails }
import ../reports { Report }
import ./door { Door }
import ./samples { part }
import ./server_calls { add_assembly, add_parts, listed_parts, set_target }

// Sam's team has the door, and two more assemblies that list its bolt. The hood passes at exactly
// 75%, and the trunk also has a B-1 from another supplier.
pub data Body { ana: TestClient, sam: TestClient, door: Text, hood: Text, trunk: Text }

pub fn hinge_bolt(unit_cost: UnitCost) -> PartDetails {
  part("b-1", "Hinge bolt", "BOLT", 2, unit_cost)
}

pub fn bolt(unit_cost: UnitCost) -> PartDetails { part("B-1", "", "Bolt", 1, unit_cost) }

pub fn set_up() -> Body {
  Door { ana, sam, id } = door.set_up()
  hood = add_assembly(sam, "Hood", "2027-09-01")
  add_parts(sam, hood, [hinge_bolt(25), part("O-1", "", "Oak", 10, 15)])
  set_target(ana, hood, 75)
  trunk = add_assembly(sam, "Trunk", "2027-10-01")
  add_parts(sam, trunk, [bolt(28), part("B-1", "", "Acme", 1, 25)])
  Body { ana, sam, door: id, hood, trunk }
}

pub fn Body.report(self, id: Str) -> Report { @ana.send(Server.reports.one(id)) }

pub fn Body.reports(self) -> List<Report> { [@report(@door), @report(@hood), @report(@trunk)] }

pub fn Body.parts(self, id: Str) -> List<PartDetails> {
  listed_parts(@ana, id).map(listed => listed.details)
}
