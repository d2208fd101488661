// The assembly that most scenes start from. It's a seat that costs $480, ships on June 15 and needs
// 75%, which is $360. $245.50 is proven, $182.50 is owed, and $52 is from outside the region.
import server/scenarios { TestClient }
import ../people { invited }
import ./samples { declaration, part }
import ./server_calls { add_assembly, add_parts, add_usmca, on_new_team, record_all, set_target }

// Ana is an analyst, and Sam is on the seat's team.
pub data FrontSeat { ana: TestClient, sam: TestClient, seat: Text }

pub fn set_up() -> FrontSeat {
  ((ana, _), sam) = (invited("ana", :analyst), on_new_team("sam", "Seating"))
  seat = add_assembly(sam, "Front seat")
  add_parts(sam, seat, [
    part("CL-5", "Trim clip", "Ontario Precision", 32, 0.0375),
    part("FR-2210", "Seat frame", "Saltillo Stamping", 1, 142),
    part("FM-118", "Foam cushion", "Great Lakes Foam", 2, 24.5),
    part("TR-550", "Slide rail", "Ontario Precision", 2, 27.25),
    part("AB-700", "Side airbag", "Ogden Safety", 1, 36),
    part("MT-031", "Recline motor", "Dayton Drives", 2, 21.4),
    part("LT-904", "Leather cover", "León Hides", 1, 88),
    part("HT-12", "Heater mat", "Dayton Drives", 1, 14.5),
    part("EC-77", "Memory module", "Shenzhen Lumen", 1, 52),
  ])
  record_all(ana, [
    declaration("Saltillo Stamping", "FR-2210", "MX", expires: "2027-08-31"),
    declaration("GREAT LAKES FOAM", "fm-118", "US"),
    declaration("Ontario Precision", "TR-550", "CA"),
    declaration("León Hides", "LT-904", "MX", expires: "2027-06-14"),
    declaration("Ogden Safety", "AB-700", "US", valid_from: "2027-07-01"),
    declaration("Shenzhen Lumen", "EC-77", "CN"),
  ])
  _ = add_usmca(ana)
  set_target(ana, seat, 75)
  FrontSeat { ana, sam, seat }
}
