// The assembly that the scenes about letters and suppliers start from. It's a door that costs $100,
// ships on June 15 and needs 75% from the US or Mexico. Only Oak's $15 is proven.
import server/scenarios { TestClient }
import ../people { invited }
import ../regions { Region }
import ./samples { declaration, part }
import ./server_calls { add_assembly, add_parts, on_new_team, on_register, record_all, set_target }

// Ana is an analyst, and Sam is on the door's team.
pub data Door { ana: TestClient, sam: TestClient, id: Text }

pub fn set_up() -> Door {
  ((ana, _), sam) = (invited("ana", :analyst), on_new_team("sam", "Body"))
  id = add_assembly(sam, "Door")
  add_parts(sam, id, [
    part("B-1", "", "Bolt", 1, 25),
    part("A-1", "", "Acme", 1, 15),
    part("A-2", "", "ACME", 1, 15),
    part("A-3", "", "Acme", 1, 10),
    part("E-1", "", "Elm", 1, 20),
    part("O-1", "", "Oak", 1, 15),
  ])
  record_all(ana, [declaration("Oak", "O-1", "US")])
  _ = ana.send(Server.regions.add(Region { name: "North", countries: ["MX", "US"] }))
  set_target(ana, id, 75)
  Door { ana, sam, id }
}

// What has gone on file since the door was set up.
pub fn filed(analyst: TestClient) -> List<Text> {
  on_register(analyst)[1..].map(it => "{it.part_number}: {it.country}")
}
