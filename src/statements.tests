import tasks
import server/scenarios { anonymous }
import ../share/countries { Country }
import ./account { signed_in }
import ./main { play }
import ./people { invited }
import ./support/samples { declaration }
import ./support/server_calls { on_new_team }

test "only an analyst records or withdraws a statement, and only while they are one"
    with scenarios {
  play(() => {
    ((ana, ana_id), admin) = (invited("ana", :analyst), signed_in("admin"))
    id = ana.send(Server.statements.record(declaration("Acme", "A-1", "US")))
    admin.send(Server.people.set_role(ana_id, :member))
    recording = Server.statements.record(declaration("Acme", "A-2", "US"))
    for other in [on_new_team("sam", "Seating"), admin, ana] {
      expect other.send(recording) fails e and e.message == "That's only for origin analysts."
      expect other.send(Server.statements.withdraw(id, "Mine")) fails e and e.kind is :forbidden
    }

    expect anonymous().send(recording) fails e and e.kind is :signed_out
  })
}

test "a statement that contradicts one on file is refused until that's withdrawn" with scenarios {
  play(() => {
    (ana, _) = invited("ana", :analyst)
    id = ana.send(Server.statements.record(declaration("Acme", "A-1", "US")))
    moved = Server.statements.record(declaration(" ACME", "a-1", "CN", "2027-12-31", "2028-12-31"))
    expect ana.send(moved) fails e
      and e.message.contains("United States from 2027-01-01 to 2027-12-31")
    ana.send(Server.statements.withdraw(id, "Production moved"))
    expect ana.send(Server.statements.withdraw(id, "Again")) fails e
      and e.message.contains("already been withdrawn")
    _ = ana.send(moved)
  })
}

test "of analysts who record the same part at once, only one succeeds" with scenarios {
  play(() => {
    analysts = ["ana", "bo", "di"].map(name => invited(name, :analyst).0)
    origins: List<Country> = ["US", "US", "CN"]
    simulate(only: [], () => {
      replies = tasks.map_index(
        3,
        i => analysts[i].post_call(
          Server.statements.record(declaration("Acme", "A-1", origins[i]))
        ),
      )
      expect replies.map(reply => reply.status()).sorted() == [200, 400, 400]
    })
  })
}
