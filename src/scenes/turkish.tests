// I, i, İ and ı are one letter, so a Turkish name matches its own capitals.
import test_tabs
import server/scenarios { TestClient }
import ../../share/content { Verdict }
import ../account { signed_in }
import ../main { play }
import ../regions { Region }
import ../support/door { Door }
import ../support/page_steps { carry_by_form, cost_field, open_assembly }
import ../support/page_texts { figures_on, toasts_on }
import ../support/samples { declaration, part }
import ../support/server_calls { add_assembly, add_parts, record_all, set_target, summary_for }
import ../teams

with scenarios, test_tabs

const spellings: List<(Text, Text)> = [("Şişecam", "ŞİŞECAM"), ("Işık", "IŞIK")]

fn verdicts(member: TestClient, ids: [Text]) -> List<Verdict> {
  ids.map(id => summary_for(member, id).verdict)
}

test "a price and a statement reach a supplier's part under its capitals too" {
  (small, capitals) = spellings[each(0..2)]
  play(() => {
    Door { ana, sam, .. } = door.set_up()
    (window, roof) = (add_assembly(sam, "Window"), add_assembly(sam, "Roof"))
    add_parts(sam, window, [part("G-1", "", small, 1, 25)])
    add_parts(sam, roof, [part("G-1", "", capitals, 1, 25), part("O-1", "", "Oak", 5, 15)])
    for id in [window, roof] { set_target(ana, id, 75) }
    expect verdicts(sam, [window, roof]) == [:unproven, :passes]

    tab = open_assembly(sam, window)
    carry_by_form(tab, "G-1", [(cost_field, "30")])
    expect toasts_on(tab) == ["Also changed in 1 other assembly."]
    expect figures_on(open_assembly(sam, roof))[0] == "71.42%"

    record_all(ana, [declaration("Sisecam", "G-1", "MX"), declaration("Isik", "G-1", "MX")])
    expect verdicts(sam, [window, roof]) == [:unproven, :unproven]

    record_all(ana, [declaration(capitals, "G-1", "CN")])
    expect verdicts(sam, [window, roof]) == [:out_of_reach, :out_of_reach]
    expect record_all(ana, [declaration(small, "G-1", "MX")]) fails e
      and e.message.contains("A statement on file says China")
  })
}

test "a part, a team or a region can't be repeated in capitals" {
  (small, capitals) = spellings[each(0..2)]
  play(() => {
    (Door { ana, sam, id }, admin) = (door.set_up(), signed_in("admin"))
    rows = [part(small, "", "Acme", 1, 1), part(capitals, "", "Acme", 1, 1)]
    expect add_parts(sam, id, rows) fails e and e.message.contains("would be listed twice")

    _ = admin.send(Server.teams.add(small))
    expect admin.send(Server.teams.add(capitals)) fails e and e.kind is :invalid

    _ = ana.send(Server.regions.add(Region { name: small, countries: ["TR"] }))
    expect ana.send(Server.regions.add(Region { name: capitals, countries: ["TR"] })) fails e
      and e.kind is :invalid
  })
}
