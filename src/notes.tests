import test_tabs
import server/scenarios
import ./helpers { survey }
import ./main { play }

test "each member has her own note on a result, and can clear it" with scenarios, test_tabs {
  play(() => {
    (ann, bo, _) = survey()
    _ = bo.send(Server.notes.save(ResultNumber(1), Edit.of("", "Looks odd.")))
    tab = ann.open_tab("/results/1")
    expect tab.value("Private note") == ""
    for note in ["Job 48211", ""] {
      tab.type("Private note", note)
      tab.click("Save note")
      expect ann.send(Server.notes.mine(ResultNumber(1))) == note
    }

    expect bo.open_tab("/results/1").value("Private note") == "Looks odd."
    expect bo.send(Server.notes.save(ResultNumber(9), Edit.of("", "?"))) fails e
      and e.kind is :not_found
  })
}
