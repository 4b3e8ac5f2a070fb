import test_tabs { BrowserTab, css }
import server/scenarios
import ./helpers { survey }
import ./main { play }

with scenarios, test_tabs

fn click_beside_dialog(tab: BrowserTab) {
  tab.point_at(css("dialog[open]"), -20.0, 20.0)
  tab.pointer_down()
  tab.pointer_up()
}

test "a click beside the dialog doesn't throw away a result's description" {
  play(() => {
    tab = survey().0.open_tab("/results/1")
    tab.click("More")
    tab.click("Edit details")
    tab.type("Description", "Taken at dusk.")
    click_beside_dialog(tab)
    expect tab.screen().contains("Taken at dusk.")
  })
}
