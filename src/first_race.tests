// The example in README.md, step by step. If one changes, change the other.
import test_tabs { css, open_tab }
import server/scenarios
import ./helpers/accounts { join_by_form }
import ./helpers/reading { results_on }
import ./main { play }

test "a newcomer signs up, races a bee and sees the results" with scenarios, test_tabs {
  play(() => {
    tab = open_tab("/")
    join_by_form(tab, "Ann")
    tab.type("Name of the race", "First race")
    for target in ["Host a race", "Add a bee"] { tab.click(target) }
    tab.type("Grid", "Spoon, 5 × 5")
    tab.type("Checkpoints", "1, 2, then 3")
    for target in ["Start the race", "Start now"] { tab.click(target) }
    for at, label in "A4 A3 A2 B2 C2 D2 D3 C3 B3 C3 D3 E3 E4".words().list() {
      tab.click("Step to {label}, {if at == 6 { 1 } else { 5 }} s")
    }

    expect tab.texts(css(".verdict")) == ["Bumble wins in 57 s"]
    expect results_on(tab) == ["Bumble, 1, 57 s, 13, 2", "Ann, 2, 61 s, 13, 1"]
  })
}
