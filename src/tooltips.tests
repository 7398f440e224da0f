import test_tabs { css }
import server/scenarios
import ./helpers { id_of }
import ./main { play }
import ./sample { sample_firm }

// The tooltips that only repeat what's written somewhere.
const repeats: List<Text> = [
  ".group-bar > *",  // on the bar
  ".spread rect",    // above the bar
  ".trend rect",     // under Rounds
  "td .rating",      // in the client's history
]

test "a keyboard can reach each tooltip, unless what it says is written somewhere"
    with scenarios, test_tabs {
  play(() => {
    manager = sample_firm()
    (tab, ann_id) = (manager.open_tab("/"), id_of(manager, "Ann"))
    screens: List<Text> = [
      "",
      "compare",
      "rounds",
      "rounds/2",
      "clients",
      "clients/{ann_id}",
      "people",
    ]
    for screen in screens {
      tab.visit("/{screen}")
      expect tab.count(css("[data-tip]:not(a, button, [tabindex='0'], {repeats.join(", ")})")) == 0
    }
  })
}
