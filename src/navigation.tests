// The links in the bar, which is at the top of a wide window and at the foot of a phone's screen.
import test_tabs { css }
import server/scenarios
import ./main { play }
import ./vans { one_van }

with scenarios, test_tabs

test "Vans leads home from a van's screen" {
  play(() => {
    (depot, ann, id) = one_van()
    for (client, heading) in [(ann, "Crust Bakery"), (depot, "Vans on hire")] {
      tab = client.open_tab("/vans/{id}")
      tab.click("Vans")
      expect tab.texts(css("h1")) == [heading]
    }
  })
}
