import test_tabs { css }
import server/scenarios
import ./account { joined, signed_in }
import ./main { play }

test "the depot adds customers, but not the same one twice" with scenarios, test_tabs {
  play(() => {
    tab = signed_in("admin").open_tab("/customers")
    for name in ["Petal Florists", "Crust Bakery", "CRUST bakery"] {
      tab.type("Business name", name)
      tab.click("Add customer")
    }

    expect tab.is_visible("Crust Bakery is already a customer.")
    expect tab.texts(css("tbody tr")) == ["Crust Bakery", "Petal Florists"]
  })
}

test "only the depot lists or adds customers" with scenarios {
  play(() => {
    ann = joined("ann")
    expect ann.send(Server.businesses.list()) fails e and e.kind is :forbidden
    expect ann.send(Server.businesses.add("Crust Bakery")) fails e and e.kind is :forbidden
  })
}
