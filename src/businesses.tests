import test_tabs { css }
import server/scenarios
import ./account { joined, signed_in }
import ./main { play }

test "the depot adds and renames customers, and no two have the same name"
    with scenarios, test_tabs {
  play(() => {
    tab = signed_in("admin").open_tab("/customers")
    for name in ["Petal Florists", "Crust Bakery", "CRUST bakery"] {
      tab.type("Business name", name)
      tab.click("Add customer")
    }

    expect tab.is_visible("Crust Bakery is already a customer.")
    expect tab.texts(css("tbody tr")) == ["Crust Bakery 0 0 £0.00", "Petal Florists 0 0 £0.00"]

    tab.click("Petal Florists")
    tab.click("Rename")
    tab.type("New name", "crust bakery")
    tab.click("Save")
    expect tab.is_visible("Crust Bakery is already a customer.")
    tab.type("New name", "Petal & Stem")
    tab.click("Save")
    expect tab.texts(css("h1")) == ["Petal & Stem"]
  })
}

test "a name that's drawn just like a customer's doesn't make a second customer" with scenarios {
  play(() => {
    depot = signed_in("admin")
    bakery = depot.send(Server.businesses.add("Crust Bakery"))
    florist = depot.send(Server.businesses.add("Petal"))
    typed: BusinessName = each("Crust  Bakery", "Crust\u{a0}Bakery", "Crust Bakery\u{200b}")
    taken = "Crust Bakery is already a customer."
    expect depot.send(Server.businesses.add(typed)) fails e and e.message == taken
    expect depot.send(Server.businesses.rename(florist, Edit.of("Petal", typed))) fails e
      and e.message == taken
    expect depot.send(Server.businesses.rename(bakery, Edit.of("Crust Bakery", typed))) == typed
  })
}

test "only the depot lists or adds customers" with scenarios {
  play(() => {
    ann = joined("ann")
    expect ann.send(Server.businesses.list()) fails e and e.kind is :forbidden
    expect ann.send(Server.businesses.add("Crust Bakery")) fails e and e.kind is :forbidden
  })
}
