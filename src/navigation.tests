// The links in the bar, which is at the top of a wide window and at the foot of a phone's screen.
import test_tabs { BrowserTab, css }
import server/scenarios
import ./account { joined }
import ./actions { terms_for }
import ./bakery { bakery }
import ./main { play }
import ./people { invited }

with scenarios, test_tabs

test "Vans leads home from a van's screen" {
  play(() => {
    crust = bakery()
    id = crust.add_van(terms_for("AB12 CDE"))
    for (client, heading) in [(crust.ann, "Crust Bakery"), (crust.depot, "Vans on hire")] {
      tab = client.open_tab("/vans/{id}")
      tab.click("Vans")
      expect tab.texts(css("h1")) == [heading]
    }
  })
}

fn follow(tab: BrowserTab, link: Str, home: Str) {
  heading = match link {
    "Vans" => home
    "Account" => "Your account"
    else => link
  }

  tab.click(css("header nav a", text: link))
  expect tab.texts(css("h1")) == [heading] and tab.texts(css("header nav [aria-current]")) == [link]
}

// The links are read from the bar, so one that's added later is tried too.
test "every link in the bar opens its screen, from any other, for everyone who's shown it" {
  set_time_limit(2m)
  play(() => {
    crust = bakery()
    id = crust.add_van(terms_for("AB12 CDE"))
    (client, home, start) = match each("customer", "newcomer", "clerk", "admin") {
      "customer" => (crust.ann, "Crust Bakery", "/vans/{id}")
      "newcomer" => (joined("mal"), "Nearly there", "/account")
      "clerk" => (invited("dee", :staff).0, "Vans on hire", "/vans/{id}")
      else => (crust.depot, "Vans on hire", "/vans/{id}")
    }

    tab = client.open_tab("/account")
    tab.resize(each(1_280, 390), 800)
    links = tab.texts(css("header nav a"))
    expect links.size == if home == "Vans on hire" { 4 } else { 2 }

    for link in links {
      tab.visit(start)
      follow(tab, link, home)
      for next in links {
        follow(tab, next, home)
        follow(tab, link, home)
      }
    }
  })
}
