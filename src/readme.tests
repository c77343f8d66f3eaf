// The example in README.md, step by step. Change them together.
import test_tabs { BrowserTab, css, open_tab }
import server/scenarios { checkpoint, wait }
import ../share/route { march }
import ./account { mailed_code, sign_in_by_form }
import ./main { play }

fn hire_out_by_form(tab: BrowserTab, registration: Str, today: Int) {
  tab.click("Hire out a van")
  tab.type("Registration", registration)
  tab.type("Model", "Transit")
  tab.type("End date", "{march(today + 30)}")
  tab.type("Allowance in miles", "2000")
  tab.type("Pence per mile over", "10")
  tab.type("Odometer at handover", "5000")
  tab.click("Start hire")
}

fn set_route_by_form(tab: BrowserTab, registration: Str, name: Str, daily_miles: Str) {
  tab.click("Set a route for {registration}")
  tab.type("Route name", name)
  tab.type("Daily miles", daily_miles)
  tab.type("Days", "Mon–Sun")
  tab.click("Save route")
}

test "the README's example gives its figures, on a weekday or at the weekend"
    with scenarios, test_tabs {
  play(() => {
    today = each(1, 6)
    wait(24h * (today - 1))
    (tab, since) = (open_tab("/"), checkpoint())
    sign_in_by_form(tab, "admin", "a-password")

    tab.click("Customers")
    tab.type("Business name", "Crust Bakery")
    tab.click("Add customer")
    tab.click("Crust Bakery")
    for registration in ["AA11", "BB22"] { hire_out_by_form(tab, registration, today) }

    tab.click("People")
    tab.click("Invite someone")
    tab.type("Their name", "Ann")
    tab.type("Their email", "ann@example.com")
    tab.type("Their business", "Crust Bakery")
    tab.click("Invite")
    tab.visit("/reset#{mailed_code("ann", since)}")
    tab.type("Password", "another-long-password")
    tab.click("Set password")
    tab.click("Sign in with it")
    sign_in_by_form(tab, "ann", "another-long-password")

    set_route_by_form(tab, "AA11", "Coast", "100")
    set_route_by_form(tab, "BB22", "Town", "20")
    expect tab.texts(css("tbody .allowance"))
      == ["3,000 of 2,000 1,000 over", "600 of 2,000 1,400 to spare"]
    expect tab.texts(css(".stats dd"))[0] == "£100.00"
    expect tab.is_visible("Swap two routes and save £100.00")

    tab.click("Adopt this swap")
    tab.click("Swap routes")
    expect tab.texts(css("tbody .allowance"))
      == ["1,960 of 2,000 40 to spare", "1,640 of 2,000 360 to spare"]
    expect tab.texts(css(".stats dd"))[0] == "£0.00"
    expect tab.texts(css("#running tbody tr")) == [
      "AA11 drives Town 20 miles a day, Mon–Sun BB22 drives Coast 100 miles a day, Mon–Sun "
        + "{today + 13} Mar 2027 End early",
    ]
  })
}
