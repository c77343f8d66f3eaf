// Long text, measured in a real browser.
import test_tabs { BrowserTab, css }
import server/scenarios
import ../share/route { march }
import ../share/terms { Terms }
import ./account { signed_in }
import ./hires { customer, hire_out, terms_for }
import ./main { play }
import ./people

with scenarios, test_tabs

// The box in which a table that's too wide would scroll.
const table_box = "div:has(> table)"

fn is_in_view(tab: BrowserTab, target: Str) -> Bool {
  (button, box) = (tab.bounding_box(target), tab.bounding_boxes(css(table_box))[0])
  button.x + button.width <= box.x + box.width
}

test "a long business name doesn't push Check in out of view" {
  set_time_limit(2m)
  play(() => {
    name = "The Greater Manchester and District Wholesale Bakers Co-operative Society Ltd"
    (depot, (_, bakery)) = (signed_in("admin"), customer("ann", name))
    _ = hire_out(depot, bakery, Terms { ..terms_for("AA11"), end_date: march(10) })
    expect is_in_view(depot.open_tab("/returns"), "Check in AA11")
  })
}

test "a stranger's long name doesn't push everyone's menus out of view" {
  set_time_limit(2m)
  play(() => {
    admin = signed_in("admin")
    admin.send(Server.people.invite("W".repeat(100), "mal@example.com", :member))
    expect is_in_view(admin.open_tab("/people"), "Manage mal@example.com")
  })
}
