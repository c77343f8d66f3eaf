// Searching the tables of vans.
import test_tabs { BrowserTab, css }
import server/scenarios
import ./account { signed_in }
import ./hires { customer, hire_out, terms_for }
import ./main { play }
import ./returns { check_in }

with scenarios, test_tabs

fn found(tab: BrowserTab, typed: Str) -> List<Text> {
  tab.type("Search", typed)
  tab.texts(css("tbody .plate")).sorted()
}

test "a van is found with or without the space in its registration, on hire and afterward" {
  play(() => {
    (depot, (_, bakery)) = (signed_in("admin"), customer("ann", "Crust Bakery"))
    ids = ["AB12 CDE", "XY34ZZZ"].map(plate => hire_out(depot, bakery, terms_for(plate)))
    has_ended = each(false, true)
    if has_ended {
      for id in ids { check_in(depot, id, 5_000) }
    }

    tab = depot.open_tab(if has_ended { "/returns" } else { "/" })
    for typed in ["AB12CDE", "ab12 cde", "12cd"] { expect found(tab, typed) == ["AB12 CDE"] }
    expect found(tab, "xy34 zzz") == ["XY34ZZZ"]
    expect found(tab, "Crust") == ["AB12 CDE", "XY34ZZZ"]
    expect found(tab, "AB13CDE") == []
  })
}
