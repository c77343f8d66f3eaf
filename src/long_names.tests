// Long text, measured in a real browser.
import calls { Seen }
import test_tabs { BrowserTab, css }
import time { Date }
import server/scenarios { TestClient, checkpoint }
import ../share/route { march }
import ../share/terms { Terms }
import ./account { mailed_code, signed_in }
import ./bookings { book }
import ./hires { customer, hire_out, terms_for }
import ./main { play }
import ./people { accept }
import ./readings
import ./returns { check_in }
import ./swaps { suggested }
import ./vans { give_route }
import ./businesses

with scenarios, test_tabs

// The box in which a table that's too wide would scroll.
const table_box = "div:has(> table)"

fn is_in_view(tab: BrowserTab, target: Str) -> Bool {
  (button, box) = (tab.bounding_box(target), tab.bounding_boxes(css(table_box))[0])
  button.x + button.width <= box.x + box.width
}

test "a long business name doesn't push Check in out of view" {
  set_time_limit(2m)
  play(() => {
    name = "The Greater Manchester and District Wholesale Bakers Co-operative Society Ltd"
    (depot, (_, bakery)) = (signed_in("admin"), customer("ann", name))
    _ = hire_out(depot, bakery, Terms { ..terms_for("AA11"), end_date: march(10) })
    expect is_in_view(depot.open_tab("/returns"), "Check in AA11")
  })
}

test "a stranger's long name doesn't push everyone's menus out of view" {
  set_time_limit(2m)
  play(() => {
    admin = signed_in("admin")
    admin.send(Server.people.invite("W".repeat(100), "mal@example.com", :member))
    expect is_in_view(admin.open_tab("/people"), "Manage mal@example.com")
  })
}

// ## Every screen, with all of its text as long as the app allows

// The last has the largest figures too, and registrations of the widest dash.
pub table Filling | piece: Str                  | plate: Str {
  letters         | "W"                         | "WWWWWWWWWWW"
  words           | "The Greater Manchester and District Wholesale Bakers Co-operative Society Ltd " | "AB12 CD"
  widest          | "\u{fdfd}\u{1f69a}\u{2031}" | "\u{2e3b}\u{2e3b}\u{2e3b}\u{2e3b}\u{2e3b}\u{2e3b}\u{2121}\u{2121}\u{2121}\u{2121}\u{2121}"
}

fn Filling.text(self, count: Int) -> Text {
  var text = ""
  for c in @piece.repeat(count).chars {
    if text.char_count() < count { text.push_char(c) }
  }

  text
}

pub data Crowded { depot: TestClient, ann: TestClient, business_id: Text, van_ids: List<Text> }

// One swap can be ended, one can't, one has been cut short and one is on offer. One van has been
// handed back, and one checked in.
pub fn crowded(filling: Filling) -> Crowded {
  (depot, since) = (signed_in("admin"), checkpoint())
  business_id = depot.send(Server.businesses.add(filling.text(80)))
  depot.send(Server.people.invite(filling.text(100), "ann@example.com", :member, business_id))
  accept(mailed_code("ann", since))
  long_address = "{"w".repeat(64)}@{"{"w".repeat(60)}.".repeat(3)}com"
  depot.send(Server.people.invite(filling.text(100), long_address, :member, business_id))

  var van_ids = List<Text>()
  ann = signed_in("ann")
  for i in 0..8 {
    var terms = Terms {
      ..terms_for("{filling.plate}{i}"),
      model: filling.text(60),
      end_date: march(15),
    }

    terms.allowance = 1_000
    var start = march(1), daily_miles = if i % 2 == 0 { 100 } else { 20 }
    if filling == :widest {
      terms = Terms {
        ..terms,
        allowance: 999_999,
        pence_per_mile: 1_000,
        end_date: Date.parse("9999-09-30") else never,
      }

      (start, daily_miles) = (
        if i % 2 == 0 { Date.parse("0001-01-01") else never } else { march(1) },
        if i % 2 == 0 { 2_000 } else { 0 },
      )
    }

    van_ids.push(depot.send(Server.hires.open(business_id, start, 0, terms)))
    give_route(ann, van_ids[i], filling.text(60), daily_miles)
    if i is 1 | 3 | 5 { ann.send(Server.swaps.adopt(Seen.of(suggested(ann)))) }
  }

  book(ann, van_ids[0], 2, 2)
  ann.send(Server.readings.add(van_ids[0], 100, march(1)))
  ann.send(Server.readings.add(van_ids[4], 999_999, march(1), is_hand_back: true))
  check_in(depot, van_ids[5], 999_999)
  Crowded { depot, ann, business_id, van_ids }
}

fn expect_to_fit(tab: BrowserTab) {
  for part in ["html", table_box, "th", "td", "td button", "dialog", ".alert", ".swap"] {
    if tab.count(css(part)) > 0 { expect not tab.overflows_horizontally(css(part)) }
  }
}

test "nothing is cut off or has to be scrolled to, for any text that the app accepts" {
  set_time_limit(5m)
  play(() => {
    filling = each(Filling.all)
    Crowded { depot, ann, business_id, van_ids } = crowded(filling)
    width = each(1_280, 390)
    van = "/vans/{van_ids[0]}"
    screens: List<(TestClient, List<Text>)> = [
      (ann, ["/", van, "/account"]),
      (depot, ["/", "/customers/{business_id}", van, "/returns", "/customers", "/people"]),
    ]
    for (client, addresses) in screens {
      tab = client.open_tab("/")
      tab.resize(width, 800)
      for address in addresses {
        tab.visit(address)
        expect_to_fit(tab)
        if tab.is_visible("Past swaps") {
          for list in ["Past swaps", "Ended hires"] {
            tab.click(list)
            expect_to_fit(tab)
          }
        }
      }
    }
  })
}
