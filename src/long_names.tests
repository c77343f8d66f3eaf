// Long text, measured in a real browser.
import test_tabs { BrowserTab, css }
import time { Date }
import server/scenarios { TestClient, checkpoint }
import ../share/route { DailyMiles, march }
import ../share/terms { Terms }
import ./account { mailed_code, signed_in }
import ./actions { adopt_suggestion, book, check_in, give_route, terms_for }
import ./bakery { bakery }
import ./businesses
import ./hires
import ./main { play }
import ./people { accept }
import ./readings

with scenarios, test_tabs

// The box in which a table that's too wide would scroll.
const table_box = "div:has(> table)"

fn is_in_view(tab: BrowserTab, target: Str) -> Bool {
  (button, box) = (tab.bounding_box(target), tab.bounding_boxes(css(table_box))[0])
  button.x + button.width <= box.x + box.width
}

test "a long business name doesn't push Check in out of view" {
  set_time_limit(2m)
  play(() => {
    name = "The Greater Manchester and District Wholesale Bakers Co-operative Society Ltd"
    crust = bakery(name)
    _ = crust.add_van(terms_for("AA11", end_day: 10))
    expect is_in_view(crust.depot.open_tab("/returns"), "Check in AA11")
  })
}

test "a stranger's long name doesn't push everyone's menus out of view" {
  set_time_limit(2m)
  play(() => {
    admin = signed_in("admin")
    admin.send(Server.people.invite("W".repeat(100), "mal@example.com", :member))
    expect is_in_view(admin.open_tab("/people"), "Manage mal@example.com")
  })
}

// ## Every screen, with all of its text as long as the app allows

// `widest` has the largest figures too. `joined` is one character to a browser, which can't wrap
// it.
table Filling | piece: Str                  | plate: Str {
  letters     | "W"                         | "WWWWWWWWWWW"
  words       | "The Greater Manchester and District Wholesale Bakers Co-operative Society Ltd " | "AB12 CD"
  widest      | "\u{fdfd}\u{1f69a}\u{2031}" | "\u{2e3b}\u{2e3b}\u{2e3b}\u{2e3b}\u{2e3b}\u{2e3b}\u{2121}\u{2121}\u{2121}\u{2121}\u{2121}"
  joined      | "\u{1f69a}\u{200d}"         | "WWWWWWWWWWW"
}

fn Filling.text(self, count: Int) -> Text {
  var text = ""
  for c in @piece.repeat(count).chars {
    if text.char_count() < count { text.push_char(c) }
  }

  text
}

// Each of these gives a start date, terms and daily miles. The even vans are heading over.
fn usual_hire(i: Int) -> (Date, Terms, DailyMiles) {
  terms = terms_for("AA11", 1_000, end_day: 15)
  (march(1), terms, if i % 2 == 0 { 100 } else { 20 })
}

// The last is overdue, so that it's on Returns.
fn vast_hire(i: Int) -> (Date, Terms, DailyMiles) {
  (first, last) = (Date.parse("0001-09-30") else never, Date.parse("9999-09-30") else never)
  end_date = if i == 8 { first } else { last }
  terms = Terms { ..terms_for("AA11", 999_999), pence_per_mile: 1_000, end_date }
  if i % 2 == 0 { (first, terms, 2_000) } else { (march(1), terms, 0) }
}

data Crowded { depot: TestClient, ann: TestClient, business_id: Text, van_ids: List<Text> }

// One swap can be ended, one can't, one has been cut short and one is on offer. One van has been
// handed back, and one checked in.
fn crowded(filling: Filling) -> Crowded {
  (depot, since) = (signed_in("admin"), checkpoint())
  business_id = depot.send(Server.businesses.add(filling.text(80)))
  depot.send(Server.people.invite(filling.text(100), "ann@example.com", :member, business_id))
  accept(mailed_code("ann", since))
  long_address = "{"w".repeat(64)}@{"{"w".repeat(60)}.".repeat(3)}com"
  depot.send(Server.people.invite(filling.text(100), long_address, :member, business_id))

  var van_ids = List<Text>()
  ann = signed_in("ann")
  for i in 0..9 {
    (start, terms, daily_miles) = if filling == :widest { vast_hire(i) } else { usual_hire(i) }
    named = Terms { ..terms, registration: "{filling.plate}{i}", model: filling.text(60) }
    van_ids.push(depot.send(Server.hires.open(business_id, start, 0, named)))
    give_route(ann, van_ids[i], filling.text(60), daily_miles)
    if i is 1 | 3 | 5 { adopt_suggestion(ann) }
  }

  book(ann, van_ids[0], 2, 2)
  ann.send(Server.readings.add(van_ids[0], 100, march(1)))
  ann.send(Server.readings.add(van_ids[4], 999_999, march(1), is_hand_back: true))
  check_in(depot, van_ids[5], 999_999)
  Crowded { depot, ann, business_id, van_ids }
}

// A header's button, and a card's icon, reach into the table's margin whatever the text.
fn expect_to_fit(tab: BrowserTab) {
  for part in ["html", table_box, "td:not(:has(.icon))", "td button", "dialog", ".alert", ".swap"] {
    if tab.is_visible(css(part)) { expect not tab.overflows_horizontally(css(part)) }
  }
}

// Looks at a screen, and then at what each of these tabs, buttons or menu items shows.
fn look_over(tab: BrowserTab, address: Str, clicks: [Str] = []) {
  tab.visit(address)
  expect_to_fit(tab)
  for target in clicks {
    tab.click(target)
    expect_to_fit(tab)
    if tab.is_visible(css("dialog")) { tab.press("escape") }
  }
}

test "nothing is cut off or has to be scrolled to, for any text that the app accepts" {
  set_time_limit(10m)
  play(() => {
    (filling, width) = (each(Filling.letters, Filling.words, Filling.widest), each(1_280, 390))
    Crowded { depot, ann, business_id, van_ids } = crowded(filling)
    (van, plate) = ("/vans/{van_ids[0]}", filling.plate)

    tab = ann.open_tab("/")
    tab.resize(width, 800)
    expect tab.is_visible("Can't be ended early")
    ending = "End the swap of {plate}2 and {plate}3 early"
    look_over(tab, "/", ["Adopt this swap", ending, "Past swaps", "Ended hires"])
    look_over(tab, van, ["Add a reading", "Set route"])

    office = depot.open_tab("/")
    office.resize(width, 800)
    look_over(office, "/")
    look_over(office, "/customers/{business_id}", ["Past swaps", "Ended hires"])
    look_over(office, van, ["Check in", "Change terms"])
    look_over(office, "/returns", ["Check in {plate}8"])
    look_over(office, "/customers")
    look_over(office, "/people", ["Invite someone", "Manage ann@example.com", "Link to a business"])
  })
}

fn expect_whole_tables(tab: BrowserTab) {
  for part in [table_box, "td:not(.wrap)"] { expect not tab.overflows_horizontally(css(part)) }
  expect tab.bounding_boxes(css(table_box)).all(box => box.x + box.width <= 1_280.0)
}

test "text that can't be wrapped doesn't hide a table's other columns" {
  set_time_limit(5m)
  play(() => {
    Crowded { depot, ann, business_id, van_ids } = crowded(:joined)
    (tab, office) = (ann.open_tab("/"), depot.open_tab("/"))
    expect_whole_tables(tab)
    for list in ["Past swaps", "Ended hires"] {
      tab.click(list)
      expect_whole_tables(tab)
    }

    for address in [
      "/",
      "/customers/{business_id}",
      "/vans/{van_ids[0]}",
      "/returns",
      "/customers",
      "/people",
    ] {
      office.visit(address)
      expect_whole_tables(office)
    }
  })
}
