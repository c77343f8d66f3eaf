// Searching the tables of vans.
import random { Rng }
import test_tabs { BrowserTab, css }
import server/scenarios
import ../share/terms { Terms }
import ./actions { check_in, customer, hire_out, terms_for }
import ./bakery { bakery }
import ./main { play }

with scenarios, test_tabs

fn found(tab: BrowserTab, typed: Str) -> List<Text> {
  tab.type("Search", typed)
  tab.texts(css("tbody .plate")).sorted()
}

test "a van is found with or without the space in its registration, on hire and afterward" {
  play(() => {
    crust = bakery()
    ids = ["AB12 CDE", "XY34ZZZ"].map(plate => crust.add_van(terms_for(plate)))
    has_ended = each(false, true)
    if has_ended {
      for id in ids { check_in(crust.depot, id, 5_000) }
    }

    tab = crust.depot.open_tab(if has_ended { "/returns" } else { "/" })
    for typed in ["AB12CDE", "ab12 cde", "12cd"] { expect found(tab, typed) == ["AB12 CDE"] }
    expect found(tab, "xy34 zzz") == ["XY34ZZZ"]
    expect found(tab, "Crust") == ["AB12 CDE", "XY34ZZZ"]
    expect found(tab, "AB13CDE") == []
  })
}

// Each screen that has a search of vans, with these on it. Their models are Van 0, Van 1 and so on.
fn each_search_of(plates: [Text]) -> BrowserTab {
  crust = bakery("Crust Co-op")
  ids = List.filled_by(plates.size, i => {
    crust.add_van(Terms { ..terms_for(plates[i]), model: "Van {i}" })
  })

  screen = each("depot", "returns", "customer", "own")
  if screen == "depot" { return crust.depot.open_tab("/") }
  for id in ids { check_in(crust.depot, id, 5_000) }
  if screen == "returns" { return crust.depot.open_tab("/returns") }
  tab = if screen == "own" {
    crust.ann.open_tab("/")
  } else {
    crust.depot.open_tab("/customers/{crust.business_id}")
  }

  tab.click("Ended hires")
  tab
}

const spacings: List<Text> = [" ", " ", "-", "\u{a0}", "\u{2013}", "\u{200b}"]

// Writes these capitals and digits in any case and width, with up to five spaces or dashes.
fn respelled(plain: Str, edit rng: Rng) -> Text {
  var text = "", gaps = 0
  for c in plain.chars {
    if gaps < 5 and rng.below(3) == 0 {
      text.add(spacings[rng.below(spacings.size)])
      gaps += 1
    }

    text.add(match rng.below(8) {
      0 => "{Char.of(u32(c) + 0xfee0) else panic("it has a wide form")}"
      1 | 2 | 3 => "{c}".lower_ascii()
      else => "{c}"
    })
  }

  text
}

// Each seed starts four servers, one for each screen.
type Seed = u32 where it < 50

test "every search finds a van by any part of its registration, however either is written" (
  seed: Seed,
) {
  set_time_limit(2m)
  play(() => {
    var rng = random.new(seed)
    plain = ["AB12CDE", "XY34ZZZ", "QK89JWV"]
    tab = each_search_of(plain.map(it => respelled(it, edit rng)))
    for _ in 0..6 {
      (i, start) = (rng.below(3), rng.below(7))
      part = plain[i][start..start + 1 + rng.below(7 - start)]
      tab.type("Search", respelled(part, edit rng))
      expect tab.texts(css("tbody td:first-child small")).has("Van {i}")

      // No van has an F, and nor does anything else in its row.
      tab.type("Search", respelled("{part}FF", edit rng))
      expect tab.count(css("tbody .plate")) == 0
    }
  })
}

test "a search also finds a van by its model, its customer or a date" {
  play(() => {
    crust = bakery("Crust Co-op")
    _ = crust.add_van(terms_for("AB12 CDE"))
    _ = hire_out(crust.depot, customer("flo", "Petal").1, Terms {
      ..terms_for("COOP 1"),
      model: "E-Crafter",
    })

    tab = crust.depot.open_tab("/")
    for typed in ["transit", "cde crust", "crust co-op 2027-03-31"] {
      expect found(tab, typed) == ["AB12 CDE"]
    }

    expect found(tab, "e-crafter") == ["COOP 1"]
    expect found(tab, "co-op").has("AB12 CDE") and found(tab, "31 Mar").size == 2
  })
}

test "a search can mix part of a registration, written with a dash, and a customer" {
  play(() => {
    (crust, (_, florist)) = (bakery(), customer("flo", "Petal"))
    _ = crust.add_van(terms_for("AB12 CDE"))
    _ = hire_out(crust.depot, florist, terms_for("AB12 XYZ"))

    tab = crust.depot.open_tab("/")
    expect found(tab, "ab-12") == ["AB12 CDE", "AB12 XYZ"]
    expect found(tab, "ab-12 crust") == ["AB12 CDE"]
    for typed in ["petal ab-12", "b12-x"] { expect found(tab, typed) == ["AB12 XYZ"] }
    expect found(tab, "ab-13") == []
  })
}

test "what a search finds can be sorted and paged, and Reset brings the rest back" {
  play(() => {
    crust = bakery()
    for n in 10..40 { _ = crust.add_van(terms_for("AB{n} CDE")) }
    _ = crust.add_van(terms_for("AA11"))
    tab = crust.depot.open_tab("/")
    tab.type("Search", "c-de")
    tab.click("Van")
    tab.click("Next page")
    expect tab.texts(css("tbody .plate")) == List.filled_by(5, i => "AB{35 + i} CDE")
    tab.click("Reset")
    expect tab.value("Search") == "" and tab.texts(css("tbody .plate"))[0] == "AA11"
  })
}
