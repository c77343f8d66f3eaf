import ./route { march }

fn plated(registration: Str) -> Terms {
  Terms { registration, model: "Transit", end_date: march(31), allowance: 0, pence_per_mile: 0 }
}

test "case, width, spaces, dashes and what can't be seen don't make another van" {
  typed = each(
    "far",
    " F A-R ",
    "F\u{a0}AR",  // a no-break space
    "F\tAR",
    "F\u{2011}A\u{2013}R",        // a hyphen that doesn't break, and an en dash
    "F\u{200b}A\u{ad}R\u{feff}",  // a space of no width, a soft hyphen and a byte order mark
    "\u{ff26}\u{ff21}\u{ff32}",   // full width
  )

  expect plated(typed).plate_key() == "far" and plated(typed).has_plain_plate()
}

test "a plate that differs by a letter or a digit is another van" {
  plates = ["AB12 CDE", "AB12 CDF", "AB13 CDE", "AB21 CDE", "AB12 CD", "ABI2 CDE"]
  expect Set.of(plates.map(plate => plated(plate).plate_key())).size == plates.size
}

test "a plate has at least one of A to Z or a digit, and no other letters or marks" {
  expect plated(each("AZ09", "az", "7")).has_plain_plate()
  typed = each("F\u{410}R", "F\u{391}R", "FA\u{301}R", "F.AR", "F\u{2800}AR", "-", "- \u{200b}")
  expect not plated(typed).has_plain_plate()
}

// Planes 2 to 13 have only Chinese characters or nothing, and 15 and 16 are for private use.
test "no character gets a second FAR accepted, unless it's a letter or a digit that shows" {
  set_time_limit(2m)
  plane = each(0, 1, 14)
  for code in plane * 0x10000..(plane + 1) * 0x10000 {
    c = Char.of(u32(code)) else continue
    terms = plated("F{c}AR")
    if terms.has_plain_plate() and terms.plate_key() != "far" {
      spelled_out = unicode.fold_full(unicode.nfkd("{c}"))  // ß is "ss", and ² is "2".
      expect spelled_out.bytes.any(b => b is 'a'..='z' | '0'..='9')
    }
  }
}

// Only a direction control, or a character from a script that's read from right to left, can make
// a browser draw a plate's letters and digits in another order.
test "no character that's accepted can have a plate drawn in another order" {
  set_time_limit(2m)
  controls = unicode.property_ranges("Bidi_Control") else panic("Unicode has that property")
  harmless_controls = "\u{200e}\u{202a}\u{202c}\u{202d}\u{2066}\u{2068}\u{2069}"
  left_to_right: List<unicode.Script> = [
    :common, :inherited, :unknown, :latin, :armenian, :canadian_aboriginal, :hangul, :khmer,
    :mongolian, :ogham,
  ]

  plane = each(0, 1, 14)
  for code in plane * 0x10000..(plane + 1) * 0x10000 {
    c = Char.of(u32(code)) else continue
    if not plated("F{c}AR").has_plain_plate() { continue }
    is_control = controls.chunks(2).any(range => range[0] <= code <= range[1])
    expect not is_control or harmless_controls.contains("{c}")
    expect left_to_right.has(unicode.script(c))
  }
}
