// A hire's terms, and the charge in pence that follows from them.
import time { Date }
import unicode

// An odometer has six digits.
pub type Miles = Int where 0 <= it <= 999_999, "Enter whole miles, from 0 to 999,999."

pub type Registration = Text
  where not it.is_blank() and it.char_count() <= 12, "Enter a registration of up to 12 characters."

pub type Model = Text
  where not it.is_blank() and it.char_count() <= 60, "Enter a model of up to 60 characters."

pub type PencePerMile = Int where 0 <= it <= 1_000, "Enter whole pence, from 0 to 1,000."

// What the depot agreed with the customer. The allowance is for the whole hire.
pub data Terms {
  registration: Registration,
  model: Model,
  end_date: Date,
  allowance: Miles,
  pence_per_mile: PencePerMile,
}

pub fn Terms.plate_key(self) -> Text { plate_key_of(@registration) }

// "AB12 CDE" and "ab12cde" are the same van. Pasted text can have other kinds of space or dash,
// characters that can't be seen, or letters in another width, and those make no difference either.
pub fn plate_key_of(text: Str) -> Text {
  var key = ""
  for c in unicode.name_key(unicode.nfkc(text)).chars {
    if not is_spacing(c) { key.push_char(c) }
  }

  key
}

fn is_spacing(c: Char) -> Bool {
  c.is_space() or unicode.category(c) == :dash_punctuation or unicode.is_default_ignorable(c)
}

// A plate has only A to Z and digits. Anything else, such as a Cyrillic А, could pass for another
// van's. This isn't part of the type, since a hire that's already saved may not meet it.
pub fn Terms.has_plain_plate(self) -> Bool {
  key = @plate_key()
  not key.is_empty()
    and key.bytes.all(c => c is 'a'..='z' | '0'..='9')
    and not right_to_left.any(mark => @registration.contains(mark))
}

// The key ignores these, but they can have RAF drawn as FAR. The last three are hyphens.
const right_to_left: List<Text> = [
  "\u{61c}",
  "\u{200f}",
  "\u{202b}",
  "\u{202e}",
  "\u{2067}",
  "\u{5be}",
  "\u{10d6e}",
  "\u{10ead}",
]

pub fn Terms.charge_for(self, miles_driven: Int) -> Int {
  claim if miles_driven <= @allowance {
    result == 0
  } else {
    result == (miles_driven - @allowance) * @pence_per_mile
  }

  max(0, miles_driven - @allowance) * @pence_per_mile
}
