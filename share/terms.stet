// A hire's terms, and the charge in pence that follows from them.
import time { Date }
import unicode

// An odometer has six digits.
pub type Miles = Int where 0 <= it <= 999_999, "Enter whole miles, from 0 to 999,999."

pub type Registration = Text
  where not it.is_blank() and it.char_count() <= 12, "Enter a registration of up to 12 characters."

pub type Model = Text
  where not it.is_blank() and it.char_count() <= 60, "Enter a model of up to 60 characters."

pub type PencePerMile = Int where 0 <= it <= 1_000, "Enter whole pence, from 0 to 1,000."

// What the depot agreed with the customer. The allowance is for the whole hire.
pub data Terms {
  registration: Registration,
  model: Model,
  end_date: Date,
  allowance: Miles,
  pence_per_mile: PencePerMile,
}

// "AB12 CDE" and "ab12cde" are the same van.
pub fn Terms.plate_key(self) -> Text {
  unicode.name_key(@registration).replace(" ", "").replace("-", "")
}

pub fn Terms.charge_for(self, miles_driven: Int) -> Int {
  claim if miles_driven <= @allowance {
    result == 0
  } else {
    result == (miles_driven - @allowance) * @pence_per_mile
  }

  max(0, miles_driven - @allowance) * @pence_per_mile
}
