// How the screens write amounts.
import locale
import ../../share/route { Route }

pub fn pounds(pence: Int) -> Text { locale.money_minor(pence, "GBP") }

pub fn miles(count: Int) -> Text {
  if count == 1 { "1 mile" } else { "{count.with_commas()} miles" }
}

pub fn over_or_spare(miles_over: Int) -> Text {
  if miles_over > 0 {
    "{miles_over.with_commas()} over"
  } else {
    "{(-miles_over).with_commas()} to spare"
  }
}

pub fn schedule(route: Route) -> Text { "{miles(route.daily_miles)} a day, {route.week.label}" }

pub fn time_left(days: Int) -> Text {
  if days == 0 { return "Due today" }
  count = days.abs().with_noun("day", "days")
  if days < 0 { "{count} overdue" } else { "{count} left" }
}

pub fn days_ago(days: Int) -> Text {
  match days {
    0 => "Today"
    1 => "Yesterday"
    else => "{days} days ago"
  }
}
