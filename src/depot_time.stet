// The depot's calendar, by which readings are dated and hires end.
import time { Date }
import tzdata

pub fn today(now: Moment) -> Date {
  london = tzdata.load("Europe/London") else panic("that zone is built in")
  london.to_local(now).date
}

test "in summer the depot's day starts an hour before UTC's" {
  expect "{today(time.parse("2027-07-01T23:30:00Z") else never)}" == "2027-07-02"
  expect "{today(time.parse("2027-01-01T23:30:00Z") else never)}" == "2027-01-01"
}
