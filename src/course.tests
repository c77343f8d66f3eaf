import test_tabs { css }
import server/scenarios { wait }
import ../share/route { march }
import ./actions { book, terms_for }
import ./bakery { bakery, coast }
import ./days_off { off_on }
import ./main { play }
import ./readings
import ./van { daily, read_at, sample_van }

test "a van goes over on the day after it uses its last mile" {
  expect first_day_over(sample_van(daily(100)), march(each(1, 21))) == march(22)
  expect first_day_over(sample_van(daily(67)), march(1)) == march(31)
  expect first_day_over(sample_van(daily(100)), march(22)) is none
  expect first_day_over(sample_van(daily(66)), march(1)) is none
}

test "the chart draws the readings, the projection and the allowance to scale"
    with scenarios, test_tabs {
  play(() => {
    crust = bakery()
    id = crust.add_van(terms_for("AB12 CDE"), coast())
    wait(144h)
    crust.ann.send(Server.readings.add(id, 5_800, march(4)))

    // It's the 7th. The chart is 30 days wide and 4,000 miles high, and the van will reach 3,500.
    tab = crust.ann.open_tab("/vans/{id}")
    expect ["x1", "y1", "x2", "y2"].map(name => tab.attribute(css("line.read"), name) else "")
      == ["0.0%", "100.0%", "10.0%", "80.0%"]
    expect ["x1", "y1", "x2", "y2"].map(
      name => tab.attribute(css("line.projected + line.projected"), name) else ""
    ) == ["20.0%", "72.5%", "100.0%", "12.5%"]
    expect tab.attribute(css("line.limit"), "y1") == "50.0%"
    expect tab.texts(css("text.scale")) == ["0", "1,000", "2,000", "3,000", "4,000"]
    expect tab.is_visible("Goes over on 17 Mar 2027")
  })
}

test "the projection is level on days off, from the latest reading to the end date" {
  van = Van { ..sample_van(daily(100)), days_off: off_on([(2, 3), (5, 8), (12, 14), (30, 33)]) }
  course = of_van(read_at(van, 6, 5_250), march(10))
  expect course.projected.map(point => (Int(point.date.day), point.miles))
    == [(6, 250), (8, 250), (10, 450), (11, 550), (14, 550), (29, 2_050), (31, 2_050)]
  expect course.goes_over_on == march(29)
}

test "a van that uses its last mile before a booking goes over on the day after it" {
  van = Van { ..sample_van(daily(100)), days_off: off_on([(22, 24)]) }
  expect first_day_over(van, march(each(1, 23))) == march(25)
}

test "the chart runs level through a booking" with scenarios, test_tabs {
  play(() => {
    crust = bakery()
    id = crust.add_van(terms_for("AB12 CDE"), coast())
    book(crust.ann, id, 8, 10)

    // The chart is 30 days wide and 3,000 miles high, and the van stands at 600.
    tab = crust.ann.open_tab("/vans/{id}")
    expect ["x1", "y1", "x2", "y2"].map(
      name => tab.attribute(css("line.projected:nth-child(3)"), name) else ""
    ) == ["20.0%", "80.0%", "30.0%", "80.0%"]
  })
}
