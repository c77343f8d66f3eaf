import test_tabs { css }
import server/scenarios { wait }
import ../share/route { march }
import ./main { play }
import ./van { daily, sample_van }
import ./vans { give_route, one_van }
import ./readings

test "a van goes over on the day after it uses its last mile" {
  expect first_day_over(sample_van(daily(100)), march(each(1, 21))) == march(22)
  expect first_day_over(sample_van(daily(67)), march(1)) == march(31)
  expect first_day_over(sample_van(daily(100)), march(22)) is none
  expect first_day_over(sample_van(daily(66)), march(1)) is none
}

test "the chart draws the readings, the projection and the allowance to scale"
    with scenarios, test_tabs {
  play(() => {
    (_, ann, id) = one_van()
    give_route(ann, id, "Coast", 100)
    wait(144h)
    ann.send(Server.readings.add(id, 5_800, march(4)))

    // It's the 7th. The chart is 30 days wide and 4,000 miles high, and the van will reach 3,500.
    tab = ann.open_tab("/vans/{id}")
    expect ["x1", "y1", "x2", "y2"].map(name => tab.attribute(css("line.read"), name) else "")
      == ["0.0%", "100.0%", "10.0%", "80.0%"]
    expect ["x1", "y1", "x2", "y2"].map(
      name => tab.attribute(css("line.projected + line.projected"), name) else ""
    ) == ["20.0%", "72.5%", "100.0%", "12.5%"]
    expect tab.attribute(css("line.limit"), "y1") == "50.0%"
    expect tab.texts(css("text.scale")) == ["0", "1,000", "2,000", "3,000", "4,000"]
    expect tab.is_visible("Goes over on 17 Mar 2027")
  })
}
