import ./fixtures { flights, on_march, sale }

fn local(moment: Stamp) -> Text {
  "{time.Date.from_day_number(moment.day)} {moment.clock.text()[..5]}"
}

fn times(row: Text) -> Text {
  [only] = flights([row]) else panic("it runs once")
  "{local(only.departure)} to {local(only.arrival)}"
}

test "an overnight flight lands on the next day" {
  expect times(on_march(5, "K1,BOS,LHR,21:30,390")) == "2027-03-05 21:30 to 2027-03-06 09:00"
  expect times(on_march(31, "K1,SFO,BOS,22:00,330")) == "2027-03-31 22:00 to 2027-04-01 06:30"
}

test "the date changes at local midnight, and not at UTC's" {
  expect times(on_march(5, "K1,BOS,SFO,20:00,419")) == "2027-03-05 20:00 to 2027-03-05 23:59"
  expect times(on_march(5, "K1,BOS,SFO,20:00,420")) == "2027-03-05 20:00 to 2027-03-06 00:00"
  expect times(on_march(5, "K1,LHR,DEL,10:00,510")) == "2027-03-05 10:00 to 2027-03-06 00:00"
}

test "across the date line, a flight lands two days later or the day before" {
  expect times(on_march(5, "K1,SFO,AKL,22:00,790")) == "2027-03-05 22:00 to 2027-03-07 08:10"
  expect times(on_march(5, "K1,AKL,HNL,10:00,530")) == "2027-03-05 10:00 to 2027-03-04 19:50"
}

test "the clocks can change while a flight is in the air" {
  expect times(on_march(13, "K1,SFO,BOS,22:00,330")) == "2027-03-13 22:00 to 2027-03-14 07:30"
  expect times(on_march(27, "K1,BOS,LHR,21:30,390")) == "2027-03-27 21:30 to 2027-03-28 09:00"
}

test "in summer, both ends of a flight are on summer time" {
  expect times("K1,BOS,LHR,19:00,390,,2027-07-01,2027-07-01")
    == "2027-07-01 19:00 to 2027-07-02 06:30"
}

test "a departure in a skipped hour is put off, and one in a repeated hour flies once" {
  expect times(on_march(14, "K1,BOS,ORD,02:30,120")) == "2027-03-14 03:30 to 2027-03-14 04:30"
  expect times("K1,BOS,HNL,01:30,660,,2027-11-07,2027-11-07")
    == "2027-11-07 01:30 to 2027-11-07 06:30"
}

test "a departure that's put off past midnight is on sale until it leaves" {
  // Nuuk's clocks go from 23:00 to midnight on March 27, which is at 01:00 UTC.
  late = [on_march(27, "K1,GOH,BOS,23:30,240")]
  found = flights(late, sale(each("2027-03-28T00:59:00Z", "2027-03-28T01:29:00Z")))
  expect found.map(leg => local(leg.departure)) == ["2027-03-28 00:30"]
  expect flights(late, sale("2027-03-28T01:30:00Z")).is_empty()
}

test "a service runs on its weekdays, between its dates" {
  found = flights(["K1,BOS,ORD,23:00,150,1.3...7,2027-03-03,2027-03-10"])
  expect found.map(each => time.Date.from_day_number(each.departure.day).day) == [3, 7, 8, 10]
}

test "a flight is on sale until it leaves, and only so many days ahead" {
  daily: List<Text> = ["K1,HNL,SFO,20:00,300,,,"]

  // It's still March 4 in Honolulu.
  before = flights(daily, sale("2027-03-05T05:59:00Z", 1))
  expect before.map(each => (local(each.departure), each.days_ahead))
    == [("2027-03-04 20:00", 0), ("2027-03-05 20:00", 1)]
  expect flights(daily, sale("2027-03-05T06:00:00Z", 1)).map(each => each.days_ahead) == [1]
}

test "flights are numbered in order of departure, whatever their local times" {
  found = flights([on_march(5, "K1,SFO,ORD,08:00,240"), on_march(5, "K2,BOS,ORD,10:00,150")])
  expect found.map(each => "{Int(each.id)} {each.number}") == ["0 K2", "1 K1"]
}
