import ./fixtures { fares, flights, on_march }

fn Trip.of(out: Half, home: Half) -> Trip? {
  Pairing.of(
    BorrowedHalf { journey: out.journey, fare: out.fare },
    BorrowedHalf { journey: home.journey, fare: home.fare },
  )?.trip()
}

fn half(legs: [Text], fare_row: Str) -> Half {
  all = flights(legs)
  var journey = Journey.nonstop(all[0])
  for onward in all[1..] { journey = journey.then(onward) else panic("they connect") }
  Half { journey, fare: fares([fare_row])[0] }
}

// A trip from Boston to Chicago and back, on these days of March. March 6 is a Saturday.
fn can_go(out_day: Int, home_day: Int, out_rules: Str, home_rules: Str = "") -> Bool {
  out = half([on_march(out_day, "K1,BOS,ORD,08:00,150")], "A,BOS,ORD,100{out_rules}")
  home = half([on_march(home_day, "K2,ORD,BOS,18:00,150")], "B,ORD,BOS,100{home_rules}")
  Trip.of(out, home) is not none
}

test "either fare's conditions on the stay bind the whole trip" {
  for (out_day, home_day, rules, expected) in [
    (2, 2, "", true),
    (3, 2, "", false),
    (2, 4, ";min_nights=3", false),
    (2, 5, ";min_nights=3", true),
    (2, 5, ";max_nights=3", true),
    (2, 6, ";max_nights=3", false),
    (2, 6, ";saturday_night=yes", false),
    (6, 6, ";saturday_night=yes", false),
    (6, 7, ";saturday_night=yes", true),
    (7, 13, ";saturday_night=yes", false),
    (7, 14, ";saturday_night=yes", true),
  ] {
    expect can_go(out_day, home_day, rules) == expected
    expect can_go(out_day, home_day, "", rules) == expected
  }
}

test "a fare's dates, weekdays and advance purchase are about its own journey" {
  expect can_go(2, 9, ";last_date=2027-03-02") and not can_go(3, 9, ";last_date=2027-03-02")
  expect can_go(2, 9, "", ";first_date=2027-03-09")
    and not can_go(2, 8, "", ";first_date=2027-03-09")
  expect can_go(2, 5, ";weekdays=2", ";weekdays=5") and not can_go(2, 5, ";weekdays=5")

  // It's booked on the evening of February 28 in Boston.
  expect can_go(7, 9, ";advance_days=7") and not can_go(6, 9, ";advance_days=7")
}

test "a fare that doesn't mix needs the same code the other way" {
  expect not can_go(2, 5, ";mixes=no") and not can_go(2, 5, "", ";mixes=no")
  out = half([on_march(2, "K1,BOS,ORD,08:00,150")], "A,BOS,ORD,100.25;mixes=no")
  home = half([on_march(5, "K2,ORD,BOS,18:00,150")], "A,ORD,BOS,80.80")
  expect Trip.of(out, home) is some(both) and both.price() == 181.05
}

test "a fare can limit the stops, and where they are" {
  legs = [
    on_march(5, "K1,BOS,ORD,06:00,150"),
    on_march(5, "K2,ORD,DEN,09:00,150"),
    on_march(5, "K3,DEN,SFO,11:30,150"),
  ]
  for (row, expected) in [
    ("A,BOS,SFO,1;max_stops=2;via=DEN ORD", true),
    ("A,BOS,SFO,1;max_stops=1", false),
    ("A,BOS,SFO,1;via=ORD", false),
    ("A,BOS,SFO,1;via=DEN", false),
    ("A,BOS,DEN,1", false),
    ("A,ORD,SFO,1", false),
  ] {
    out = half(legs, row)
    expect out.fare.allows_journey(out.journey) == expected
  }
}

test "a night in the air isn't a night of the stay" {
  // It leaves on Saturday night, and lands on Sunday.
  red_eye = [on_march(6, "K1,BOS,LHR,21:30,390")]
  home = half([on_march(9, "K2,LHR,BOS,11:00,450")], "A,LHR,BOS,1")
  expect Trip.of(half(red_eye, "A,BOS,LHR,1;min_nights=2"), home) is not none
  expect Trip.of(half(red_eye, "A,BOS,LHR,1;min_nights=3"), home) is none
  expect Trip.of(half(red_eye, "A,BOS,LHR,1;saturday_night=yes"), home) is none
}

test "the way home starts where the way out ends, after time to change planes" {
  out = half([on_march(5, "K1,BOS,ORD,08:00,150")], "A,BOS,ORD,1")
  expect Trip.of(out, half([on_march(5, "K2,ORD,BOS,10:20,150")], "A,ORD,BOS,1")) is not none
  expect Trip.of(out, half([on_march(5, "K2,ORD,BOS,10:19,150")], "A,ORD,BOS,1")) is none
  expect Trip.of(out, half([on_march(6, "K2,DEN,BOS,10:20,150")], "A,DEN,BOS,1")) is none
  expect Trip.of(out, half([on_march(6, "K2,ORD,DEN,10:20,150")], "A,ORD,DEN,1")) is none
}
