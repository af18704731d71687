import server/scenarios
import ./coast_helpers { coast_files, launch }
import ./fixtures { flights, on_march }
import ./keyboard_helpers { choose, press }
import ./main

// Lists the journeys that have a connection.
fn connections(rows: [Text]) -> List<Text> {
  legs = flights(rows)
  departures = Departures.new(legs)
  found = legs.flat_map(first => departures.journeys_from(first)).filter(each => each.stops() > 0)
  found.map(each => each.flights().map(leg => leg.number).join("+"))
}

test "a connection is from the airport's minimum to its maximum, to the minute" {
  // K1 lands at 09:30, and Chicago allows 50 minutes to 5 hours.
  expect connections([
    on_march(5, "K1,BOS,ORD,08:00,150"),
    on_march(5, "GONE,ORD,DEN,09:00,150"),
    on_march(5, "TIGHT,ORD,DEN,10:19,150"),
    on_march(5, "MIN,ORD,DEN,10:20,150"),
    on_march(5, "MAX,ORD,DEN,14:30,150"),
    on_march(5, "LONG,ORD,DEN,14:31,150"),
    on_march(5, "ELSEWHERE,SFO,HNL,10:00,300"),
  ]) == ["K1+MIN", "K1+MAX"]
}

test "a connection can be after midnight" {
  expect connections([on_march(5, "K1,BOS,ORD,22:00,150"), on_march(6, "K2,ORD,DEN,00:20,150")])
    == ["K1+K2"]
}

test "an hour that the clocks skip is no time to change planes in" {
  // From 01:45 to 03:15 is only half an hour on this night.
  expect connections([on_march(14, "K1,BOS,ORD,00:15,150"), on_march(14, "K2,ORD,DEN,03:15,150")])
    == []
}

test "a journey has two stops at most" {
  expect connections([
    on_march(5, "K1,BOS,ORD,06:00,150"),
    on_march(5, "K2,ORD,DEN,09:00,150"),
    on_march(5, "K3,DEN,SFO,11:30,150"),
    on_march(5, "K4,SFO,HNL,14:00,330"),
  ]) == ["K1+K2", "K1+K2+K3", "K2+K3", "K2+K3+K4", "K3+K4"]
}

test "a journey never comes back to an airport" {
  expect connections([
    on_march(5, "K1,BOS,ORD,06:00,150"),
    on_march(5, "BACK1,ORD,BOS,09:00,150"),
    on_march(5, "K2,ORD,DEN,09:00,150"),
    on_march(5, "BACK2,DEN,ORD,11:30,150"),
    on_march(5, "BACK3,DEN,BOS,11:30,240"),
  ]) == ["K1+K2", "K2+BACK3"]
}

test "a flight that keeps its number through a stop needs the time to connect" with scenarios {
  // K6 lands at 15:00, and Chicago needs 45 minutes.
  (departs, through_chicago) = each(("15:45", "ORD Chicago 200.00"), ("15:44", ""))
  rows = coast_helpers.flights.map(row => row.replace("K8,ORD,BOS,16:00", "K6,ORD,BOS,{departs}"))

  scenarios.run(main.main, autostart: false, () => {
    screen = press(launch(coast_files(rows)), "{choose(1, 0)}7")
    expect screen[4..7] == ["Nonstop 200.00", through_chicago, ""]
  })
}
