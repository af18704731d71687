import ./fixtures { airline_of, flights, on_march }
import ./search

test "a flight that lands on another date says so" {
  lines = flights([
    on_march(5, "K1,AKL,HNL,10:00,530"),
    on_march(5, "K2,BOS,ORD,08:00,150"),
    on_march(5, "K3,SFO,AKL,22:00,790"),
  ]).map(each => flight_line(each.value))
  expect lines == [
    "K1     AKL Fri 05 Mar 2027 10:00 > HNL Thu 04 Mar 2027 19:50 -1",
    "K2     BOS Fri 05 Mar 2027 08:00 > ORD Fri 05 Mar 2027 09:30",
    "K3     SFO Fri 05 Mar 2027 22:00 > AKL Sun 07 Mar 2027 08:10 +2",
  ]
}

test "an itinerary has its flights, connections, fares and total" {
  carrier = airline_of(
    [
      on_march(5, "K1,ORD,BOS,16:00,135"),
      on_march(5, "K2,BOS,LHR,21:30,390"),
      on_march(9, "K3,LHR,ORD,11:00,525"),
    ],
    [
      "SAVER,ORD,LHR,450.5;min_nights=3;max_nights=30;saturday_night=yes;advance_days=1;via=BOS",
      "SAVER,LHR,ORD,600;weekdays=23;first_date=2027-03-01;last_date=2027-03-31;max_stops=0;mixes=no",
    ],
  )
  [whole, ..] = search.offers_for(carrier.markets, []).values() else panic("there's a trip")
  expect printed(whole) == """
    Round trip from ORD Chicago to LHR London, 3 nights
    All dates and times are local.

    Out: Chicago to London, 1 stop, 11h00
      K1     ORD Fri 05 Mar 2027 16:00 > BOS Fri 05 Mar 2027 19:15
             2h15 to connect in Boston
      K2     BOS Fri 05 Mar 2027 21:30 > LHR Sat 06 Mar 2027 09:00 +1

    Home: London to Chicago, nonstop, 8h45
      K3     LHR Tue 09 Mar 2027 11:00 > ORD Tue 09 Mar 2027 13:45

    Fares
      Out: SAVER                           450.50
        stay at least 3 nights
        stay at most 30 nights
        stay over a Saturday night
        book 1 day ahead
        certain connecting airports only
      Home: SAVER                          600.00
        nonstop only
        fly on Tue, Wed
        fly from Mon 01 Mar 2027
        fly by Wed 31 Mar 2027
        SAVER both ways
      Total                              1,050.50

    """
}

test "each stop has its own time to connect" {
  carrier = airline_of(
    [
      on_march(5, "K1,BOS,ORD,06:00,150"),
      on_march(5, "K2,ORD,DEN,09:00,150"),
      on_march(5, "K3,DEN,SFO,11:05,150"),
      on_march(9, "K4,SFO,BOS,08:00,330"),
    ],
    ["Y,BOS,SFO,300", "Y,SFO,BOS,300"],
  )
  [whole, ..] = search.offers_for(carrier.markets, []).values() else panic("there's a trip")
  page = printed(whole)
  expect page.lines().filter(line => line.contains("to connect")).map(line => line.trim())
    == ["1h30 to connect in Chicago", "0h35 to connect in Denver"]
}
