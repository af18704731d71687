import random
import server/scenarios
import ./airline { Airline }
import ./coast_helpers { coast_files, launch }
import ./fixtures { Files, airline_in, airline_of, limit_of, on_march, single_spaced }
import ./itinerary
import ./keyboard_helpers { choose, press, printed_after }
import ./main
import ./model { RoundTrip, Rule, World }

// Nothing comes home after the flight out on the 9th.
fn with_dead_end() -> Airline { fixtures.shuttle([on_march(9, "OUT9,BOS,ORD,08:00,150")]) }

fn flight_named(carrier: Airline, way: Way, number: Str) -> Choice {
  found = carrier.flights.first_where(each => each.number == number) else panic("it's listed")
  :flight(way, found.id)
}

fn flight_prices(carrier: Airline, chosen: [Choice], way: Way) -> List<Text> {
  offers = offers_for(carrier.markets, chosen.map(option => Wish.choice(option)))
  carrier.flights.filter_map(
    each => "{each.number} {(try offers.get(:flight(way, each.id))).price()}"
  )
}

test "a flight out with no way home isn't offered" {
  carrier = with_dead_end()
  boston = Choice.origin(carrier.flights[0].from.id)
  expect flight_prices(carrier, [boston], :out) == ["OUT2 210.00", "OUT3 610.00"]
  expect flight_prices(carrier, [boston], :home) == ["HOME4 610.00", "HOME5 210.00"]
}

test "choosing the flight home first reprices the flights out" {
  carrier = with_dead_end()
  expect flight_prices(carrier, [flight_named(carrier, :home, "HOME4")], :out)
    == ["OUT2 610.00", "OUT3 610.00"]
  expect flight_prices(carrier, [flight_named(carrier, :home, "HOME5")], :out)
    == ["OUT2 210.00", "OUT3 610.00"]
}

test "a route with a fare only one way has no trips" {
  carrier = airline_of(
    [on_march(2, "K1,BOS,ORD,08:00,150"), on_march(4, "K2,ORD,BOS,18:00,150")],
    ["Y,BOS,ORD,300"],
  )
  expect offers_for(carrier.markets, []).is_empty()
}

test "of trips at one price, the quicker is shown" {
  carrier = airline_of(
    [
      on_march(2, "K1,BOS,ORD,06:00,150"),
      on_march(2, "K2,ORD,DEN,09:00,150"),
      on_march(2, "K3,BOS,DEN,15:00,270"),
      on_march(4, "K4,DEN,ORD,06:00,150"),
      on_march(4, "K5,ORD,BOS,11:00,150"),
      on_march(4, "K6,DEN,BOS,15:00,240"),
    ],
    ["Y,BOS,DEN,300", "Y,DEN,BOS,300"],
  )
  shown = offers_for(carrier.markets, [])[:origin(carrier.flights[0].from.id)]
  expect shown.out.journey.first.number == "K3" and shown.home.journey.first.number == "K6"
}

test "at one price, each journey gets its shortest stay, and both ways count as travel time" {
  carrier = airline_of(
    [
      on_march(2, "OUT2,BOS,ORD,08:00,140"),
      on_march(3, "HOME3,ORD,BOS,18:00,200"),
      on_march(4, "OUT4,BOS,ORD,08:00,150"),
      on_march(5, "HOME5,ORD,BOS,18:00,150"),
    ],
    ["Y,BOS,ORD,300", "Y,ORD,BOS,300"],
  )
  shown = offers_for(carrier.markets, [])[:origin(carrier.flights[0].from.id)]
  expect shown.out.journey.first.number == "OUT4" and shown.home.journey.first.number == "HOME5"
}

fn in_either_order(one: [Text], other: [Text]) -> List<Text> { each(one + other, other + one) }

fn two_seasons() -> Files {
  coast_files(
    fare_rows: in_either_order(
      ["FLEX,BOS,SFO,300;last_date=2027-05-31", "FLEX,SFO,BOS,300;last_date=2027-05-31"],
      ["FLEX,BOS,SFO,300;first_date=2027-06-01", "FLEX,SFO,BOS,300;first_date=2027-06-01"],
    )
  )
}

test "with a fare in two seasons, a flight home gets the shortest stay" with scenarios {
  files = two_seasons()
  scenarios.run(main.main, autostart: false, () => {
    app = launch(files, days: 365)
    screen = press(app, "{choose(1, 0)}6\x1b[F\r{choose(8, 0)}")
    expect screen.has("Cheapest trip with this option 1 night, total 600.00")

    printed = printed_after(app, "p")
    expect printed[0].contains("BOS Mon 28 Feb 2028") and printed.last() == "Total 600.00"
    expect printed[1].starts_with("K2 SFO Tue 29 Feb 2028")
  })
}

test "with a fare in two seasons, a flight out gets the shortest stay" with scenarios {
  files = two_seasons()
  scenarios.run(main.main, autostart: false, () => {
    app = launch(files, days: 365)
    expect printed_after(app, "{choose(1, 0)}{choose(5, 2)}p") == [
      "K1 BOS Tue 02 Mar 2027 08:00 > SFO Tue 02 Mar 2027 11:30",
      "K4 SFO Tue 02 Mar 2027 22:00 > BOS Wed 03 Mar 2027 06:30 +1",
      "Out: FLEX 300.00",
      "Home: FLEX 300.00",
      "Total 600.00",
    ]
  })
}

const two_ways_home: List<Text> = [
  "K1,BOS,SFO,08:00,390,,,",
  "K3,BOS,SFO,17:00,390,,,",
  "K6,SFO,ORD,09:00,240,,,",
  "K8,ORD,BOS,16:00,135,,,",
  "K10,SFO,DEN,09:00,150,,,",
  "K12,DEN,BOS,13:15,225,,,",
]

test "with a fare's line for each via, a flight out gets the quicker way home" with scenarios {
  home = in_either_order(["FLEX,SFO,BOS,300;via=ORD"], ["FLEX,SFO,BOS,300;via=DEN"])
  scenarios.run(main.main, autostart: false, () => {
    app = launch(coast_files(two_ways_home, ["FLEX,BOS,SFO,300"] + home))
    expect printed_after(app, "{choose(1, 0)}{choose(5, 2)}p") == [
      "K1 BOS Tue 02 Mar 2027 08:00 > SFO Tue 02 Mar 2027 11:30",
      "K10 SFO Wed 03 Mar 2027 09:00 > DEN Wed 03 Mar 2027 12:30",
      "K12 DEN Wed 03 Mar 2027 13:15 > BOS Wed 03 Mar 2027 19:00",
      "Out: FLEX 300.00",
      "Home: FLEX 300.00",
      "Total 600.00",
    ]
  })
}

fn stay_and_time(whole: Trip) -> (Int, Duration) { (whole.stay().nights(), whole.travel_time()) }

fn check_completions(way: Way, own: Route, other: Route, stays: Nights) {
  for shelf in shelves(way.other(), allowed_by([], way.other(), other.journeys), other.fares) {
    for paid in own.fares {
      for journey in own.journeys {
        half = BorrowedHalf { journey, fare: paid }
        all = other.journeys
          .filter_map(
            each => join(way, half, BorrowedHalf { journey: each, fare: shelf.fare })?.trip()
          )
          .filter(each => stays.fewest <= each.stay().nights() <= stays.most)

        expect shelf.complete(way, half, stays).map(found => stay_and_time(found.trip()))
          == all.map(each => stay_and_time(each)).min()
      }
    }
  }
}

test "a journey is shown with its fares' shortest stay, and then the quickest other way" (
  seed: u64,
) {
  stays = each(wish.nights_for([]), Nights { fewest: 1, most: 3 })
  for market in airline_in(World.new(seed)).markets {
    check_completions(:out, market.out.value, market.home.value, stays)
    check_completions(:home, market.home.value, market.out.value, stays)
  }
}

fn in_words(carrier: Airline, option: Choice) -> Text {
  match option {
    :origin(place) => "from {carrier.airport(place).title()}"
    :destination(place) => "to {carrier.airport(place).title()}"
    :day(way, day) => "{way.name} day {itinerary.date(day)}"
    :nonstop(way) => "{way.name} via Nonstop"
    :via(way, place) => "{way.name} via {carrier.airport(place).title()}"
    :flight(way, id) =>
      "{way.name} flight {single_spaced(itinerary.flight_line(carrier.flight(id)))}"
  }
}

fn options_of(carrier: Airline, found: Trip) -> Set<Text> {
  options = Way.all.flat_map(way => choice.describing(way, found.half(way).journey))
  Set.of(options.map(option => in_words(carrier, option)))
}

fn check_offers(carrier: Airline, offers: Offers, trips: [RoundTrip]) {
  prices = offers.map((option, found) => (in_words(carrier, option), found.price().units))
  expect Map.of_pairs(prices) == model.lowest_prices(trips)
  for option, found in offers {
    shown = options_of(carrier, found)
    best = model.best_with(in_words(carrier, option), trips)
    expect best.any(each => each.price == found.price().units and each.options == shown)
    expect shown.has(in_words(carrier, option))
  }
}

// Makes random choices until there are none left, and compares every option with the model's after
// each one. Returns the last trip.
fn walk(seed: u64) -> Trip? {
  world = World.new(seed)
  carrier = airline_in(world)
  var trips = world.round_trips(), chosen = List<Choice>(), rng = random.new(seed)
  loop {
    offers = offers_for(carrier.markets, chosen.map(option => Wish.choice(option)))
    check_offers(carrier, offers, trips)

    open = offers.keys().filter(option => not chosen.has(option))
    if open.is_empty() { return offers[try chosen.last()] }

    next = open[rng.below(open.size)]
    chosen.push(next)
    trips.retain(each => each.options.has(in_words(carrier, next)))
  }
}

test "the options and prices are those of a list of every trip" (seed: u64) { _ = walk(seed) }

fn check_within_limits(world: World, edit rng: random.Rng) {
  carrier = airline_in(world)
  var trips = world.round_trips(), wishes = List<Wish>()
  check_offers(carrier, offers_for(carrier.markets, wishes), trips)
  while not trips.is_empty() and wishes.size < 8 {
    rule = Rule.near(edit rng, trips[rng.below(trips.size)])
    wishes.push(:limit(limit_of(rule.typed())))
    trips.retain(each => rule.allows(each))
    check_offers(carrier, offers_for(carrier.markets, wishes), trips)
  }
}

test "within limits, they're those of the trips on that list that are within them" (seed: u64) {
  var rng = random.new(seed)
  check_within_limits(World.new(seed), edit rng)
}

test "however fares tie and are ordered, each option shows one of the list's best trips" (
  seed: u64,
) {
  var rng = random.new(seed)
  world = World.new(seed).with_ties(edit rng)
  check_within_limits(world, edit rng)
}

test "the model's airlines have trips of every length, both ways" {
  ends = List.filled_by(60, seed => walk(u64(seed))).filter_map(each => each)
  for way in Way.all {
    expect Set.of(ends.map(each => each.half(way).journey.stops())) == Set.of([0, 1, 2])
  }
}
