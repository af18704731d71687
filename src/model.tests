// A slow, plain version of the whole search, written from the spec's words. It lists every round
// trip of a small made-up airline, and shares no code with the program. Times are in minutes from
// 2027-03-01T00:00Z, a Monday, and days count from that date. No clocks change in those days.
import random { Rng }

// These match the airports in fixtures.tests.
table Place | code: Str | hours_east: Int | min_wait: Int | max_wait: Int {
  akl       | "AKL"     | 13              | 60            | 360
  bos       | "BOS"     | -5              | 40            | 300
  den       | "DEN"     | -7              | 30            | 240
  hnl       | "HNL"     | -10             | 60            | 360
}

data Hop { number: Int, from: Place, to: Place, leaves: Int, lands: Int }

data Tariff {
  code: Text,
  from: Place,
  to: Place,
  price: Int,
  day_off: Int?,
  last_day: Int?,
  advance: Int?,
  max_stops: Int?,
  via: Place?,
  min_nights: Int?,
  max_nights: Int?,
  saturday: Bool,
  mixes: Bool,
}

pub type World { hops: List<Hop>, tariffs: List<Tariff> }

// `options` has all that's true of the trip, in words such as "home via DEN".
pub data RoundTrip { options: Set<Text>, price: Int }

fn local_minutes(place: Place, instant: Int) -> Int { instant + 60 * place.hours_east }
fn local_day(place: Place, instant: Int) -> Int { local_minutes(place, instant).floor_div(1440) }
fn date(day: Int) -> Text { "2027-03-{(day + 1).zero_pad(2)}" }

fn sometimes(edit rng: Rng, below: Size) -> Int? {
  if rng.below(4) == 0 { rng.below(below) } else { none }
}

// Flights bunch up on a few days and on the half hour, so that there are connections and ties.
pub fn World.new(seed: u64) -> World {
  var rng = random.new(seed), hops = List<Hop>(), tariffs = List<Tariff>()
  for from in Place.all {
    for to in Place.all {
      if from == to { continue }
      for _ in 0..rng.below(8) {
        leaves = 1440 * [2, 4, 5, 7][rng.below(4)] + 30 * rng.below(28)
        hops.push(Hop {
          number: hops.size,
          from,
          to,
          leaves,
          lands: leaves + 30 + 30 * rng.below(5),
        })
      }

      for _ in 0..rng.below(4) {
        min_nights = sometimes(edit rng, 5)
        tariffs.push(Tariff {
          code: "F{rng.below(2)}",
          from,
          to,
          price: 10 * rng.below(9),
          day_off: sometimes(edit rng, 7),
          last_day: sometimes(edit rng, 9),
          advance: sometimes(edit rng, 6),
          max_stops: sometimes(edit rng, 3),
          via: sometimes(edit rng, 4).map(at => Place.all[at]),
          min_nights,
          max_nights: sometimes(edit rng, 4).map(extra => (min_nights else 0) + extra),
          saturday: rng.below(5) == 0,
          mixes: rng.below(4) != 0,
        })
      }
    }
  }

  World { hops, tariffs }
}

pub fn World.flight_rows(self) -> List<Text> {
  @hops.map(hop => {
    minute = local_minutes(hop.from, hop.leaves) % 1440
    clock = "{(minute / 60).zero_pad(2)}:{(minute % 60).zero_pad(2)}"
    day = date(local_day(hop.from, hop.leaves))
    "K{hop.number},{hop.from.code},{hop.to.code},{clock},{hop.lands - hop.leaves},,{day},{day}"
  })
}

pub fn World.fare_rows(self) -> List<Text> {
  @tariffs.map(tariff => {
    var row = "{tariff.code},{tariff.from.code},{tariff.to.code},{tariff.price}"
    if tariff.day_off is some(day) { row.add(";weekdays={"1234567".replace("{day + 1}", "")}") }
    if tariff.last_day is some(day) { row.add(";last_date={date(day)}") }
    if tariff.advance is some(days) { row.add(";advance_days={days}") }
    if tariff.max_stops is some(stops) { row.add(";max_stops={stops}") }
    if tariff.via is some(place) { row.add(";via={place.code}") }
    if tariff.min_nights is some(nights) { row.add(";min_nights={nights}") }
    if tariff.max_nights is some(nights) { row.add(";max_nights={nights}") }
    if tariff.saturday { row.add(";saturday_night=yes") }
    if not tariff.mixes { row.add(";mixes=no") }
    row
  })
}

fn can_fly(path: [Hop]) -> Bool {
  for at in 1..path.size {
    (before, after) = (path[at - 1], path[at])
    if before.to != after.from { return false }
    if not before.to.min_wait <= after.leaves - before.lands <= before.to.max_wait { return false }
  }

  Set.of([path[0].from] + path.map(hop => hop.to)).size == path.size + 1
}

fn World.paths(self) -> List<List<Hop>> {
  var all = List<List<Hop>>()
  for a in @hops {
    all.push([a])
    for b in @hops {
      if not can_fly([a, b]) { continue }
      all.push([a, b])
      for c in @hops {
        if can_fly([a, b, c]) { all.push([a, b, c]) }
      }
    }
  }

  all
}

fn Tariff.covers(self, path: [Hop], nights_there: [Int]) -> Bool {
  day = local_day(path[0].from, path[0].leaves)
  if path[0].from != @from or path[path.size - 1].to != @to { return false }
  if @day_off == day % 7 { return false }
  if @last_day is some(last) and day > last { return false }
  if @advance is some(days) and day - local_day(@from, 0) < days { return false }
  if @max_stops is some(stops) and path.size - 1 > stops { return false }
  if @via is some(place) and path[1..].any(hop => hop.from != place) { return false }
  if @min_nights is some(fewest) and nights_there.size < fewest { return false }
  if @max_nights is some(most) and nights_there.size > most { return false }
  not @saturday or nights_there.any(night => night % 7 == 5)
}

fn facts(way: Str, path: [Hop]) -> List<Text> {
  var all: List<Text> = ["{way} {date(local_day(path[0].from, path[0].leaves))}"]
  if path.size == 1 { all.push("{way} nonstop") }
  for hop in path[1..] { all.push("{way} via {hop.from.code}") }
  for hop in path { all.push("{way} K{hop.number}") }
  all
}

pub fn World.round_trips(self) -> List<RoundTrip> {
  paths = @paths()
  var all = List<RoundTrip>()
  for out in paths {
    (origin, there, lands) = (out[0].from, out[out.size - 1].to, out[out.size - 1].lands)
    for home in paths {
      if home[0].from != there or home[home.size - 1].to != origin { continue }
      if home[0].leaves < lands + there.min_wait { continue }

      var nights = List<Int>()
      for night in local_day(there, lands)..local_day(there, home[0].leaves) { nights.push(night) }
      ends: List<Text> = ["from {origin.code}", "to {there.code}"]
      options = Set.of(ends + facts("out", out) + facts("home", home))
      for first in @tariffs.filter(tariff => tariff.covers(out, nights)) {
        for second in @tariffs.filter(tariff => tariff.covers(home, nights)) {
          if first.code != second.code and not (first.mixes and second.mixes) { continue }
          all.push(RoundTrip { options, price: first.price + second.price })
        }
      }
    }
  }

  all
}

pub fn lowest_prices(trips: [RoundTrip]) -> Map<Text, Int> {
  var lowest = Map<Text, Int>()
  for each in trips {
    for option in each.options {
      lowest[option] = min(lowest.get(option) else each.price, each.price)
    }
  }

  lowest
}
