// A slow, plain version of the whole search, written from the spec's words. It lists every round
// trip of a small made-up airline, and shares no code with the program. Times are in minutes from
// 2027-03-01T00:00Z, a Monday, days count from that date, and prices are in cents.
import random { Rng }

// These match the airports in fixtures.tests. `hours_east` is for the winter.
pub table Place | code: Str | city: Str  | hours_east: Int | min_wait: Int | max_wait: Int {
  akl           | "AKL"     | "Auckland" | 12              | 60            | 360
  bos           | "BOS"     | "Boston"   | -5              | 40            | 300
  den           | "DEN"     | "Denver"   | -7              | 30            | 240
  hnl           | "HNL"     | "Honolulu" | -10             | 60            | 360
}

// These are Sundays. Clocks change on all but the first.
const march_7 = 6
const march_14 = 13
const april_4 = 34
const september_26 = 209
const november_7 = 251

// The days on which a flight runs, or a fare is good. Monday is weekday 0.
pub data Dates { first: Int?, last: Int?, days_off: List<Int> }

// A line of the timetable. `departs` is in minutes from local midnight.
data Line { number: Int, from: Place, to: Place, departs: Int, minutes: Int, dates: Dates }

pub data Hop { number: Int, from: Place, to: Place, leaves: Int, lands: Int }

pub data Tariff {
  code: Text,
  from: Place,
  to: Place,
  price: Int,
  dates: Dates,
  advance: Int?,
  max_stops: Int?,
  via: List<Place>?,
  min_nights: Int?,
  max_nights: Int?,
  saturday: Bool,
  mixes: Bool,
}

pub type World { now: Int, pub readonly days: u16, lines: List<Line>, tariffs: List<Tariff> }

// `options` has all that's true of the trip, in words such as "home via DEN Denver".
pub data RoundTrip {
  options: Set<Text>,
  price: Int,
  out: List<Hop>,
  home: List<Hop>,
  out_fare: Tariff,
  home_fare: Tariff,
  nights: Int,
}

fn local_minutes(place: Place, instant: Int) -> Int {
  winter = instant + 60 * place.hours_east
  is_summer = match place {
    :bos | :den => 1440 * march_14 + 120 <= winter < 1440 * november_7 + 60
    :akl => winter < 1440 * april_4 + 120 or winter >= 1440 * september_26 + 120
    :hnl => false
  }

  if is_summer { winter + 60 } else { winter }
}

// The first time that the clocks show `local`. If they skip it, it's when they would have shown it.
fn instant_of(place: Place, local: Int) -> Int {
  in_winter = local - 60 * place.hours_east
  if local_minutes(place, in_winter - 60) == local { in_winter - 60 } else { in_winter }
}

fn local_day(place: Place, instant: Int) -> Int { local_minutes(place, instant).floor_div(1440) }

const month_lengths = [31, 28, 31, 30, 31, 30, 31, 31, 30, 31, 30, 31]

fn month_and_day(day: Int) -> (Int, Int) {
  var month = 0, left = day + 31 + 28
  while left >= month_lengths[month] {
    left -= month_lengths[month]
    month += 1
  }

  (month + 1, left + 1)
}

fn iso_date(day: Int) -> Text {
  (month, of_month) = month_and_day(day)
  "2027-{month.zero_pad(2)}-{of_month.zero_pad(2)}"
}

pub fn weekday_name(day: Int) -> Str { "MonTueWedThuFriSatSun"[3 * day.floor_mod(7)..][..3] }

pub fn date(day: Int) -> Text {
  (month, of_month) = month_and_day(day)
  name = "JanFebMarAprMayJunJulAugSepOctNovDec"[3 * month - 3..][..3]
  "{weekday_name(day)} {of_month.zero_pad(2)} {name} 2027"
}

fn clock(minutes: Int) -> Text {
  "{(minutes.floor_mod(1440) / 60).zero_pad(2)}:{minutes.floor_mod(60).zero_pad(2)}"
}

fn place_and_time(place: Place, instant: Int) -> Text {
  "{place.code} {date(local_day(place, instant))} {clock(local_minutes(place, instant))}"
}

pub fn Hop.date(self) -> Text { date(local_day(@from, @leaves)) }

pub fn Hop.in_words(self) -> Text {
  later = local_day(@to, @lands) - local_day(@from, @leaves)
  mark = [" -1", "", " +1", " +2"][later + 1]
  "K{@number} {place_and_time(@from, @leaves)} > {place_and_time(@to, @lands)}{mark}"
}

fn sometimes(edit rng: Rng, below: Size) -> Int? {
  if rng.below(4) == 0 { rng.below(below) } else { none }
}

// Flights bunch up on a few days and on the half hour, so that there are connections and ties.
fn Line.new(edit rng: Rng, number: Int, from: Place, to: Place, sunday: Int) -> Line {
  local = 1440 * (sunday + [-4, -1, 0, 1][rng.below(4)]) + 30 * rng.below(30) + 60 * from.hours_east
  day = local.floor_div(1440)
  days_off = List.filled_by(rng.below(7), _ => Int(rng.below(7)))
  dates = match rng.below(16) {
    0 => Dates { first: none, last: day, days_off }
    1 => Dates { first: day, last: none, days_off }
    2 | 3 => Dates { first: day - 1, last: day + 1, days_off }
    else => Dates { first: day, last: day, days_off: [] }
  }

  minutes = 30 + 30 * rng.below(if rng.below(4) == 0 { 36 } else { 5 })
  Line { number, from, to, departs: local.floor_mod(1440), minutes, dates }
}

fn Tariff.new(edit rng: Rng, from: Place, to: Place, sunday: Int) -> Tariff {
  first = sometimes(edit rng, 6).map(day => sunday - 5 + day)
  last = sometimes(edit rng, 9).map(extra => (first else sunday - 6) + extra)
  days_off: List<Int> = if sometimes(edit rng, 7) is some(day) { [day] } else { [] }
  min_nights = sometimes(edit rng, 5)
  var places: List<Place> = Place.all
  rng.shuffle(edit places)
  Tariff {
    code: "F{rng.below(2)}",
    from,
    to,
    price: 20_000 * rng.below(7) + (sometimes(edit rng, 100) else 0),
    dates: Dates { first, last, days_off },
    advance: sometimes(edit rng, 6),
    max_stops: sometimes(edit rng, 3),
    via: sometimes(edit rng, 3).map(extra => copy places[..extra + 1]),
    min_nights,
    max_nights: sometimes(edit rng, 4).map(extra => (min_nights else 0) + extra),
    saturday: rng.below(5) == 0,
    mixes: rng.below(4) != 0,
  }
}

// An airline in the week around one Sunday. Some of its flights have left, or aren't on sale yet.
pub fn World.new(seed: u64) -> World {
  var rng = random.new(seed), lines = List<Line>(), tariffs = List<Tariff>()
  sunday = [march_7, march_14, april_4, september_26, november_7][rng.below(5)]
  for from in Place.all {
    for to in Place.all {
      if from == to { continue }
      for _ in 0..rng.below(14) { lines.push(Line.new(edit rng, lines.size, from, to, sunday)) }
      for _ in 0..rng.below(5) { tariffs.push(Tariff.new(edit rng, from, to, sunday)) }
    }
  }

  now = 1440 * (sunday - 6 + rng.below(3)) + 30 * rng.below(30)
  World { now, days: u16(6 + rng.below(4)), lines, tariffs }
}

// The same airline with its fares in another order, and at so few prices that many trips tie.
pub fn World.with_ties(self, edit rng: Rng) -> World {
  var tariffs = @tariffs.map(tariff => Tariff { ..tariff, price: 10_000 * rng.below(3) })
  rng.shuffle(edit tariffs)
  World { ..self, tariffs }
}

pub fn World.after(self, minutes: Int) -> World { World { ..self, now: @now + minutes } }

pub fn World.booking_time(self) -> Text { "{iso_date(@now / 1440)}T{clock(@now)}:00Z" }

// The cells for weekdays, first_date and last_date.
fn Dates.cells(self) -> (Text, Text, Text) {
  var weekdays: Text = if @days_off.is_empty() { "" } else { "1234567" }
  for day in @days_off { weekdays = weekdays.replace("{day + 1}", "") }
  (weekdays, @first.map(iso_date) else "", @last.map(iso_date) else "")
}

fn Dates.has(self, day: Int) -> Bool {
  (@first else day) <= day <= (@last else day) and not @days_off.has(day.floor_mod(7))
}

pub fn World.flight_rows(self) -> List<Text> {
  @lines.map(line => {
    (weekdays, first, last) = line.dates.cells()
    flight = "K{line.number},{line.from.code},{line.to.code}"
    "{flight},{clock(line.departs)},{line.minutes},{weekdays},{first},{last}"
  })
}

pub fn World.fare_rows(self) -> List<Text> {
  @tariffs.map(tariff => {
    price = "{tariff.price / 100}.{(tariff.price % 100).zero_pad(2)}"
    (weekdays, first, last) = tariff.dates.cells()
    var row = "{tariff.code},{tariff.from.code},{tariff.to.code},{price}"
    if weekdays != "" { row.add(";weekdays={weekdays}") }
    if first != "" { row.add(";first_date={first}") }
    if last != "" { row.add(";last_date={last}") }
    if tariff.advance is some(days) { row.add(";advance_days={days}") }
    if tariff.max_stops is some(stops) { row.add(";max_stops={stops}") }
    if tariff.via is some(places) { row.add(";via={places.map(each => each.code).join(" ")}") }
    if tariff.min_nights is some(nights) { row.add(";min_nights={nights}") }
    if tariff.max_nights is some(nights) { row.add(";max_nights={nights}") }
    if tariff.saturday { row.add(";saturday_night=yes") }
    if not tariff.mixes { row.add(";mixes=no") }
    row
  })
}

fn World.hops(self) -> List<Hop> {
  var all = List<Hop>()
  for line in @lines {
    today = local_day(line.from, @now)
    for day in today..=today + @days {
      leaves = instant_of(line.from, 1440 * day + line.departs)
      if not line.dates.has(day) or leaves <= @now { continue }
      lands = leaves + line.minutes
      all.push(Hop { number: line.number, from: line.from, to: line.to, leaves, lands })
    }
  }

  all
}

fn can_fly(path: [Hop]) -> Bool {
  for at in 1..path.size {
    (before, after) = (path[at - 1], path[at])
    if before.to != after.from { return false }
    if not before.to.min_wait <= after.leaves - before.lands <= before.to.max_wait { return false }
  }

  Set.of([path[0].from] + path.map(hop => hop.to)).size == path.size + 1
}

fn World.paths(self) -> List<List<Hop>> {
  hops = @hops()
  var all = List<List<Hop>>()
  for a in hops {
    all.push([a])
    for b in hops {
      if not can_fly([a, b]) { continue }
      all.push([a, b])
      for c in hops {
        if can_fly([a, b, c]) { all.push([a, b, c]) }
      }
    }
  }

  all
}

fn Tariff.covers(self, path: [Hop], nights_there: [Int], now: Int) -> Bool {
  day = local_day(path[0].from, path[0].leaves)
  if path[0].from != @from or path[path.size - 1].to != @to { return false }
  if not @dates.has(day) { return false }
  if @advance is some(days) and day - local_day(@from, now) < days { return false }
  if @max_stops is some(stops) and path.size - 1 > stops { return false }
  if @via is some(places) and path[1..].any(hop => not places.has(hop.from)) { return false }
  if @min_nights is some(fewest) and nights_there.size < fewest { return false }
  if @max_nights is some(most) and nights_there.size > most { return false }
  not @saturday or nights_there.any(night => night.floor_mod(7) == 5)
}

fn facts(way: Str, path: [Hop]) -> List<Text> {
  var all: List<Text> = ["{way} day {date(local_day(path[0].from, path[0].leaves))}"]
  if path.size == 1 { all.push("{way} via Nonstop") }
  for hop in path[1..] { all.push("{way} via {hop.from.code} {hop.from.city}") }
  for hop in path { all.push("{way} flight {hop.in_words()}") }
  all
}

pub fn World.round_trips(self) -> List<RoundTrip> {
  paths = @paths()
  var all = List<RoundTrip>()
  for out in paths {
    (origin, there, lands) = (out[0].from, out[out.size - 1].to, out[out.size - 1].lands)
    for home in paths {
      if home[0].from != there or home[home.size - 1].to != origin { continue }
      if home[0].leaves < lands + there.min_wait { continue }

      var nights = List<Int>()
      for night in local_day(there, lands)..local_day(there, home[0].leaves) { nights.push(night) }
      ends: List<Text> = ["from {origin.code} {origin.city}", "to {there.code} {there.city}"]
      options = Set.of(ends + facts("out", out) + facts("home", home))
      for first in @tariffs.filter(tariff => tariff.covers(out, nights, @now)) {
        for second in @tariffs.filter(tariff => tariff.covers(home, nights, @now)) {
          if first.code != second.code and not (first.mixes and second.mixes) { continue }
          all.push(RoundTrip {
            options,
            price: first.price + second.price,
            out,
            home,
            out_fare: first,
            home_fare: second,
            nights: nights.size,
          })
        }
      }
    }
  }

  all
}

// Why a trip that was on sale earlier can't be booked now.
pub fn World.too_late_for(self, whole: RoundTrip) -> Text? {
  if whole.out[0].leaves <= @now { return "K{whole.out[0].number} has left" }
  for (first, fare) in [(whole.out[0], whole.out_fare), (whole.home[0], whole.home_fare)] {
    days = local_day(first.from, first.leaves) - local_day(first.from, @now)
    if days < (fare.advance else 0) { return "it's too late to book {fare.code}" }
  }

  none
}

// A limit, with its words such as "home lands by" or "nights". `minute` is from local midnight.
pub data Rule { words: Text, day: Int? = none, minute: Int? = none, fewest: Int = 0, most: Int = 0 }

fn RoundTrip.local_time(self, words: Str) -> Int {
  path = if words.starts_with("out") { @out } else { @home }
  (first, last) = (path[0], path[path.size - 1])
  if words.contains("leaves") {
    local_minutes(first.from, first.leaves)
  } else {
    local_minutes(last.to, last.lands)
  }
}

// Most of these limits are on the very edge of this trip, or just to one side of it.
pub fn Rule.near(edit rng: Rng, whole: RoundTrip) -> Rule {
  if rng.below(4) == 0 {
    fewest = max(whole.nights + rng.below(4) - 2, 0)
    return Rule { words: "nights", fewest, most: fewest + rng.below(3) }
  }

  (way, end) = (["out", "home"][rng.below(2)], ["leaves", "lands"][rng.below(2)])
  words = "{way} {end} {["from", "by"][rng.below(2)]}"
  local = whole.local_time(words) + [0, 0, -1, 1, -300, 300, -1440, 1440][rng.below(8)]
  (day, minute) = (local.floor_div(1440), local.floor_mod(1440))
  match rng.below(3) {
    0 => Rule { words, day }
    1 => Rule { words, minute }
    else => Rule { words, day, minute }
  }
}

pub fn Rule.allows(self, whole: RoundTrip) -> Bool {
  if @words == "nights" { return @fewest <= whole.nights <= @most }

  local = whole.local_time(@words)
  midnight = 1440 * (@day else local.floor_div(1440))
  if @words.ends_with("from") {
    local >= midnight + (@minute else 0)
  } else {
    local <= midnight + (@minute else 1439)
  }
}

pub fn Rule.replaces(self, earlier: Rule) -> Bool {
  @words == earlier.words and (@day is none) == (earlier.day is none)
}

pub fn Rule.in_words(self) -> Text {
  if @words == "nights" {
    return if @fewest == @most { "nights {@most}" } else { "nights {@fewest}-{@most}" }
  }

  var text = "{@words}"
  if @day is some(day) { text.add(" {date(day)}") }
  if @minute is some(minute) { text.add(" {clock(minute)}") }
  text
}

// The agent types it without the weekday.
pub fn Rule.typed(self) -> Text {
  if @day is some(day) { @in_words().replace("{weekday_name(day)} ", "") } else { @in_words() }
}

pub fn lowest_prices(trips: [RoundTrip]) -> Map<Text, Int> {
  var lowest = Map<Text, Int>()
  for each in trips {
    for option in each.options {
      lowest[option] = min(lowest.get(option) else each.price, each.price)
    }
  }

  lowest
}

fn RoundTrip.minutes(self) -> Int {
  [@out, @home].sum(path => path[path.size - 1].lands - path[0].leaves)
}

// The trips that this option may show. Each of its journeys takes its lowest price, then its
// shortest stay and then its quickest trip. Of those, the option takes the cheapest and quickest.
pub fn best_with(option: Str, trips: [RoundTrip]) -> List<RoundTrip> {
  var by_journey = Map<List<Hop>, List<RoundTrip>>()
  for each in trips.filter(each => each.options.has(option)) {
    journey = if option.starts_with("home ") { each.home } else { each.out }
    by_journey.get_or_insert(journey, []).push(each)
  }

  shown = by_journey.values().flat_map(rivals => {
    least = rivals.map(each => (each.price, each.nights, each.minutes())).min()
    rivals.filter(each => (each.price, each.nights, each.minutes()) == least)
  })

  best = shown.map(each => (each.price, each.minutes())).min()
  shown.filter(each => (each.price, each.minutes()) == best)
}

fn has_clock_change(place: Place, from: Int, to: Int) -> Bool {
  local_minutes(place, to) - local_minutes(place, from) != to - from
}

// The search's tests always try these seeds.
test "the first 60 airlines sell trips of every awkward kind" {
  var seen = Set<Text>()
  for seed in 0..60 {
    world = World.new(u64(seed))
    for each in world.round_trips() {
      for (path, fare) in [(each.out, each.out_fare), (each.home, each.home_fare)] {
        if fare.price % 100 != 0 { seen.add("cents") }
        if fare.dates.first is not none { seen.add("first_date") }
        if fare.via is not none and path.size == 3 { seen.add("two via airports") }
        if path is [one, next, ..] and has_clock_change(one.to, one.lands, next.leaves) {
          seen.add("clocks change at a stop")
        }

        for hop in path {
          (line, local) = (world.lines[hop.number], local_minutes(hop.from, hop.leaves))
          if line.minutes > 720 { seen.add("long flight") }
          if line.dates.first != line.dates.last { seen.add("several dates") }
          if has_clock_change(hop.to, hop.leaves, hop.lands) {
            seen.add("clocks change in the air")
          }

          if local.floor_mod(1440) != line.departs { seen.add("skipped hour") }
          if local == local_minutes(hop.from, hop.leaves + 60) { seen.add("repeated hour") }
        }
      }
    }
  }

  expect seen.keys().sorted() == [
    "cents",
    "clocks change at a stop",
    "clocks change in the air",
    "first_date",
    "long flight",
    "repeated hour",
    "several dates",
    "skipped hour",
    "two via airports",
  ]
}
