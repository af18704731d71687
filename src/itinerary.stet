// Flights and trips in words, for the screen and for the itinerary that prints.
import time
import ./airport { Airport }
import ./calendar { Day }
import ./fare { Fare, Money }
import ./flight { Flight, Stamp }
import ./journey { Journey }
import ./trip { Trip, Way }

const weekday_names = ["Mon", "Tue", "Wed", "Thu", "Fri", "Sat", "Sun"]

pub fn money(amount: Money) -> Text { amount.text().with_commas() }

pub fn date(day: Day) -> Text {
  civil = time.Date.from_day_number(day)
  month = time.month_names[civil.month - 1].first_bytes(3)
  "{weekday_names[calendar.weekday(day) - 1]} {civil.day.zero_pad(2)} {month} {civil.year}"
}

pub fn time_of_day(clock: time.TimeOfDay) -> Text {
  "{clock.hour.zero_pad(2)}:{clock.minute.zero_pad(2)}"
}

pub fn hours(span: Duration) -> Text {
  minutes = span.seconds() / 60
  "{minutes / 60}h{(minutes % 60).zero_pad(2)}"
}

fn place_and_time(place: Airport, when: Stamp) -> Text {
  "{place.code} {date(when.day)} {time_of_day(when.clock)}"
}

// A change of date is also marked as timetables do, as in +1, so that it isn't overlooked.
pub fn flight_line(leg: Flight) -> Text {
  days = leg.arrival.day - leg.departure.day
  mark = if days > 0 { " +{days}" } else if days < 0 { " {days}" } else { "" }
  leaves = place_and_time(leg.from.value, leg.departure)
  "{leg.number.pad_end(6)} {leaves} > {place_and_time(leg.to.value, leg.arrival)}{mark}"
}

pub fn journey_line(way: Way, journey: Journey) -> Text {
  stops = if journey.stops() == 0 { "nonstop" } else { journey.stops().with_noun("stop", "stops") }
  "{way.title}: {journey.from().city} to {journey.to().city}, {stops}, {hours(journey.duration())}"
}

pub fn nights(count: Int) -> Text { count.with_noun("night", "nights") }

// The conditions that a traveler has to know about if their plans change.
fn conditions(paid: Fare) -> List<Text> {
  var all = List<Text>()
  if paid.min_nights > 0 { all.push("stay at least {nights(paid.min_nights)}") }
  if paid.max_nights is some(most) { all.push("stay at most {nights(most)}") }
  if paid.needs_saturday_night { all.push("stay over a Saturday night") }
  if paid.advance_days > 0 {
    all.push("book {Int(paid.advance_days).with_noun("day", "days")} ahead")
  }

  if paid.max_stops == 0 { all.push("nonstop only") }
  if paid.max_stops == 1 { all.push("one stop at most") }
  if paid.via is not none { all.push("certain connecting airports only") }
  if paid.season.weekdays.has(false) {
    days = List.filled_by(7, at => at).filter(at => paid.season.weekdays[at])
    all.push("fly on {days.map(at => weekday_names[at]).join(", ")}")
  }

  if paid.season.first > calendar.earliest { all.push("fly from {date(paid.season.first)}") }
  if paid.season.last < calendar.latest { all.push("fly by {date(paid.season.last)}") }
  if not paid.mixes { all.push("{paid.code} both ways") }
  all
}

fn add_flights(edit page: Text, journey: Journey) {
  legs = journey.flights()
  for at, leg in legs {
    if at > 0 {
      wait = leg.departure.at - legs[at - 1].arrival.at
      page.add("         {hours(wait)} to connect in {leg.from.city}\n")
    }

    page.add("  {flight_line(leg.value)}\n")
  }
}

fn price_line(label: Str, amount: Money) -> Text {
  "  {label.pad_end(30)} {money(amount).pad_start(12)}\n"
}

pub fn printed(whole: Trip) -> Text {
  (from, to) = (whole.out.journey.from().title(), whole.out.journey.to().title())
  var page = "Round trip from {from} to {to}, {nights(whole.stay().nights())}\n"
  page.add("All dates and times are local.\n")
  for way in Way.all {
    page.add("\n{journey_line(way, whole.half(way).journey)}\n")
    add_flights(edit page, whole.half(way).journey)
  }

  page.add("\nFares\n")
  for way in Way.all {
    paid = whole.half(way).fare
    page.add(price_line("{way.title}: {paid.code}", paid.price))
    for condition in conditions(paid.value) { page.add("    {condition}\n") }
  }

  page + price_line("Total", whole.price())
}
