// Fares, and their conditions. A fare pays for one journey, so a round trip takes two.
import ./airport { AirportId }
import ./calendar { Day, Season }
import ./journey { Journey }

pub type Money = Decimal(2)
pub type Price = Money where 0 <= it <= 1_000_000_000_000

pub data Fare {
  code: Text,
  from: AirportId,
  to: AirportId,
  price: Price,

  // These are conditions on the journey that it pays for.
  season: Season,
  advance_days: u16,
  max_stops: u16,
  via: List<AirportId>?,  // The only airports where it may connect.

  // These are conditions on the whole trip.
  min_nights: u16,
  max_nights: u16?,
  needs_saturday_night: Bool,
  mixes: Bool,  // If false, the other journey's fare has to have the same code.
}

// The local dates on which a traveler lands at the destination and leaves it.
pub data Stay { arrives: Day, leaves: Day }

pub fn Stay.nights(self) -> Int { @leaves - @arrives }

// All of a fare's conditions, as README.md words them, apart from what it combines with.
pub spec fn Fare.is_met(self, journey: Journey, stay: Stay) -> Bool {
  last = journey.third else journey.second else journey.first
  day = journey.first.departure.day
  journey.first.from.id == @from
    and last.to.id == @to
    and @season.first <= day <= @season.last
    and @season.weekdays[calendar.weekday(day) - 1]
    and journey.first.days_ahead >= @advance_days
    and (journey.second is not some(second) or @permits_stop(1, second.from.id))
    and (journey.third is not some(third) or @permits_stop(2, third.from.id))
    and stay.leaves - stay.arrives >= @min_nights
    and (@max_nights is not some(most) or stay.leaves - stay.arrives <= most)
    and (not @needs_saturday_night or spans_saturday(stay))
}

spec fn Fare.permits_stop(self, number: Int, place: AirportId) -> Bool {
  number <= @max_stops and (@via is not some(places) or places.has(place))
}

// Day 2 is Saturday 1970-01-03.
spec fn is_saturday(day: Int) -> Bool { day.floor_mod(7) == 2 }

spec fn spans_saturday(stay: Stay) -> Bool {
  any night in stay.arrives..stay.leaves { is_saturday(night) }
}

fn Stay.has_saturday_night(self) -> Bool {
  claim result == spans_saturday(self)

  first_saturday = @arrives + (6 - calendar.weekday(@arrives)).floor_mod(7)
  prove is_saturday(first_saturday)
  first_saturday < @leaves
}

fn Fare.allows_stop(self, place: AirportId) -> Bool {
  if @via is some(places) { places.has(place) } else { true }
}

pub fn Fare.allows_journey(self, journey: Journey) -> Bool {
  if journey.second is some(second) and not @allows_stop(second.from.id) { return false }
  if journey.third is some(third) and not @allows_stop(third.from.id) { return false }
  journey.from().id == @from
    and journey.to().id == @to
    and journey.stops() <= @max_stops
    and @season.has(journey.departure().day)
    and journey.first.days_ahead >= @advance_days
}

pub fn Fare.is_too_long(self, nights: Int) -> Bool { @max_nights is some(most) and nights > most }

// No stay that begins on this day, and that the fare allows, is shorter than this.
pub fn Fare.fewest_nights_from(self, arrives: Day) -> Int {
  claim every leaves: Day {
    if @allows_stay(Stay { arrives, leaves }) { leaves - arrives >= result }
  }

  to_sunday = (6 - calendar.weekday(arrives)).floor_mod(7) + 1
  if @needs_saturday_night { max(@min_nights, to_sunday) } else { @min_nights }
}

// The same, for a stay that ends on this day.
pub fn Fare.fewest_nights_until(self, leaves: Day) -> Int {
  claim every arrives: Day {
    if @allows_stay(Stay { arrives, leaves }) { leaves - arrives >= result }
  }

  since_saturday = calendar.weekday(leaves) % 7 + 1
  if @needs_saturday_night { max(@min_nights, since_saturday) } else { @min_nights }
}

pub fn Fare.allows_stay(self, stay: Stay) -> Bool {
  if @is_too_long(stay.nights()) { return false }
  stay.nights() >= @min_nights and (stay.has_saturday_night() or not @needs_saturday_night)
}

pub fn Fare.allows_every_stay_of(self, other: Fare) -> Bool {
  claim every stay: Stay {
    if result and other.allows_stay(stay) { @allows_stay(stay) }
  }

  @min_nights <= other.min_nights
    and (@max_nights is not some(most) or (other.max_nights is some(less) and less <= most))
    and (other.needs_saturday_night or not @needs_saturday_night)
}

pub fn Fare.combines_with(self, other: Fare) -> Bool {
  (@mixes and other.mixes) or @code == other.code
}
