// The caller's limits on dates, times and nights, and which trips are within them.
import time { TimeOfDay }
import ./calendar { Day }
import ./flight { Flight, Stamp }
import ./journey { Journey }
import ./trip { Trip, Way }

pub type End = leaves | lands
pub type Side = from | by

pub type When =
  | date(Day)  // All of that day is included.
  | point(Day, TimeOfDay)
  | daily(TimeOfDay)  // It applies on every date.

// A limit on one end of one journey, such as "home lands by 18:00".
pub data Bound { way: Way, end: End, side: Side, when: When }

pub data Nights { fewest: Int, most: Int }

pub type Limit = bound(Bound) | nights(Nights)

// A limit goes by what the screen shows, which is the airport's own date, hour and minute.
spec fn is_no_later(one: TimeOfDay, other: TimeOfDay) -> Bool {
  one.hour < other.hour or (one.hour == other.hour and one.minute <= other.minute)
}

// What a bound says about a list of flights, however long.
spec fn Bound.is_true_of(self, legs: [Frozen<Flight>]) -> Bool {
  if legs.is_empty() { return false }
  shown = if @end == :leaves { legs[0].departure } else { legs[legs.size - 1].arrival }
  match (@side, @when) {
    (:from, :date(day)) => shown.day >= day
    (:by, :date(day)) => shown.day <= day
    (:from, :point(day, clock)) =>
      shown.day > day or (shown.day == day and is_no_later(clock, shown.clock))
    (:by, :point(day, clock)) =>
      shown.day < day or (shown.day == day and is_no_later(shown.clock, clock))
    (:from, :daily(clock)) => is_no_later(clock, shown.clock)
    (:by, :daily(clock)) => is_no_later(shown.clock, clock)
  }
}

fn minutes(clock: TimeOfDay) -> Int { 60 * clock.hour + clock.minute }

// Returns a number that's negative if `shown` is before this, and positive if it's after.
fn When.compare(self, shown: Stamp) -> Int {
  match self {
    :date(day) => shown.day - day
    :point(day, clock) => 1440 * (shown.day - day) + minutes(shown.clock) - minutes(clock)
    :daily(clock) => minutes(shown.clock) - minutes(clock)
  }
}

pub fn Bound.allows(self, journey: Journey) -> Bool {
  claim result == @is_true_of(journey.flights())

  order = @when.compare(if @end == :leaves { journey.departure() } else { journey.arrival() })
  if @side == :from { order >= 0 } else { order <= 0 }
}

pub fn Nights.has(self, count: Int) -> Bool { @fewest <= count <= @most }

pub fn Limit.allows(self, whole: Trip) -> Bool {
  match self {
    :bound(bound) => bound.allows(whole.half(bound.way).journey)
    :nights(range) => range.has(whole.stay().nights())
  }
}

// A date and a time of day on the same end don't replace each other, so a caller can have both.
pub fn Limit.replaces(self, earlier: Limit) -> Bool {
  match (self, earlier) {
    (:nights(_), :nights(_)) => true
    (:bound(one), :bound(other)) => (one.way, one.end, one.side)
        == (other.way, other.end, other.side)
      and (one.when is :daily(_)) == (other.when is :daily(_))
    else => false
  }
}

// The first words of some limits, such as "home lands".
pub type Prefix = nights | bounds(Way, End?, Side?)

pub fn Limit.begins_with(self, prefix: Prefix) -> Bool {
  match (self, prefix) {
    (:nights(_), :nights) => true
    (:bound(bound), :bounds(way, end, side)) => bound.way == way
      and bound.end == (end else bound.end)
      and bound.side == (side else bound.side)
    else => false
  }
}
