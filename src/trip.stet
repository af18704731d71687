// Round trips. Only this module can make one, so every Trip can really be flown at its price.
import ./fare { Fare, Money, Stay }
import ./journey { Journey }

pub table Way | title: Str {
  out         | "Out"
  home        | "Home"
}

pub fn Way.other(self) -> Way {
  if self == :out { :home } else { :out }
}

// Half of a round trip: a journey, and the fare that pays for it.
pub data Half { journey: Journey, fare: Frozen<Fare> }

pub type Trip { pub readonly out: Half, pub readonly home: Half }
  claim is_valid(@out, @home)

  // Nobody leaves for home before they've landed and had time to change planes.
  claim @home.journey.departure().at - @out.journey.arrival().at >= @out.journey.to().min_connection

// Returns whether the airline would sell these two halves as a round trip.
pub spec fn is_valid(out: Half, home: Half) -> Bool {
  there = out.journey.third else out.journey.second else out.journey.first
  back = home.journey.first
  stay = Stay { arrives: there.arrival.day, leaves: back.departure.day }
  out.fare.is_met(out.journey, stay)
    and home.fare.is_met(home.journey, stay)
    and out.fare.to == home.fare.from
    and home.fare.to == out.fare.from
    and back.departure.at - there.arrival.at >= there.to.min_connection
    and (out.fare.code == home.fare.code or (out.fare.mixes and home.fare.mixes))
}

pub fn stay_between(out: Journey, home: Journey) -> Stay {
  Stay { arrives: out.arrival().day, leaves: home.departure().day }
}

// Turning around at the destination takes as long as a connection there.
fn is_round_trip(out: Journey, home: Journey) -> Bool {
  out.to().id == home.from().id
    and home.to().id == out.from().id
    and home.departure().at - out.arrival().at >= out.to().min_connection
}

// A Half that borrows its parts.
pub data BorrowedHalf { journey: read Journey, fare: read Frozen<Fare> }

pub fn BorrowedHalf.owned(self) -> Half { Half { journey: @journey, fare: @fare } }

fn Half.borrowed(self) -> BorrowedHalf { BorrowedHalf { journey: @journey, fare: @fare } }

fn is_allowed(out: BorrowedHalf, home: BorrowedHalf) -> Bool {
  stay = stay_between(out.journey, home.journey)
  is_round_trip(out.journey, home.journey)
    and out.fare.allows_stay(stay)
    and home.fare.allows_stay(stay)
    and out.fare.allows_journey(out.journey)
    and home.fare.allows_journey(home.journey)
    and out.fare.combines_with(home.fare.value)
}

// A Trip that borrows its parts. A search looks at millions of trips and keeps few of them. Sharing
// a Frozen is slow in the task that runs the screen, so only those that it keeps become Trips.
pub type Pairing { out: BorrowedHalf, home: BorrowedHalf }
  claim is_valid(@out.owned(), @home.owned())

pub fn Pairing.of(out: BorrowedHalf, home: BorrowedHalf) -> Pairing? {
  claim (result is not none) == is_valid(out.owned(), home.owned())
  claim if result is some(made) {
    identical(made.trip().out, out.owned()) and identical(made.trip().home, home.owned())
  }

  if is_allowed(out, home) { Pairing { out, home } } else { none }
}

pub fn Pairing.trip(self) -> Trip { Trip { out: @out.owned(), home: @home.owned() } }

pub fn Trip.borrowed(self) -> Pairing {
  claim identical(result.trip(), self)

  Pairing { out: @out.borrowed(), home: @home.borrowed() }
}

pub fn Pairing.fare(self, way: Way) -> read Fare {
  match way {
    :out => @out.fare.value
    :home => @home.fare.value
  }
}

pub fn Pairing.price(self) -> Money {
  claim result == @trip().price()

  Money(@out.fare.price) + Money(@home.fare.price)
}

pub fn Pairing.nights(self) -> Int {
  claim result == @trip().stay().nights()

  stay_between(@out.journey, @home.journey).nights()
}

pub fn Pairing.travel_time(self) -> Duration {
  claim result == @trip().travel_time()

  @out.journey.duration() + @home.journey.duration()
}

pub fn Trip.half(self, way: Way) -> read Half {
  match way {
    :out => @out
    :home => @home
  }
}

pub fn Trip.price(self) -> Money {
  claim result.units == @out.fare.price.units + @home.fare.price.units

  Money(@out.fare.price) + Money(@home.fare.price)
}

pub fn Trip.stay(self) -> Stay { stay_between(@out.journey, @home.journey) }
pub fn Trip.travel_time(self) -> Duration { @out.journey.duration() + @home.journey.duration() }

pub spec fn Trip.has_flights_of(self, other: Trip) -> Bool {
  identical(@out.journey, other.out.journey) and identical(@home.journey, other.home.journey)
}

// No flight has left, and each fare is booked far enough ahead by the date where its journey
// starts.
pub spec fn Trip.can_be_booked(self, now: Moment) -> Bool {
  @out.can_be_booked(now) and @home.can_be_booked(now)
}

spec fn Half.can_be_booked(self, now: Moment) -> Bool {
  today = @journey.first.from.zone.to_local(now).date.day_number()
  @journey.first.departure.day - today >= @fare.advance_days
    and every leg in @journey.flights() { leg.departure.at > now }
}

// Why a trip that was on sale can't be booked any more.
pub type Lapse = has_left(flight_number: Text) | too_late_for(fare_code: Text)

// If there are several reasons, the flight comes first, then the fare out, then the fare home.
pub fn Trip.lapse(self, now: Moment) -> Lapse? {
  claim (result is none) == @can_be_booked(now)

  first = @out.journey.first
  if first.departure.at <= now { return :has_left(first.number) }
  for way in Way.all {
    half = @half(way)
    if half.journey.first.days_ahead_of(now) < half.fare.advance_days {
      return :too_late_for(half.fare.code)
    }
  }

  none
}
