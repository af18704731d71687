// Journeys: one to three flights that take a traveler one way.
import ./airport { Airport, AirportId }
import ./among { is_among }
import ./flight { Flight, Stamp }

pub type Journey {
  pub readonly first: Frozen<Flight>,
  pub readonly second: Frozen<Flight>? = none,
  pub readonly third: Frozen<Flight>? = none,
}
  // Every connection can be made.
  claim if @second is some(second) { can_connect(@first.value, second.value) }
  claim if @third is some(third) {
    @second is some(second) and can_connect(second.value, third.value)
  }

  // No connection leads back to an airport that the traveler has been to.
  claim if @second is some(second) { lands_elsewhere(second.value, @first.value) }
  claim if @second is some(second) and @third is some(third) {
    lands_elsewhere(third.value, @first.value) and lands_elsewhere(third.value, second.value)
  }

spec fn lands_elsewhere(later: Flight, earlier: Flight) -> Bool {
  later.to.id != earlier.from.id and later.to.id != earlier.to.id
}

spec fn can_connect(inbound: Flight, onward: Flight) -> Bool {
  onward.from.id == inbound.to.id
    and onward.departure.at - inbound.arrival.at >= inbound.to.min_connection
    and onward.departure.at - inbound.arrival.at <= inbound.to.max_connection
}

pub fn Journey.nonstop(first: Frozen<Flight>) -> Journey { Journey { first } }

pub fn Journey.last(self) -> read Flight {
  if @third is some(third) { return third.value }
  if @second is some(second) { second.value } else { @first.value }
}

pub fn Journey.flights(self) -> List<Frozen<Flight>> {
  var all: List<Frozen<Flight>> = [@first]
  if @second is some(second) { all.push(second) }
  if @third is some(third) { all.push(third) }
  all
}

pub fn Journey.stops(self) -> Int { Int(@second is not none) + Int(@third is not none) }
pub fn Journey.from(self) -> read Airport { @first.from.value }
pub fn Journey.to(self) -> read Airport { @last().to.value }
pub fn Journey.departure(self) -> Stamp { @first.departure }
pub fn Journey.arrival(self) -> Stamp { @last().arrival }
pub fn Journey.duration(self) -> Duration { @arrival().at - @departure().at }

fn connects(inbound: Flight, onward: Flight) -> Bool {
  wait = onward.departure.at - inbound.arrival.at
  inbound.to.id == onward.from.id and inbound.to.min_connection <= wait <= inbound.to.max_connection
}

fn Journey.visits(self, place: AirportId) -> Bool {
  @first.from.id == place or @first.to.id == place or @to().id == place
}

// Returns this journey with one more flight, or none if a traveler couldn't or wouldn't take it.
pub fn Journey.then(self, onward: Frozen<Flight>) -> Journey? {
  if @stops() == 2 or not connects(@last(), onward.value) or @visits(onward.to.id) { return none }
  if @second is none {
    Journey { ..self, second: onward }
  } else {
    Journey { ..self, third: onward }
  }
}

pub spec fn Journey.is_made_of(self, flights: [Frozen<Flight>]) -> Bool {
  is_among(@first, flights)
    and (@second is not some(second) or is_among(second, flights))
    and (@third is not some(third) or is_among(third, flights))
}

// Compares flights as `Flight.is_same_as` does, so they can be from different sales.
pub spec fn Journey.is_same_as(self, other: Journey) -> Bool {
  @first.is_same_as(other.first.value)
    and is_same_leg(@second, other.second)
    and is_same_leg(@third, other.third)
}

spec fn is_same_leg(one: Frozen<Flight>?, other: Frozen<Flight>?) -> Bool {
  if one is some(leg) { other is some(twin) and leg.is_same_as(twin.value) } else { other is none }
}

pub spec fn Journey.takes(self, leg: Flight) -> Bool {
  @first.is_same_as(leg) or @second?.is_same_as(leg) == true or @third?.is_same_as(leg) == true
}

pub spec fn Journey.takes_all_of(self, other: Journey) -> Bool {
  @takes(other.first.value)
    and (other.second is not some(second) or @takes(second.value))
    and (other.third is not some(third) or @takes(third.value))
}

// No airport comes twice, so a journey's ends and flights leave no room for another flight.
pub proof fn has_no_room(one: Journey, other: Journey) {
  require one.from().id == other.from().id and one.to().id == other.to().id
  require one.takes_all_of(other)
  claim one.is_same_as(other)
}

// Each airport's flights.
pub type Departures { by_airport: Map<AirportId, List<Frozen<Flight>>> }
  claim every _, board in @by_airport { flight.is_by_departure(board) }

spec fn Departures.has(self, leg: Frozen<Flight>) -> Bool {
  @by_airport.get(leg.from.id) is some(board) and is_among(leg, board)
}

pub spec fn Departures.has_connections(self, journey: Journey) -> Bool {
  (journey.second is not some(second) or @has(second))
    and (journey.third is not some(third) or @has(third))
}

pub fn Departures.new(flights: [Frozen<Flight>]) -> Departures {
  proved require flight.is_by_departure(flights)
  claim every journey: Journey {
    journey.is_made_of(flights)
      == (is_among(journey.first, flights) and result.has_connections(journey))
  }

  departures = Departures { by_airport: flights.group_by(each => each.from.id) }
  prove every leg: Frozen<Flight> { departures.has(leg) == is_among(leg, flights) }
  departures
}

// Returns whether this journey is `start` with one more flight.
spec fn Journey.extends(self, start: Journey) -> Bool {
  identical(@first, start.first)
    and @stops() == start.stops() + 1
    and (start.second is none or identical(@second, start.second))
}

fn Departures.extend(self, start: Journey) -> List<Journey> {
  proved require @has_connections(start)
  claim every journey: Journey {
    is_among(journey, result) == (journey.extends(start) and @has_connections(journey))
  }

  var found = List<Journey>()
  board = @by_airport.get(start.to().id) else return found
  landed = start.arrival().at
  later = board[board.partition_point(each => each.departure.at < landed)..]
  for at, onward in later {
    invariant every journey in found { journey.extends(start) and @has_connections(journey) }
    invariant every journey: Journey {
      if journey.extends(start)
          and is_among(journey.third else journey.second else journey.first, later[..at]) {
        is_among(journey, found)
      }
    }

    if onward.departure.at > landed + start.to().max_connection { break }
    if start.then(onward) is some(longer) { found.push(longer) }
  }

  found
}

// Lists every journey that starts with this flight.
pub fn Departures.journeys_from(self, first: Frozen<Flight>) -> List<Journey> {
  claim every journey: Journey {
    is_among(journey, result) == (identical(journey.first, first) and @has_connections(journey))
  }

  nonstop = Journey.nonstop(first)
  one_stops = @extend(nonstop)
  var found: List<Journey> = [nonstop]
  for at, one_stop in one_stops {
    invariant is_among(Journey.nonstop(first), found)
    invariant every journey in found {
      identical(journey.first, first) and @has_connections(journey)
    }

    invariant every journey: Journey {
      if @has_connections(journey)
          and is_among(Journey { ..journey, third: none }, one_stops[..at]) {
        is_among(journey, found)
      }
    }

    found.push(one_stop)
    found.append(@extend(one_stop))
  }

  found
}
