// Journeys: one to three flights that take a traveler one way.
import ./airport { Airport, AirportId }
import ./flight { Flight, Stamp }

pub type Journey {
  pub readonly first: Frozen<Flight>,
  pub readonly second: Frozen<Flight>? = none,
  pub readonly third: Frozen<Flight>? = none,
}
  // Every connection can be made.
  claim if @second is some(second) { can_connect(@first.value, second.value) }
  claim if @third is some(third) {
    @second is some(second) and can_connect(second.value, third.value)
  }

spec fn can_connect(inbound: Flight, onward: Flight) -> Bool {
  onward.from.id == inbound.to.id
    and onward.departure.at - inbound.arrival.at >= inbound.to.min_connection
    and onward.departure.at - inbound.arrival.at <= inbound.to.max_connection
}

pub fn Journey.nonstop(first: Frozen<Flight>) -> Journey { Journey { first } }

pub fn Journey.last(self) -> read Flight {
  if @third is some(third) { return third.value }
  if @second is some(second) { second.value } else { @first.value }
}

pub fn Journey.flights(self) -> List<Frozen<Flight>> {
  var all: List<Frozen<Flight>> = [@first]
  if @second is some(second) { all.push(second) }
  if @third is some(third) { all.push(third) }
  all
}

pub fn Journey.stops(self) -> Int { Int(@second is not none) + Int(@third is not none) }
pub fn Journey.from(self) -> read Airport { @first.from.value }
pub fn Journey.to(self) -> read Airport { @last().to.value }
pub fn Journey.departure(self) -> Stamp { @first.departure }
pub fn Journey.arrival(self) -> Stamp { @last().arrival }
pub fn Journey.duration(self) -> Duration { @arrival().at - @departure().at }

fn connects(inbound: Flight, onward: Flight) -> Bool {
  wait = onward.departure.at - inbound.arrival.at
  inbound.to.id == onward.from.id and inbound.to.min_connection <= wait <= inbound.to.max_connection
}

fn Journey.visits(self, place: AirportId) -> Bool {
  @first.from.id == place or @first.to.id == place or @to().id == place
}

// Returns this journey with one more flight, or none if a traveler couldn't or wouldn't take it.
pub fn Journey.then(self, onward: Frozen<Flight>) -> Journey? {
  if @stops() == 2 or not connects(@last(), onward.value) or @visits(onward.to.id) { return none }
  if @second is none {
    Journey { ..self, second: onward }
  } else {
    Journey { ..self, third: onward }
  }
}

// Each airport's flights, in order of departure.
type Departures { by_airport: Map<AirportId, List<Frozen<Flight>>> }

fn Departures.extend(self, start: Journey, visit: fn(Journey)) {
  board = @by_airport.get(start.to().id) else return
  landed = start.arrival().at
  for onward in board[board.partition_point(each => each.departure.at < landed)..] {
    if onward.departure.at > landed + start.to().max_connection { break }
    if start.then(onward) is some(longer) { visit(longer) }
  }
}

// Visits every journey that these flights make up. They have to be in order of departure.
pub fn for_each(flights: [Frozen<Flight>], visit: fn(Journey)) {
  departures = Departures { by_airport: flights.group_by(each => each.from.id) }
  for first in flights {
    nonstop = Journey.nonstop(first)
    visit(nonstop)
    departures.extend(nonstop, one_stop => {
      visit(one_stop)
      departures.extend(one_stop, visit)
    })
  }
}
