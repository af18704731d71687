// What an agent can choose. Each choice is a fact about one of a trip's two journeys, so they can
// be made in any order.
import ./airline { Airline, sells }
import ./airport { AirportId }
import ./calendar { Day }
import ./flight { Flight, FlightId }
import ./journey { Journey }
import ./trip { Trip, Way }

pub type Choice =
  | origin(AirportId)
  | destination(AirportId)
  | day(Way, Day)  // The local date on which the journey's first flight leaves.
  | nonstop(Way)
  | via(Way, AirportId)
  | flight(Way, FlightId)

// The journey that this choice is about.
pub fn Choice.way(self) -> Way {
  match self {
    :origin(_) | :destination(_) => :out
    :day(way, _) | :nonstop(way) | :via(way, _) | :flight(way, _) => way
  }
}

// What a choice says about a list of flights, however long.
spec fn Choice.is_true_of(self, legs: [Frozen<Flight>]) -> Bool {
  if legs.is_empty() { return false }
  match self {
    :origin(place) => legs[0].from.id == place
    :destination(place) => legs[legs.size - 1].to.id == place
    :day(_, day) => legs[0].departure.day == day
    :nonstop(_) => legs.size == 1
    :via(_, place) => any at in 0..legs.size - 1 { legs[at].to.id == place }
    :flight(_, id) => any leg in legs { leg.id == id }
  }
}

pub fn Choice.describes(self, journey: Journey) -> Bool {
  claim result == @is_true_of(journey.flights())

  match self {
    :origin(place) => journey.from().id == place
    :destination(place) => journey.to().id == place
    :day(_, day) => journey.departure().day == day
    :nonstop(_) => journey.second is none
    :via(_, place) => journey.second?.from.id == place or journey.third?.from.id == place
    :flight(_, id) => journey.first.id == id or journey.second?.id == id or journey.third?.id == id
  }
}

pub fn Choice.is_in(self, whole: Trip) -> Bool { @describes(whole.half(@way()).journey) }

// Lists every choice that's about this way and describes `journey`.
pub fn describing(way: Way, journey: Journey) -> List<Choice> {
  claim every option: Choice {
    result.has(option) == (option.way() == way and option.describes(journey))
  }

  var found: List<Choice> = [:day(way, journey.departure().day), :flight(way, journey.first.id)]
  if way == :out {
    found.extend([:origin(journey.from().id), :destination(journey.to().id)])
  }

  if journey.second is some(second) {
    found.extend([:via(way, second.from.id), :flight(way, second.id)])
  } else {
    found.push(:nonstop(way))
  }

  if journey.third is some(third) {
    found.extend([:via(way, third.from.id), :flight(way, third.id)])
  }

  found
}

pub spec fn Choice.pins(self, whole: Trip) -> Bool {
  self is :origin(_) | :destination(_) | :flight(_, _) and @is_in(whole)
}

// The choices that leave just this trip's flights: its From, its To, its flights out and then its
// flights home.
pub fn pinning(whole: Trip) -> List<Choice> {
  claim every option: Choice { result.has(option) == option.pins(whole) }

  out = whole.out.journey
  ends: List<Choice> = [:origin(out.from().id), :destination(out.to().id)]
  ends + flights_of(:out, out) + flights_of(:home, whole.home.journey)
}

fn flights_of(way: Way, journey: Journey) -> List<Choice> {
  claim every option: Choice {
    result.has(option)
      == (option is :flight(_, _) and option.way() == way and option.describes(journey))
  }

  journey.flights().map(leg => Choice.flight(way, leg.id))
}

// Those choices leave no trip with other flights.
pub proof fn pins_down(carrier: Airline, whole: Trip, rival: Trip) {
  require sells(carrier.markets, whole) and sells(carrier.markets, rival)
  require every option: Choice {
    if option.pins(whole) { option.is_in(rival) }
  }

  claim rival.has_flights_of(whole)

  prove Choice.origin(whole.out.journey.from().id).is_in(rival)
  prove Choice.destination(whole.out.journey.to().id).is_in(rival)

  pins_journey(carrier, :out, whole.out.journey, rival.out.journey)
  pins_journey(carrier, :home, whole.home.journey, rival.home.journey)
}

proof fn pins_journey(carrier: Airline, way: Way, journey: Journey, rival: Journey) {
  require journey.is_made_of(carrier.flights) and rival.is_made_of(carrier.flights)
  require journey.from().id == rival.from().id and journey.to().id == rival.to().id
  require every id: FlightId {
    if Choice.flight(way, id).describes(journey) { Choice.flight(way, id).describes(rival) }
  }

  claim identical(rival, journey)

  prove Choice.flight(way, journey.first.id).describes(rival)
  prove if journey.second is some(leg) { Choice.flight(way, leg.id).describes(rival) }
  prove if journey.third is some(leg) { Choice.flight(way, leg.id).describes(rival) }
}
