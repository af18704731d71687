// What an agent can choose. Each choice is a fact about one of a trip's two journeys, so they can
// be made in any order.
import ./airport { AirportId }
import ./calendar { Day }
import ./flight { Flight, FlightId }
import ./journey { Journey }
import ./trip { Trip, Way }

pub type Choice =
  | origin(AirportId)
  | destination(AirportId)
  | day(Way, Day)  // The local date on which the journey's first flight leaves.
  | nonstop(Way)
  | via(Way, AirportId)
  | flight(Way, FlightId)

// The journey that this choice is about.
pub fn Choice.way(self) -> Way {
  match self {
    :origin(_) | :destination(_) => :out
    :day(way, _) | :nonstop(way) | :via(way, _) | :flight(way, _) => way
  }
}

// What a choice says about a list of flights, however long.
spec fn Choice.is_true_of(self, legs: [Frozen<Flight>]) -> Bool {
  if legs.is_empty() { return false }
  match self {
    :origin(place) => legs[0].from.id == place
    :destination(place) => legs[legs.size - 1].to.id == place
    :day(_, day) => legs[0].departure.day == day
    :nonstop(_) => legs.size == 1
    :via(_, place) => any at in 0..legs.size - 1 { legs[at].to.id == place }
    :flight(_, id) => any leg in legs { leg.id == id }
  }
}

pub fn Choice.describes(self, route: Journey) -> Bool {
  claim result == @is_true_of(route.flights())

  match self {
    :origin(place) => route.from().id == place
    :destination(place) => route.to().id == place
    :day(_, day) => route.departure().day == day
    :nonstop(_) => route.second is none
    :via(_, place) => route.second?.from.id == place or route.third?.from.id == place
    :flight(_, id) => route.first.id == id or route.second?.id == id or route.third?.id == id
  }
}

pub fn Choice.is_in(self, whole: Trip) -> Bool { @describes(whole.half(@way()).journey) }

// Lists every choice that's about this way and describes `route`.
pub fn describing(way: Way, route: Journey) -> List<Choice> {
  claim every option: Choice {
    result.has(option) == (option.way() == way and option.describes(route))
  }

  var found: List<Choice> = [:day(way, route.departure().day), :flight(way, route.first.id)]
  if way == :out {
    found.extend([:origin(route.from().id), :destination(route.to().id)])
  }

  if route.second is some(second) {
    found.extend([:via(way, second.from.id), :flight(way, second.id)])
  } else {
    found.push(:nonstop(way))
  }

  if route.third is some(third) {
    found.extend([:via(way, third.from.id), :flight(way, third.id)])
  }

  found
}

// The choices that leave just this trip's flights: its From, its To, its flights out and then its
// flights home.
pub fn pinning(whole: Trip) -> List<Choice> {
  out = whole.out.journey
  ends: List<Choice> = [:origin(out.from().id), :destination(out.to().id)]
  ends + flights_of(:out, out) + flights_of(:home, whole.home.journey)
}

fn flights_of(way: Way, route: Journey) -> List<Choice> {
  route.flights().map(leg => Choice.flight(way, leg.id))
}
