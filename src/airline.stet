// All that the airline has on sale, arranged for searching.
import ./airport { Airport, AirportId }
import ./among { is_among }
import ./fare { Fare }
import ./flight { Flight, FlightId }
import ./journey { Departures, Journey }
import ./trip { Half, Trip }

// The journeys from one airport to another, and the fares for them.
pub data Route { journeys: List<Journey> = [], fares: List<Frozen<Fare>> = [] }

// The round trips from one airport to another pair a journey of `out` with one of `home`.
pub data Market { out: Frozen<Route>, home: Frozen<Route> }

pub spec fn Route.sells(self, half: Half) -> Bool {
  is_among(half.journey, @journeys) and is_among(half.fare, @fares)
}

pub spec fn sells(markets: [Market], whole: Trip) -> Bool {
  any market in markets {
    market.out.sells(whole.out) and market.home.sells(whole.home)
  }
}

// An AirportId or a FlightId is a position in one of these lists.
pub data Airline {
  airports: List<Frozen<Airport>>,
  flights: List<Frozen<Flight>>,
  markets: List<Market>,
}

pub fn Airline.new(
  take airports: List<Frozen<Airport>>,
  take flights: List<Frozen<Flight>>,
  fares: [Frozen<Fare>],
) -> Airline {
  proved require flight.is_by_departure(flights)

  var routes = Map<(AirportId, AirportId), Route>()

  // With the cheapest fares first, the search can skip most of the rest.
  for each in fares.sorted_by(each => each.price) {
    routes.get_or_insert((each.from, each.to), Route {}).fares.push(each)
  }

  departures = Departures.new(flights)
  for first in flights {
    for each in departures.journeys_from(first) {
      if edit routes.get((each.from().id, each.to().id)) is some(route) {
        route.journeys.push(each)
      }
    }
  }

  Airline { airports, flights, markets: pair_up(routes) }
}

pub fn Airline.airport(self, id: AirportId) -> read Airport { @airports[Int(id)].value }
pub fn Airline.flight(self, id: FlightId) -> read Flight { @flights[Int(id)].value }

fn pair_up(take routes: Map<(AirportId, AirportId), Route>) -> List<Market> {
  var frozen = Map<(AirportId, AirportId), Frozen<Route>>()
  for ends, route in take routes { frozen[ends] = Frozen.of(route) }
  frozen.filter_map(((from, to), out) => Market { out, home: try frozen.get((to, from)) })
}
