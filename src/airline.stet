// All that the airline has on sale, arranged for searching.
import ./airport { Airport, AirportId }
import ./among { is_among }
import ./calendar
import ./fare { Fare }
import ./flight { Flight, FlightId, Sale, Service }
import ./journey { Departures, Journey }
import ./trip { Half, Trip }

// The journeys from one airport to another, and the fares for them.
pub data Route { journeys: List<Journey> = [], fares: List<Frozen<Fare>> = [] }

// The round trips from one airport to another pair a journey of `out` with one of `home`.
pub data Market { out: Frozen<Route>, home: Frozen<Route> }

pub spec fn Route.sells(self, half: Half) -> Bool {
  is_among(half.journey, @journeys) and is_among(half.fare, @fares)
}

pub spec fn sells(markets: [Market], whole: Trip) -> Bool {
  any market in markets {
    market.out.sells(whole.out) and market.home.sells(whole.home)
  }
}

// An AirportId or a FlightId is a position in one of these lists.
pub type Airline {
  pub readonly airports: List<Frozen<Airport>>,
  pub readonly flights: List<Frozen<Flight>>,
  pub readonly markets: List<Market>,

  // These are kept for working out what's on sale at another time.
  pub readonly services: List<Service>,
  pub readonly fares: List<Frozen<Fare>>,
  pub readonly sale: Sale,
}
  // In the trips on sale, an id stands for just one flight.
  claim every at in 0..@flights.size { Int(@flights[at].id) == at }
  claim every whole: Trip {
    if sells(@markets, whole) {
      whole.out.journey.is_made_of(@flights) and whole.home.journey.is_made_of(@flights)
    }
  }

spec fn is_made_of(half: Half, flights: [Frozen<Flight>], fares: [Frozen<Fare>]) -> Bool {
  half.journey.is_made_of(flights) and is_among(half.fare, fares)
}

pub fn Airline.new(
  take airports: List<Frozen<Airport>>,
  take services: List<Service>,
  take fares: List<Frozen<Fare>>,
  sale: Sale,
) -> Airline {
  claim identical(result.flights, flight.on_sale(old services, sale))
  claim identical(result.airports, old airports) and identical(result.services, old services)
  claim identical(result.fares, old fares) and result.sale == sale

  // It sells every trip that these flights and fares make up, and no other.
  claim every whole: Trip {
    sells(result.markets, whole)
      == (is_made_of(whole.out, result.flights, result.fares)
        and is_made_of(whole.home, result.flights, result.fares))
  }

  flights = flight.on_sale(services, sale)
  var routes = routes_for(fares)
  add_journeys(edit routes, flights)
  prove every half: Half {
    if ends(half.journey) == (half.fare.from, half.fare.to) {
      is_filed(half, routes) == is_made_of(half, flights, fares)
    }
  }

  Airline { airports, flights, markets: pair_up(routes), services, fares, sale }
}

// What a fresh start at `now` would have on sale, from the same files.
pub fn Airline.as_of(self, now: Moment) -> Airline {
  claim result.sale.now == now and result.sale.days == @sale.days
  claim identical(result.flights, flight.on_sale(@services, result.sale))
  claim identical(result.airports, @airports) and identical(result.services, @services)
  claim identical(result.fares, @fares)

  Airline.new(@airports, @services, @fares, Sale { ..@sale, now })
}

pub fn Airline.airport(self, id: AirportId) -> read Airport { @airports[Int(id)].value }
pub fn Airline.flight(self, id: FlightId) -> read Flight { @flights[Int(id)].value }

// Returns whether this is from the first to the last year in which a flight leaves or lands, by its
// local date. Across the date line, a flight can land in the year before it leaves.
pub fn Airline.spans_year(self, year: Int) -> Bool {
  @flights.any(leg => calendar.year(min(leg.departure.day, leg.arrival.day)) <= year)
    and @flights.any(leg => calendar.year(max(leg.departure.day, leg.arrival.day)) >= year)
}

// Finds a flight from another time's sale, whose id was a position among other flights.
pub fn Airline.id_of(self, leg: Flight) -> FlightId? {
  claim match result {
    some(id) => any each in @flights { each.id == id and each.is_same_as(leg) }
    none => every each in @flights { not each.is_same_as(leg) }
  }

  @flights.first_where(each => each.is_same_as(leg))?.id
}

type Ends = (AirportId, AirportId)
type Routes = Map<Ends, Route>

fn ends(journey: Journey) -> Ends { (journey.from().id, journey.to().id) }

spec fn has_fare(routes: Routes, key: Ends, paid: Frozen<Fare>) -> Bool {
  routes.get(key) is some(route) and is_among(paid, route.fares)
}

spec fn has_journey(routes: Routes, key: Ends, journey: Journey) -> Bool {
  routes.get(key) is some(route) and is_among(journey, route.journeys)
}

spec fn is_filed(half: Half, routes: Routes) -> Bool {
  has_fare(routes, ends(half.journey), half.fare)
    and has_journey(routes, ends(half.journey), half.journey)
}

// The routes that have a fare, with no journeys yet.
fn routes_for(fares: [Frozen<Fare>]) -> Routes {
  claim every _, route in result { route.journeys.is_empty() }
  claim every key: Ends {
    every paid: Frozen<Fare> {
      has_fare(result, key, paid) == (key == (paid.from, paid.to) and is_among(paid, fares))
    }
  }

  // With the cheapest fares first, the search can skip most of the rest.
  by_price = fares.sorted_by(each => each.price)
  var routes = Routes()
  for at, each in by_price {
    invariant every _, route in routes { route.journeys.is_empty() }
    invariant every key: Ends {
      every paid: Frozen<Fare> {
        has_fare(routes, key, paid)
          == (key == (paid.from, paid.to) and is_among(paid, by_price[..at]))
      }
    }

    routes.get_or_insert((each.from, each.to), Route {}).fares.push(each)
  }

  routes
}

spec fn same_fares(after: Routes, before: Routes) -> Bool {
  every key: Ends { identical(after.get(key)?.fares, before.get(key)?.fares) }
}

// A journey between airports that have no fare is left out.
fn file(edit routes: Routes, journeys: [Journey]) {
  claim same_fares(routes, old routes)
  claim every key: Ends {
    every journey: Journey {
      has_journey(routes, key, journey)
        == (has_journey(old routes, key, journey)
          or (routes.has(key) and key == ends(journey) and is_among(journey, journeys)))
    }
  }

  for at, each in journeys {
    invariant same_fares(routes, old routes)
    invariant every key: Ends {
      every journey: Journey {
        has_journey(routes, key, journey)
          == (has_journey(old routes, key, journey)
            or (routes.has(key) and key == ends(journey) and is_among(journey, journeys[..at])))
      }
    }

    if edit routes.get(ends(each)) is some(route) { route.journeys.push(each) }
  }
}

fn add_journeys(edit routes: Routes, flights: [Frozen<Flight>]) {
  proved require flight.is_by_departure(flights)
  proved require every _, route in routes { route.journeys.is_empty() }
  claim same_fares(routes, old routes)
  claim every key: Ends {
    every journey: Journey {
      has_journey(routes, key, journey)
        == (routes.has(key) and key == ends(journey) and journey.is_made_of(flights))
    }
  }

  departures = Departures.new(flights)
  for at, first in flights {
    invariant every key: Ends {
      every journey: Journey {
        has_journey(routes, key, journey)
          == (routes.has(key)
            and key == ends(journey)
            and journey.is_made_of(flights)
            and is_among(journey.first, flights[..at]))
      }
    }

    file(edit routes, departures.journeys_from(first))
  }
}

fn freeze(take routes: Routes) -> Map<Ends, Frozen<Route>> {
  claim every key: Ends { identical(result.get(key)?.value, (old routes).get(key)) }

  var frozen = Map<Ends, Frozen<Route>>()
  spec var done = 0
  for key, route in take routes {
    invariant done == frozen.size and done <= (old routes).size
    invariant frozen.keys() == (old routes).keys()[..done]
    invariant every each, kept in frozen { identical((old routes).get(each), some(kept.value)) }

    frozen[key] = Frozen.of(route)
    spec done += 1
  }

  frozen
}

fn pair_up(take routes: Routes) -> List<Market> {
  proved require every key: Ends {
    every journey: Journey {
      if has_journey(routes, key, journey) { key == ends(journey) }
    }
  }

  claim every whole: Trip {
    sells(result, whole) == (is_filed(whole.out, old routes) and is_filed(whole.home, old routes))
  }

  frozen = freeze(routes)
  frozen.filter_map(((from, to), out) => Market { out, home: try frozen.get((to, from)) })
}
