// Finds the options that are left, and the cheapest trip that has each one.
//
// There are too many trips to list, since nearly any journey out goes with any later journey home.
// But each option is about one journey. So it's enough to find the cheapest trip for each journey,
// which takes a binary search for each pair of fares.
import ./airline { Market, Route }
import ./choice { Choice }
import ./fare { Fare }
import ./journey { Journey }
import ./trip { Half, Trip, Way }

pub type Offers = Map<Choice, Trip>

// Where a journey meets the stay, as a day that counts backward for the way out. The nights of a
// stay are then the sum of its two journeys' ranks, whichever of them is being looked for.
fn rank(way: Way, route: Journey) -> Int {
  match way {
    :out => -Int(route.arrival().day)
    :home => route.departure().day
  }
}

// The journeys that one fare can pay for, in order of rank, and the quickest first within a rank.
type Shelf { fare: Frozen<Fare>, journeys: List<Journey> }

fn shelves(way: Way, journeys: [Journey], fares: [Frozen<Fare>]) -> List<Shelf> {
  ranked = journeys.sorted_by(each => (rank(way, each), each.duration()))
  fares.map(each => Shelf {
    fare: each,
    journeys: ranked.filter(route => each.allows_journey(route)),
  })
}

fn join(way: Way, own: Half, other: Half) -> Trip? {
  match way {
    :out => Trip.of(own, other)
    :home => Trip.of(other, own)
  }
}

// Completes `own` with the journey on this shelf that makes the shortest stay that's allowed.
fn Shelf.complete(self, way: Way, own: Half) -> Trip? {
  if not own.fare.combines_with(@fare.value) { return none }

  own_rank = rank(way, own.journey)
  fewest_nights = max(own.fare.min_nights, @fare.min_nights)
  start = @journeys.partition_point(other => own_rank + rank(way.other(), other) < fewest_nights)
  for other in @journeys[start..] {
    nights = own_rank + rank(way.other(), other)
    if own.fare.is_too_long(nights) or @fare.is_too_long(nights) { break }
    if join(way, own, Half { journey: other, fare: @fare }) is some(found) { return found }
  }

  none
}

fn cheapest_with(way: Way, route: Journey, fares: [Frozen<Fare>], others: [Shelf]) -> Trip? {
  var best: Trip? = none
  for own_fare in fares {
    if not own_fare.allows_journey(route) { continue }
    for shelf in others {
      if best is some(found) and found.price() <= own_fare.price + shelf.fare.price { continue }
      if shelf.complete(way, Half { journey: route, fare: own_fare }) is some(cheaper) {
        best = cheaper
      }
    }
  }

  best
}

// Of two trips at one price, the quicker is the better one to show.
pub fn is_better(one: Trip, other: Trip) -> Bool {
  (one.price(), one.travel_time()) < (other.price(), other.travel_time())
}

fn record(edit offers: Offers, way: Way, found: Trip) {
  for option in choice.describing(way, found.half(way).journey) {
    if offers.get(option) is some(known) and not is_better(found, known) { continue }
    offers[option] = found
  }
}

// Adds the options that are about one way of one market.
fn add_offers(edit offers: Offers, chosen: [Choice], way: Way, own: Route, other: Route) {
  if not own.journeys.any(route => choice.all_allow(chosen, way, route)) { return }

  partners = other.journeys.filter(route => choice.all_allow(chosen, way.other(), route))
  if partners.is_empty() { return }

  others = shelves(way.other(), partners, other.fares)
  for route in own.journeys {
    if not choice.all_allow(chosen, way, route) { continue }
    if cheapest_with(way, route, own.fares, others) is some(found) {
      record(edit offers, way, found)
    }
  }
}

// Returns each option that can be added to `chosen`, with the cheapest trip that has them all.
pub fn offers_for(markets: [Market], chosen: [Choice]) -> Offers {
  var offers = Offers()
  for market in markets {
    add_offers(edit offers, chosen, :out, market.out.value, market.home.value)
    add_offers(edit offers, chosen, :home, market.home.value, market.out.value)
  }

  offers
}
