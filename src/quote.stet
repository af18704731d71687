// What a trip that was quoted earlier costs after an update.
import ./airline { Airline, Market, sells }
import ./choice { Choice }
import ./journey { Journey }
import ./search
import ./trip { Trip, Way }
import ./wish { Wish }

pub spec fn is_lowest_fare(whole: Trip, markets: [Market]) -> Bool {
  sells(markets, whole) and every rival: Trip {
    if sells(markets, rival) and rival.has_flights_of(whole) { whole.price() <= rival.price() }
  }
}

// Returns the cheapest trip that `later` sells on the same flights, if it sells any.
pub fn renewed(earlier: Trip, later: Airline) -> Trip? {
  claim if result is some(found) {
    is_lowest_fare(found, later.markets)
      and found.out.journey.is_same_as(earlier.out.journey)
      and found.home.journey.is_same_as(earlier.home.journey)
  }

  origin = Choice.origin(earlier.out.journey.from().id)
  destination = Choice.destination(earlier.out.journey.to().id)
  out = try flights_in(later, :out, earlier.out.journey)
  home = try flights_in(later, :home, earlier.home.journey)
  spec legs = (out, home)
  wishes = [Wish.choice(origin), :choice(destination)] + out + home
  offers = search.offers_for(later.markets, wishes)
  found = try offers.get(origin)

  prove Wish.choice(destination).is_met_by(found)
  prove wish.all_met(legs.0, found) and wish.all_met(legs.1, found)
  proof journey.has_no_room(found.out.journey, earlier.out.journey)
  proof journey.has_no_room(found.home.journey, earlier.home.journey)
  prove every rival: Trip {
    if rival.has_flights_of(found) { wish.all_met(wishes, rival) and origin.is_in(rival) }
  }

  found
}

// Chooses each of this journey's flights by its id in `later`. Returns none if one isn't on sale.
fn flights_in(later: Airline, way: Way, journey: Journey) -> List<Wish>? {
  claim if result is some(wishes) {
    every whole: Trip {
      if sells(later.markets, whole) and wish.all_met(wishes, whole) {
        whole.half(way).journey.takes_all_of(journey)
      }
    }
  }

  var wishes = List<Wish>()
  legs = journey.flights()
  for at, leg in legs {
    invariant every whole: Trip {
      if sells(later.markets, whole) and wish.all_met(wishes, whole) {
        every done in legs[..at] { whole.half(way).journey.takes(done.value) }
      }
    }

    wishes.push(:choice(:flight(way, try later.id_of(leg.value))))
  }

  wishes
}
