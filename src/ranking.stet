// Which of several trips is the one to show. The one with the least key is the best.
import ./fare { Money }
import ./trip { Pairing }

// Among the trips that share a journey.
pub inline fn for_journey(found: Pairing) -> (Money, Int, Duration) {
  (found.price(), found.nights(), found.travel_time())
}

// Among the best trips of an option's journeys, and among a field's options. The stay doesn't count
// here.
pub inline fn for_option(found: Pairing) -> (Money, Duration) {
  (found.price(), found.travel_time())
}
