// Finds the options that are left, and the best trip that has each one. That's the cheapest, and
// ranking.stet settles ties by the stay and the travel time.
//
// There are too many trips to list, since nearly any journey out goes with any later journey home.
// But each option is about one journey, and so is each limit except the one on nights. So it's
// enough to find the best trip for each journey, which takes a binary search and a few steps for
// each pair of fares.
import ./airline { Market, Route }
import ./among { is_among }
import ./calendar
import ./choice { Choice }
import ./fare { Fare }
import ./journey { Journey }
import ./limit { Nights }
import ./ranking
import ./trip { BorrowedHalf, Half, Pairing, Trip, Way }
import ./wish { Wish }

pub type Offers = Map<Choice, Trip>

// Where a journey meets the stay, as a day that counts backward for the way out. The nights of a
// stay are then the sum of its two journeys' ranks, whichever of them is being looked for.
type Rank = Int where -calendar.latest <= it <= calendar.latest

fn rank(way: Way, journey: Journey) -> Rank {
  match way {
    :out => -Int(journey.arrival().day)
    :home => journey.departure().day
  }
}

// Returns whether `one` makes as many nights as `other`, and leaves no less time to turn around.
fn can_replace(way: Way, one: Journey, other: Journey) -> Bool {
  rank(way, one) == rank(way, other) and match way {
    :out =>
      one.arrival().at - other.arrival().at <= other.to().min_connection - one.to().min_connection
    :home => one.departure().at >= other.departure().at
  }
}

// The journeys that one fare can pay for. `kept` has them in order of rank, and the quickest first
// within a rank, but leaves out any that a quicker one can replace. That's just a few for each day,
// so a search can step through the days to a Saturday night, however busy the route is.
type Shelf {
  way: Way,
  fare: Frozen<Fare>,
  journeys: ProofOnly<List<read Journey>>,
  kept: List<read Journey>,
}
  claim is_ranked(@way, @kept)
  claim every journey in @kept {
    is_among(journey, @journeys) and @fare.allows_journey(journey)
  }
  claim every journey in @journeys { has_replacement(@way, @kept, journey) }

spec fn has_replacement(way: Way, kept: [read Journey], journey: Journey) -> Bool {
  any each in kept {
    can_replace(way, each, journey) and each.duration() <= journey.duration()
  }
}

spec fn is_ranked(way: Way, journeys: [read Journey]) -> Bool {
  every i in 0..journeys.size {
    every j in i..journeys.size { is_in_order(way, journeys[i], journeys[j]) }
  }
}

spec fn is_in_order(way: Way, one: Journey, next: Journey) -> Bool {
  rank(way, one) < rank(way, next)
    or (rank(way, one) == rank(way, next) and one.duration() <= next.duration())
}

spec fn Shelf.has(self, half: Half) -> Bool {
  identical(half.fare, @fare) and is_among(half.journey, @journeys)
}

spec fn is_shelved(half: Half, all: [Shelf]) -> Bool {
  any shelf in all { shelf.has(half) }
}

fn Shelf.new(way: Way, paid: Frozen<Fare>, ranked: [read Journey]) -> Shelf {
  proved require is_ranked(way, ranked)
  claim result.way == way and identical(result.fare, paid)
  claim every journey: Journey {
    is_among(journey, result.journeys)
      == (is_among(journey, ranked) and paid.allows_journey(journey))
  }

  allowed = ranked.filter(journey => paid.allows_journey(journey))
  var kept = List<read Journey>()
  for at, journey in allowed {
    invariant is_ranked(way, kept)
    invariant every each in kept { is_among(each, allowed[..at]) }

    // So leaving a journey out loses no trip's price.
    invariant every each in allowed[..at] { has_replacement(way, kept, each) }

    if kept.last() is some(quicker) and can_replace(way, quicker, journey) { continue }
    kept.push(journey)
  }

  Shelf { way, fare: paid, journeys: proof_only(allowed), kept }
}

// Returns false if all of its journeys are too early or too late for these stays with `own`.
fn Shelf.reaches(self, own: Journey, stays: Nights) -> Bool {
  claim every rival: Trip {
    if identical(rival.half(@way.other()).journey, own)
        and @has(rival.half(@way))
        and stays.has(rival.stay().nights()) {
      result
    }
  }

  [first, ..] = @kept else return false
  own_rank = rank(@way.other(), own)
  own_rank + rank(@way, first) <= stays.most
    and own_rank + rank(@way, @kept[@kept.size - 1]) >= stays.fewest
}

fn shelves(way: Way, journeys: [read Journey], fares: [Frozen<Fare>]) -> List<Shelf> {
  claim every shelf in result { shelf.way == way }
  claim every half: Half {
    is_shelved(half, result)
      == (is_among(half.journey, journeys)
        and is_among(half.fare, fares)
        and half.fare.allows_journey(half.journey))
  }

  ranked = journeys.sorted_by(each => (rank(way, each), each.duration()))
  fares.map(paid => Shelf.new(way, paid, ranked))
}

fn join(way: Way, own: BorrowedHalf, other: BorrowedHalf) -> Pairing? {
  match way {
    :out => Pairing.of(own, other)
    :home => Pairing.of(other, own)
  }
}

// The fewest nights of any stay that this fare allows, if it begins or ends with `journey`.
fn fewest_nights(paid: Fare, way: Way, journey: Journey) -> Int {
  claim every whole: Trip {
    if identical(whole.half(way).journey, journey) and paid.allows_stay(whole.stay()) {
      result <= whole.stay().nights()
    }
  }

  match way {
    :out => paid.fewest_nights_from(journey.arrival().day)
    :home => paid.fewest_nights_until(journey.departure().day)
  }
}

fn is_too_long(nights: Int, one: Fare, other: Fare, stays: Nights) -> Bool {
  nights > stays.most or one.is_too_long(nights) or other.is_too_long(nights)
}

// Returns whether `found` is cheaper than `rival`, or else has a shorter stay, or else is no
// slower.
spec fn is_no_worse(found: Trip?, rival: Trip) -> Bool {
  whole = found else return false
  (nights, rival_nights) = (whole.stay().nights(), rival.stay().nights())
  if whole.price() != rival.price() { return whole.price() < rival.price() }
  if nights != rival_nights { return nights < rival_nights }
  whole.travel_time() <= rival.travel_time()
}

// Completes `own` with the journey on this shelf that makes the shortest stay that's allowed.
fn Shelf.complete(self, way: Way, own: BorrowedHalf, stays: Nights) -> Pairing? {
  proved require @way == way.other()
  claim if result?.trip() is some(found) {
    identical(found.half(way), own.owned())
      and @has(found.half(way.other()))
      and stays.has(found.stay().nights())
  }

  claim every rival: Trip {
    if identical(rival.half(way), own.owned())
        and @has(rival.half(way.other()))
        and stays.has(rival.stay().nights()) {
      is_no_worse(result?.trip(), rival)
    }
  }

  if not own.fare.combines_with(@fare.value) { return none }

  own_rank = rank(way, own.journey)
  fewest = max(
    stays.fewest,
    max(
      fewest_nights(own.fare.value, way, own.journey),
      fewest_nights(@fare.value, way, own.journey),
    ),
  )
  prove every rival: Trip {
    if identical(rival.half(way), own.owned())
        and @has(rival.half(way.other()))
        and stays.has(rival.stay().nights()) {
      fewest <= rival.stay().nights()
        and not is_too_long(rival.stay().nights(), own.fare.value, @fare.value, stays)
    }
  }

  if is_too_long(fewest, own.fare.value, @fare.value, stays) { return none }

  start = @kept.partition_point(other => own_rank + rank(way.other(), other) < fewest)
  for other in @kept[start..] {
    nights = own_rank + rank(way.other(), other)
    if is_too_long(nights, own.fare.value, @fare.value, stays) { break }
    if join(way, own, BorrowedHalf { journey: other, fare: @fare }) is some(found) { return found }
  }

  none
}

// Returns whether `whole` takes `journey` this way on one of these fares, its other half is on a
// shelf, and it makes one of these stays.
spec fn is_made_from(
  whole: Trip,
  way: Way,
  journey: Journey,
  fares: [Frozen<Fare>],
  others: [Shelf],
  stays: Nights,
) -> Bool {
  identical(whole.half(way).journey, journey)
    and is_among(whole.half(way).fare, fares)
    and is_shelved(whole.half(way.other()), others)
    and stays.has(whole.stay().nights())
}

// Returns whether none of the trips that are made from these is better than `best`.
spec fn is_unbeaten(
  best: Trip?,
  way: Way,
  journey: Journey,
  fares: [Frozen<Fare>],
  others: [Shelf],
  stays: Nights,
) -> Bool {
  every rival: Trip {
    if is_made_from(rival, way, journey, fares, others, stays) { is_no_worse(best, rival) }
  }
}

// Returns whether `tried` makes every trip that `paid` does with these shelves, at the same price,
// on a journey that both allow.
fn can_stand_in(tried: Fare, paid: Fare, others: [Shelf]) -> Bool {
  tried.price == paid.price
    and tried.allows_every_stay_of(paid)
    and others.all(
      shelf => tried.combines_with(shelf.fare.value) or not paid.combines_with(shelf.fare.value)
    )
}

// So `whole` has a twin on the fare of `known`, and can't be better than all the trips on that.
proof fn has_twin(whole: Trip, way: Way, known: Trip, others: [Shelf]) {
  require identical(whole.half(way).journey, known.half(way).journey)
  require is_shelved(whole.half(way.other()), others)
  require can_stand_in(known.half(way).fare.value, whole.half(way).fare.value, others)
  claim any twin: Trip {
    identical(twin.half(way), known.half(way))
      and identical(twin.half(way.other()), whole.half(way.other()))
      and twin.price() == whole.price()
      and twin.stay() == whole.stay()
      and twin.travel_time() == whole.travel_time()
  }

  (own, other) = (known.half(way), whole.half(way.other()))
  prove own.fare.allows_journey(own.journey) and whole.half(way).fare.allows_stay(whole.stay())
  prove own.fare.combines_with(other.fare.value)
  prove join(
    way,
    BorrowedHalf { journey: own.journey, fare: own.fare },
    BorrowedHalf { journey: other.journey, fare: other.fare },
  ) is some(found) and found.trip().has_flights_of(whole)
}

// Returns true if the trips with `own` needn't be tried, since there are none or none beats `best`.
inline fn can_skip_fare(
  best: Pairing?,
  way: Way,
  own: BorrowedHalf,
  others: [Shelf],
  stays: Nights,
) -> Bool {
  proved require if best?.trip() is some(known) {
    identical(known.half(way).journey, own.journey)
      and is_unbeaten(known, way, own.journey, [known.half(way).fare], others, stays)
  }

  claim if result {
    is_unbeaten(best?.trip(), way, own.journey, [own.fare], others, stays)
  }

  // A limit on nights can rule out most fares, and they needn't be tried with every shelf.
  if stays.fewest > stays.most or own.fare.is_too_long(stays.fewest) { return true }
  if not own.fare.allows_journey(own.journey) { return true }

  // Many fares at one price would otherwise be tried in every pair.
  known = best else return false
  if not can_stand_in(known.fare(way), own.fare.value, others) { return false }
  prove every rival: Trip {
    if is_made_from(rival, way, own.journey, [own.fare], others, stays) {
      is_no_worse(best?.trip(), rival)
    }
  } by {
    has_twin(rival, way, known.trip(), others)
  }

  true
}

// Returns true if no trip with `own` and this shelf beats `best`. None has fewer than `fewest`
// nights.
inline fn can_skip_shelf(best: Pairing?, own: BorrowedHalf, shelf: Shelf, fewest: Int) -> Bool {
  claim every rival: Trip {
    if result
        and identical(rival.half(shelf.way.other()), own.owned())
        and shelf.has(rival.half(shelf.way))
        and fewest <= rival.stay().nights() {
      is_no_worse(best?.trip(), rival)
    }
  }

  known = best else return false
  price = own.fare.price + shelf.fare.price
  if known.price() != price { return known.price() < price }

  // A tie needs a stay that's no longer, which rules out most of a fare's other seasons.
  not shelf.reaches(own.journey, Nights { fewest, most: known.nights() })
}

// Returns the best of `earlier` and the trips with `own`.
inline fn best_with_fare(
  earlier: Pairing?,
  way: Way,
  own: BorrowedHalf,
  others: [Shelf],
  stays: Nights,
) -> Pairing? {
  proved require every shelf in others { shelf.way == way.other() }
  claim is_kept_or_bettered(result?.trip(), earlier?.trip(), way, own.owned(), others, stays)
  claim is_unbeaten(result?.trip(), way, own.journey, [own.fare], others, stays)

  var best = earlier
  for at, shelf in others {
    invariant is_kept_or_bettered(best?.trip(), earlier?.trip(), way, own.owned(), others, stays)
    invariant is_unbeaten(best?.trip(), way, own.journey, [own.fare], others[..at], stays)

    if can_skip_shelf(best, own, shelf, stays.fewest) { continue }
    found = shelf.complete(way, own, stays) else continue
    if best is not some(known) or ranking.for_journey(found) < ranking.for_journey(known) {
      best = found
    }
  }

  best
}

// Returns whether `best` is still `earlier`, or else is a trip with `own` that's no worse.
spec fn is_kept_or_bettered(
  best: Trip?,
  earlier: Trip?,
  way: Way,
  own: Half,
  others: [Shelf],
  stays: Nights,
) -> Bool {
  identical(best, earlier)
    or (best is some(found)
      and is_made_from(found, way, own.journey, [own.fare], others, stays)
      and (earlier is not some(known) or is_no_worse(best, known)))
}

// Returns the trip to show for this journey: the cheapest, with the shortest stay at that price,
// and then the quickest.
fn best_with_journey(
  way: Way,
  journey: Journey,
  fares: [Frozen<Fare>],
  others: [Shelf],
  stays: Nights,
) -> Pairing? {
  proved require every shelf in others { shelf.way == way.other() }
  claim if result is some(found) {
    is_made_from(found.trip(), way, journey, fares, others, stays)
  }

  claim is_unbeaten(result?.trip(), way, journey, fares, others, stays)

  var best: Pairing? = none
  for at, paid in fares {
    invariant if best is some(found) {
      is_made_from(found.trip(), way, journey, fares[..at], others, stays)
    }

    invariant is_unbeaten(best?.trip(), way, journey, fares[..at], others, stays)

    own = BorrowedHalf { journey, fare: paid }
    fewest = max(stays.fewest, fewest_nights(paid.value, way, journey))
    own_stays = Nights { ..stays, fewest }
    if can_skip_fare(best, way, own, others, own_stays) { continue }
    best = best_with_fare(best, way, own, others, own_stays)
  }

  best
}

spec fn costs_at_most(found: Trip?, rival: Trip) -> Bool {
  found is some(whole) and whole.price() <= rival.price()
}

// Returns whether each option about this way of `rival` is offered, at its price or less.
spec fn covers(offers: Offers, way: Way, rival: Trip) -> Bool {
  every option: Choice {
    if option.way() == way and option.is_in(rival) { costs_at_most(offers.get(option), rival) }
  }
}

spec fn never_dearer(after: Offers, before: Offers) -> Bool {
  every option: Choice {
    if before.get(option) is some(whole) { costs_at_most(after.get(option), whole) }
  }
}

proof fn stays_covered(after: Offers, before: Offers) {
  require never_dearer(after, before)
  claim every way: Way {
    every rival: Trip {
      if covers(before, way, rival) { covers(after, way, rival) }
    }
  }
}

// Offers `found` for each option about this way of it, unless there's a better trip for that one.
fn record(edit offers: Offers, way: Way, journey: Journey, found: Pairing) {
  proved require identical(journey, found.trip().half(way).journey)
  claim covers(offers, way, found.trip()) and never_dearer(offers, old offers)
  claim every option, whole in offers {
    identical((old offers).get(option), some(whole))
      or (identical(whole, found.trip()) and option.is_in(found.trip()))
  }

  options = choice.describing(way, journey)
  key = ranking.for_option(found)
  for at, option in options {
    invariant every done in options[..at] { costs_at_most(offers.get(done), found.trip()) }

    if offers.get(option) is some(known) and key >= ranking.for_option(known.borrowed()) {
      continue
    }

    offers[option] = found.trip()
  }
}

spec fn is_candidate(whole: Trip, wishes: [Wish], way: Way, own: Route, other: Route) -> Bool {
  wish.all_met(wishes, whole)
    and own.sells(whole.half(way))
    and other.sells(whole.half(way.other()))
}

fn allowed_by(wishes: [Wish], way: Way, journeys: [Journey]) -> List<read Journey> {
  claim every journey: Journey {
    is_among(journey, result)
      == (is_among(journey, journeys) and wish.all_allow(wishes, way, journey))
  }

  var allowed = List<read Journey>()
  for journey in journeys {
    if wish.all_allow(wishes, way, journey) { allowed.push(journey) }
  }

  allowed
}

fn ranks_of(way: Way, journeys: [read Journey]) -> List<Rank> {
  claim result.is_sorted()
  claim every journey in journeys { result.has(rank(way, journey)) }

  var ranks = journeys.map(journey => rank(way, journey))
  ranks.dedup()  // They're nearly in order already, so this leaves few to sort.
  ranks.sort()
  ranks
}

// Returns whether any of `ranks` makes one of these stays with `own_rank`. Limits can leave most
// journeys with no day for the other way, which would otherwise be found for each pair of fares.
fn has_stay(own_rank: Rank, ranks: [Rank], stays: Nights) -> Bool {
  proved require ranks.is_sorted()
  claim every other in ranks {
    if stays.fewest <= own_rank + other <= stays.most { result }
  }

  at = ranks.partition_point(other => own_rank + other < stays.fewest)
  ranks.get(at) is some(other) and own_rank + other <= stays.most
}

// Adds the options that are about one way of one market.
fn add_offers(edit offers: Offers, wishes: [Wish], way: Way, own: Route, other: Route) {
  claim never_dearer(offers, old offers)
  claim every option, whole in offers {
    identical((old offers).get(option), some(whole))
      or (option.is_in(whole) and is_candidate(whole, wishes, way, own, other))
  }

  claim every rival: Trip {
    if is_candidate(rival, wishes, way, own, other) { covers(offers, way, rival) }
  }

  if not own.journeys.any(journey => wish.all_allow(wishes, way, journey)) { return }

  partners = allowed_by(wishes, way.other(), other.journeys)
  if partners.is_empty() { return }

  others = shelves(way.other(), partners, other.fares)
  ranks = ranks_of(way.other(), partners)
  stays = wish.nights_for(wishes)
  for at, journey in own.journeys {
    invariant every rival: Trip {
      if is_candidate(rival, wishes, way, own, other)
          and is_among(rival.half(way).journey, own.journeys[..at]) {
        covers(offers, way, rival)
      }
    }

    prove every rival: Trip {
      if is_candidate(rival, wishes, way, own, other)
          and identical(rival.half(way).journey, journey) {
        wish.all_allow(wishes, way, journey)
          and has_stay(rank(way, journey), ranks, stays)
          and is_made_from(rival, way, journey, own.fares, others, stays)
      }
    }

    if not wish.all_allow(wishes, way, journey) or not has_stay(rank(way, journey), ranks, stays) {
      continue
    }

    if best_with_journey(way, journey, own.fares, others, stays) is some(found) {
      spec before = offers
      record(edit offers, way, journey, found)
      proof stays_covered(offers, before)  // No price went up, so earlier journeys still count.
    }
  }
}

// Each option comes with a trip that's on sale, and that has it and meets every wish.
pub spec fn has_no_dead_end(offers: Offers, markets: [Market], wishes: [Wish]) -> Bool {
  every option, whole in offers {
    airline.sells(markets, whole) and wish.all_met(wishes, whole) and option.is_in(whole)
  }
}

// Each trip that meets every wish has all of its options offered, at its price or less.
pub spec fn hides_nothing(offers: Offers, markets: [Market], wishes: [Wish]) -> Bool {
  every rival: Trip {
    if airline.sells(markets, rival) and wish.all_met(wishes, rival) {
      covers(offers, :out, rival) and covers(offers, :home, rival)
    }
  }
}

// Returns each option of the trips that meet these wishes, with the best of them that has it.
pub fn offers_for(markets: [Market], wishes: [Wish]) -> Offers {
  claim has_no_dead_end(result, markets, wishes)
  claim hides_nothing(result, markets, wishes)

  var offers = Offers()
  for at, market in markets {
    // The markets that are done stay covered, since a later one never raises a price.
    invariant hides_nothing(offers, markets[..at], wishes)

    spec before = offers
    add_offers(edit offers, wishes, :out, market.out.value, market.home.value)
    proof stays_covered(offers, before)

    spec between = offers
    add_offers(edit offers, wishes, :home, market.home.value, market.out.value)
    proof stays_covered(offers, between)
  }

  offers
}

// Choosing an option leaves its price as it was quoted.
pub proof fn price_holds_when_chosen(
  markets: [Market],
  wishes: [Wish],
  option: Choice,
  narrower: [Wish],
) {
  require narrower == wishes + [:choice(option)]
  claim if offers_for(markets, wishes).get(option) is some(quoted) {
    offers_for(markets, narrower).get(option) is some(kept) and kept.price() == quoted.price()
  }
}
