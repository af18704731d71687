// Starting afresh at a later time, with what can still be had.
part of picker

// Returns what this option is called in `later`, or none if it's a flight that's no longer on sale.
fn Picker.carried_to(self, later: Airline, option: Choice) -> Choice? {
  claim match option {
    :flight(way, id) => match result {
      some(found) => found is :flight(same_way, new_id)
        and same_way == way
        and any leg in later.flights { leg.id == new_id and leg.is_same_as(@airline.flight(id)) }
      none => every leg in later.flights { not leg.is_same_as(@airline.flight(id)) }
    }
    else => result == option
  }

  :flight(way, id) = option else return option
  :flight(way, try later.id_of(@airline.flight(id)))
}

// A limit stays as it is, so its date keeps its year.
fn Picker.wish_in(self, later: Airline, earlier: Wish) -> Wish? {
  claim match earlier {
    :choice(option) => result == @carried_to(later, option).map(found => Wish.choice(found))
    :limit(_) => result == earlier
  }

  :choice(option) = earlier else return earlier
  :choice(try @carried_to(later, option))
}

// Taken in order, each wish is kept if some trip meets it along with those kept before it.
spec fn kept_of(wanted: [Wish], markets: [Market]) -> [Wish] {
  last = wanted.last() else return []
  before = kept_of(wanted[..wanted.size - 1], markets)
  if has_trip(before + [last], markets) { before + [last] } else { before }
}

fn Picker.add_each(edit self, wanted: [Wish]) {
  proved require @wishes.is_empty()
  claim @wishes == kept_of(wanted, @airline.markets) and @past == old @past
  claim identical(@marked, old @marked) and @lock == old @lock

  for at, next in wanted {
    invariant identical(@airline, old @airline) and @past == old @past
    invariant @wishes == kept_of(wanted[..at], @airline.markets)

    // The offers already tell whether a choice can be had, which saves a search.
    if next is :choice(option) and not @offers.value.has(option) { continue }
    _ = @narrow_to(@wishes + [next])
  }
}

// What an update couldn't keep. `let_go` counts the choices and limits.
pub data Losses { let_go: Int, has_lost_mark: Bool }

// Starts afresh at `now`, with the wishes and the mark that can still be had, and the same view of
// them. Returns none if no round trip is left.
pub fn Picker.updated(self, now: Moment) -> (Picker, Losses)? {
  claim (result is not none) == any whole: Trip { sells(@airline.as_of(now).markets, whole) }
  claim if result is some((made, losses)) {
    identical(made.airline.value, @airline.as_of(now))
      and made.wishes == kept_of(
        @wishes.filter_map(each => @wish_in(made.airline.value, each)),
        made.airline.markets,
      )
      and made.lock is none
      and losses.let_go == @wishes.size - made.wishes.size
      and made.past.is_empty()
  }

  // The mark never moves to other flights.
  claim if result is some((made, _)) and made.marked is some(found) {
    @marked is some(earlier)
      and found.out.journey.is_same_as(earlier.out.journey)
      and found.home.journey.is_same_as(earlier.home.journey)
  }

  var fresh = try Picker.new(@airline.as_of(now))
  later = fresh.airline
  fresh.add_each(@wishes.filter_map(each => @wish_in(later.value, each)))
  if @marked is some(whole) { fresh.marked = quote.renewed(whole, later.value) }

  if @is_by_price() { fresh.switch_order() }
  fresh.open(@field())
  if @carried_to(later.value, @highlighted()) is some(option)
      and fresh.options(@field()).find(option) is some(row) {
    fresh.move_to(row)
  }

  losses = Losses {
    let_go: @wishes.size - fresh.wishes.size,
    has_lost_mark: @marked is not none and fresh.marked is none,
  }

  (fresh, losses)
}
