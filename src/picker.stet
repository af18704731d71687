// What the agent has chosen and is looking at, and what they can do about it. This module knows
// nothing about the screen.
import ./airline { Airline, Market, sells }
import ./choice { Choice }
import ./fare { Money }
import ./field { Field, field_of }
import ./limit { Limit, Prefix }
import ./menu { Menu }
import ./quote
import ./search { Offers }
import ./trip { Lapse, Trip, Way }
import ./wish { Wish }

// Why no trip can be accepted just now.
pub type Lock =
  | too_late(Lapse)    // The agent tried to accept the trip on show after it had lapsed.
  | mark_is_ruled_out  // The agent has just tried to go back to a trip outside the limits.

// The screen copies its state at each key, so whatever is large is Frozen.
pub type Picker {
  pub readonly airline: Frozen<Airline>,
  pub readonly wishes: List<Wish> = [],
  offers: Frozen<Offers>,
  // The offers with no wishes, which take the longest to find.
  all_offers: Frozen<Offers>,
  // What `wishes` was before each change.
  past: List<List<Wish>> = [],
  // The trip to go back to. It needn't meet the wishes.
  pub readonly marked: Trip? = none,
  menu: Menu,
  pub readonly lock: Lock? = none,
}
  // The offers are right for the wishes now, whatever was done to get there.
  claim search.has_no_dead_end(@offers.value, @airline.markets, @wishes)
  claim search.hides_nothing(@offers.value, @airline.markets, @wishes)
  claim search.has_no_dead_end(@all_offers.value, @airline.markets, [])
  claim search.hides_nothing(@all_offers.value, @airline.markets, [])

  // Neither a change nor an undo ever leads to a dead end.
  claim has_trip(@wishes, @airline.markets)
  claim every earlier in @past { has_trip(earlier, @airline.markets) }

  // The marked trip can really be had at its price, and its flights can't be had for less.
  claim if @marked is some(whole) { quote.is_lowest_fare(whole, @airline.markets) }

  // The menu is never out of date.
  claim @menu.shows(@offers.value)

  // Nothing that the agent does changes what's on sale. An update makes a new Picker.
  claim every method { identical(@airline, old @airline) }

spec fn has_trip(wishes: [Wish], markets: [Market]) -> Bool {
  any whole: Trip { sells(markets, whole) and wish.all_met(wishes, whole) }
}

// Returns none if the airline has no round trip to sell.
pub fn Picker.new(take airline: Airline) -> Picker? {
  claim (result is not none) == any whole: Trip { sells((old airline).markets, whole) }
  claim if result is some(made) {
    identical(made.airline.value, old airline)
      and made.wishes.is_empty()
      and made.past.is_empty()
      and made.marked is none
      and made.lock is none
  }

  offers = Frozen.of(search.offers_for(airline.markets, []))
  prove every whole: Trip {
    if sells(airline.markets, whole) { offers.value.has(:origin(whole.out.journey.from().id)) }
  }

  if offers.value.is_empty() { return none }

  Picker { airline: Frozen.of(airline), offers, all_offers: offers, menu: Menu(offers.value) }
}

// Every trip has an option in each field, and there's always a trip, so this is never empty.
pub fn Picker.options(self, field: Field) -> [Choice] {
  // No option is a dead end, and none is hidden.
  claim every option in result {
    field_of(option) == field and any whole: Trip { @is_left(whole) and option.is_in(whole) }
  }

  claim every whole: Trip {
    every option: Choice {
      if @is_left(whole) and option.is_in(whole) and field_of(option) == field {
        result.has(option)
      }
    }
  }

  @menu.options(field)
}

pub fn Picker.is_chosen(self, option: Choice) -> Bool { @wishes.has(:choice(option)) }

pub fn Picker.chosen(self) -> List<Choice> {
  @wishes.filter_map(each => if each is :choice(option) { some(option) } else { none })
}

pub fn Picker.limits(self) -> List<Limit> {
  claim every rule: Limit { result.has(rule) == @wishes.has(:limit(rule)) }

  @wishes.filter_map(each => if each is :limit(rule) { some(rule) } else { none })
}

pub fn Picker.is_within_limits(self, whole: Trip) -> Bool {
  claim result == every each in @wishes {
    if each is :limit(rule) { rule.allows(whole) }
  }

  @limits().all(rule => rule.allows(whole))
}

pub fn Picker.field(self) -> Field { @menu.field }
pub fn Picker.cursor(self) -> Size { @menu.cursor }
pub fn Picker.is_by_price(self) -> Bool { @menu.is_by_price }
pub fn Picker.highlighted(self) -> Choice { @menu.highlighted() }

// Returns whether this trip is on sale, has everything that's been chosen, and is within
// every limit.
pub spec fn Picker.is_left(self, whole: Trip) -> Bool {
  sells(@airline.markets, whole) and wish.all_met(@wishes, whole)
}

pub spec fn Picker.is_cheapest_with(self, option: Choice, whole: Trip) -> Bool {
  @is_left(whole) and option.is_in(whole) and every rival: Trip {
    if @is_left(rival) and option.is_in(rival) { whole.price() <= rival.price() }
  }
}

pub fn Picker.trip_with(self, option: Choice) -> read Trip {
  claim @is_cheapest_with(option, result)

  // The caller is never quoted a trip that they can't take.
  claim every rule in @limits() { rule.allows(result) }

  @offers.value.get(option) else panic("an option comes from the menu")
}

pub fn Picker.shown_trip(self) -> read Trip { @trip_with(@highlighted()) }

// The price of the cheapest trip that's left. Every trip has an origin, so it's beside one of
// those.
pub fn Picker.lowest_price(self) -> Money {
  claim any whole: Trip { @is_left(whole) and whole.price() == result }
  claim every whole: Trip {
    if @is_left(whole) { result <= whole.price() }
  }

  prove every whole: Trip {
    if @is_left(whole) { @options(:origin).has(:origin(whole.out.journey.from().id)) }
  }

  @options(:origin).map(option => @trip_with(option).price()).min()
    else panic("there's always a trip")
}

// Returns true if the flights can't be narrowed any further.
pub fn Picker.is_settled(self) -> Bool {
  shown = @shown_trip()
  @offers.value.size == Way.all.sum(way => choice.describing(way, shown.half(way).journey).size)
}

pub fn Picker.open(edit self, field: Field) {
  claim identical(self, Picker { ..old self, menu: @menu })

  @menu.open(field, @offers.value)
}

pub fn Picker.move_to(edit self, row: Size) {
  claim identical(self, Picker { ..old self, menu: @menu })

  @menu.move_to(row)
}

pub fn Picker.switch_order(edit self) {
  claim identical(self, Picker { ..old self, menu: @menu })

  @menu.switch_order(@offers.value)
}

// Returns false, and changes nothing, if no trip meets these wishes.
fn Picker.narrow_to(edit self, take wishes: List<Wish>) -> Bool {
  claim result == has_trip(old wishes, @airline.markets)
  claim identical(@marked, old @marked) and @lock == old @lock
  claim if result {
    identical(@wishes, old wishes) and @past == old @past
  } else {
    identical(self, old self)
  }

  offers = if wishes.is_empty() {
    @all_offers
  } else {
    Frozen.of(search.offers_for(@airline.markets, wishes))
  }

  prove every whole: Trip {
    if sells(@airline.markets, whole) and wish.all_met(wishes, whole) {
      offers.value.has(:origin(whole.out.journey.from().id))
    }
  }

  if offers.value.is_empty() { return false }

  (@wishes, @offers) = (wishes, offers)
  @menu.rearrange(@offers.value)
  true
}

// The same, as one step to undo. Wishes that are just as they were leave nothing to undo.
fn Picker.change_to(edit self, take wishes: List<Wish>) -> Bool {
  claim result == has_trip(old wishes, @airline.markets)
  claim identical(@marked, old @marked)
  claim if result and old wishes != old @wishes {
    identical(@wishes, old wishes) and @past == old @past + [old @wishes]
  } else {
    identical(self, old self)
  }

  before = @wishes
  if wishes == before { return true }
  if not @narrow_to(wishes) { return false }
  @past.push(before)
  true
}

spec fn Picker.price_of(self, option: Choice) -> Money? { (try @offers.value.get(option)).price() }

// Chooses the highlighted option, or lets it go if it's already chosen.
pub fn Picker.toggle(edit self) {
  claim every each: Wish {
    (@wishes.has(each) != (old @wishes).has(each)) == (each == :choice(old @highlighted()))
  }

  claim @past == old @past + [old @wishes]
  claim identical(@marked, old @marked)

  // Choosing an option leaves its price as it was quoted.
  claim if @is_chosen(old @highlighted()) {
    @price_of(old @highlighted()) == old @price_of(@highlighted())
  }

  option = @highlighted()
  spec quoted = @offers.value.get(option)
  prove if quoted is some(whole) { @is_left(whole) and option.is_in(whole) }
  _ = @change_to(
    if @is_chosen(option) {
      @wishes.filter(each => each != :choice(option))
    } else {
      @wishes + [:choice(option)]
    }
  )
  prove if quoted is some(whole) { @is_left(whole) and @offers.value.has(option) }
}

spec fn with_limit(wishes: [Wish], rule: Limit) -> [Wish] {
  wishes.filter(each => not (each is :limit(earlier) and rule.replaces(earlier))) + [:limit(rule)]
}

// Returns false if no trip would be left.
pub fn Picker.set_limit(edit self, rule: Limit) -> Bool {
  claim identical(@marked, old @marked)
  claim result == has_trip(with_limit(old @wishes, rule), @airline.markets)
  claim if result and not (old @wishes).has(:limit(rule)) {
    @wishes == with_limit(old @wishes, rule) and @past == old @past + [old @wishes]
  } else {
    identical(self, old self)
  }

  if @wishes.has(:limit(rule)) { return true }

  others = @wishes.filter(each => not (each is :limit(earlier) and rule.replaces(earlier)))
  @change_to(others + [:limit(rule)])
}

pub fn Picker.let_go_of_limits(edit self, prefix: Prefix) {
  claim identical(@marked, old @marked)
  claim @wishes
    == (old @wishes).filter(each => not (each is :limit(rule) and rule.begins_with(prefix)))
  claim @past == if @wishes == old @wishes { old @past } else { old @past + [old @wishes] }

  others = @wishes.filter(each => not (each is :limit(rule) and rule.begins_with(prefix)))
  _ = @change_to(others)
}

pub fn Picker.start_over(edit self) {
  claim identical(@marked, old @marked)
  claim @wishes.is_empty()
  claim @past == if (old @wishes).is_empty() { old @past } else { old @past + [old @wishes] }

  _ = @change_to([])
}

pub fn Picker.undo(edit self) {
  claim identical(@marked, old @marked)
  claim if (old @past).is_empty() {
    identical(self, old self)
  } else {
    old @past == @past + [@wishes]
  }

  if @past.pop() is some(earlier) { _ = @narrow_to(earlier) }
}

pub fn Picker.mark(edit self) {
  claim @marked is some(whole) and identical(whole, old @shown_trip())

  // No choice, option or price changes, and there's nothing new to undo.
  claim identical(self, Picker { ..old self, marked: @marked })

  @marked = @shown_trip()
}

spec fn has_just_choices_of(wishes: [Wish], whole: Trip) -> Bool {
  every option: Choice { wishes.has(:choice(option)) == option.pins(whole) }
}

// Replaces the choices with those of the marked trip. The limits stay, so it has to be within them.
pub fn Picker.go_back(edit self) {
  claim identical(@marked, old @marked)
  claim match @marked {
    none => identical(self, old self)
    some(whole) => if not (old self).is_within_limits(whole) {
      identical(self, Picker { ..old self, lock: :mark_is_ruled_out })
    } else if has_just_choices_of(old @wishes, whole) {
      identical(self, old self)
    } else {
      @wishes == (old @wishes).filter(each => each is :limit(_)) + wish.pinning(whole)
        and @past == old @past + [old @wishes]
    }
  }

  // The caller gets the very flights that they were quoted, and no others.
  claim if @marked is some(whole) and (old self).is_within_limits(whole) {
    @is_left(whole) and every rival: Trip {
      if @is_left(rival) { rival.has_flights_of(whole) }
    }
  }

  whole = @marked else return
  if not @is_within_limits(whole) {
    @lock = :mark_is_ruled_out
    return
  }

  prove every rival: Trip {
    if sells(@airline.markets, rival) and wish.all_met(wish.pinning(whole), rival) {
      rival.has_flights_of(whole)
    }
  } by {
    choice.pins_down(@airline.value, whole, rival)
  }

  wanted = @wishes.filter(each => each is :limit(_)) + wish.pinning(whole)
  if wanted.all(each => @wishes.has(each)) and @wishes.all(each => wanted.has(each)) { return }
  _ = @change_to(wanted)
}

// Lifts the lock that a refusal to go back has left. Only an update lifts the other.
pub fn Picker.unlock(edit self) {
  if @lock is some(:mark_is_ruled_out) { @lock = none }
}

// Returns the trip to print, or else locks the picker. A caller who is flexible about the rest can
// take the trip on show at any point.
pub fn Picker.accept(edit self, now: Moment) -> Trip? {
  // An agent who has just failed to go back would get a trip that they didn't mark.
  proved require @lock is none
  claim if (old @shown_trip()).can_be_booked(now) {
    result is some(whole)
      and identical(whole, old @shown_trip())
      and (old self).is_cheapest_with(old @highlighted(), whole)
  } else {
    result is none and @lock is some(:too_late(_))
  }

  // The caller never gets an itinerary that can't be sold.
  claim if result is some(whole) { whole.can_be_booked(now) }

  reason = @shown_trip().lapse(now) else return @shown_trip()
  @lock = :too_late(reason)
  none
}

// Returns what this option is called in `later`, or none if it's a flight that's no longer on sale.
fn Picker.carried_to(self, later: Airline, option: Choice) -> Choice? {
  claim match option {
    :flight(way, id) => match result {
      some(found) => found is :flight(same_way, new_id)
        and same_way == way
        and any leg in later.flights { leg.id == new_id and leg.is_same_as(@airline.flight(id)) }
      none => every leg in later.flights { not leg.is_same_as(@airline.flight(id)) }
    }
    else => result == option
  }

  :flight(way, id) = option else return option
  :flight(way, try later.id_of(@airline.flight(id)))
}

// A limit stays as it is, so its date keeps its year.
fn Picker.wish_in(self, later: Airline, earlier: Wish) -> Wish? {
  claim match earlier {
    :choice(option) => result == @carried_to(later, option).map(found => Wish.choice(found))
    :limit(_) => result == earlier
  }

  :choice(option) = earlier else return earlier
  :choice(try @carried_to(later, option))
}

// Taken in order, each wish is kept if some trip meets it along with those kept before it.
spec fn kept_of(wanted: [Wish], markets: [Market]) -> [Wish] {
  last = wanted.last() else return []
  before = kept_of(wanted[..wanted.size - 1], markets)
  if has_trip(before + [last], markets) { before + [last] } else { before }
}

fn Picker.add_each(edit self, wanted: [Wish]) {
  proved require @wishes.is_empty()
  claim @wishes == kept_of(wanted, @airline.markets) and @past == old @past
  claim identical(@marked, old @marked) and @lock == old @lock

  for at, next in wanted {
    invariant identical(@airline, old @airline) and @past == old @past
    invariant @wishes == kept_of(wanted[..at], @airline.markets)

    // The offers already tell whether a choice can be had, which saves a search.
    if next is :choice(option) and not @offers.value.has(option) { continue }
    _ = @narrow_to(@wishes + [next])
  }
}

// What an update couldn't keep. `let_go` counts the choices and limits.
pub data Losses { let_go: Int, has_lost_mark: Bool }

// Starts afresh at `now`, with the wishes and the mark that can still be had, and the same view of
// them. Returns none if no round trip is left.
pub fn Picker.updated(self, now: Moment) -> (Picker, Losses)? {
  claim (result is not none) == any whole: Trip { sells(@airline.as_of(now).markets, whole) }
  claim if result is some((made, losses)) {
    identical(made.airline.value, @airline.as_of(now))
      and made.wishes == kept_of(
        @wishes.filter_map(each => @wish_in(made.airline.value, each)),
        made.airline.markets,
      )
      and made.lock is none
      and losses.let_go == @wishes.size - made.wishes.size
      and made.past.is_empty()
  }

  // The mark never moves to other flights.
  claim if result is some((made, _)) and made.marked is some(found) {
    @marked is some(earlier)
      and found.out.journey.is_same_as(earlier.out.journey)
      and found.home.journey.is_same_as(earlier.home.journey)
  }

  var fresh = try Picker.new(@airline.as_of(now))
  later = fresh.airline
  fresh.add_each(@wishes.filter_map(each => @wish_in(later.value, each)))
  if @marked is some(whole) { fresh.marked = quote.renewed(whole, later.value) }

  if @is_by_price() { fresh.switch_order() }
  fresh.open(@field())
  if @carried_to(later.value, @highlighted()) is some(option)
      and fresh.options(@field()).find(option) is some(row) {
    fresh.move_to(row)
  }

  losses = Losses {
    let_go: @wishes.size - fresh.wishes.size,
    has_lost_mark: @marked is not none and fresh.marked is none,
  }

  (fresh, losses)
}
