// What the agent has chosen and is looking at, and what they can do about it. This module knows
// nothing about the screen. This file has the state, what can be read from it, and moving about.
part picker/changes, picker/limits, picker/mark, picker/printing, picker/update

import ./airline { Airline, Market, sells }
import ./choice { Choice }
import ./fare { Money }
import ./field { Field, field_of }
import ./limit { Limit, Prefix }
import ./limit_text
import ./menu { Menu }
import ./quote
import ./search { Offers }
import ./trip { Lapse, Trip, Way }
import ./wish { Wish }

// The screen copies its state at each key, so whatever is large is Frozen.
pub type Picker {
  pub readonly airline: Frozen<Airline>,
  pub readonly wishes: List<Wish> = [],
  offers: Frozen<Offers>,
  // The offers with no wishes, which take the longest to find.
  all_offers: Frozen<Offers>,
  // What `wishes` was before each change.
  past: List<List<Wish>> = [],
  // The trip to go back to. It needn't meet the wishes.
  pub readonly marked: Trip? = none,
  menu: Menu,
  pub readonly lock: Lock? = none,
}
  // The offers are right for the wishes now, whatever was done to get there.
  claim search.has_no_dead_end(@offers.value, @airline.markets, @wishes)
  claim search.hides_nothing(@offers.value, @airline.markets, @wishes)
  claim search.has_no_dead_end(@all_offers.value, @airline.markets, [])
  claim search.hides_nothing(@all_offers.value, @airline.markets, [])

  // Neither a change nor an undo ever leads to a dead end.
  claim has_trip(@wishes, @airline.markets)
  claim every earlier in @past { has_trip(earlier, @airline.markets) }

  // The marked trip can really be had at its price, and its flights can't be had for less.
  claim if @marked is some(whole) { quote.is_lowest_fare(whole, @airline.markets) }

  // The menu is never out of date.
  claim @menu.shows(@offers.value)

  // Nothing that the agent does changes what's on sale. An update makes a new Picker.
  claim every method { identical(@airline, old @airline) }

spec fn has_trip(wishes: [Wish], markets: [Market]) -> Bool {
  any whole: Trip { sells(markets, whole) and wish.all_met(wishes, whole) }
}

// Returns none if the airline has no round trip to sell.
pub fn Picker.new(take airline: Airline) -> Picker? {
  claim (result is not none) == any whole: Trip { sells((old airline).markets, whole) }
  claim if result is some(made) {
    identical(made.airline.value, old airline)
      and made.wishes.is_empty()
      and made.past.is_empty()
      and made.marked is none
      and made.lock is none
  }

  offers = Frozen.of(search.offers_for(airline.markets, []))
  prove every whole: Trip {
    if sells(airline.markets, whole) { offers.value.has(:origin(whole.out.journey.from().id)) }
  }

  if offers.value.is_empty() { return none }

  Picker { airline: Frozen.of(airline), offers, all_offers: offers, menu: Menu(offers.value) }
}

// Every trip has an option in each field, and there's always a trip, so this is never empty.
pub fn Picker.options(self, field: Field) -> [Choice] {
  // No option is a dead end, and none is hidden.
  claim every option in result {
    field_of(option) == field and any whole: Trip { @is_left(whole) and option.is_in(whole) }
  }

  claim every whole: Trip {
    every option: Choice {
      if @is_left(whole) and option.is_in(whole) and field_of(option) == field {
        result.has(option)
      }
    }
  }

  @menu.options(field)
}

pub fn Picker.is_chosen(self, option: Choice) -> Bool { @wishes.has(:choice(option)) }

pub fn Picker.chosen(self) -> List<Choice> {
  @wishes.filter_map(each => if each is :choice(option) { some(option) } else { none })
}

pub fn Picker.field(self) -> Field { @menu.field }
pub fn Picker.cursor(self) -> Size { @menu.cursor }
pub fn Picker.is_by_price(self) -> Bool { @menu.is_by_price }
pub fn Picker.highlighted(self) -> Choice { @menu.highlighted() }

// Returns whether this trip is on sale, has everything that's been chosen, and is within
// every limit.
pub spec fn Picker.is_left(self, whole: Trip) -> Bool {
  sells(@airline.markets, whole) and wish.all_met(@wishes, whole)
}

pub spec fn Picker.is_cheapest_with(self, option: Choice, whole: Trip) -> Bool {
  @is_left(whole) and option.is_in(whole) and every rival: Trip {
    if @is_left(rival) and option.is_in(rival) { whole.price() <= rival.price() }
  }
}

pub fn Picker.trip_with(self, option: Choice) -> read Trip {
  claim @is_cheapest_with(option, result)

  // The caller is never quoted a trip that they can't take.
  claim every rule in @limits() { rule.allows(result) }

  @offers.value.get(option) else panic("an option comes from the menu")
}

pub fn Picker.shown_trip(self) -> read Trip { @trip_with(@highlighted()) }

// The price of the cheapest trip that's left. Every trip has an origin, so it's beside one of
// those.
pub fn Picker.lowest_price(self) -> Money {
  claim any whole: Trip { @is_left(whole) and whole.price() == result }
  claim every whole: Trip {
    if @is_left(whole) { result <= whole.price() }
  }

  prove every whole: Trip {
    if @is_left(whole) { @options(:origin).has(:origin(whole.out.journey.from().id)) }
  }

  @options(:origin).map(option => @trip_with(option).price()).min()
    else panic("there's always a trip")
}

// Returns true if the flights can't be narrowed any further.
pub fn Picker.is_settled(self) -> Bool {
  shown = @shown_trip()
  @offers.value.size == Way.all.sum(way => choice.describing(way, shown.half(way).journey).size)
}

pub fn Picker.open(edit self, field: Field) {
  claim identical(self, Picker { ..old self, menu: @menu })

  @menu.open(field, @offers.value)
}

pub fn Picker.move_to(edit self, row: Size) {
  claim identical(self, Picker { ..old self, menu: @menu })

  @menu.move_to(row)
}

pub fn Picker.switch_order(edit self) {
  claim identical(self, Picker { ..old self, menu: @menu })

  @menu.switch_order(@offers.value)
}
