// Choosing, undoing and starting over, and the one way in which the wishes change.
part of picker

// Returns false, and changes nothing, if no trip meets these wishes.
fn Picker.narrow_to(edit self, take wishes: List<Wish>) -> Bool {
  claim result == has_trip(old wishes, @airline.markets)
  claim identical(@marked, old @marked) and @lock == old @lock
  claim if result {
    identical(@wishes, old wishes) and @past == old @past
  } else {
    identical(self, old self)
  }

  offers = if wishes.is_empty() {
    @all_offers
  } else {
    Frozen.of(search.offers_for(@airline.markets, wishes))
  }

  prove every whole: Trip {
    if sells(@airline.markets, whole) and wish.all_met(wishes, whole) {
      offers.value.has(:origin(whole.out.journey.from().id))
    }
  }

  if offers.value.is_empty() { return false }

  (@wishes, @offers) = (wishes, offers)
  @menu.rearrange(@offers.value)
  true
}

// The same, as one step to undo. Wishes that are just as they were leave nothing to undo. Only
// a new limit can leave no trip. The other callers ignore the result, and their claims prove why.
fn Picker.change_to(edit self, take wishes: List<Wish>) -> Bool {
  claim result == has_trip(old wishes, @airline.markets)
  claim identical(@marked, old @marked)
  claim if result and old wishes != old @wishes {
    identical(@wishes, old wishes) and @past == old @past + [old @wishes]
  } else {
    identical(self, old self)
  }

  before = @wishes
  if wishes == before { return true }
  if not @narrow_to(wishes) { return false }
  @past.push(before)
  true
}

spec fn Picker.price_of(self, option: Choice) -> Money? { (try @offers.value.get(option)).price() }

// Chooses the highlighted option, or lets it go if it's already chosen.
pub fn Picker.toggle(edit self) {
  claim every each: Wish {
    (@wishes.has(each) != (old @wishes).has(each)) == (each == :choice(old @highlighted()))
  }

  claim @past == old @past + [old @wishes]
  claim identical(@marked, old @marked)

  // Choosing an option leaves its price as it was quoted.
  claim if @is_chosen(old @highlighted()) {
    @price_of(old @highlighted()) == old @price_of(@highlighted())
  }

  option = @highlighted()
  spec quoted = @offers.value.get(option)
  prove if quoted is some(whole) { @is_left(whole) and option.is_in(whole) }
  _ = @change_to(
    if @is_chosen(option) {
      @wishes.filter(each => each != :choice(option))
    } else {
      @wishes + [:choice(option)]
    }
  )
  prove if quoted is some(whole) { @is_left(whole) and @offers.value.has(option) }
}

pub fn Picker.start_over(edit self) {
  claim identical(@marked, old @marked)
  claim @wishes.is_empty()
  claim @past == if (old @wishes).is_empty() { old @past } else { old @past + [old @wishes] }

  _ = @change_to([])
}

pub fn Picker.undo(edit self) {
  claim identical(@marked, old @marked)
  claim if (old @past).is_empty() {
    identical(self, old self)
  } else {
    old @past == @past + [@wishes]
  }

  if @past.pop() is some(earlier) { _ = @narrow_to(earlier) }
}
