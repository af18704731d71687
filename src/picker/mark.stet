// Marking a trip, and going back to it.
part of picker

pub fn Picker.mark(edit self) {
  claim @marked is some(whole) and identical(whole, old @shown_trip())

  // No choice, option or price changes, and there's nothing new to undo.
  claim identical(self, Picker { ..old self, marked: @marked })

  @marked = @shown_trip()
}

spec fn has_just_choices_of(wishes: [Wish], whole: Trip) -> Bool {
  every option: Choice { wishes.has(:choice(option)) == option.pins(whole) }
}

// Replaces the choices with those of the marked trip. The limits stay, so it has to be within them.
pub fn Picker.go_back(edit self) {
  claim identical(@marked, old @marked)
  claim match @marked {
    none => identical(self, old self)
    some(whole) => if not (old self).is_within_limits(whole) {
      identical(self, Picker { ..old self, lock: :mark_is_ruled_out })
    } else if has_just_choices_of(old @wishes, whole) {
      identical(self, old self)
    } else {
      @wishes == (old @wishes).filter(each => each is :limit(_)) + wish.pinning(whole)
        and @past == old @past + [old @wishes]
    }
  }

  // The caller gets the very flights that they were quoted, and no others.
  claim if @marked is some(whole) and (old self).is_within_limits(whole) {
    @is_left(whole) and every rival: Trip {
      if @is_left(rival) { rival.has_flights_of(whole) }
    }
  }

  whole = @marked else return
  if not @is_within_limits(whole) {
    @lock = :mark_is_ruled_out
    return
  }

  prove every rival: Trip {
    if sells(@airline.markets, rival) and wish.all_met(wish.pinning(whole), rival) {
      rival.has_flights_of(whole)
    }
  } by {
    choice.pins_down(@airline.value, whole, rival)
  }

  wanted = @wishes.filter(each => each is :limit(_)) + wish.pinning(whole)
  if wanted.all(each => @wishes.has(each)) and @wishes.all(each => wanted.has(each)) { return }
  _ = @change_to(wanted)
}
