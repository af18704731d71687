// Accepting the trip on show for printing, and the locks that stop that.
part of picker

// Why no trip can be accepted just now.
pub type Lock =
  | too_late(Lapse)    // The agent tried to accept the trip on show after it had lapsed.
  | mark_is_ruled_out  // The agent has just tried to go back to a trip outside the limits.

// Lifts the lock that a refusal to go back has left. Only an update lifts the other.
pub fn Picker.unlock(edit self) {
  claim identical(self, Picker { ..old self, lock: @lock })

  if @lock is some(:mark_is_ruled_out) { @lock = none }
}

// Returns the trip to print, or else locks the picker. A caller who is flexible about the rest can
// take the trip on show at any point.
pub fn Picker.accept(edit self, now: Moment) -> Trip? {
  // An agent who has just failed to go back would get a trip that they didn't mark.
  proved require @lock is none
  claim if (old @shown_trip()).can_be_booked(now) {
    result is some(whole)
      and identical(whole, old @shown_trip())
      and (old self).is_cheapest_with(old @highlighted(), whole)
  } else {
    result is none and @lock is some(:too_late(_))
  }

  // The caller never gets an itinerary that can't be sold.
  claim if result is some(whole) { whole.can_be_booked(now) }

  reason = @shown_trip().lapse(now) else return @shown_trip()
  @lock = :too_late(reason)
  none
}
