// All that narrows the trips: the options that the agent has chosen, and the limits that they've
// set. Those share one list, since an undo and an update go by the order that they were made in.
import ./choice { Choice }
import ./journey { Journey }
import ./limit { Limit, Nights }
import ./trip { Trip, Way }

pub type Wish = choice(Choice) | limit(Limit)

pub fn Wish.is_met_by(self, whole: Trip) -> Bool {
  match self {
    :choice(option) => option.is_in(whole)
    :limit(rule) => rule.allows(whole)
  }
}

pub spec fn all_met(wishes: [Wish], whole: Trip) -> Bool {
  every each in wishes { each.is_met_by(whole) }
}

pub fn pinning(whole: Trip) -> List<Wish> {
  claim every each: Wish {
    result.has(each) == (each is :choice(option) and option.pins(whole))
  }

  choice.pinning(whole).map(option => Wish.choice(option))
}

inline fn Wish.allows(self, way: Way, journey: Journey) -> Bool {
  match self {
    :choice(option) => option.way() != way or option.describes(journey)
    :limit(:bound(bound)) => bound.way != way or bound.allows(journey)
    :limit(:nights(_)) => true
  }
}

// Returns whether a trip that meets all of these wishes could take `journey` this way.
pub inline fn all_allow(wishes: [Wish], way: Way, journey: Journey) -> Bool {
  wishes.all(each => each.allows(way, journey))
}

// The stays that these wishes allow. That's all that they say about both journeys together.
pub fn nights_for(wishes: [Wish]) -> Nights {
  claim every whole: Trip {
    all_met(wishes, whole)
      == (all_allow(wishes, :out, whole.out.journey)
        and all_allow(wishes, :home, whole.home.journey)
        and result.has(whole.stay().nights()))
  }

  var allowed = Nights { fewest: 0, most: Int.max_value() }
  for at, each in wishes {
    invariant every whole: Trip {
      allowed.has(whole.stay().nights()) == every earlier in wishes[..at] {
        if earlier is :limit(:nights(range)) { range.has(whole.stay().nights()) }
      }
    }

    if each is :limit(:nights(range)) {
      allowed = Nights {
        fewest: max(allowed.fewest, range.fewest),
        most: min(allowed.most, range.most),
      }
    }
  }

  allowed
}
