// Setting the caller's limits, and letting them go.
part of picker

pub fn Picker.limits(self) -> List<Limit> {
  claim every rule: Limit { result.has(rule) == @wishes.has(:limit(rule)) }

  @wishes.filter_map(each => if each is :limit(rule) { some(rule) } else { none })
}

pub fn Picker.is_within_limits(self, whole: Trip) -> Bool {
  claim result == every each in @wishes {
    if each is :limit(rule) { rule.allows(whole) }
  }

  @limits().all(rule => rule.allows(whole))
}

spec fn with_limit(wishes: [Wish], rule: Limit) -> [Wish] {
  wishes.filter(each => not (each is :limit(earlier) and rule.replaces(earlier))) + [:limit(rule)]
}

// Returns false if no trip would be left.
pub fn Picker.set_limit(edit self, rule: Limit) -> Bool {
  claim identical(@marked, old @marked)
  claim result == has_trip(with_limit(old @wishes, rule), @airline.markets)
  claim if result and not (old @wishes).has(:limit(rule)) {
    @wishes == with_limit(old @wishes, rule) and @past == old @past + [old @wishes]
  } else {
    identical(self, old self)
  }

  if @wishes.has(:limit(rule)) { return true }

  others = @wishes.filter(each => not (each is :limit(earlier) and rule.replaces(earlier)))
  @change_to(others + [:limit(rule)])
}

pub fn Picker.let_go_of_limits(edit self, prefix: Prefix) {
  claim identical(@marked, old @marked)
  claim @wishes
    == (old @wishes).filter(each => not (each is :limit(rule) and rule.begins_with(prefix)))
  claim @past == if @wishes == old @wishes { old @past } else { old @past + [old @wishes] }

  others = @wishes.filter(each => not (each is :limit(rule) and rule.begins_with(prefix)))
  _ = @change_to(others)
}
