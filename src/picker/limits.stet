// Setting the caller's limits, and letting them go.
part of picker

pub fn Picker.limits(self) -> List<Limit> {
  claim every rule: Limit { result.has(rule) == @wishes.has(:limit(rule)) }

  @wishes.filter_map(each => if each is :limit(rule) { some(rule) } else { none })
}

pub fn Picker.is_within_limits(self, whole: Trip) -> Bool {
  claim result == every each in @wishes {
    if each is :limit(rule) { rule.allows(whole) }
  }

  @limits().all(rule => rule.allows(whole))
}

// Why a line that was typed changed nothing.
pub type Objection = not_a_limit | no_such_year | no_trip_fits

// Does what the line says, or else returns why it can't.
pub fn Picker.enter_limit(edit self, line: Str) -> Objection? {
  claim identical(@marked, old @marked)
  claim if result is not none { identical(self, old self) }

  if line.is_blank() { return none }
  reading = limit_text.parse(line, @airline.sale.now)
  match reading.request {
    none => if @refuses_year(reading.typed_year) { :no_such_year } else { :not_a_limit }
    some(:set(rule)) => @set_limit(rule, reading.typed_year)
    some(:let_go(prefix)) => {
      @let_go_of_limits(prefix)
      none
    }
  }
}

// A year with no flights is likely a time without its colon, which would rule nothing out.
fn Picker.refuses_year(self, typed_year: Int?) -> Bool {
  typed_year is some(year) and not @airline.spans_year(year)
}

spec fn with_limit(wishes: [Wish], rule: Limit) -> [Wish] {
  wishes.filter(each => not (each is :limit(earlier) and rule.replaces(earlier))) + [:limit(rule)]
}

// A limit that's already set is fine as it is, whatever its year.
fn Picker.set_limit(edit self, rule: Limit, typed_year: Int? = none) -> Objection? {
  claim identical(@marked, old @marked)
  claim if (old self).refuses_year(typed_year) and not (old @wishes).has(:limit(rule)) {
    result is some(:no_such_year)
  } else if has_trip(with_limit(old @wishes, rule), @airline.markets) {
    result is none
  } else {
    result is some(:no_trip_fits)
  }

  claim if result is none and not (old @wishes).has(:limit(rule)) {
    @wishes == with_limit(old @wishes, rule) and @past == old @past + [old @wishes]
  } else {
    identical(self, old self)
  }

  if @wishes.has(:limit(rule)) { return none }
  if @refuses_year(typed_year) { return :no_such_year }

  others = @wishes.filter(each => not (each is :limit(earlier) and rule.replaces(earlier)))
  if @change_to(others + [:limit(rule)]) { none } else { :no_trip_fits }
}

fn Picker.let_go_of_limits(edit self, prefix: Prefix) {
  claim identical(@marked, old @marked)
  claim @wishes
    == (old @wishes).filter(each => not (each is :limit(rule) and rule.begins_with(prefix)))
  claim @past == if @wishes == old @wishes { old @past } else { old @past + [old @wishes] }

  others = @wishes.filter(each => not (each is :limit(rule) and rule.begins_with(prefix)))
  _ = @change_to(others)
}
