// The eight fields, and which of them each option belongs in.
import ./choice { Choice }

// The lists that an agent can open.
pub table Field | label: Str | title: Str {
  origin        | "From"     | "Flying from"
  destination   | "To"       | "Flying to"
  out_day       | "Day"      | "Day out"
  out_via       | "Via"      | "Connections out"
  out_flights   | "Flights"  | "Flights out"
  home_day      | "Day"      | "Day home"
  home_via      | "Via"      | "Connections home"
  home_flights  | "Flights"  | "Flights home"
}

// Returns an option's field, and its place in that field's usual order.
pub fn position(option: Choice) -> (Field, Int) {
  is_out = option.way() == :out
  match option {
    :origin(place) => (:origin, Int(place))
    :destination(place) => (:destination, Int(place))
    :day(_, day) => (if is_out { :out_day } else { :home_day }, day)
    :nonstop(_) => (if is_out { :out_via } else { :home_via }, -1)
    :via(_, place) => (if is_out { :out_via } else { :home_via }, Int(place))
    :flight(_, id) => (if is_out { :out_flights } else { :home_flights }, Int(id))
  }
}

pub fn field_of(option: Choice) -> Field { position(option).0 }
