import ./fixtures { airline_in, airline_of, limit_of, on_march, picker_for, picker_of, shuttle }
import ./itinerary
import ./limit { End, Side }
import ./model { World }

fn prices(picker: Picker, field: Field) -> List<Int> {
  picker.options(field).map(option => picker.trip_with(option).price().units / 100)
}

test "there's no picker without a round trip" {
  expect Picker.new(airline_of([on_march(2, "K1,BOS,ORD,08:00,150")], ["Y,BOS,ORD,300"])) is none
}

test "a field opens at its cheapest option, which stays highlighted when it's sorted" {
  var picker = picker_for(shuttle())
  picker.open(:home_flights)
  expect prices(picker, :home_flights) == [610, 210] and picker.cursor() == 1
  picker.switch_order()
  expect prices(picker, :home_flights) == [210, 610] and picker.cursor() == 0
}

test "a choice can be let go, whatever was chosen after it" {
  var picker = picker_for(shuttle())
  picker.open(:home_flights)
  picker.move_to(0)
  picker.toggle()
  expect prices(picker, :out_day) == [610, 610] and not picker.is_settled()

  picker.open(:out_day)
  picker.toggle()
  expect picker.is_settled()

  picker.open(:home_flights)
  picker.toggle()
  expect prices(picker, :home_flights) == [610, 210] and prices(picker, :out_day) == [210]
}

test "starting over can be undone" {
  var picker = picker_for(shuttle())
  picker.open(:out_day)
  picker.toggle()
  picker.start_over()
  expect prices(picker, :out_day) == [210, 610]
  picker.undo()
  expect prices(picker, :out_day) == [210]
  picker.undo()
  picker.undo()
  expect picker.wishes.is_empty()
}

type Step = choose(Field, u8) | undo | start_over | switch_order

test "whatever is done, every field has options and a choice keeps its trip" (
  seed: u64,
  steps: List<Step>,
) {
  world = World.new(seed)
  var picker = Picker.new(airline_in(world)) else return
  for step in steps {
    match step {
      :choose(field, row) => {
        picker.open(field)
        picker.move_to(row % picker.options(field).size)
        (option, before) = (picker.highlighted(), itinerary.printed(picker.shown_trip()))
        picker.toggle()
        expect picker.highlighted() == option
        if picker.is_chosen(option) { expect itinerary.printed(picker.shown_trip()) == before }
      }
      :undo => picker.undo()
      :start_over => picker.start_over()
      :switch_order => picker.switch_order()
    }

    expect Field.all.all(field => not picker.options(field).is_empty())
    expect Field.all.sum(field => picker.options(field).size) == picker.offers.value.size
    expect picker.wishes.all(each => each.is_met_by(picker.shown_trip()))
  }
}

fn at(time: Str) -> Moment { fixtures.sale(time).now }

fn choose(edit picker: Picker, field: Field, row: Size) {
  picker.open(field)
  picker.move_to(row)
  picker.toggle()
}

test "of two choices that no longer go together, an update keeps the earlier" {
  // Only Q allows the day trip on K2 and K3, and it has to be booked by March 1.
  var picker = picker_of(
    [
      on_march(4, "K1,BOS,ORD,08:00,150"),
      on_march(5, "K2,BOS,ORD,08:00,150"),
      on_march(5, "K3,ORD,BOS,18:00,150"),
      on_march(6, "K4,ORD,BOS,18:00,150"),
    ],
    ["Q,BOS,ORD,100;advance_days=4", "Y,BOS,ORD,300;min_nights=1", "Y,ORD,BOS,300"],
  )
  is_out_first = each(true, false)
  if is_out_first { choose(edit picker, :out_flights, 1) }
  choose(edit picker, :home_flights, 0)
  if not is_out_first { choose(edit picker, :out_flights, 1) }
  choose(edit picker, :origin, 0)

  (fresh, losses) = picker.updated(at("2027-03-02T12:00:00Z")) else panic("trips are left")
  whole = fresh.shown_trip()
  expect losses == Losses { let_go: 1, has_lost_mark: false } and fresh.wishes.size == 2
  expect "{whole.out.journey.first.number} {whole.home.journey.first.number}"
    == if is_out_first { "K2 K4" } else { "K1 K3" }
}

test "a chosen or highlighted flight stays the same flight when an earlier one leaves" {
  var picker = picker_for(shuttle())
  choose(edit picker, :out_flights, 1)
  picker.open(:home_flights)
  picker.move_to(1)

  var (fresh, losses) = picker.updated(at("2027-03-02T18:00:00Z")) else panic("trips are left")
  expect losses == Losses { let_go: 0, has_lost_mark: false } and fresh.field() == :home_flights
  expect itinerary.printed(fresh.shown_trip()) == itinerary.printed(picker.shown_trip())
  fresh.start_over()
  expect prices(fresh, :out_flights) == [610]
}

test "an update tells apart two flights with one number that leave together" {
  // Nuuk's clocks put the first off until 00:30 on March 28.
  var picker = picker_of(
    [
      on_march(27, "K1,GOH,BOS,23:30,240"),
      on_march(28, each("K1,GOH,BOS,00:30,300", "K1,GOH,ORD,00:30,240")),
      on_march(29, "K2,BOS,GOH,08:00,240"),
      on_march(29, "K3,ORD,GOH,08:00,240"),
    ],
    ["Y,GOH,BOS,100", "Y,BOS,GOH,100", "Y,GOH,ORD,100", "Y,ORD,GOH,100"],
  )
  choose(edit picker, :out_flights, each(0, 1))
  (fresh, _) = picker.updated(at("2027-03-02T00:00:00Z")) else panic("trips are left")
  expect itinerary.printed(fresh.shown_trip()) == itinerary.printed(picker.shown_trip())
}

test "a limit reprices the options, and one that leaves no trip changes nothing" {
  var picker = picker_for(shuttle())
  expect picker.set_limit(limit_of("nights 0-2")) is none and prices(picker, :out_day) == [610, 610]
  expect picker.set_limit(limit_of("nights 4")) is some(:no_trip_fits)
  expect picker.set_limit(limit_of("out leaves from 4 Mar")) is some(:no_trip_fits)
  expect picker.limits() == [limit_of("nights 0-2")] and prices(picker, :out_day) == [610, 610]
  picker.undo()
  expect picker.wishes.is_empty() and prices(picker, :out_day) == [210, 610]
}

test "a replacement goes last, and a line that changes nothing leaves nothing to undo" {
  var picker = picker_for(shuttle())
  (short, long, early) =
    (limit_of("nights 1"), limit_of("nights 3"), limit_of("out lands by 12:00"))
  for rule in [short, early, long, early] { expect picker.set_limit(rule) is none }
  picker.let_go_of_limits(:bounds(:home, none, none))
  expect picker.limits() == [early, long]
  picker.undo()
  expect picker.limits() == [short, early]
}

test "a limit keeps the highlighted option, or else the field opens at its cheapest" {
  var picker = picker_for(shuttle())
  picker.open(:home_flights)
  picker.move_to(0)
  expect picker.set_limit(limit_of("nights 2-3")) is none
  expect picker.shown_trip().home.journey.first.number == "HOME4"
  expect picker.set_limit(limit_of("nights 3")) is none and picker.field() == :home_flights
  expect picker.shown_trip().home.journey.first.number == "HOME5"
}

test "of a limit and a choice that no longer go together, an update keeps the earlier" {
  // Only OUT2 makes three nights.
  var picker = picker_of(
    [
      on_march(2, "OUT2,BOS,ORD,08:00,150"),
      on_march(3, "OUT3,BOS,ORD,08:00,150"),
      "HOME,ORD,BOS,18:00,150,,2027-03-05,2027-03-06",
    ],
    ["Y,BOS,ORD,300", "Y,ORD,BOS,300"],
  )
  is_limit_first = each(true, false)
  if is_limit_first { expect picker.set_limit(limit_of("nights 3")) is none }
  choose(edit picker, :home_day, 0)
  if not is_limit_first { expect picker.set_limit(limit_of("nights 3")) is none }

  (fresh, losses) = picker.updated(at("2027-03-02T18:00:00Z")) else panic("trips are left")
  expect losses == Losses { let_go: 1, has_lost_mark: false } and fresh.wishes == picker.wishes[..1]
  expect fresh.shown_trip().stay().nights() == if is_limit_first { 3 } else { 2 }
}

test "an update lets the mark go if its flights are left but no fare covers them" {
  var picker = picker_of(
    [
      on_march(5, "K1,BOS,ORD,08:00,150"),
      on_march(5, "K2,ORD,BOS,18:00,150"),
      on_march(6, "K3,ORD,BOS,18:00,150"),
    ],
    ["Q,BOS,ORD,100;advance_days=4", "Y,BOS,ORD,300;min_nights=1", "Y,ORD,BOS,300"],
  )
  picker.mark()
  expect picker.marked?.home.journey.first.number == "K2"

  (fresh, losses) = picker.updated(at("2027-03-02T12:00:00Z")) else panic("a trip is left")
  expect fresh.marked is none and losses == Losses { let_go: 0, has_lost_mark: true }
}

test "going back chooses From, To, the flights out and the flights home, after the limits" {
  var picker = picker_of(
    [
      on_march(5, "K1,BOS,ORD,06:00,150"),
      on_march(5, "K2,ORD,SFO,09:00,270"),
      on_march(9, "K3,SFO,DEN,06:00,150"),
      on_march(9, "K4,DEN,BOS,11:00,230"),
    ],
    ["Y,BOS,SFO,300", "Y,SFO,BOS,300"],
  )
  picker.mark()
  choose(edit picker, :home_flights, 1)
  expect picker.set_limit(limit_of("nights 4")) is none
  picker.go_back()

  carrier = picker.airline
  expect picker.wishes.map(each => match each {
    :limit(_) => "limit"
    :choice(:origin(place)) => "from {carrier.airport(place).code}"
    :choice(:destination(place)) => "to {carrier.airport(place).code}"
    :choice(:flight(way, id)) => "{way.name} {carrier.flight(id).number}"
    :choice(_) => "other"
  }) == ["limit", "from BOS", "to SFO", "out K1", "out K2", "home K3", "home K4"]
}

fn on_date(date: Str, service: Str) -> Text { "{service},,{date},{date}" }

// A flight out and a flight home, and the first and last years that their airports' clocks show.
fn tours() -> List<(Text, Text, Int, Int)> {
  spring = on_date("2027-03-04", "K1,BOS,SFO,08:00,390")
  back_a_day = on_date("2028-01-01", "K2,AKL,HNL,08:00,520")
  [
    (spring, on_date("2027-12-31", "K2,SFO,BOS,14:00,330"), 2027, 2027),  // It's 2028 in UTC.
    (spring, on_date("2027-12-31", "K2,SFO,BOS,22:00,330"), 2027, 2028),
    (spring, on_date("2030-03-04", "K2,SFO,BOS,08:00,330"), 2027, 2030),
    (back_a_day, on_date("2028-01-09", "K3,HNL,AKL,08:00,560"), 2027, 2028),
    (on_date("2027-12-01", "K1,HNL,AKL,08:00,560"), back_a_day, 2027, 2028),
    (
      on_date("2028-03-04", "K1,BOS,SFO,08:00,390"),
      on_date("2028-03-09", "K2,SFO,BOS,08:00,330"),
      2028,
      2028,
    ),
  ]
}

type TypedYear = Int where 0 <= it <= 9999

test "whatever year is typed, it's refused just if it's outside those of the flights" (
  drawn: TypedYear,
  start: (Way, End, Side),
  has_time: Bool,
) {
  (out, home, first, last) = each(tours())
  fares: List<Text> = ["Y,BOS,SFO,1", "Y,SFO,BOS,1", "Y,AKL,HNL,1", "Y,HNL,AKL,1"]
  fresh = picker_for(airline_of([out, home], fares, fixtures.sale(days: 2000)))
  words = "{start.0.name} {start.1.name} {start.2.name}"
  for year in [drawn, 2026, 2027, 2028, 2029, 2030, 2031] {
    var picker = copy fresh
    line = "{words} 4 Mar {year.zero_pad(4)}{if has_time { " 9:00" } else { "" }}"
    objection = picker.enter_limit(line)
    if first <= year <= last {
      expect objection == if picker.wishes.is_empty() { some(:no_trip_fits) } else { none }
    } else {
      expect objection is some(:no_such_year) and picker.wishes.is_empty()
    }
  }
}
