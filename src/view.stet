// What the screen shows, and what each key does. From the top, it has the fields, any limits, any
// mark, the options of the field that's open, and the cheapest trip with the highlighted option.
import extra/term_ui as ui
import extra/tui { Run, Style }
import ./airline { Airline }
import ./choice { Choice }
import ./field { Field, field_of }
import ./itinerary
import ./limit_text
import ./picker { Losses, Objection, Picker }
import ./trip { Lapse, Trip, Way }

// Each way takes a heading and up to three flights. The height is fixed, so that the list above
// stays still as the cursor moves.
const trip_rows = 8

const heading = Style { color: :cyan, bold: true }
const notice = Style { color: :yellow, bold: true }

pub type App {
  pub readonly picker: Picker,
  mode: Mode = :picking,
  // What the last update lost. It's on the bottom line until the next key.
  pub readonly news: Losses? = none,
  // It stays none if the agent just quits.
  pub readonly outcome: Outcome? = none,
}

// How a call ended.
pub type Outcome =
  | accepted(Trip)  // This is the trip to print.
  | sold_out        // An update found no round trip.

pub fn App.new(take start: Picker) -> App { App { picker: start } }

// What the keys are for just now.
type Mode =
  | picking
  | typing(Draft)
  | about_to_update
  | holding_update(quiet_beats: Int)  // The update is done, but isn't on show yet.

// A limit that's being typed, and what was wrong with it at the last Enter.
data Draft { text: Text = "", objection: Objection? = none }

// Only p and an update may read `clock`, so that the screen never changes by itself.
pub fn show(edit app: App, clock: fn() -> Moment) {
  match app.mode {
    :picking => {
      trips(edit app.picker, is_typing: false)
      handle_keys(edit app, clock)
      bottom_line(app)
    }
    :typing(draft) => {
      trips(edit app.picker, is_typing: true)
      app.mode = limit_line(edit app.picker, draft)
    }
    :about_to_update | :holding_update(_) => updating(edit app, clock)
  }
}

fn trips(edit state: Picker, is_typing: Bool) {
  fields_and_limits(state)
  if state.marked is some(whole) { marked_line(state, whole) }
  option_list(edit state, is_typing)
  trip_preview(state)
}

fn fields_and_limits(state: Picker) {
  field_row(state, "Trip", [:origin, :destination])
  field_row(state, "Out", [:out_day, :out_via, :out_flights])
  field_row(state, "Home", [:home_day, :home_via, :home_flights])

  limits = state.limits().map(rule => limit_text.in_words(rule))
  if not limits.is_empty() { ui.text("Limits: {limits.join("; ")}", style: notice) }
}

// A trip that the caller can't take isn't priced, even here.
fn marked_line(state: Picker, whole: Trip) {
  out = whole.out.journey
  total = if state.is_within_limits(whole) {
    itinerary.money(whole.price())
  } else {
    "outside the limits"
  }

  dates = "{itinerary.date(out.departure().day)}, {itinerary.nights(whole.stay().nights())}"
  ui.text("Marked: {out.from().code} to {out.to().code}, {dates}, {total}", style: notice)
}

fn handle_keys(edit app: App, clock: fn() -> Moment) {
  if ui.is_pressed(:char('q')) { ui.quit() }
  if app.picker.lock is some(:too_late(_)) {
    if ui.is_pressed(:enter) { app.mode = :about_to_update }
    return
  }

  before_any_key(_ => { app.news = none })
  handle_printing(edit app, clock)
  if ui.is_pressed(:char('l')) { app.mode = :typing(Draft {}) }
  handle_picking(edit app.picker)
}

// Calls `f` at each key, which then does what it usually does. Ctrl-L only redraws, and isn't one.
fn before_any_key(f: fn(tui.Event)) {
  ui.intercept_keys(event => {
    if event is :key(_, _) and event is not :key(:char('l'), :ctrl) { f(event) }
    false
  })
}

// After a refused b, p would print a trip that the agent didn't mark. So it does nothing until
// another key has lifted the lock.
fn handle_printing(edit app: App, clock: fn() -> Moment) {
  claim if (old app.picker.lock) is not none { identical(app.outcome, old app.outcome) }

  if app.picker.lock is not none {
    before_any_key(event => if event is not :key(:char('p'), :plain) { app.picker.unlock() })
  } else if ui.is_pressed(:char('p')) and app.picker.accept(clock()) is some(whole) {
    end_call(edit app, :accepted(whole))
  }
}

fn end_call(edit app: App, take outcome: Outcome) {
  app.outcome = outcome
  ui.quit()
}

fn handle_picking(edit state: Picker) {
  for field in Field.all {
    if ui.is_pressed(:char(key_for(field))) { state.open(field) }
  }

  if ui.is_pressed(:right) { state.open(field_beside(state.field(), 1)) }
  if ui.is_pressed(:left) { state.open(field_beside(state.field(), -1)) }
  if ui.is_pressed(:enter) { state.toggle() }
  if ui.is_pressed(:char('m')) { state.mark() }
  if ui.is_pressed(:char('b')) { state.go_back() }
  if ui.is_pressed(:char('s')) { state.switch_order() }
  if ui.is_pressed(:char('u')) { state.undo() }
  if ui.is_pressed(:char('r')) { state.start_over() }
}

const examples = "home lands by 22 Apr 18:00, or nights 5-8"

// Returns the mode that follows.
fn limit_line(edit state: Picker, take draft: Draft) -> Mode {
  var text = draft.text, is_entered = false
  ui.row(gap: 1, () => {
    ui.label("Limit:", style: heading)
    is_entered = ui.text_input("limit", edit text)
  })

  if draft.objection is some(objection) {
    ui.label(complaint(objection), style: notice)
  } else {
    ui.label("Enter set  Esc cancel  Example: {examples}", style: Style { dim: true })
  }

  if ui.is_pressed(:escape) { return :picking }
  if is_entered {
    objection = state.enter_limit(text) else return :picking
    return :typing(Draft { text, objection })
  }

  :typing(if text == draft.text { draft } else { Draft { text } })
}

fn complaint(objection: Objection) -> Text {
  match objection {
    :not_a_limit => "That isn't a limit. Example: {examples}"
    :no_such_year => "No flights in that year. Write a time with a colon, as in 21:00."
    :no_trip_fits => "No trip fits that limit."
  }
}

// Keys that are typed during an update wait in the terminal, and can't be told from later ones. So
// the new prices are held back until those have been read and dropped, which is once no key has
// come for a few beats. One timer wouldn't do, since the update's own time would count toward it.
// The beats also outlast the 50 ms for which the library holds back an Esc.
const beat = 20ms
const beats_to_hold = 4

fn updating(edit app: App, clock: fn() -> Moment) {
  ui.spacer()
  ui.label("Updating…", style: notice)

  if ui.is_pressed(:char('q')) { ui.quit() }
  ui.intercept_keys(event => {
    if app.mode is :holding_update(_) { app.mode = :holding_update(0) }
    event is not :key(:char('q'), :plain) | :key(:char('c'), :ctrl)
  })

  if not ui.every("beat", beat) { return }
  if app.mode is :holding_update(beats) {
    app.mode = if beats + 1 < beats_to_hold { :holding_update(beats + 1) } else { :picking }
  } else {
    update(edit app, clock())
    app.mode = :holding_update(0)
  }
}

fn update(edit app: App, now: Moment) {
  (fresh, losses) = app.picker.updated(now) else return end_call(edit app, :sold_out)
  (app.picker, app.news) = (fresh, losses)
}

fn bottom_line(app: App) {
  match (app.picker.lock, app.news) {
    (some(:too_late(reason)), _) =>
      ui.label("Not printed: {in_words(reason)}. Press Enter to update.", style: notice)
    (some(:mark_is_ruled_out), _) => ui.label(
      "Can't go back: the marked trip is outside the limits. Press Esc to go on.",
      style: notice,
    )
    (none, some(losses)) => {
      mark = if losses.has_lost_mark { ". The marked trip is no longer on sale." } else { "" }
      ui.label("Updated. Choices let go: {losses.let_go}{mark}", style: notice)
    }
    (none, none) => help_line(app.picker)
  }
}

fn in_words(reason: Lapse) -> Text {
  match reason {
    :has_left(number) => "{number} has left"
    :too_late_for(code) => "it's too late to book {code}"
  }
}

// There's room for just one space between keys, so it's the dim words that set them apart.
fn help_line(state: Picker) {
  enter = if state.is_chosen(state.highlighted()) { "let go" } else { "choose" }
  var runs: List<Run> = [Run { text: "1-8 ↑↓ Enter " }, dim(enter)]
  for hint in [
    "l limit", "m mark", "b back", "s sort", "u undo", "r restart", "p print", "q quit",
  ] {
    runs.extend([Run { text: " {hint[..1]}" }, dim(hint[1..])])
  }

  ui.styled_text(runs, wraps: false)
}

fn dim(text: Str) -> Run { Run { text, style: Style { dim: true } } }

fn key_for(field: Field) -> Char { Char(u8('1') + u8(Int(field))) }

fn field_beside(field: Field, step: Int) -> Field {
  Field.all[(Int(field) + step).floor_mod(Field.all.size)]
}

fn field_row(state: Picker, title: Str, fields: [Field]) {
  ui.row(gap: 1, () => {
    ui.label(title, style: heading, width: :fixed(4))
    for column, field in fields {
      width: ui.Length = if column == fields.size - 1 { :fill } else { :fixed([24, 18][column]) }
      is_chosen = state.chosen().any(option => field_of(option) == field)
      style = Style {
        bold: is_chosen,
        color: if is_chosen { :yellow } else { :usual },
        reverse: field == state.field(),
      }

      ui.label(
        "{key_for(field)} {field.label}: {field_summary(state, field)}",
        style: style,
        width: width,
      )
    }
  })
}

// What's chosen in this field, or else what's left to choose from.
fn field_summary(state: Picker, field: Field) -> Text {
  options = state.options(field)
  if state.chosen().any(option => field_of(option) == field) {
    chosen = options.filter(option => state.is_chosen(option))
    return chosen.map(option => short_name(state.airline.value, option)).join(" ")
  }

  if options is [only] {
    "({short_name(state.airline.value, only)})"
  } else {
    "{Int(options.size).with_commas()} options"
  }
}

fn short_name(carrier: Airline, option: Choice) -> Text {
  match option {
    :origin(place) | :destination(place) | :via(_, place) => carrier.airport(place).code
    :day(_, day) => itinerary.date(day)
    :nonstop(_) => "nonstop"
    :flight(_, id) => carrier.flight(id).number
  }
}

fn full_name(carrier: Airline, option: Choice) -> Text {
  match option {
    :origin(place) | :destination(place) | :via(_, place) => carrier.airport(place).title()
    :day(_, day) => itinerary.date(day)
    :nonstop(_) => "Nonstop"
    :flight(_, id) => itinerary.flight_line(carrier.flight(id))
  }
}

// A rule across the screen, with a title at each end.
fn section(left: Str, right: Str) {
  ui.with_size(height: :fixed(1), (columns, _) => {
    rule = "─".repeat(max(columns - left.char_count() - right.char_count() - 2, 1))
    ui.label("{left} {rule} {right}", style: heading)
  })
}

fn option_list(edit state: Picker, is_typing: Bool) {
  field = state.field()
  section(
    field.title,
    if state.is_by_price() {
      "Lowest round-trip price, cheapest first"
    } else {
      "Lowest round-trip price"
    },
  )

  // The list handles its own keys, wheel and clicks. After a refusal, or while a limit is being
  // typed, none may move or scroll it. Home and End then belong to the limit's text.
  is_frozen = is_typing or state.lock is some(:too_late(_))
  if is_frozen {
    ui.intercept_keys(event => match event {
      :key(:up | :down | :page_up | :page_down, _) => true
      :key(:home | :end, _) => not is_typing
      else => false
    })
  }

  row = ui.list(
    field.name,
    state.options(field).size,
    state.cursor(),
    takes_focus: not is_typing,
    at => {
      option_row(state, state.options(field)[at])
      if is_frozen { ui.on_event(event => event is :mouse(_)) }
    },
  )

  if not is_frozen { state.move_to(row) }
}

fn option_row(state: Picker, option: Choice) {
  is_chosen = state.is_chosen(option)
  price = state.trip_with(option).price()
  ui.row(gap: 1, style: Style { bold: is_chosen }, () => {
    ui.label(if is_chosen { "✓" } else { " " }, width: :fixed(1))
    ui.label(full_name(state.airline.value, option), width: :fill)
    is_lowest = price == state.lowest_price()
    ui.label(itinerary.money(price), style: Style {
      color: if is_lowest { :green } else { :usual },
    })
  })
}

fn trip_preview(state: Picker) {
  shown = state.shown_trip()
  title = if state.is_settled() { "Final itinerary" } else { "Cheapest trip with this option" }
  section(
    title,
    "{itinerary.nights(shown.stay().nights())}, total {itinerary.money(shown.price())}",
  )
  ui.column(
    height: :fixed(trip_rows),
    () => for way in Way.all {
      half = shown.half(way)
      ui.row(gap: 1, style: Style { bold: true }, () => {
        ui.label(itinerary.journey_line(way, half.journey), width: :fill)
        ui.label("{half.fare.code} {itinerary.money(half.fare.price)}")
      })

      for leg in half.journey.flights() {
        mark = if state.is_chosen(:flight(way, leg.id)) { "✓" } else { " " }
        ui.label("{mark} {itinerary.flight_line(leg.value)}")
      }
    },
  )
}
