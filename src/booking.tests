// An agent presses keys on the model's airlines. All that they then see, on the screen and on the
// printout, is compared with the model's list of every trip.
import random
import extra/term_ui as ui
import extra/tui
import ./fixtures { airline_in, single_spaced }
import ./itinerary
import ./model { Hop, RoundTrip, Rule, Tariff, World }
import ./picker { Picker }
import ./view { App }

fn money(cents: Int) -> Text { "{(cents / 100).with_commas()}.{(cents % 100).zero_pad(2)}" }
fn hours(minutes: Int) -> Text { "{minutes / 60}h{(minutes % 60).zero_pad(2)}" }
fn nights(count: Int) -> Text { count.with_noun("night", "nights") }

fn heading(way: Str, path: [Hop]) -> Text {
  (first, last) = (path[0], path[path.size - 1])
  stops = ["nonstop", "1 stop", "2 stops"][path.size - 1]
  "{way}: {first.from.city} to {last.to.city}, {stops}, {hours(last.lands - first.leaves)}"
}

fn halves(whole: RoundTrip) -> List<(Text, List<Hop>, Tariff)> {
  [("Out", whole.out, whole.out_fare), ("Home", whole.home, whole.home_fare)]
}

fn preview(whole: RoundTrip, chosen: [Text], is_final: Bool) -> List<Text> {
  title = if is_final { "Final itinerary" } else { "Cheapest trip with this option" }
  var lines: List<Text> = ["{title} {nights(whole.nights)}, total {money(whole.price)}"]
  for (way, path, fare) in halves(whole) {
    lines.push("{heading(way, path)} {fare.code} {money(fare.price)}")
    for hop in path {
      mark = if chosen.has("{way.lower_ascii()} flight {hop.in_words()}") { "✓ " } else { "" }
      lines.push("{mark}{hop.in_words()}")
    }
  }

  lines
}

fn conditions(fare: Tariff) -> List<Text> {
  var lines = List<Text>()
  if fare.min_nights is some(count) and count > 0 { lines.push("stay at least {nights(count)}") }
  if fare.max_nights is some(count) { lines.push("stay at most {nights(count)}") }
  if fare.saturday { lines.push("stay over a Saturday night") }
  if fare.advance is some(days) and days > 0 {
    lines.push("book {days.with_noun("day", "days")} ahead")
  }

  if fare.max_stops == 0 { lines.push("nonstop only") }
  if fare.max_stops == 1 { lines.push("one stop at most") }
  if fare.via is not none { lines.push("certain connecting airports only") }
  if not fare.dates.days_off.is_empty() {
    days = [0, 1, 2, 3, 4, 5, 6].filter(day => not fare.dates.days_off.has(day))
    lines.push("fly on {days.map(day => model.weekday_name(day)).join(", ")}")
  }

  if fare.dates.first is some(day) { lines.push("fly from {model.date(day)}") }
  if fare.dates.last is some(day) { lines.push("fly by {model.date(day)}") }
  if not fare.mixes { lines.push("{fare.code} both ways") }
  lines
}

fn printout(whole: RoundTrip) -> List<Text> {
  (from, to) = (whole.out[0].from, whole.home[0].from)
  var lines: List<Text> = [
    "Round trip from {from.code} {from.city} to {to.code} {to.city}, {nights(whole.nights)}",
    "All dates and times are local.",
  ]
  for (way, path, _) in halves(whole) {
    lines.push(heading(way, path))
    for at, hop in path {
      lines.push(hop.in_words())
      if path.get(at + 1) is some(next) {
        lines.push("{hours(next.leaves - hop.lands)} to connect in {hop.to.city}")
      }
    }
  }

  lines.push("Fares")
  for (way, _, fare) in halves(whole) {
    lines.push("{way}: {fare.code} {money(fare.price)}")
    lines.append(conditions(fare))
  }

  lines + ["Total {money(whole.price)}"]
}

// Leaves out blank lines, rules and the spaces that line up columns.
fn plain_lines(page: Str) -> List<Text> {
  page.lines().map(line => single_spaced(line.replace("─", ""))).filter(line => line != "")
}

// How the model's words begin, for the options that keys 1 to 8 open.
const fields = [
  "from ", "to ", "out day ", "out via ", "out flight ", "home day ", "home via ", "home flight ",
]

type Step = option(Text) | rule(Rule)

fn trips_within(all: [RoundTrip], steps: [Step]) -> List<RoundTrip> {
  all.filter(whole => steps.all(step => match step {
    :option(option) => whole.options.has(option)
    :rule(rule) => rule.allows(whole)
  }))
}

// What README.md says that the keys have done so far.
type Agent {
  field: Size = 0,
  steps: List<Step> = [],
  past: List<List<Step>> = [],
  marked: RoundTrip? = none,
  is_by_price: Bool = false,
  has_just_opened: Bool = true,
}

fn Agent.chosen(self) -> List<Text> {
  @steps.filter_map(step => if step is :option(option) { some(option) } else { none })
}

fn Agent.change_to(edit self, take steps: List<Step>) {
  if steps != @steps { @past.push(replace(edit @steps, steps)) }
}

// Types a limit, and returns the keys for it. They end with Esc if it should be refused.
fn Agent.type_limit(edit self, edit rng: random.Rng, all: [RoundTrip]) -> Text {
  near = if rng.below(3) == 0 { all } else { trips_within(all, @steps) }
  rule = Rule.near(edit rng, near[rng.below(near.size)])
  if rng.below(5) == 0 {
    start = rule.words.words().list().first_items(1 + rng.below(3)).join(" ")
    @change_to(@steps.filter(step => not (step is :rule(each) and each.words.starts_with(start))))
    return "l{start} any\r"
  }

  steps = @steps.filter(step => not (step is :rule(each) and rule.replaces(each))) + [:rule(rule)]
  if trips_within(all, steps).is_empty() { return "l{rule.typed()}\r\x1b" }
  if not @steps.has(:rule(rule)) { @change_to(steps) }
  "l{rule.typed()}\r"
}

fn Agent.limits(self) -> List<Step> { @steps.filter(step => step is :rule(_)) }

fn Agent.is_mark_ruled_out(self) -> Bool {
  @marked is some(whole) and trips_within([whole], @limits()).is_empty()
}

fn Agent.go_back(edit self) {
  whole = @marked else return
  (from, to) = (whole.out[0].from, whole.home[0].from)
  var options: List<Text> = ["from {from.code} {from.city}", "to {to.code} {to.city}"]
  for hop in whole.out { options.push("out flight {hop.in_words()}") }
  for hop in whole.home { options.push("home flight {hop.in_words()}") }
  if @is_mark_ruled_out() or options.sorted() == @chosen().sorted() { return }
  @change_to(@limits() + options.map(option => Step.option(option)))
}

fn has_same_flights(one: RoundTrip, other: RoundTrip) -> Bool {
  one.out == other.out and one.home == other.home
}

// Does something at random, and returns the keys for it.
fn Agent.act(
  edit self,
  edit rng: random.Rng,
  highlighted: Text,
  shown: RoundTrip,
  all: [RoundTrip],
) -> Text {
  @has_just_opened = false
  match rng.below(20) {
    0..=2 => {
      (@field, @has_just_opened) = (rng.below(8), true)
      "{@field + 1}"
    }
    3..=5 => {
      step = Step.option(highlighted)
      others = @steps.filter(each => each != step)
      @change_to(if @steps.has(step) { others } else { others + [step] })
      "\r"
    }
    6 => {
      @steps = @past.pop() else @steps
      "u"
    }
    7 => {
      @change_to([])
      "r"
    }
    8 => {
      @is_by_price = not @is_by_price
      "s"
    }
    9..=12 => {
      keys = @type_limit(edit rng, all)
      @has_just_opened = trips_within(all, @steps + [:option(highlighted)]).is_empty()
      keys
    }
    13 | 14 => {
      @marked = shown
      "m"
    }
    15 | 16 => {
      @go_back()
      @has_just_opened = trips_within(all, @steps + [:option(highlighted)]).is_empty()
      "b"
    }
    else => "\x1b[H" + "\x1b[B".repeat(rng.below(12))
  }
}

const field_labels = [
  "Trip 1 From", "2 To", "Out 3 Day", "4 Via", "5 Flights", "Home 6 Day", "7 Via", "8 Flights",
]

fn short_name(field: Str, option: Str) -> Text {
  name = option.trim_prefix(field)
  if field.contains("day") { name } else { name.cut(' ').0.replace("Nonstop", "nonstop") }
}

// `left` has the options that are left, with each trip's flights in the order that they're flown.
fn Agent.summary(self, field: Str, left: [Text]) -> Text {
  options = left.filter(option => option.starts_with(field))
  names = options.filter(option => @chosen().has(option)).map(option => short_name(field, option))
  if not names.is_empty() {
    return (if field.contains("via") { names.sorted() } else { names }).join(" ")
  }

  if options is [only] { "({short_name(field, only)})" } else { "{options.size} options" }
}

fn Agent.marked_line(self, whole: RoundTrip) -> Text {
  (from, to) = (whole.out[0].from, whole.home[0].from)
  total = if @is_mark_ruled_out() { "outside the limits" } else { money(whole.price) }
  "Marked: {from.code} to {to.code}, {whole.out[0].date()}, {nights(whole.nights)}, {total}"
}

// The fields, any limits, any mark and a title are above the options.
fn first_row(lines: [Text]) -> Size {
  1 + (lines.find_where(line => line.contains("Lowest round-trip")) else panic("there's a title"))
}

// Returns the option that's highlighted.
fn Agent.check_options(self, frame: tui.Frame, lowest: Map<Text, Int>) -> Text {
  (lines, runs) = (plain_lines(frame.text()), frame.runs())
  var unseen = Map<Text, Text>(), prices = List<Int>(), highlighted = List<Text>()
  for option, price in lowest {
    label = option.strip_prefix(fields[@field]) else continue
    mark = if @chosen().has(option) { "✓ " } else { "" }
    unseen["{mark}{label} {money(price)}"] = option
  }

  for row in first_row(lines)..first_row(lines) + unseen.size {
    option = unseen.swap_remove(lines[row]) else panic("{lines[row]} isn't one of {unseen.keys()}")
    prices.push(lowest[option])
    is_green = runs[row].any(run => run.style.color == :green)
    expect is_green == (lowest[option] == lowest.values().min())
    if runs[row].any(run => run.style.reverse) { highlighted.push(option) }
  }

  if @is_by_price { expect prices.is_sorted() }
  expect highlighted.size == 1
  if @has_just_opened { expect lowest[highlighted[0]] == prices.min() }
  highlighted[0]
}

// Returns the highlighted option, and the trips that look like the one on show. There can be more
// than one, since two fares may have the same code and price.
fn Agent.check_screen(self, frame: tui.Frame, all: [RoundTrip]) -> (Text, List<RoundTrip>) {
  left = trips_within(all, @steps)
  lowest = model.lowest_prices(left)
  option = @check_options(frame, lowest)

  lines = plain_lines(frame.text())
  summaries = List.filled_by(8, at => "{field_labels[at]}: {@summary(fields[at], lowest.keys())}")
  expect lines[..3].join(" ") == summaries.join(" ")

  limits = @steps.filter_map(step => if step is :rule(rule) { some(rule.in_words()) } else { none })
  var limits_end = first_row(lines) - 1
  if @marked is some(whole) {
    limits_end -= 1
    expect lines[limits_end] == @marked_line(whole)
  }

  expect lines[3..limits_end].join(" ")
    == if limits.is_empty() { "" } else { "Limits: {limits.join("; ")}" }

  shown = lines[
    first_row(lines) + lowest.count((each, _) => each.starts_with(fields[@field]))..lines.size - 1
  ]
  is_final = left.all(each => has_same_flights(each, left[0]))
  cheapest = left.filter(each => each.options.has(option) and each.price == lowest[option])
  alike = cheapest.filter(each => preview(each, @chosen(), is_final) == shown)
  if alike.is_empty() { panic("{shown} isn't a cheapest trip with {option}") }
  (option, alike)
}

fn press(edit session: ui.Session, edit state: App, keys: Str, world: World) -> tui.Frame {
  now = fixtures.sale(world.booking_time()).now
  session.send_keys(keys)
  loop {
    frame = session.render((edit provider) => with ui.View = edit provider {
      view.show(edit state, () => now)
    })

    // An update takes a few beats of a timer.
    if session.has_quit() { return frame }
    session.advance(session.next_timeout() else return frame)
  }
}

// Takes the steps again and finds the mark again among these trips. Returns the bottom line.
fn Agent.update(edit self, all: [RoundTrip]) -> Text {
  var kept = List<Step>()
  for step in @steps {
    if not trips_within(all, kept + [step]).is_empty() { kept.push(step) }
  }

  news = "Updated. Choices let go: {@steps.size - kept.size}"
  (@steps, @past) = (kept, [])
  earlier = @marked else return news
  @marked = all.filter(each => has_same_flights(each, earlier)).min_by(each => each.price)
  if @marked is none { "{news}. The marked trip is no longer on sale." } else { news }
}

fn bottom_line(frame: tui.Frame) -> Text {
  plain_lines(frame.text()).last() else panic("it's blank")
}

fn check_call(seed: u64) {
  var world = World.new(seed), all = world.round_trips()
  var state = App(Picker.new(airline_in(world)) else {
    expect all.is_empty()
    return
  })

  // The screen is tall enough that no list scrolls.
  var session = ui.Session.new((80, 32 + 2 * state.picker.airline.flights.size))
  var agent = Agent {}, rng = random.new(seed)

  // No time passes in the last round, so its p has to print.
  for pace in [rng.below(12), rng.below(12), 0] {
    var frame = press(edit session, edit state, "", world)
    var (highlighted, on_show) = agent.check_screen(frame, all)
    for _ in 0..31 {
      // Time passes, and changes nothing on the screen.
      world = world.after(30 * rng.below(pace + 1))
      (keys, was_on) = (agent.act(edit rng, highlighted, on_show[0], all), highlighted)
      frame = press(edit session, edit state, keys.trim_suffix("\x1b"), world)
      if keys.ends_with("\x1b") {
        expect bottom_line(frame) == "No trip fits that limit."
        frame = press(edit session, edit state, "\x1b", world)
      }

      (highlighted, on_show) = agent.check_screen(frame, all)
      if keys[0] is 'l' | 'm' | 'b' and not agent.has_just_opened { expect highlighted == was_on }
      if keys == "b" and agent.is_mark_ruled_out() {
        expect bottom_line(frame)
          == "Can't go back: the marked trip is outside the limits. Press Esc to go on."
        expect press(edit session, edit state, "p".repeat(rng.below(3)), world).runs()
          == frame.runs()
        expect state.picker.lock is some(:mark_is_ruled_out)
        expect state.outcome is none and not session.has_quit()
        continue
      }

      expect state.picker.lock is none and state.news is none and state.outcome is none
      expect bottom_line(frame).ends_with("q quit")
      if keys == "b" and agent.marked is some(whole) {
        expect trips_within(all, agent.steps).all(each => has_same_flights(each, whole))
        expect on_show[0].price == whole.price
      }
    }

    if state.picker.lock is some(:mark_is_ruled_out) {
      _ = press(edit session, edit state, "\x1b", world)
    }

    refusal = bottom_line(press(edit session, edit state, "p", world))
    if state.outcome is some(:accepted(whole)) {
      page = plain_lines(itinerary.printed(whole))
      expect on_show.any(each => printout(each) == page and world.too_late_for(each) is none)
      return
    }

    reasons = on_show.filter_map(each => world.too_late_for(each))
    expect reasons.map(reason => "Not printed: {reason}. Press Enter to update.").has(refusal)

    world = world.after(30 * rng.below(12))
    all = world.round_trips()
    frame = press(edit session, edit state, "\r", world)
    expect session.has_quit() == all.is_empty()
      and (state.outcome is some(:sold_out)) == all.is_empty()
    if all.is_empty() { return }

    news = agent.update(all)
    expect bottom_line(frame) == news
    is_still_there = not trips_within(all, agent.steps + [:option(highlighted)]).is_empty()
    agent.has_just_opened = not is_still_there
    if is_still_there { expect agent.check_screen(frame, all).0 == highlighted }
  }

  panic("p was refused, though no time had passed since the update")
}

test "each screen, update and printout agrees with a list of every trip" (seed: u64) {
  check_call(seed)
}

test "they agree on the first 60 airlines" {
  set_time_limit(120s)
  check_call(u64(each(0..60)))
}

test "however long the agent waits, what prints is a trip that's still on sale" (
  seed: u64,
  half_hours: u8,
) {
  world = World.new(seed)
  var state = App(Picker.new(airline_in(world)) else return)
  var session = ui.Session.new((80, 24))
  later = world.after(30 * Int(half_hours))
  shown = plain_lines(itinerary.printed(state.picker.shown_trip()))
  _ = press(edit session, edit state, "p", later)
  expect (state.outcome is some(:accepted(_)))
    == later.round_trips().any(each => printout(each) == shown)
}
