import time
import ./fixtures

fn day(month: Int, of_month: Int) -> Day {
  (time.Date.of(2027, month, of_month) else panic("that's a date")).day_number()
}

fn clock(hour: Int, minute: Int) -> TimeOfDay {
  TimeOfDay.of(hour, minute, 0) else panic("that's a time")
}

// Leaves San Francisco at 15:00 on March 10, and lands in Boston at 01:15 on March 11.
fn overnight() -> Journey {
  legs = fixtures.flights([
    fixtures.on_march(10, "K1,SFO,ORD,15:00,240"),
    fixtures.on_march(10, "K2,ORD,BOS,22:00,135"),
  ])
  Journey.nonstop(legs[0]).then(legs[1]) else panic("they connect")
}

// The sides of `when` that this end of the journey is within.
fn sides(journey: Journey, end: End, when: When) -> List<Side> {
  Side.all.filter(side => Bound { way: :home, end, side, when }.allows(journey))
}

test "a date includes its whole day, at the first flight's start or the last one's end" {
  expect sides(overnight(), :leaves, :date(day(3, 10))) == [:from, :by]
  expect sides(overnight(), :leaves, :date(day(3, 11))) == [:by]
  expect sides(overnight(), :lands, :date(day(3, 10))) == [:from]
  expect sides(overnight(), :lands, :date(day(3, 11))) == [:from, :by]
}

test "a date with a time is one point, which both sides include" {
  expect sides(overnight(), :lands, :point(day(3, 10), clock(18, 0))) == [:from]
  expect sides(overnight(), :lands, :point(day(3, 11), clock(1, 14))) == [:from]
  expect sides(overnight(), :lands, :point(day(3, 11), clock(1, 15))) == [:from, :by]
  expect sides(overnight(), :lands, :point(day(3, 11), clock(1, 16))) == [:by]
  expect sides(overnight(), :lands, :point(day(3, 12), clock(0, 0))) == [:by]
}

test "a time alone applies on every date, so a landing after midnight is by 18:00" {
  expect sides(overnight(), :lands, :daily(clock(18, 0))) == [:by]
  expect sides(overnight(), :leaves, :daily(clock(15, 0))) == [:from, :by]
  expect sides(overnight(), :leaves, :daily(clock(14, 59))) == [:from]
}

test "in an hour that the clocks repeat, a limit goes by the time that's shown" {
  // It lands at the second 01:15, which is 45 minutes after the first 01:30.
  journey = Journey.nonstop(fixtures.flights(["K1,ORD,BOS,23:00,135,,2027-11-06,2027-11-06"])[0])
  expect sides(journey, :lands, :point(day(11, 7), clock(1, 30))) == [:by]
}

test "a limit replaces one with the same three words, if both have a date or neither does" {
  dated = Bound { way: :home, end: :lands, side: :by, when: :date(day(3, 11)) }
  point = Bound { ..dated, when: :point(day(3, 12), clock(9, 0)) }
  daily = Bound { ..dated, when: :daily(clock(9, 0)) }
  all: List<Limit> = [
    :bound(dated),
    :bound(point),
    :bound(daily),
    :bound(Bound { ..dated, way: :out }),
    :bound(Bound { ..dated, end: :leaves }),
    :bound(Bound { ..dated, side: :from }),
    :nights(Nights { fewest: 5, most: 8 }),
  ]
  expect all.filter(each => Limit.bound(point).replaces(each)) == all[..2]
  expect all.filter(each => Limit.bound(daily).replaces(each)) == all[2..3]
  expect all.filter(each => Limit.nights(Nights { fewest: 1, most: 1 }).replaces(each)) == all[6..]

  expect all.filter(each => each.begins_with(:nights)) == all[6..]
  expect all.count(each => each.begins_with(:bounds(:home, none, none))) == 5
  expect all.count(each => each.begins_with(:bounds(:home, :lands, none))) == 4
  expect all.filter(each => each.begins_with(:bounds(:home, :lands, :by))) == all[..3]
}
