// The timetable, and the dated flights that it stands for.
import time
import zone
import ./airport { Airport }
import ./calendar { Day, Season }

// A line of the timetable. `departs` is on the clock at `from`.
pub data Service {
  number: Text,
  from: Frozen<Airport>,
  to: Frozen<Airport>,
  departs: time.TimeOfDay,
  duration: Duration,
  season: Season,
} where duration > 0s and from.id != to.id

// An instant, with the date and time that an airport's clocks show then.
pub data Stamp { at: Moment, day: Day, clock: time.TimeOfDay }

// A flight's position among all of the flights on sale, which are in order of departure.
pub type FlightId = distinct Int

// A service on one day.
pub type Flight {
  pub readonly id: FlightId,
  pub readonly number: Text,
  pub readonly from: Frozen<Airport>,
  pub readonly to: Frozen<Airport>,
  pub readonly departure: Stamp,
  pub readonly arrival: Stamp,
  // How many days after the booking it leaves, by the calendar at `from`.
  pub readonly days_ahead: Int,
}
  // Each end has the date and time of its own airport.
  claim is_local(@departure, @from.value) and is_local(@arrival, @to.value)

  // So if a trip's first flight hasn't left, none of its flights has.
  claim @departure.at <= @arrival.at

  // So a journey's ends and its flights leave no room for another flight.
  claim @from.id != @to.id

spec fn is_local(when: Stamp, place: Airport) -> Bool {
  local = place.zone.to_local(when.at)
  when.day == local.date.day_number() and when.clock == local.time
}

// What's on sale: the flights that leave after `now`, up to `days` days after today.
pub data Sale { now: Moment, days: u16 }

fn stamp(place: Airport, at: Moment) -> Stamp {
  local = place.zone.to_local(at)
  Stamp { at, day: local.date.day_number(), clock: local.time }
}

fn days_until(departure: Stamp, from: Airport, now: Moment) -> Int {
  departure.day - stamp(from, now).day
}

// What `days_ahead` would be for a booking at another time.
pub fn Flight.days_ahead_of(self, now: Moment) -> Int { days_until(@departure, @from.value, now) }

// A number and a departure aren't enough, since a flight that's put off past midnight can leave
// together with the next day's.
pub fn Flight.is_same_as(self, other: Flight) -> Bool {
  @number == other.number
    and (@from.id, @departure.at) == (other.from.id, other.departure.at)
    and (@to.id, @arrival.at) == (other.to.id, other.arrival.at)
}

// A time that the clocks show twice is the first of the two. One that they skip is put off by the
// length of the skip, so that 02:30 becomes 03:30.
fn Service.leaves_at(self, day: Day) -> Moment {
  scheduled = zone.LocalTime { date: time.Date.from_day_number(day), time: @departs }
  match @from.zone.to_moment(scheduled) {
    :unique(at) | :ambiguous(at, _) | :skipped(_, at) => at
  }
}

fn Service.flight(self, id: FlightId, leaves: Moment, now: Moment) -> Flight {
  claim result.departure.at == leaves and result.arrival.at == leaves + @duration

  departure = stamp(@from.value, leaves)
  Flight {
    id,
    number: @number,
    from: @from,
    to: @to,
    departure,
    arrival: stamp(@to.value, leaves + @duration),
    days_ahead: days_until(departure, @from.value, now),
  }
}

pub spec fn is_by_departure(flights: [Frozen<Flight>]) -> Bool {
  every i in 0..flights.size {
    every j in i..flights.size { flights[i].departure.at <= flights[j].departure.at }
  }
}

spec fn Service.today(self, sale: Sale) -> Int { @from.zone.to_local(sale.now).date.day_number() }

// `day` is a date in the timetable.
spec fn Service.is_on_sale(self, day: Day, sale: Sale) -> Bool {
  @season.has(day) and -1 <= day - @today(sale) <= sale.days and @leaves_at(day) > sale.now
}

spec fn Flight.is_run_of(self, service: Service, leaves: Moment, sale: Sale) -> Bool {
  @number == service.number
    and identical(@from, service.from)
    and identical(@to, service.to)
    and @departure.at == leaves
    and @arrival.at == leaves + service.duration
    and @days_ahead == @departure.day - service.today(sale)
}

// When each flight on sale leaves, and the position of its service.
fn departures_on_sale(services: [Service], sale: Sale) -> List<(Moment, Size)> {
  claim every each in result { is_timetabled(each, services, sale) }
  claim has_every_departure(result, services, sale)

  var departures = List<(Moment, Size)>()
  for index, service in services {
    today = stamp(service.from.value, sale.now).day

    // A clock change can put off yesterday's flight until today.
    for day in today - 1..min(service.season.last, today + sale.days) + 1 {
      invariant every each in departures { is_timetabled(each, services, sale) }
      invariant has_every_departure(departures, services[..index], sale)
      invariant every earlier: Day {
        if earlier < day and service.is_on_sale(earlier, sale) {
          departures.has((service.leaves_at(earlier), index))
        }
      }

      if not service.season.has(day) { continue }
      leaves = service.leaves_at(day)
      if leaves > sale.now { departures.push((leaves, index)) }
    }
  }

  departures
}

spec fn is_timetabled(departure: (Moment, Size), services: [Service], sale: Sale) -> Bool {
  services.get(departure.1) is some(service) and service.sells_departure(departure.0, sale)
}

spec fn Service.sells_departure(self, leaves: Moment, sale: Sale) -> Bool {
  any day: Day { @is_on_sale(day, sale) and @leaves_at(day) == leaves }
}

spec fn has_every_departure(departures: [(Moment, Size)], services: [Service], sale: Sale) -> Bool {
  every index in 0..services.size {
    every day: Day {
      if services[index].is_on_sale(day, sale) {
        any each in departures { each.0 == services[index].leaves_at(day) and each.1 == index }
      }
    }
  }
}

pub fn on_sale(services: [Service], sale: Sale) -> List<Frozen<Flight>> {
  claim is_by_departure(result)
  claim every at in 0..result.size { Int(result[at].id) == at }

  // Nobody is offered a flight that has left.
  claim every leg in result { leg.departure.at > sale.now }

  // No flight is made up, and none is left out.
  claim every leg in result {
    any service in services {
      service.sells_departure(leg.departure.at, sale)
        and leg.is_run_of(service, leg.departure.at, sale)
    }
  }

  claim every service in services {
    every day: Day {
      if service.is_on_sale(day, sale) {
        any leg in result { leg.is_run_of(service, service.leaves_at(day), sale) }
      }
    }
  }

  var departures = departures_on_sale(services, sale)
  departures.sort()
  List.filled_by(departures.size, at => {
    (leaves, index) = departures[at]
    Frozen.of(services[index].flight(FlightId(at), leaves, sale.now))
  })
}
