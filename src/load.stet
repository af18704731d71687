// Turns the airline's files into values that have been checked. README.md describes the columns.
import csv
import tzdata
import ./airport { Airport, AirportId }
import ./rows { BadRow }

type Code = Text where is_code(it), "must be capital letters and digits"
type Name = Text where is_printable(it), "must be one line of text"
type Minutes = Int where 0 <= it <= 65_535

fn is_code(text: Str) -> Bool {
  not text.is_empty() and text.bytes.all(byte => byte is 'A'..='Z' | '0'..='9')
}

fn is_printable(text: Str) -> Bool {
  not text.is_empty()
    and text.char_list().all(char => char >= ' ' and not char.is_unsafe_to_print())
}

data AirportRow is csv.Csv {
  code: Code,
  city: Name,
  time_zone: Text,
  min_connection: Minutes,
  max_connection: Minutes,
}

pub fn airports(text: Str) -> List<Frozen<Airport>> {
  var found = List<Airport>(), codes = Set<Text>()
  rows.for_each<AirportRow>("airports.csv", text, row => {
    if codes.has(row.code) { fail BadRow { message: "{row.code} is listed twice" } }
    if row.min_connection > row.max_connection {
      fail BadRow { message: "min_connection is above max_connection" }
    }

    codes.add(row.code)
    found.push(Airport {
      id: AirportId(0),  // It gets its own once they're sorted.
      code: row.code,
      city: row.city,
      zone: tzdata.load(row.time_zone)
        else fail BadRow { message: "unknown time zone '{row.time_zone}'" },
      min_connection: 1m * row.min_connection,
      max_connection: 1m * row.max_connection,
    })
  })

  found.sort_by(each => each.code[..])
  List.filled_by(found.size, at => Frozen.of(Airport { ..found[at], id: AirportId(at) }))
}
