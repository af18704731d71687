const airport_columns = "code,city,time_zone,min_connection,max_connection\n"

fn airport_mistake(text: Str) -> Text {
  _ = airports(text) catch e { return "{e}" }
  "accepted"
}

test "airports are numbered in order of their codes" {
  loaded = airports("{airport_columns}ZRH, Zürich ,Europe/Zurich,40,300\nBOS,Boston,UTC,0,0")
  expect loaded.map(each => (Int(each.id), each.title())) == [(0, "BOS Boston"), (1, "ZRH Zürich")]
  expect loaded[1].min_connection == 40m and loaded[1].max_connection == 5h
}

test "a mistake in an airport is refused, with its line" {
  for (row, message) in [
    ("BOS,Boston,UTC,40,300", "BOS is listed twice"),
    ("den,Denver,UTC,40,300", "code must be capital letters and digits"),
    ("DEN,Den\x1b[2Jver,UTC,40,300", "city must be one line of text"),
    ("DEN,Denver,Mountain,40,300", "unknown time zone 'Mountain'"),
    ("DEN,Denver,UTC,-1,300", "min_connection must be 0 to 65535"),
    ("DEN,Denver,UTC,40,39", "min_connection is above max_connection"),
    ("DEN,Denver,UTC,40", "a row has a different number of cells than the header"),
  ] {
    expect airport_mistake("{airport_columns}BOS,Boston,UTC,40,300\n{row}")
      == "airports.csv, line 3: {message}"
  }
}

test airport_mistake {
  "code,city,time_zone,terminal" => "airports.csv, line 1: unknown column 'terminal'"
  "code,city,time_zone"          => "airports.csv, line 1: missing column 'min_connection'"
  ""                             => "airports.csv, line 1: missing column 'code'"
}
