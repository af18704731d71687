// A Session runs the view with no terminal.
import ./load

test "the screen lists the airports" {
  airports = load.airports("code,city,time_zone,min_connection,max_connection\nBOS,Boston,UTC,0,0")
  var cursor: Size = 0, session = ui.Session.new((40, 10))
  frame =
    session.render((edit provider) => with ui.View = edit provider { show(airports, edit cursor) })
  expect frame.text().contains("BOS Boston")
}
