// The places that the airline flies to, and how long it takes to change planes at each.
import zone { Zone }

// An airport's position among the airline's airports, which are in order of their codes.
pub type AirportId = distinct Int

pub data Airport {
  id: AirportId,
  code: Text,
  city: Text,
  zone: Zone,
  min_connection: Duration,
  max_connection: Duration,
} where min_connection >= 0s

pub fn Airport.title(self) -> Text { "{@code} {@city}" }
