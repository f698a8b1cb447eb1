// The stops where drivers can start or finish work, and how long it takes to travel between them.
import json { Json }

// Drivers sign in here, and come back here at the end of a shift.
pub const garage_stop = "garage"

pub const max_stops = 500
const max_direct_times = 50

pub type Name = Text where not it.is_blank() and it.char_count() <= 60, "must be 1 to 60 characters"
pub type TravelMinutes = Int where 0 <= it <= 24 * 60
pub type DirectTimes = Map<Text, TravelMinutes> where it.size <= max_direct_times

pub data Stop is Json { minutes_from_garage: TravelMinutes, minutes_to: DirectTimes = Map() }

pub type Stops = Map<Text, Stop>

// A direct time serves for both directions, unless the other stop gives its own. Without one, the
// driver goes by way of the garage.
pub spec fn travel_time(stops: Stops, from: Str, to: Str) -> Int {
  opaque

  claim result >= 0

  if from == to { return 0 }
  if stops.get(from) is some(stop) and stop.minutes_to.has(to) { return stop.minutes_to[to] }
  if stops.get(to) is some(stop) and stop.minutes_to.has(from) { return stop.minutes_to[from] }
  distance(stops, from) + distance(stops, to)
}

spec fn distance(stops: Stops, name: Str) -> Int {
  if name != garage_stop and stops.get(name) is some(stop) { stop.minutes_from_garage } else { 0 }
}

pub fn travel_minutes(stops: Stops, from: Str, to: Str) -> Size {
  claim result == travel_time(stops, from, to)

  if from == to { return 0 }
  direct_minutes(stops, from, to)
    else direct_minutes(stops, to, from)
    else (minutes_from_garage(stops, from) + minutes_from_garage(stops, to))
}

fn direct_minutes(stops: Stops, from: Str, to: Str) -> TravelMinutes? {
  stop = try stops.get(from)
  stop.minutes_to.get(to)
}

fn minutes_from_garage(stops: Stops, name: Str) -> TravelMinutes {
  if name == garage_stop { return 0 }
  stops.get(name)?.minutes_from_garage else panic("runs use known stops, and none is ever removed")
}
