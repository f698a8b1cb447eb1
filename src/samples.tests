// Values that several modules' tests share. Their times are minutes from the first midnight.
import ./timetable { Point, Timetable, Trip }

pub fn hour(hours: Int, minutes: Int = 0) -> Int { hours * 60 + minutes }

pub fn point(stop: Str, at: Int) -> Point { Point { stop, at } }

pub fn trip(from: Str, departs: Int, to: Str, arrives: Int) -> Trip {
  Trip { name: "{from} {departs}", from: point(from, departs), to: point(to, arrives) }
}

// A bus that leaves Central on each hour and is back after 50 minutes. Drivers can change over as
// it leaves.
pub fn hourly_loop(first_hour: Int, hours: Int) -> Timetable {
  starts = List.filled_by(hours, i => hour(first_hour + i))
  Timetable(
    starts.map(at => trip("Central", at, "Central", at + 50)),
    starts[1..].map(at => point("Central", at)),
  )
}
