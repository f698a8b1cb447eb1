// A run, and who drives each part of it.
import server/store
import ./minutes { Span }
import ./stops { Name }
import ./timetable { Legs, Point, Timetable, Trip }

pub type RunId = Text
pub type ShiftId = Text

// Only each leg's holder is stored, and the pieces are worked out from those. So there's no way to
// store a gap, an overlap, or a cut anywhere but at a handover. A leg that has no holder is *open*.
pub type Run {
  pub readonly name: Name,
  pub readonly timetable: Timetable,
  pub readonly holders: List<ShiftId?>,
}
  claim @holders.size == @timetable.points.size - 1

pub Run is store.Row

pub fn Run.new(take name: Name, take timetable: Timetable) -> Run {
  holders = List<ShiftId?>.filled(timetable.points.size - 1, none)
  Run { name, timetable, holders }
}

pub fn Run.is_open(self, legs: Legs) -> Bool {
  claim result
    == (legs.to <= @holders.size and every leg in legs.from..legs.to { @holders[leg] is none })

  legs.to <= @holders.size and @holders[legs.from..legs.to].all(holder => holder is none)
}

pub fn Run.set_holder(edit self, legs: Legs, holder: ShiftId?) {
  require legs.to <= @holders.size
  claim @timetable == old @timetable
  claim every leg in 0..@holders.size {
    @holders[leg] == if legs.from <= leg < legs.to { holder } else { (old @holders)[leg] }
  }

  for leg in legs.from..legs.to { @holders[leg] = holder }
}

// Those who hold any of the run, each once.
pub fn Run.shift_ids(self) -> List<ShiftId> {
  claim every id: ShiftId { result.has(id) == @holders.has(id) }

  var shift_ids = List<ShiftId>()
  for holder in @holders {
    if holder is some(id) { shift_ids.push_unique(id) }
  }

  shift_ids
}

// Legs in a row that have the same holder, or are all open.
pub data Piece { legs: Legs, from: Point, to: Point, holder: ShiftId? }

spec fn count_holding(pieces: [Piece], minute: Int) -> Int {
  pieces.count(piece => piece.from.at <= minute < piece.to.at)
}

pub fn Run.pieces(self) -> List<Piece> {
  spec points = @timetable.points

  // Each of the run's minutes is in exactly one piece, and no other minute is in any.
  claim every minute: Int {
    count_holding(result, minute)
      == if points[0].at <= minute < points[points.size - 1].at { 1 } else { 0 }
  }

  claim every leg in 0..@holders.size {
    any piece in result { piece.legs.from <= leg < piece.legs.to }
  }

  // A piece begins and ends at the run's start, a handover or the run's end.
  claim every piece in result {
    piece.legs.to < points.size
      and piece.from == points[piece.legs.from]
      and piece.to == points[piece.legs.to]
  }

  // Its holder holds all of it, and there's a cut only where the holder changes.
  claim every piece in result {
    every leg in piece.legs.from..piece.legs.to { @holders[leg] == piece.holder }
  }

  claim every piece in result {
    piece.legs.to == @holders.size or @holders[piece.legs.to] != piece.holder
  }

  var pieces = List<Piece>(), from: Size = 0
  for leg, holder in @holders {
    invariant if leg == @holders.size { from == leg }
    invariant every earlier in from..=leg {
      if earlier < @holders.size { @holders[earlier] == @holders[from] }
    }

    invariant every earlier in 0..from {
      any piece in pieces { piece.legs.from <= earlier < piece.legs.to }
    }

    invariant every minute: Int {
      count_holding(pieces, minute) == if points[0].at <= minute < points[from].at { 1 } else { 0 }
    }

    to = leg + 1
    if to < @holders.size and @holders[to] == holder { continue }
    pieces.push(Piece {
      legs: Legs { from, to },
      from: @timetable.points[from],
      to: @timetable.points[to],
      holder,
    })

    from = to
  }

  pieces
}

// The parts of a trip that have no driver, given its run's pieces.
pub fn gaps_in(trip: Trip, pieces: [Piece]) -> List<Span> {
  claim every minute: Int {
    (any gap in result { gap.start <= minute < gap.end })
      == (trip.from.at <= minute < trip.to.at and any piece in pieces {
        piece.holder is none and piece.from.at <= minute < piece.to.at
      })
  }

  var gaps = List<Span>()
  for piece in pieces {
    (start, end) = (max(trip.from.at, piece.from.at), min(trip.to.at, piece.to.at))
    if piece.holder is none and start < end { gaps.push(Span { start, end }) }
  }

  gaps
}
