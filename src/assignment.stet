// The record of work that was given by name.
import server/store
import ./minutes { Minute }
import ./run { RunId }
import ./timetable { Point }

// An account, as it was named at the time.
pub data Person { id: Text, name: Text }

// An entry has its own copy of all that it shows, since it outlasts a run that's canceled.
pub data Assignment {
  at: Minute,
  by: Person,
  driver: Person,
  run_id: RunId,
  run_name: Text,
  from: Point,
  to: Point,
  passed_over: Person?,
}

pub data AssignmentIndexes { end: store.Index<Int> }

pub AssignmentIndexes is store.Indexes<Int, Assignment> {
  fn add_keys(edit self, _number: Int, entry: Assignment) { @end.add(entry.to.at) }
}
