// The routes for runs.
import error
import json { Json }
import server/http { Created, Reply, Request, Response, SignedIn }
import server/verbs { Verbs }
import ./access { Dispatcher }
import ./dispatch
import ./minutes { WholeMinute }
import ./run { Run }
import ./state { database }
import ./stops { Name }
import ./timetable { Point, Timetable, Trip }
import ./views { RunView }

pub fn add_routes(edit router: http.Router<Text>) {
  router.write("POST /runs", post)
  router.read("GET /runs/:id", show)
  router.write("DELETE /runs/:id", cancel)
}

data SentPoint is Json { stop: Name, at: WholeMinute }
data SentTrip is Json { name: Name, from: SentPoint, to: SentPoint }
data SentRun is Json { name: Name, trips: List<SentTrip>, handovers: List<SentPoint> = [] }

fn SentPoint.to_point(self) -> Point { Point { stop: @stop, at: minutes.of(@at) } }

fn SentRun.to_run(self) -> Run {
  trips =
    @trips.map(trip => Trip { name: trip.name, from: trip.from.to_point(), to: trip.to.to_point() })
  timetable = Timetable(trips, @handovers.map(point => point.to_point())) catch fault {
    fail error.bad_request(fault.message, code: "{fault}")
  }

  Run(@name, timetable)
}

fn post(caller: Dispatcher, request: Request, sent: SentRun) -> Response {
  run = sent.to_run()
  database.write(request, caller, (state, tx) => {
    id = tx.new_id()
    now = state.begin_change()
    dispatch.post_run(edit state, now, id, run)
    Created(views.run_view(state, id, run)).respond()
  })
}

fn show(_: SignedIn<Text>, request: Request, id: Str) -> RunView {
  database.read(request, state => views.run_view(state, id, error.found(state.runs.get(id))))
}

fn cancel(caller: Dispatcher, request: Request, id: Str) -> Response {
  database.write(request, caller, (state, _) => {
    now = state.begin_change()
    dispatch.cancel_run(edit state, now, id)
    http.empty(204)
  })
}
