// The routes for what the garage sets up once.
import error
import json { Json }
import server/http { Request, Response, SignedIn, WithSlashes }
import server/verbs { Verbs }
import ./access { Dispatcher }
import ./dispatch
import ./limits { Limits }
import ./state { database }
import ./stops { Name, Stop, Stops }

pub fn add_routes(edit router: http.Router<Text>) {
  router.read("GET /garage", show)

  // allow(mass-assignment): a dispatcher sets every limit.
  router.write("PUT /limits", put_limits)

  // allow(mass-assignment): a dispatcher sets every field of a stop.
  router.write("PUT /stops/:name*", put_stop)
}

data GarageView is Json { limits: Limits, stops: Stops }

fn show(_: SignedIn<Text>, request: Request) -> GarageView {
  database.read(request, state => GarageView {
    limits: state.limits,
    stops: state.stops.all().to_map(),
  })
}

fn put_limits(caller: Dispatcher, request: Request, limits: Limits) -> Response {
  database.write(request, caller, (state, _) => {
    now = state.begin_change()
    dispatch.set_limits(edit state, now, limits)
    http.json_of(200, limits)
  })
}

// Stops are often named for a junction, such as "Main St / 5th Ave".
fn put_stop(caller: Dispatcher, request: Request, name: WithSlashes, stop: Stop) -> Response {
  stop_name = error.check_field("name", Name.of(name.text), "must be 1 to 60 characters")
  database.write(request, caller, (state, _) => {
    now = state.begin_change()
    dispatch.put_stop(edit state, now, stop_name, stop)
    http.json_of(200, stop)
  })
}
