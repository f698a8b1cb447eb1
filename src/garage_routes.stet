// The routes for what the garage sets up once.
import error
import json { Json }
import server/http { Request, Response, SignedIn }
import server/verbs { Verbs }
import ./access { Dispatcher }
import ./limits { Limits }
import ./refusal { refuse }
import ./state { database }
import ./stops { Name, Stop, Stops }

pub fn add_routes(edit router: http.Router<Text>) {
  router.read("GET /garage", show)

  // allow(mass-assignment): a dispatcher sets every limit.
  router.write("PUT /limits", put_limits)

  // allow(mass-assignment): a dispatcher sets every field of a stop.
  router.write("PUT /stops/:name", put_stop)
}

data GarageView is Json { limits: Limits, stops: Stops }

fn show(_: SignedIn<Text>, request: Request) -> GarageView {
  database.read(request, state => GarageView {
    limits: state.limits,
    stops: state.stops.all().to_map(),
  })
}

fn put_limits(caller: Dispatcher, request: Request, limits: Limits) -> Response {
  database.write(request, caller, (state, _) => {
    state.limits = limits
    http.json_of(200, limits)
  })
}

fn put_stop(caller: Dispatcher, request: Request, name: Name, stop: Stop) -> Response {
  error.check(name != stops.garage_stop, "The garage is always a stop, and can't be changed.")
  database.write(request, caller, (state, _) => {
    error.check(
      stop.minutes_to.all((other, _) => other != name and state.stops.has(other)),
      "minutes_to can only name other stops that have been added.",
    )

    if not state.stops.has(name) and state.stops.size() >= stops.max_stops {
      refuse(:too_many_stops)
    }

    state.stops.put(name, stop)
    http.json_of(200, stop)
  })
}
