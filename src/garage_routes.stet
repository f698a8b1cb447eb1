// The routes for what the garage sets up once.
import error
import server/http { Request, Response }
import server/verbs { Verbs }
import ./access { Dispatcher }
import ./state { database }
import ./stops { Name, Stop }

pub fn add_routes(edit router: http.Router<Text>) {
  // allow(mass-assignment): a dispatcher sets every field of a stop.
  router.write("PUT /stops/:name", put_stop)
}

fn put_stop(caller: Dispatcher, request: Request, name: Name, stop: Stop) -> Response {
  error.check(name != stops.garage, "The garage is always a stop, and can't be changed.")
  database.write(request, caller, (state, _) => {
    error.check(
      stop.minutes_to.all((other, _) => other != name and state.stops.has(other)),
      "minutes_to can only name other stops that have been added.",
    )

    if not state.stops.has(name) and state.stops.size() >= stops.max_stops {
      fail error.conflict("The garage has too many stops.", code: "too_many_stops")
    }

    state.stops.put(name, stop)
    http.json_of(200, stop)
  })
}
