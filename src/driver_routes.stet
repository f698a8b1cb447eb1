// The routes that a driver uses during a shift.
import error
import json { Json }
import server/http { Created, Reply, Request, Response, SignedIn }
import server/saved_state { Tx }
import server/verbs { Verbs }
import ./access
import ./dispatch
import ./minutes { Minute, WholeMinute }
import ./run { ShiftId }
import ./state { database, State }
import ./views { DayView }

pub fn add_routes(edit router: http.Router<Text>) {
  router.write("POST /shift", sign_in)
  router.write("PUT /shift", change_until)
  router.read("GET /shift", show)
  router.write("POST /shift/ask", ask)
  router.write("POST /shift/sign-off", sign_off)
  router.write("POST /offers/:id/accept", accept)
  router.write("POST /offers/:id/decline", decline)
}

data ShiftEnd is Json { until: WholeMinute? }

fn sign_in(caller: SignedIn<Text>, request: Request, sent: ShiftEnd) -> Response {
  database.write(request, caller, (state, tx) => {
    (driver, now, id) = (access.driver(tx), state.begin_change(), tx.new_id())
    dispatch.sign_in(edit state, now, id, driver.id, driver.name, sent.until.map(minutes.of))
    Created(views.day_view(state, now, id)).respond()
  })
}

fn change_until(caller: SignedIn<Text>, request: Request, sent: ShiftEnd) -> Response {
  database.write(request, caller, (state, tx) => {
    (now, shift_id) = own_shift(edit state, tx)
    dispatch.change_until(edit state, now, shift_id, sent.until.map(minutes.of))
    http.json_of(200, views.day_view(state, now, shift_id))
  })
}

// Shows the caller's latest shift, even if it has ended.
fn show(caller: SignedIn<Text>, request: Request) -> DayView {
  clock = Clock.now()
  database.read(request, state => {
    views.day_view(state, state.minute_at(clock), error.found(state.latest_shift(caller.id)))
  })
}

fn ask(caller: SignedIn<Text>, request: Request) -> Response {
  database.write(request, caller, (state, tx) => {
    (now, shift_id) = own_shift(edit state, tx)
    dispatch.ask(edit state, now, shift_id, tx.new_id())
    http.json_of(200, views.day_view(state, now, shift_id))
  })
}

fn accept(caller: SignedIn<Text>, request: Request, id: Str) -> Response {
  database.write(request, caller, (state, tx) => {
    (now, shift_id) = own_shift(edit state, tx)
    dispatch.accept(edit state, now, shift_id, id)
    http.json_of(200, views.day_view(state, now, shift_id))
  })
}

fn decline(caller: SignedIn<Text>, request: Request, id: Str) -> Response {
  database.write(request, caller, (state, tx) => {
    (now, shift_id) = own_shift(edit state, tx)
    dispatch.decline(edit state, now, shift_id, id)
    http.json_of(200, views.day_view(state, now, shift_id))
  })
}

fn sign_off(caller: SignedIn<Text>, request: Request) -> Response {
  database.write(request, caller, (state, tx) => {
    (now, shift_id) = own_shift(edit state, tx)
    dispatch.sign_off(edit state, now, shift_id)
    http.json_of(200, views.day_view(state, now, shift_id))
  })
}

// The minute of a change, and the shift of the driver who is making it.
fn own_shift(edit state: State, tx: Tx) -> (Minute, ShiftId) {
  now = state.begin_change()
  (now, dispatch.shift_on_duty(state, now, access.driver(tx).id))
}
