// The routes by which a dispatcher takes work back from a driver. `:id` is the driver's account.
import json { Json }
import server/http { Request, Response }
import server/verbs { Verbs }
import ./access { Dispatcher }
import ./dispatch
import ./state { database }
import ./views

pub fn add_routes(edit router: http.Router<Text>) {
  router.write("POST /drivers/:id/release", release)
  router.write("POST /drivers/:id/sign-off", sign_off)
}

data Release is Json { run_id: Text }

fn release(caller: Dispatcher, request: Request, id: Str, sent: Release) -> Response {
  database.write(request, caller, (state, _) => {
    now = state.begin_change()
    shift_id = dispatch.shift_on_duty(state, now, id)
    dispatch.release(edit state, now, shift_id, sent.run_id)
    http.json_of(200, views.day_view(state, now, shift_id))
  })
}

fn sign_off(caller: Dispatcher, request: Request, id: Str) -> Response {
  database.write(request, caller, (state, _) => {
    now = state.begin_change()
    shift_id = dispatch.shift_on_duty(state, now, id)
    dispatch.sign_off(edit state, now, shift_id)
    http.json_of(200, views.day_view(state, now, shift_id))
  })
}
