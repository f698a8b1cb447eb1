// The routes by which a dispatcher gives work to a driver by name.
import server/http { Request, Response }
import server/verbs { Verbs }
import ./access { Dispatcher }
import ./assignment { Person }
import ./dispatch { Wanted }
import ./minutes
import ./state { database }
import ./views

pub fn add_routes(edit router: http.Router<Text>) {
  router.write("POST /drivers/:id/assign", assign)
}

// `id` is the driver's account.
fn assign(caller: Dispatcher, request: Request, id: Str, sent: Wanted) -> Response {
  database.write(request, caller, (state, tx) => {
    now = minutes.of(tx.now)
    member = tx.members.get(tx.user_id) else panic("a caller is a member")
    shift_id =
      dispatch.assign(edit state, now, Person { id: member.id, name: member.name }, id, sent)
    http.json_of(200, views.day_view(state, now, shift_id))
  })
}
