// The routes by which a dispatcher sees who could cover a run, and gives work to a driver by name.
import json { Json }
import time { Timestamp }
import server/http { Request, Response }
import server/verbs { Verbs }
import ./access { Dispatcher }
import ./assignment { Person }
import ./cover { Cover }
import ./dispatch { Wanted }
import ./minutes { Minute }
import ./refusal { Refusal }
import ./shift { Standing }
import ./state { database, State }
import ./views { PersonView, WorkView }

pub fn add_routes(edit router: http.Router<Text>) {
  router.read("GET /runs/:id/cover", show)
  router.write("POST /drivers/:id/assign", assign)
}

data Times is http.Query { from: Timestamp?, to: Timestamp? }

pub data CandidateView {
  driver: PersonView,
  standing: Standing,
  refusal: Refusal?,
  longest: WorkView?,
}

pub CandidateView is Json { writes_null = true }

pub data CoverView is Json { drivers: List<CandidateView> }

fn show(_: Dispatcher, request: Request, id: Str, times: Times) -> CoverView {
  clock = Clock.now()
  wanted = Wanted { run_id: id, from: times.from, to: times.to }
  database.read(request, state => cover_view(state, state.minute_at(clock), wanted))
}

pub fn cover_view(state: State, now: Minute, wanted: Wanted) -> CoverView {
  (posted, legs) = dispatch.find_work(state, wanted)
  board = state.board(now)
  cover = Cover(board, posted)

  // If the clock was set far back, a driver's earlier shift may not have ended. Work is only ever
  // given to their latest.
  listed = board.drivers.filter(driver => state.latest_shift(driver.shift.driver_id) == driver.id)
  drivers = listed.map(driver => CandidateView {
    driver: views.driver_view(driver.shift),
    standing: state.standing(now, driver.shift),
    refusal: cover.refusal(driver, legs),
    longest: cover.longest(driver, legs).map(piece => {
      duty = posted.duty(piece)
      views.work_view(state, duty, driver.day.departure_for_new(board.garage.stops, duty))
    }),
  })

  CoverView { drivers }
}

// `id` is the driver's account.
fn assign(caller: Dispatcher, request: Request, id: Str, sent: Wanted) -> Response {
  database.write(request, caller, (state, tx) => {
    now = state.begin_change()
    member = tx.members.get(tx.user_id) else panic("a caller is a member")
    shift_id =
      dispatch.assign(edit state, now, Person { id: member.id, name: member.name }, id, sent)
    http.json_of(200, views.day_view(state, now, shift_id))
  })
}
