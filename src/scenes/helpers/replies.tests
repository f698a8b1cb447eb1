// Short forms of what the server sends, for a scene to compare.
import server/scenarios { Reply }

pub fn refusal(reply: Reply) -> Text { "{reply.status()} {reply.text_at("error")}" }

pub fn time_at(reply: Reply, path: Str) -> Text { reply.text_at(path)[11..16] }

// Such as "T 06:00-09:00".
pub fn offered_work(day: Reply) -> Text { work_at(day, "offer.work") }

// The same for each item of the driver's `work`.
pub fn held_work(day: Reply) -> List<Text> {
  List.filled_by(day.int_at("work.size"), i => work_at(day, "work.{i}"))
}

fn work_at(day: Reply, path: Str) -> Text {
  (from, to) = (time_at(day, "{path}.from.at"), time_at(day, "{path}.to.at"))
  "{day.text_at("{path}.run_name")} {from}-{to}"
}

pub fn unserved(board: Reply) -> List<Text> {
  List.filled_by(board.int_at("unserved_trips.size"), i => {
    path = "unserved_trips.{i}"
    "{board.text_at("{path}.run_name")} {board.text_at("{path}.trip.name")}"
  })
}

// Each entry as its minute, its driver and whoever was passed over.
pub fn record(board: Reply) -> List<Text> {
  List.filled_by(board.int_at("assignments.size"), i => {
    entry = "assignments.{i}"
    passed_over = if board.json_at("{entry}.passed_over") == "null" {
      "nobody"
    } else {
      board.text_at("{entry}.passed_over.name")
    }

    "{time_at(board, "{entry}.at")} {board.text_at("{entry}.driver.name")} over {passed_over}"
  })
}
