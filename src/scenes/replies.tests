// Picks out the parts of a reply that the scenes compare.
import server/scenarios { Reply }
import ./requests { at }

pub fn refusal(reply: Reply) -> Text { "{reply.status()} {reply.text_at("code")}" }

// One field of each item in a list, with spaces between.
pub fn column(reply: Reply, list: Str, field: Str) -> Text {
  List.filled_by(reply.int_at("{list}.size"), i => reply.text_at("{list}.{i}.{field}")).join(" ")
}

// A column that has these times of day.
pub fn times(clocks: [Str]) -> Text { clocks.map(at).join(" ") }

// A list of late orders, each with its minutes, which are null if it's stranded.
pub fn lateness(reply: Reply, list: Str) -> List<Text> {
  List.filled_by(reply.int_at("{list}.size"), i => {
    "{reply.text_at("{list}.{i}.reference")} {reply.json_at("{list}.{i}.minutes_late")}"
  })
}

// When each run is expected to start.
pub fn starts(forecast: Reply) -> Text { column(forecast, "runs", "start.expected") }

// The delay at the start and the end of each run.
pub fn delays(forecast: Reply) -> List<(Int, Int)> {
  List.filled_by(forecast.int_at("runs.size"), i => {
    (forecast.int_at("runs.{i}.start.delay_minutes"), forecast.int_at("runs.{i}.end.delay_minutes"))
  })
}

// When each handoff's first order is expected.
pub fn deliveries(forecast: Reply) -> Text { column(forecast, "pickups", "orders.0.expected_at") }

// The id of each run in a list of moves.
pub fn run_ids(moves: Reply) -> List<Int> {
  List.filled_by(moves.int_at("items.size"), i => moves.int_at("items.{i}.run_id"))
}
