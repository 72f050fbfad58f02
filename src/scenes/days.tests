// The plans that the scenes start from. A scene names couriers, runs and handoffs as a person
// would, and a Day knows their ids.
import server/scenarios { Reply }
import ./replies { column, run_ids }
import ./requests { Person, SentOrder, order }

data NamedRun { id: Int, courier: Person }

// A van's run has the van's name, and a handoff has its first order's reference.
pub type Day {
  pub readonly plan: Int,
  couriers: Map<Text, Person> = Map(),
  runs: Map<Text, NamedRun> = Map(),
  handoffs: Map<Text, Int> = Map(),
}

pub fn Day.courier(self, name: Str) -> Person { @couriers[name] }

pub fn Day.run(self, name: Str) -> Int { @runs[name].id }

pub fn Day.handoff(self, name: Str) -> Int { @handoffs[name] }

// ## Entering the plan

// Each run's name, start and end.
const a_and_b: [(Str, Str, Str)] = [("A", "10:00", "10:50"), ("B", "11:00", "11:50")]

// "scooter 1" has these runs. "van 1", "van 2" and so on each have one from 09:00.
pub fn add_day(vans: Int = 2, vans_end: Str = "12:00", runs: [(Str, Str, Str)] = a_and_b) -> Day {
  var day = Day { plan: requests.add_plan() }
  day.add_scooter("scooter 1", runs)
  for n in 1..=vans {
    van = "van {n}"
    day.couriers[van] = requests.add_person(van, "van")
    day.add_run(van, van, "09:00", vans_end)
  }

  day
}

// Another plan for the same couriers, with no runs yet.
pub fn Day.add_other_plan(self) -> Day { Day { plan: requests.add_plan(), couriers: @couriers } }

pub fn Day.add_scooter(edit self, name: Str, runs: [(Str, Str, Str)]) {
  @couriers[name] = requests.add_person(name, "scooter")
  for (run, start, end) in runs { @add_run(name, run, start, end) }
}

pub fn Day.add_run(edit self, courier: Str, name: Str, start: Str, end: Str) {
  person = @courier(courier)
  @runs[name] = NamedRun { id: requests.add_run(@plan, person, start, end), courier: person }
}

pub fn Day.remove_run(self, name: Str) -> Reply { requests.admin().delete("/runs/{@run(name)}") }

pub fn Day.post_handoff(
  self,
  van_run: Str,
  run: Str,
  orders: [SentOrder],
  arrives: Str = "09:55",
  place: Str = "Moda",
) -> Reply {
  requests.post_handoff(@plan, @run(van_run), @run(run), arrives, orders, place)
}

// Enters a handoff, which has to be accepted.
pub fn Day.bring(
  edit self,
  van_run: Str,
  run: Str,
  orders: [SentOrder],
  arrives: Str = "09:55",
  place: Str = "Moda",
) {
  reply = @post_handoff(van_run, run, orders, arrives, place)
  expect reply.status() == 201
  @handoffs[orders[0].reference] = reply.int_at("id")
}

pub fn Day.remove_handoff(self, name: Str) -> Reply {
  requests.admin().delete("/handoffs/{@handoff(name)}")
}

pub fn Day.set_grace(self, minutes: Int) {
  expect requests.put_grace(@plan, minutes).status() == 204
}

pub fn Day.move(self, handoff: Str, run: Str) -> Reply {
  requests.move(@handoff(handoff), @run(run))
}

// ## Reports, which the run's own courier sends

pub fn Day.report(self, run: Str, minutes: Int, from: Str? = none, gone: Bool? = none) -> Reply {
  requests.report(@runs[run].courier, @run(run), minutes, from, gone)
}

// Sends a report, which has to be accepted.
pub fn Day.delay(self, run: Str, minutes: Int, from: Str? = none) {
  expect @report(run, minutes, from).status() == 204
}

pub fn Day.leave(self, handoff: Str, run: Str) -> Reply {
  requests.leave(@runs[run].courier, @handoff(handoff), @run(run))
}

// Takes back the report that a handoff's bags were left.
pub fn Day.take_back(self, handoff: Str, courier: Str = "scooter 1") -> Reply {
  @courier(courier).client.delete("/handoffs/{@handoff(handoff)}/left-behind")
}

// ## What's shown

pub fn Day.forecast(self, courier: Str = "scooter 1") -> Reply {
  requests.forecast(@plan, @courier(courier))
}

// Every courier's, to show that nothing has changed.
pub fn Day.forecasts(self) -> List<Text> { @couriers.keys().map(name => @forecast(name).body) }

pub fn Day.advice(self) -> Reply { requests.advice(@plan) }

// Each piece of scooter 1's advice, with when its run then starts. Dispatchers have to be shown the
// same, and no other.
pub fn Day.advised(self) -> List<Text> {
  reply = @advice()
  expect reply.json_at("items") == @forecast().json_at("advice")
  List.filled_by(reply.int_at("items.size"), i => {
    choice = reply.text_at("items.{i}.choice")
    start = reply.text_at("items.{i}.{choice}.starts_at")
    "{choice} {start[11..16]} {reply.text_at("items.{i}.reason")}"
  })
}

pub fn Day.harm(self) -> Reply { requests.harm(@plan) }

pub fn Day.moves(self, handoff: Str, from: Str? = none) -> Reply {
  requests.moves_of(@handoff(handoff), from)
}

// The name of the run in each of those moves.
pub fn Day.listed_runs(self, handoff: Str, from: Str? = none) -> List<Text> {
  run_ids(@moves(handoff, from)).map(id => @runs.keys().filter(name => @run(name) == id)[0])
}

// The orders of each of three scooters, with how many bags they have.
pub fn Day.loads(self) -> List<Text> {
  [1, 2, 3].map(n => {
    reply = @forecast("scooter {n}")
    "{column(reply, "pickups", "orders.0.reference")}: {column(reply, "pickups", "orders.0.bags.size")}"
  })
}

// ## Plans that several files start from

// One van, whose run ends at 11:00.
pub fn add_morning() -> Day { add_day(vans: 1, vans_end: "11:00") }

// Van 1 brings X for A, and X is in no hurry.
pub fn add_one_order() -> Day {
  var day = add_day()
  day.bring("van 1", "A", [order("X", "10:30", "12:00")])
  day
}

// Van 1 brings X for A. Van 2 brings W, which is late if A starts more than 2 minutes late.
pub fn add_hurried_run(x_due: Str = "12:00", x_chilled_until: Str? = none) -> Day {
  var day = add_day(vans: 3)
  day.bring("van 1", "A", [order("X", "10:30", x_due, x_chilled_until)])
  day.bring("van 2", "A", [order("W", "10:10", "10:12")])
  day
}

// The same, with a grace of 5. X comes at 10:05, and van 3 brings V at 10:09. Van 2 also brings U,
// which is late if A waits for both.
pub fn add_two_late_vans() -> Day {
  var day = add_hurried_run()
  day.set_grace(5)
  day.delay("van 1", 10)
  day.delay("van 3", 14)
  day.bring("van 3", "A", [order("V", "10:20", "12:00")])
  day.bring("van 2", "A", [order("U", "10:15", "10:21")])
  day
}

// Like add_hurried_run, but van 1 is 10 minutes late. It also brings Y for A, which is chilled
// until 11:00.
pub fn add_late_milk() -> Day {
  var day = add_hurried_run()
  day.bring("van 1", "A", [order("Y", "10:30", "12:00").with_bags(1, "11:00")])
  day.delay("van 1", 10)
  day
}

// Scooter 1 has runs A, B and C. Van 1 brings X, a 55-minute ride on A, and is 20 minutes late. Van
// 2 brings Y for B, which is planned to take only 20 minutes.
pub fn add_long_ride(van_delay: Int? = 20) -> Day {
  var day =
    add_day(runs: [("A", "10:00", "11:00"), ("B", "11:05", "11:25"), ("C", "11:30", "12:00")])
  day.bring("van 1", "A", [order("X", "10:55", "11:30", "11:45")])
  day.bring("van 2", "B", [order("Y", "11:15", "11:20")], arrives: "11:00")
  if van_delay is some(minutes) { day.delay("van 1", minutes) }
  day
}

// Three scooters leave Moda. The first has runs A and B, the second C and D, and the third E. X is
// for A, but van 1 brings it 35 minutes late. Van 2 brings W for A, Y for C and Z for E.
pub fn add_three_scooters(y_place: Str = "Moda", y_bags: Size = 1) -> Day {
  var day = add_day()
  day.add_scooter("scooter 2", [("C", "10:35", "10:55"), ("D", "11:00", "11:30")])
  day.add_scooter("scooter 3", [("E", "10:20", "11:00")])
  day.bring("van 1", "A", [order("X", "10:30", "11:00").with_bags(2, "11:15")])
  day.bring("van 2", "A", [order("W", "10:10", "10:30").with_bags(1, "10:30")])
  day.bring("van 2", "C", [order("Y", "10:45", "11:00").with_bags(y_bags)], place: y_place)
  day.bring("van 2", "E", [order("Z", "10:40", "11:00").with_bags(1, "10:50")])
  day.delay("van 1", 35)
  day
}
