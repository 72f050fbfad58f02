// Runs generated plans on the server, beside the model in plan_model.tests. These tests begin where
// the proofs stop: at what's sent, saved and read back.
import server/scenarios { Reply }
import server/test_db
import /src/advice as search
import /src/main { with_server }
import /src/runs { max_delay }
import /src/shifts { Shift, Timetable }
import ./plan_model { Model, ModelHandoff, ModelOrder, ModelRun }
import ./replies { column, refusal, run_ids }
import ./requests {
  Person, add_person, add_plan, add_run, admin, at, forecast, leave, move, moves_of, order,
  post_handoff, put_grace, report,
}

with scenarios

// ## What's generated
// Small numbers make ties and near misses common.

type Few = Int where 0 <= it <= 4
type Several = Int where 0 <= it <= 15

data DrawnRun { gap: Few, length: Few }
data DrawnReport { after: Few, minutes: Several }
data DrawnOrder { ride: Few, spare: Several, limit: Several? }
data DrawnHandoff { van: Bool, scooter: Bool, run: Few, early: Few, orders: [DrawnOrder; 2] }

// Each number picks one of the runs or handoffs that there are at the time.
type Step =
  | delay_van(run: Several, after: Few, minutes: Several)
  | delay_anyone(run: Several, after: Few, minutes: Several)
  | set_off(run: Several, after: Few?, minutes: Several)
  | deny_gone(run: Several, after: Few?, minutes: Several)
  | leave(handoff: Few, run: Few)
  | take_back(handoff: Few)
  | move(handoff: Few, run: Several)
  | remove_handoff(handoff: Few)
  | remove_run(run: Several)
  | set_grace(minutes: Several)

data DrawnPlan {
  runs: [[DrawnRun; 3]; 4],
  handoffs: [DrawnHandoff; 5],
  first_delays: [Several; 2],
  first_grace: Several?,
  steps: [Step; 7],
}

// ## Driving the server and the model

// One plan, on the server and in the model. Its couriers are two vans and then two scooters.
data Mirror { plan: Int, couriers: List<Person>, model: Model = Model {} }

fn clock(minute: Int) -> Text { "09:{minute.zero_pad(2)}" }

// The plan as it is before its steps.
fn add_mirror(drawn: DrawnPlan) -> Mirror {
  couriers = List.filled_by(4, i => add_person("{i}", if i < 2 { "van" } else { "scooter" }))
  var mirror = Mirror { plan: add_plan(), couriers }
  mirror.add_evening()
  for i, runs in drawn.runs { mirror.add_runs(couriers[i], runs) }
  for name, handoff in drawn.handoffs { mirror.add_handoff(name, handoff) }

  // These are each van's first run.
  for van, minutes in drawn.first_delays { mirror.delay(3 * van + 2, van, minutes) }
  if drawn.first_grace is some(minutes) { mirror.take_step(:set_grace(minutes)) }
  mirror
}

fn Mirror.add_runs(edit self, courier: Person, drawn: [DrawnRun]) {
  var planned = List<(Int, Int)>(), time = 0
  for run in drawn {
    planned.push((time + run.gap, time + run.gap + 1 + run.length))
    time += run.gap + 1 + run.length
  }

  // Ids are then in the opposite order to times.
  for (start, end) in planned.reversed() {
    id = add_run(@plan, courier, clock(start), clock(end))
    @model.runs.push(ModelRun {
      id,
      courier: courier.id,
      is_vans: @couriers[..2].any(van => van.id == courier.id),
      start,
      end,
    })
  }
}

fn Mirror.add_handoff(edit self, name: Int, drawn: DrawnHandoff) {
  run = @model.runs_of(@couriers[2 + Int(drawn.scooter)].id)[drawn.run % 3]
  van_run = @model.runs_of(@couriers[Int(drawn.van)].id).last_where(each => each.start <= run.start)
    else return
  arrives = max(min(van_run.end, run.start) - drawn.early, van_run.start)
  var orders = List<ModelOrder>()
  for i, each in drawn.orders {
    planned = min(run.start + each.ride, run.end)
    orders.push(ModelOrder {
      reference: "{name}-{i}",
      planned,
      due: planned + each.spare,
      chilled_until: each.limit.map(n => planned + n),
    })
  }

  sent = orders.map(
    each => order(
      each.reference,
      clock(each.planned),
      clock(each.due),
      each.chilled_until.map(clock),
    )
  )
  id = post_handoff(@plan, van_run.id, run.id, clock(arrives), sent).int_at("id")
  @model.handoffs.push(ModelHandoff {
    id,
    van_run: van_run.id,
    scooter_run: run.id,
    arrives,
    orders,
  })
}

// The same couriers and order references in another plan, which mustn't show in this one.
fn Mirror.add_evening(self) {
  (plan, van, scooter) = (add_plan(), @couriers[0], @couriers[2])
  (van_run, run) = (add_run(plan, van, "20:00", "21:00"), add_run(plan, scooter, "21:00", "22:00"))
  orders = List.filled_by(5, name => order("{name}-0", "21:10", "21:10", "00:01"))
  expect post_handoff(plan, van_run, run, "21:00", orders).status() == 201
  expect report(van, van_run, max_delay).status() == 204
  expect put_grace(plan, 15).status() == 204
}

fn Mirror.courier(self, id: Int) -> Person { @couriers.filter(each => each.id == id)[0] }

fn Mirror.delay(edit self, at: Int, after: Int, minutes: Int) {
  run = copy @model.runs[at % @model.runs.size]
  from = min(run.start + after, run.end)
  status = report(@courier(run.courier), run.id, minutes, clock(from)).status()
  expect status == if @model.runs[at % @model.runs.size].report(from, minutes) { 204 } else { 409 }
}

// Counting from the end favors the scooters' runs.
fn Mirror.say_gone(edit self, from_end: Int, after: Int?, minutes: Int, gone: Bool) {
  at = @model.runs.size - 1 - from_end % @model.runs.size
  run = copy @model.runs[at]
  from = after.map(n => min(run.start + n, run.end))
  reply = report(@courier(run.courier), run.id, minutes, from.map(clock), gone)
  match @model.say_gone(at, from else run.start, minutes, gone) {
    some(reason) => expect refusal(reply) == reason
    none => expect reply.status() == 204
  }
}

fn Mirror.take_step(edit self, step: Step) {
  (run_count, handoff_count) = (@model.runs.size, @model.handoffs.size)
  match step {
    :delay_van(run, after, minutes) => @delay(run % 6, after, minutes)
    :delay_anyone(run, after, minutes) => @delay(run, after, minutes)
    :set_off(run, after, minutes) => @say_gone(run, after, minutes, true)
    :deny_gone(run, after, minutes) => @say_gone(run, after, minutes, false)
    :leave(handoff, run) => if handoff_count > 0 {
      left = copy @model.handoffs[handoff % handoff_count]
      own = @model.run(left.scooter_run)
      theirs = @model.runs_of(own.courier)
      gone = theirs[run % theirs.size]
      status = leave(@courier(own.courier), left.id, gone.id).status()
      if gone.start < own.start {
        expect status == 400
      } else if gone.start < (left.left_at else own.start) {
        expect status == 409
      } else {
        expect status == 204
        @model.handoffs[handoff % handoff_count].left_at = gone.start
      }
    }
    :take_back(handoff) => if handoff_count > 0 {
      edit left = @model.handoffs[handoff % handoff_count]
      expect admin().delete("/handoffs/{left.id}/left-behind").status() == 204
      left.left_at = none
    }
    :move(handoff, run) => if handoff_count > 0 {
      // Counting from the end favors the scooters' runs.
      to = copy @model.runs[run_count - 1 - run % run_count]
      reply = move(@model.handoffs[handoff % handoff_count].id, to.id)
      match @model.move(handoff % handoff_count, to) {
        some(reason) => expect refusal(reply) == reason
        none => expect reply.status() == 204
      }
    }
    :remove_handoff(handoff) => if handoff_count > 0 {
      removed = @model.handoffs.remove(handoff % handoff_count)
      expect admin().delete("/handoffs/{removed.id}").status() == 204
    }
    :remove_run(run) => {
      id = @model.runs[run % run_count].id
      is_used = @model.handoffs.any(each => each.van_run == id or each.scooter_run == id)
      expect admin().delete("/runs/{id}").status() == if is_used { 409 } else { 204 }
      if not is_used { @model.runs.retain(each => each.id != id) }
    }
    :set_grace(minutes) => {
      expect put_grace(@plan, minutes).status() == 204
      @model.grace = minutes
    }
  }
}

// ## Comparing them

fn as_sent(minute: Int?) -> Text { minute.map(each => "\"{at(clock(each))}\"") else "null" }

// Compares the two lists at `path` with a timetable's orders from `first_run` on.
fn check_harm(reply: Reply, path: Str, shift: Shift, timetable: Timetable, first_run: Int) {
  var late = List<Text>(), overdue = List<Text>()
  for i, each in shift.orders {
    is_taken_earlier = (timetable.pickups[each.handoff] else first_run) < first_run
    if is_taken_earlier and timetable.deliveries[i] is not none { continue }
    delivery = timetable.deliveries[i] else 1_000
    if delivery > each.due { late.push(each.reference) }
    if each.bags.any(bag => delivery > (bag.chilled_until else delivery)) {
      overdue.push(each.reference)
    }
  }

  expect column(reply, "{path}late_orders", "reference") == late.join(" ")
  expect column(reply, "{path}overdue_bags", "order") == overdue.join(" ")
}

// A run that has gone gets no advice, and starts as soon as its report and the one before allow.
// This goes by the reply alone, and not by the search for advice.
fn Mirror.check_gone_runs(self, courier: Person, reply: Reply) {
  advised = column(reply, "advice", "run_id")
  for i, run in @model.runs_of(courier.id) {
    if not @model.has_gone(run) { continue }
    expect not advised.words().has("{run.id}")

    var ready = at(clock(run.start + run.reported(run.start)))
    if i > 0 {
      ready = max(ready, reply.text_at("runs.{i - 1}.end.expected"))
    }

    expect reply.text_at("runs.{i}.start.expected") == ready
  }
}

// Returns the JSON of each piece of advice, and of the courier's item in the plan's harm, if any.
fn Mirror.check_forecast(self, courier: Person) -> (List<Text>, Text?) {
  (reply, shift) = (forecast(@plan, courier), @model.shift(courier.id))
  expect reply.status() == if shift.runs.is_empty() { 404 } else { 200 }
  if shift.runs.is_empty() { return ([], none) }

  @check_gone_runs(courier, reply)
  drop_offs = @model.drop_offs(courier.id)
  expect column(reply, "drop_offs", "arrival.expected")
    == drop_offs.map(each => at(clock(@model.arrival(each)))).join(" ")
  expect column(reply, "pickups", "arrival.expected")
    == shift.handoffs.map(each => at(clock(each.arrival()))).join(" ")

  // What a shift leads to is proved, and advice.tests has a model of it.
  made = search.forecast(shift)
  expect column(reply, "runs", "start.delay_minutes")
    == made.timetable.delays.map(each => "{each}").join(" ")
  expect column(reply, "runs", "end.delay_minutes")
    == made.timetable.end_delays.map(each => "{each}").join(" ")
  for i, each in shift.orders {
    position = shift.orders[..i].count(other => other.handoff == each.handoff)
    expect reply.json_at("pickups.{each.handoff}.orders.{position}.expected_at")
      == as_sent(made.timetable.deliveries[i])
  }

  check_harm(reply, "", shift, made.timetable, 0)
  expect column(reply, "advice", "choice")
    == made.comparisons.map(each => "{each.verdict.choice.name}").join(" ")
  for i, each in made.comparisons {
    expect reply.text_at("advice.{i}.reason") == each.verdict.reason.name
    expect reply.int_at("advice.{i}.handoff_id") == shift.handoffs[each.handoff].id
    expect reply.int_at("advice.{i}.run_id") == shift.runs[each.run].id
    check_harm(reply, "advice.{i}.wait.", shift, each.if_wait, each.run)
    check_harm(reply, "advice.{i}.leave.", shift, each.if_leave, each.run)
  }

  pieces = List.filled_by(made.comparisons.size, i => reply.json_at("advice.{i}"))
  (late, overdue) = (reply.json_at("late_orders"), reply.json_at("overdue_bags"))
  if late == "[]" and overdue == "[]" { return (pieces, none) }
  (pieces, "\{\"courier_id\":{courier.id},\"late_orders\":{late},\"overdue_bags\":{overdue}}")
}

// The JSON of the items on all the pages of the plan's advice or harm.
fn Mirror.items(self, list: Str, limit: Int) -> List<Text> {
  var listed = List<Text>(), after = "0"
  while after != "null" {
    page = admin().get("/plans/{@plan}/{list}?limit={limit}&after={after}")
    for i in 0..page.int_at("items.size") { listed.push(page.json_at("items.{i}")) }
    after = page.json_at("next")
  }

  listed
}

// Dispatchers are shown just what the couriers are, however the pages are cut.
fn Mirror.check(self, limit: Int) {
  shown = @couriers.map(courier => @check_forecast(courier))
  expect @items("advice", limit) == shown.flat_map(each => each.0)
  expect @items("harm", limit) == shown.filter_map(each => each.1)
}

// Compares the two lists at `path` with the giver's forecast, followed by the receiver's.
fn Mirror.check_joint_harm(self, reply: Reply, path: Str, couriers: [Int]) {
  theirs = couriers.map(id => forecast(@plan, @courier(id)))
  for list in ["late_orders", "overdue_bags"] {
    items = theirs.flat_map(
      own => List.filled_by(own.int_at("{list}.size"), i => own.json_at("{list}.{i}"))
    )
    expect reply.json_at("{path}.{list}") == "[{items.join(",")}]"
  }
}

// Compares a handoff's moves with the model's, and makes the last, which has to go as it was shown.
fn Mirror.check_moves(edit self, at: Int) {
  handoff = copy @model.handoffs[at]
  (reply, expected) = (moves_of(handoff.id), @model.moves(at))
  expect column(reply, "items", "run_id") == expected.map(id => "{id}").join(" ")

  // Whatever its planned start, a run is listed until the minute that it's forecast to set off,
  // with the bags or without.
  setting_off = expected.map(id => @model.sooner_start(at, @model.run(id)))
  for from in setting_off.flat_map(start => [start, start + 1]) {
    expect run_ids(moves_of(handoff.id, clock(from)))
      == expected.filter(id => @model.sooner_start(at, @model.run(id)) >= from)
  }

  to = @model.run(expected.last() else return)
  (item, couriers) =
    ("items.{expected.size - 1}", [@model.run(handoff.scooter_run).courier, to.courier])
  @check_joint_harm(reply, "{item}.before", couriers)
  expect move(handoff.id, to.id).status() == 204 and @model.move(at, to) is none
  @check_joint_harm(reply, "{item}.after", couriers)

  position =
    @model.pickups(to.courier).find_where(each => each.id == handoff.id) else panic("it has moved")
  own = forecast(@plan, @courier(to.courier))
  expect own.int_at("pickups.{position}.taken.run_id") == to.id
  expect own.text_at("pickups.{position}.taken.at") == reply.text_at("{item}.starts_at")
}

// Reports each of a scooter's runs in turn as gone, as README.md tells them to.
fn Mirror.follow_advice(self, scooter: Person) {
  at_first = forecast(@plan, scooter)
  for i, run in @model.runs_of(scooter.id) {
    delay = at_first.int_at("runs.{i}.start.delay_minutes")
    expect report(scooter, run.id, delay, gone: true).status() == 204
    now = forecast(@plan, scooter)
    for list in ["runs", "pickups", "late_orders", "overdue_bags"] {
      expect now.json_at(list) == at_first.json_at(list)
    }
  }
}

// ## Tests

test "the server agrees with a plan that's kept in plain lists" (drawn: DrawnPlan) {
  set_time_limit(5m)
  with_server(() => {
    var mirror = add_mirror(drawn)
    mirror.check(limit: 2)
    for i, step in drawn.steps {
      mirror.take_step(step)
      mirror.check(limit: 1 + i % 2)
    }

    for handoff in 0..mirror.model.handoffs.size { mirror.check_moves(handoff) }
    mirror.check(limit: 2)
  })
}

test "a run keeps the same reports as in the model, whatever each says of gone" (
  sent: [(DrawnReport, Bool?); 8],
) {
  set_time_limit(5m)
  with_server(() => {
    scooter = add_person("Scooter", "scooter")
    id = add_run(add_plan(), scooter, clock(0), clock(4))
    var run = ModelRun { id, courier: scooter.id, is_vans: false, start: 0, end: 4 }
    for (DrawnReport { after, minutes }, gone) in sent {
      reply = report(scooter, id, minutes, clock(after), gone)
      expect reply.status() == if run.report(after, minutes, gone else false) { 204 } else { 409 }
      saved =
        test_db.rows("select to_char(from_at, 'FMMI: ') || minutes from report order by from_at")
      expect saved.map(row => row[0])
        == run.reports.keys().sorted().map(from => some("{from}: {run.reports[from]}"))
    }
  })
}

test "a courier who follows the advice, and reports each run as gone, changes no time" (
  drawn: DrawnPlan,
  own_delays: [DrawnReport; 6],
) {
  set_time_limit(5m)
  with_server(() => {
    var mirror = add_mirror(drawn)

    // The last six runs are the scooters'.
    for i, own in own_delays { mirror.delay(6 + i, own.after, own.minutes) }
    for step in drawn.steps { mirror.take_step(step) }
    for scooter in mirror.couriers[2..] { mirror.follow_advice(scooter) }
  })
}

test "whatever was reported, a scooter can open all of its runs to moves again" (drawn: DrawnPlan) {
  set_time_limit(5m)
  with_server(() => {
    var mirror = add_mirror(drawn)
    for step in drawn.steps { mirror.take_step(step) }
    for handoff in 0..mirror.model.handoffs.size { mirror.take_step(:take_back(handoff)) }
    for scooter in mirror.couriers[2..] {
      theirs = mirror.model.runs_of(scooter.id)
      first = theirs.first() else continue
      expect report(scooter, first.id, 0, gone: false).status() == 204
      for run in theirs {
        handoff = mirror.model.handoffs.first_where(each => each.arrives <= run.start) else continue
        expect move(handoff.id, run.id).status() == 204
      }
    }
  })
}
