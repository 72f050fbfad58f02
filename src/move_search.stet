// Tries moving a handoff to other scooters' runs, and lists the moves that would help.
// candidates.stet chooses the runs.
import json { Json }
import ./harm { LateOrder, OverdueBag, has_all_bags }
import ./plan_rows { Rows }
import ./plans { PlannedRun }
import ./schedules { scooter_schedule }
import ./times { Time, is_before }
import ./trial_move { after_move }
import ./views { Harm, Outlook, harm_for, outlook }

// The lists of the giving scooter's forecast, followed by the receiving one's.
pub data JointHarm { late_orders: List<LateOrder>, overdue_bags: List<OverdueBag> }

fn joint_harm(giver: Harm, receiver: Harm) -> JointHarm {
  claim result.late_orders == giver.late_orders + receiver.late_orders
  claim result.overdue_bags == giver.overdue_bags + receiver.overdue_bags

  JointHarm {
    late_orders: giver.late_orders + receiver.late_orders,
    overdue_bags: giver.overdue_bags + receiver.overdue_bags,
  }
}

fn JointHarm.stranded_orders(self) -> Size {
  @late_orders.count(order => order.expected_at is none)
}

pub data Move { run_id: Int, courier_id: Int, starts_at: Time, before: JointHarm, after: JointHarm }

// How many more overdue bags, stranded orders and late orders there are after it. Lower is better.
fn Move.change(self) -> (Int, Int, Int) {
  (
    @after.overdue_bags.size - @before.overdue_bags.size,
    @after.stranded_orders() - @before.stranded_orders(),
    @after.late_orders.size - @before.late_orders.size,
  )
}

fn Move.spoils_a_bag(self) -> Bool {
  @after.overdue_bags.any(
    bag => not @before.overdue_bags.any(
      other => other.order == bag.order and other.label == bag.label
    )
  )
}

fn Move.helps(self) -> Bool {
  claim result == is_helpful(self)

  @change() < (0, 0, 0) and not @spoils_a_bag()
}

pub data Moves is Json { items: List<Move> }

// `rows` has to cover the giver, who has the handoff now, and the couriers of the runs to try.
pub fn find_moves(
  rows: Rows,
  handoff_id: Int,
  giver_id: Int,
  tried: [PlannedRun],
  from: Time?,
) -> Moves {
  require every run in tried { run.courier_id != giver_id }

  // No listed move spoils a chilled bag that would otherwise be in time.
  claim every move in result.items {
    has_all_bags(move.before.overdue_bags, move.after.overdue_bags)
  }

  // No listed move starts before `from`.
  claim if from is some(time) {
    every move in result.items { move.starts_at.minute >= time.minute }
  }

  // Each helps, and shows just what the two scooters' forecasts have before and after it's made.
  claim every move in result.items {
    is_helpful(move) and any run in tried {
      (run.id, run.courier_id) == (move.run_id, move.courier_id)
        and if preview(rows, handoff_id, giver_id, run, from) returns shown { shown == some(move) }
    }
  }

  // No such move is left out.
  claim every run in tried {
    if preview(rows, handoff_id, giver_id, run, from) is some(move) and is_helpful(move) {
      result.items.has(move)
    }
  }

  // The best come first.
  claim every i in 1..result.items.size { not ranks_above(result.items[i], result.items[i - 1]) }

  first = tried.first() else return Moves { items: [] }
  var trials = Trials(rows, handoff_id, giver_id, first), items = List<Move>()
  for at, run in tried {
    invariant (trials.rows, trials.handoff_id, trials.giver_id) == (rows, handoff_id, giver_id)
    invariant every move in items {
      is_helpful(move) and any i in 0..at {
        (tried[i].id, tried[i].courier_id) == (move.run_id, move.courier_id)
          and if preview(rows, handoff_id, giver_id, tried[i], from) returns shown {
            shown == some(move)
          }
      }
    }

    invariant every i in 0..at {
      if preview(rows, handoff_id, giver_id, tried[i], from) is some(move) and is_helpful(move) {
        items.has(move)
      }
    }

    if trials.move_to(run, from) is some(move) and move.helps() { items.push(move) }
  }

  Moves { items: items.sorted_by(move => (move.change(), move.run_id)) }
}

// ## Trying each run

// Forecasts take nearly all of a search's time, so this keeps those that its runs share.
type Trials {
  rows: read Rows,
  handoff_id: Int,
  giver_id: Int,
  giver_before: Harm,
  giver_after: Harm,
  // By courier, once a run of theirs would take the bags.
  receivers_before: Map<Int, Outlook> = Map(),
}
  // Each is the forecast that would be made afresh.
  claim if harm_for(scooter_schedule(@rows, @giver_id)) returns fresh { fresh == @giver_before }
  claim every run: PlannedRun {
    if run.courier_id != @giver_id
        and harm_for(
          scooter_schedule(after_move(@rows, @handoff_id, run), @giver_id)
        ) returns fresh {
      fresh == @giver_after
    }
  }

  claim every id, known in @receivers_before {
    if outlook(scooter_schedule(@rows, id)) returns fresh { fresh == known }
  }

// What the giver keeps is the same wherever the bags go, so any other scooter's run shows that.
fn Trials.new(rows: Rows, handoff_id: Int, giver_id: Int, any_run: PlannedRun) -> Trials {
  require any_run.courier_id != giver_id
  claim (result.rows, result.handoff_id, result.giver_id) == (rows, handoff_id, giver_id)

  giver_before = harm_for(scooter_schedule(rows, giver_id))
  giver_after = harm_for(scooter_schedule(after_move(rows, handoff_id, any_run), giver_id))
  prove every run: PlannedRun {
    if run.courier_id != giver_id
        and harm_for(scooter_schedule(after_move(rows, handoff_id, run), giver_id)) returns fresh {
      fresh == giver_after
    }
  } by {
    if run.courier_id != giver_id {
      trial_move.giver_keeps_the_same(rows, handoff_id, giver_id, any_run, run)
    }
  }

  Trials { rows, handoff_id, giver_id, giver_before, giver_after }
}

// The move to a run, whether or not it helps. It's none if that run wouldn't take the bags, or is
// forecast to start before `from`, with them or without.
fn Trials.move_to(edit self, run: PlannedRun, from: Time?) -> Move? {
  require run.courier_id != @giver_id
  claim (@rows, @handoff_id, @giver_id) == old (@rows, @handoff_id, @giver_id)
  claim if preview(@rows, @handoff_id, @giver_id, run, from) returns shown { shown == result }
  claim if result is some(move) {
    (move.run_id, move.courier_id) == (run.id, run.courier_id)
      and not is_before(move.starts_at, from)
  }

  id = run.courier_id
  after = outlook(scooter_schedule(after_move(@rows, @handoff_id, run), id))
  taken = try after.taken(@handoff_id)
  if taken.run_id != run.id or is_before(taken.at, from) { return none }

  if not @receivers_before.has(id) { @receivers_before[id] = outlook(scooter_schedule(@rows, id)) }
  before = @receivers_before[id]
  if before.starts.any(start => start.run_id == run.id and is_before(start.at, from)) {
    return none
  }

  Move {
    run_id: run.id,
    courier_id: id,
    starts_at: taken.at,
    before: joint_harm(@giver_before, before.harm),
    after: joint_harm(@giver_after, after.harm),
  }
}

// ## What a listed move has to be

spec fn is_helpful(move: Move) -> Bool {
  (before, after) = (move.before, move.after)
  if not has_all_bags(before.overdue_bags, after.overdue_bags) {
    false
  } else if after.overdue_bags.size != before.overdue_bags.size {
    after.overdue_bags.size < before.overdue_bags.size
  } else if stranded_count(after) != stranded_count(before) {
    stranded_count(after) < stranded_count(before)
  } else {
    after.late_orders.size < before.late_orders.size
  }
}

spec fn ranks_above(a: Move, b: Move) -> Bool {
  bags = (a.before.overdue_bags.size - a.after.overdue_bags.size)
    - (b.before.overdue_bags.size - b.after.overdue_bags.size)
  stranded = (stranded_count(a.before) - stranded_count(a.after))
    - (stranded_count(b.before) - stranded_count(b.after))
  late = (a.before.late_orders.size - a.after.late_orders.size)
    - (b.before.late_orders.size - b.after.late_orders.size)
  if bags != 0 { return bags > 0 }
  if stranded != 0 { return stranded > 0 }
  if late != 0 { return late > 0 }
  a.run_id < b.run_id
}

spec fn stranded_count(shown: JointHarm) -> Int {
  shown.late_orders.count(order => order.expected_at is none)
}

// A move as it's worked out from four whole forecasts, or none if that run wouldn't take the bags,
// or is forecast to start before `from`, with them or without. Only claims call this.
fn preview(rows: Rows, handoff_id: Int, giver_id: Int, run: PlannedRun, from: Time?) -> Move? {
  moved = after_move(rows, handoff_id, run)
  taken = try outlook(scooter_schedule(moved, run.courier_id)).taken(handoff_id)
  if taken.run_id != run.id { return none }
  receiver_before = outlook(scooter_schedule(rows, run.courier_id))
  if from is some(time)
      and (taken.at.minute < time.minute
        or receiver_before.starts.any(
          start => start.run_id == run.id and start.at.minute < time.minute
        )) {
    return none
  }

  Move {
    run_id: run.id,
    courier_id: run.courier_id,
    starts_at: taken.at,
    before: joint_harm(harm_for(scooter_schedule(rows, giver_id)), receiver_before.harm),
    after: joint_harm(
      harm_for(scooter_schedule(moved, giver_id)),
      harm_for(scooter_schedule(moved, run.courier_id)),
    ),
  }
}
