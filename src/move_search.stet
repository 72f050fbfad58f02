// Tries moving a handoff to other scooters' runs, and lists the moves that would help.
import json { Json }
import ./harm { LateOrder, OverdueBag }
import ./plans { PlannedRun }
import ./runs { Minute }
import ./schedules { Rows }
import ./times { Time }
import ./views { Harm, harm_and_taker, harm_for }

const max_tried = 20

// The candidates to try, for bags that are expected at `arrival`.
pub fn nearest(candidates: [PlannedRun], arrival: Minute) -> List<PlannedRun> {
  var found = candidates.sorted_by(run => ((run.starts_at.minute - arrival).abs(), run.id))
  found.truncate(max_tried)
  found
}

// The lists of the giving scooter's forecast, followed by the receiving one's.
pub data JointHarm { late_orders: List<LateOrder>, overdue_bags: List<OverdueBag> }

fn joint_harm(giver: Harm, receiver: Harm) -> JointHarm {
  JointHarm {
    late_orders: giver.late_orders + receiver.late_orders,
    overdue_bags: giver.overdue_bags + receiver.overdue_bags,
  }
}

fn JointHarm.stranded_orders(self) -> Size {
  @late_orders.count(order => order.expected_at is none)
}

pub data Move { run_id: Int, courier_id: Int, starts_at: Time, before: JointHarm, after: JointHarm }

// How many more overdue bags, stranded orders and late orders there are after it. Lower is better.
fn Move.change(self) -> (Int, Int, Int) {
  (
    @after.overdue_bags.size - @before.overdue_bags.size,
    @after.stranded_orders() - @before.stranded_orders(),
    @after.late_orders.size - @before.late_orders.size,
  )
}

fn Move.spoils_a_bag(self) -> Bool {
  @after.overdue_bags.any(
    bag => not @before.overdue_bags.any(
      other => other.order == bag.order and other.label == bag.label
    )
  )
}

pub data Moves is Json { items: List<Move> }

// `rows` has to cover the giver, who has the handoff now, and the couriers of the runs to try.
pub fn find_moves(rows: Rows, handoff_id: Int, giver_id: Int, tried: [PlannedRun]) -> Moves {
  require every run in tried { run.courier_id != giver_id }

  // Forecasts take nearly all of the time, so none is made twice. What the giver keeps is the same
  // wherever the bags go.
  first = tried.first() else return Moves { items: [] }
  giver_before = harm_for(rows.scooter(giver_id))
  giver_after = harm_for(rows.after_move(handoff_id, first).scooter(giver_id))
  var receivers_before = Map<Int, Harm>(), items = List<Move>()
  for run in tried {
    id = run.courier_id
    (receiver_after, taker) =
      harm_and_taker(rows.after_move(handoff_id, run).scooter(id), handoff_id)
    taken = taker else continue
    if taken.run_id != run.id { continue }

    if not receivers_before.has(id) { receivers_before[id] = harm_for(rows.scooter(id)) }
    move = Move {
      run_id: run.id,
      courier_id: id,
      starts_at: taken.at,
      before: joint_harm(giver_before, receivers_before[id]),
      after: joint_harm(giver_after, receiver_after),
    }

    if move.change() < (0, 0, 0) and not move.spoils_a_bag() { items.push(move) }
  }

  Moves { items: items.sorted_by(move => (move.change(), move.run_id)) }
}
