// How much one scooter may be given in one plan, by new handoffs or by moves.
import error
import sql { Row }
import ./access { Dispatcher }
import ./times { Time }

// These limit the work of a forecast.
const max_handoffs = 60
const max_bags = 400

// What a scooter has already.
pub data Load is Row {
  courier_id: Int,
  handoffs: Int,
  bags: Int,
  // The latest left_by_start of all its handoffs. A move needs that too, and so reads them only
  // once.
  last_left: Time?,
}

// Each of the scooters has to have a run in the plan. The counts leave out a handoff that's
// `moving`, which its scooter may be about to get again.
pub fn loads(
  dispatcher: Dispatcher,
  plan_id: Int,
  courier_ids: [Int],
  moving: Int? = none,
) -> sql.Rows<Load> {
  """
    select courier_id, max(left_by_start) as last_left,
      count(distinct handoff.id) filter (where handoff.id is distinct from {moving}) as handoffs,
      count(bag.label) filter (where handoff.id is distinct from {moving}) as bags
    from {access.runs(dispatcher)}
    left join {access.handoffs(dispatcher)} on scooter_run_id = run.id
    left join {access.orders(dispatcher)} on handoff_id = handoff.id
    left join {access.bags(dispatcher)}
      on bag.plan_id = grocery_order.plan_id and bag.reference = grocery_order.reference
    where run.plan_id = {plan_id} and courier_id = any({courier_ids})
    group by courier_id
    """
}

// Whether the scooter can take one more handoff, which has this many bags.
pub fn Load.has_room_for(self, bags: Int) -> Bool {
  @handoffs + 1 <= max_handoffs and @bags + bags <= max_bags
}

pub fn scooter_full() -> error.Error {
  error.conflict(
    "a scooter can have {max_handoffs} handoffs and {max_bags} bags in a plan",
    code: "scooter_full",
  )
}
