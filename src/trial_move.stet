// Makes a move in a copy of the rows, so that it can be forecast without being saved.
import ./gone_runs { is_left_since, is_reported_gone }
import ./plan_rows { GoneRow, HandoffRow, Rows }
import ./plans { PlannedRun }
import ./schedules { scooter_schedule }

// What would be read once a handoff has moved to another run, whose courier these rows cover.
pub fn after_move(rows: Rows, handoff_id: Int, run: PlannedRun) -> Rows {
  claim result.grace == rows.grace and result.runs == rows.runs and result.reports == rows.reports

  // A run that left the bags has still gone, and no other report is added or lost.
  claim every id: Int {
    every start: Int {
      is_reported_gone(result.gone, id, start)
        == (is_reported_gone(rows.gone, id, start) or any row in rows.handoffs {
          row.id == handoff_id and row.scooter_id == id and is_left_since(row, start)
        })
    }
  }

  // No order or bag is lost, copied or changed.
  claim result.orders == rows.orders
    and result.bags == rows.bags
    and result.handoffs.size == rows.handoffs.size
  claim every i, row in rows.handoffs {
    if row.id == handoff_id {
      is_moved_to(result.handoffs[i], row, run)
    } else {
      result.handoffs[i] == row
    }
  }

  moved = rows.handoffs.map(row => if row.id == handoff_id {
    HandoffRow { ..row, scooter_id: run.courier_id, scooter_run_id: run.id, left_by_start: none }
  } else {
    row
  })

  made_final = rows.handoffs.filter_map(row => {
    if row.id != handoff_id { return none }
    GoneRow { courier_id: row.scooter_id, starts_at: try row.left_by_start }
  })

  Rows { ..rows, gone: rows.gone + made_final, handoffs: moved }
}

spec fn is_moved_to(moved: HandoffRow, row: HandoffRow, run: PlannedRun) -> Bool {
  (moved.id, moved.van_id, moved.van_run_id) == (row.id, row.van_id, row.van_run_id)
    and (moved.place, moved.arrives_at, moved.rides_from)
      == (row.place, row.arrives_at, row.rides_from)
    and (moved.scooter_id, moved.scooter_run_id) == (run.courier_id, run.id)
    and moved.left_by_start is none
}

// What a scooter keeps is the same, whichever other scooter's run a handoff goes to.
pub proof fn giver_keeps_the_same(
  rows: Rows,
  handoff_id: Int,
  id: Int,
  a: PlannedRun,
  b: PlannedRun,
) {
  require a.courier_id != id, b.courier_id != id
  claim if scooter_schedule(after_move(rows, handoff_id, a), id) returns kept {
    scooter_schedule(after_move(rows, handoff_id, b), id) == kept
  }

  same_pickups(
    after_move(rows, handoff_id, a).handoffs,
    after_move(rows, handoff_id, b).handoffs,
    id,
  )
}

proof fn same_pickups(a: [HandoffRow], b: [HandoffRow], id: Int) {
  require a.size == b.size,
    every i, row in a {
      row == b[i] or (row.scooter_id != id and b[i].scooter_id != id)
    }

  claim a.filter(row => row.scooter_id == id) == b.filter(row => row.scooter_id == id)

  if a.size > 0 { same_pickups(a[..a.size - 1], b[..b.size - 1], id) }
}
