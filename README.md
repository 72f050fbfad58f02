# Courier Handoff Delays

An HTTP service on Postgres that carries a late grocery van's delay through every handoff that
follows, and advises which scooter couriers should wait and which should leave.

## Running it
It needs Postgres 14 or later. Build it with `stet release`, and run what that writes to out/ with
these settings. It creates its own tables.

| Setting | |
|-|-|
| `DATABASE_URL` | The database |
| `ADMIN_TOKEN` | The first dispatcher's bearer token, of at least 16 bytes |
| `HOST`, `PORT` | Where it listens, which is 127.0.0.1:8080 unless you set them |
| `HOSTS` | The names that it's called by, if it has any |

On an empty database, this plans a morning in which the van turns out to be 20 minutes late:

```sh
api() { path=$1; shift; curl -s "127.0.0.1:8080$path" -H "Authorization: Bearer $ADMIN_TOKEN" "$@"; echo; }

api /accounts --json '{"name": "Van 34", "role": "van"}'
api /accounts --json '{"name": "Ayşe", "role": "scooter"}'
api /plans --json '{"name": "Kadıköy, Monday"}'
api /plans/1/runs --json '{"courier_id": 2, "starts_at": "2027-03-01T09:00:00+03:00", "ends_at": "2027-03-01T11:00:00+03:00"}'
api /plans/1/runs --json '{"courier_id": 3, "starts_at": "2027-03-01T10:00:00+03:00", "ends_at": "2027-03-01T10:50:00+03:00"}'
api /plans/1/runs --json '{"courier_id": 3, "starts_at": "2027-03-01T11:00:00+03:00", "ends_at": "2027-03-01T11:50:00+03:00"}'
api /plans/1/handoffs --json '{"van_run_id": 1, "scooter_run_id": 2, "place": "Moda", "arrives_at": "2027-03-01T09:55:00+03:00",
  "orders": [{"reference": "A-17", "planned_at": "2027-03-01T10:20:00+03:00", "due_at": "2027-03-01T10:45:00+03:00",
    "bags": [{"label": "bread"}, {"label": "milk", "chilled_until": "2027-03-01T11:00:00+03:00"}]}]}'
api /runs/1/delays --json '{"minutes": 20}'
api /plans/1/advice
```

Ayşe is advised to `wait` until 10:15. If she left, A-17 would be 35 minutes late and its milk overdue.

## Routes
| Route | Who | |
|-|-|-|
| `POST /accounts`, `GET /accounts` | Dispatchers | A `role` is `van`, `scooter` or `dispatcher` |
| `POST /accounts/:id/token` | Dispatchers | A new bearer token, which ends the account's last one |
| `POST /plans`, `GET /plans` | Dispatchers | A plan is work that belongs together, such as a day's |
| `POST /plans/:id/runs`, `DELETE /runs/:id` | Dispatchers | |
| `GET /runs?plan_id=&courier_id=` | Anyone | Couriers get only their own |
| `POST /plans/:id/handoffs`, `DELETE /handoffs/:id` | Dispatchers | A van drops bags, which a scooter takes as its run starts. An order's `planned_at` is its planned delivery, and `due_at` is the promise |
| `POST /runs/:id/delays` | Its courier | `{"minutes", "from"}` |
| `PUT /handoffs/:id/left-behind` | Its scooter | `{"run_id"}` says that this run has gone without the bags. `DELETE` takes that back |
| `GET /plans/:id/couriers/:id/forecast` | That courier | Their advice, and their runs, handoffs and deliveries if they follow it |
| `GET /plans/:id/advice` | Dispatchers | Every threatened handoff, with the late orders and overdue bags under each choice |
| `GET /healthz` | No token needed | |

Dispatchers may do all that couriers may. Times are RFC 3339 on a whole minute, and replies give them
in Istanbul's time. A list takes `limit`, and goes on with `after=` its `next` until that's absent or
null, even if a page is empty. A write that's repeated with the same `idempotency-key` is done once.

**A report** gives the run's whole delay, and isn't added to earlier ones. It covers all that was
planned for `from` or later, or the whole run if that's left out, and replaces what was reported of
that part. A courier who has waited should report that delay, and one who has left should report the
bags. Until then, later news can change the advice.

**Advice.** A handoff is threatened if its scooter could start before the bags arrive. Bags that are
left go with that courier's first run that starts once they're there. If there's none they're
stranded, and count as late and, if chilled, overdue. Both choices assume that later advice is
followed. The first of these that tells them apart is the `reason`:

1. `waiting_breaks_chilled_limit`: leave, since some bag is overdue only if the courier waits
2. `fewer_overdue_bags`
3. `fewer_stranded_orders`
4. `fewer_late_orders`
5. `earlier_deliveries`, in total minutes
6. `no_difference`: wait

**Limits.** A delay is at most 360 minutes. A courier's runs in different plans have to be that far
apart, so that no delay can cross between plans. In one plan a courier may have 40 runs, each with
reports for 20 of its parts, and a scooter 60 handoffs and 400 bags. Names have up to 100 characters.

## What's checked
**Proved,** of the calculation for any one courier's runs, handoffs and reports:
- No bag leaves a handoff, or is delivered, before it arrives there. Nor is it passed over by a run
  that could take it.
- No courier starts a run before finishing the previous one, and no run starts later than that, its
  reports and its own wait require.
- No run starts with a longer delay than the longest that was reported or came with a handoff. Delays
  are whole minutes by their type.
- If waiting is advised, every chilled bag that's in time under the leaving that it's compared with
  is also in time under waiting. Leaving isn't chosen if waiting would deliver every order as soon.

**Only tested:**
- Finding the threatened handoffs and the two timetables to compare at each, the order of the other
  reasons, and that the forecast follows the advice. These are run on generated shifts, beside a slow
  model.
- Reading a plan from the database, carrying a van's delay to its handoffs, and writing the replies,
  including their lists of late orders and overdue bags.
- Who may see and change what, writes that race or are repeated, and the limits. test/largest.py runs
  the built program at them.

**Checked at run time:** the database refuses runs that overlap, and an order that's entered twice.
Each forecast checks that its runs are in order, and that bags are planned to arrive before their run.

NOTES.md has the open questions and the remaining rules.
