# Courier Handoff Delays

Across Istanbul, grocery vans pass bags to scooter couriers, who deliver them. When a van is late, each
courier has to choose between waiting for its bags, which holds up their other orders, and leaving
without them. This HTTP service carries the van's delay through every handoff that follows, shows the
late orders and overdue chilled bags under each choice, and advises which to take. Dispatchers can also
find another scooter for late bags, and move them to it. It keeps its data in Postgres.

## A working day
1. **A dispatcher enters a plan,** which is usually one day's work. Each van and scooter has *runs*,
   with a planned start and end. At a *handoff*, a van drops the bags of some orders, and a scooter
   takes them as one of its runs starts. Each order has a planned delivery and a promised time, and is
   *late* after that promise. A chilled bag has a limit of its own, and is *overdue* after that.
2. **A courier who falls behind reports the delay.** The service pushes it through their later runs and
   handoffs, and lets spare minutes absorb it. A handoff is *threatened* if its scooter could now start
   before the bags are there.
3. **Each scooter courier reads their forecast,** which tells them to wait or to leave at each
   threatened handoff. The dispatcher can set a *grace* of a few minutes, so that nobody rides off when
   the van is nearly there.
4. **They report each run as *gone* when it sets off,** with the minutes that it's starting late,
   including any wait. The service never looks at the clock, so until then it assumes that the run can
   still wait, and later news can change the advice. They also report any bags that they left, or better
   news of the van can put those back on the run.
5. **Left bags go with a later run of the same courier.** An order's *ride* is how long after its run's
   start it was planned to be delivered, and it takes at least that long on any run. So a long ride can
   lengthen a short run. An order that no run will deliver, as when the day's last run has left it, is
   *stranded*.
6. **The dispatcher watches the plan's *harm*,** which is all of its late orders and overdue bags. To
   save some, they ask which other scooters at the same place could take a handoff, and *move* it to
   one.

## Try it
You need the Stet toolchain, Postgres 14 or later, and curl 7.82 or later. In this folder, start the
server:

```sh
export ADMIN_TOKEN=a-token-for-trying-it
stet run
```

That builds the program, starts a database of its own, and says where that keeps its data. When it
prints `ready 8080`, open a second terminal. The commands below count on an empty database, so to run
them again, stop the server with Ctrl-C and remove that folder.

This plans a morning in which the van turns out to be 20 minutes late:

```sh
export ADMIN_TOKEN=a-token-for-trying-it
api() { route=$1; shift; curl -s "127.0.0.1:8080$route" -H "Authorization: Bearer $ADMIN_TOKEN" "$@"; echo; }

api /accounts --json '{"name": "Van 34", "role": "van"}'
api /accounts --json '{"name": "Ayşe", "role": "scooter"}'
api /plans --json '{"name": "Kadıköy, Monday"}'
api /plans/1/runs --json '{"courier_id": 2, "starts_at": "2027-03-01T09:00:00+03:00", "ends_at": "2027-03-01T11:00:00+03:00"}'
api /plans/1/runs --json '{"courier_id": 3, "starts_at": "2027-03-01T10:00:00+03:00", "ends_at": "2027-03-01T10:50:00+03:00"}'
api /plans/1/runs --json '{"courier_id": 3, "starts_at": "2027-03-01T11:00:00+03:00", "ends_at": "2027-03-01T11:50:00+03:00"}'
api /plans/1/handoffs --json '{"van_run_id": 1, "scooter_run_id": 2, "place": "Moda", "arrives_at": "2027-03-01T09:55:00+03:00",
  "orders": [{"reference": "A-17", "planned_at": "2027-03-01T10:20:00+03:00", "due_at": "2027-03-01T10:45:00+03:00",
    "bags": [{"label": "bread"}, {"label": "milk", "chilled_until": "2027-03-01T11:00:00+03:00"}]}]}'
api /runs/1/delays --json '{"minutes": 20}'
api /plans/1/advice
```

Ayşe is advised to `wait` until 10:15. If she left, A-17 would be 35 minutes late and its milk overdue.

Say that she sets off at 10:00 all the same, and that Burak starts from the same corner at 10:20:

```sh
api /accounts --json '{"name": "Burak", "role": "scooter"}'
api /plans/1/runs --json '{"courier_id": 4, "starts_at": "2027-03-01T10:20:00+03:00", "ends_at": "2027-03-01T10:50:00+03:00"}'
api /plans/1/handoffs --json '{"van_run_id": 1, "scooter_run_id": 4, "place": "Moda", "arrives_at": "2027-03-01T09:55:00+03:00",
  "orders": [{"reference": "B-4", "planned_at": "2027-03-01T10:30:00+03:00", "due_at": "2027-03-01T11:00:00+03:00",
    "bags": [{"label": "rice"}]}]}'
api /runs/2/delays --json '{"minutes": 0, "gone": true}'
api /handoffs/1/left-behind -X PUT --json '{"run_id": 2}'
api /handoffs/1/moves -G --data-urlencode from=2027-03-01T10:05:00+03:00
api /handoffs/1/scooter-run -X PUT --json '{"run_id": 4}'
api /plans/1/harm
```

Burak's run 4 is listed, with A-17 and its milk under `before`, and nothing under `after`. Once the
bags are moved, he delivers them at 10:40, and the plan has no harm.

Here the dispatcher sent everything. In real use, each courier has a token from
`POST /accounts/:id/token`, and reads their own forecast and sends their own reports.

## Running it for real
Build it with `stet release`, and run what that writes to out/ with these settings. It creates its own
tables, and any number of copies can share a database.

| Setting | |
|-|-|
| `DATABASE_URL` | The database |
| `ADMIN_TOKEN` | The bearer token of account 1, the first dispatcher, of at least 16 bytes |
| `HOST`, `PORT` | Where it listens, which is 127.0.0.1:8080 unless you set them |
| `HOSTS` | The names that it's called by, if it has any |

## Routes
| Route | Who | |
|-|-|-|
| `POST /accounts`, `GET /accounts` | Dispatchers | A `role` is `van`, `scooter` or `dispatcher` |
| `POST /accounts/:id/token` | Dispatchers | A new bearer token, which ends the account's last one. For account 1, change `ADMIN_TOKEN` instead |
| `POST /plans`, `GET /plans` | Dispatchers | A plan is work that belongs together, such as a day's |
| `PUT /plans/:id/grace` | Dispatchers | `{"minutes"}`, a whole number from 0 to 15. `GET /plans` shows it as `grace_minutes` |
| `POST /plans/:id/runs`, `DELETE /runs/:id` | Dispatchers | `{"courier_id", "starts_at", "ends_at"}` |
| `GET /runs?plan_id=&courier_id=` | Anyone | Couriers get only their own |
| `POST /plans/:id/handoffs`, `DELETE /handoffs/:id` | Dispatchers | A van drops bags, which a scooter takes as its run starts. An order's `planned_at` is its planned delivery, and `due_at` is the promise |
| `POST /runs/:id/delays` | Its courier | `{"minutes", "from", "gone"}` |
| `PUT /handoffs/:id/left-behind` | Its scooter | `{"run_id"}` says that this run has gone without the bags. `DELETE` takes that back |
| `PUT /handoffs/:id/scooter-run` | Dispatchers | `{"run_id"}` moves the whole handoff to that run, of any scooter in the plan |
| `GET /handoffs/:id/moves?from=` | Dispatchers | `{"run_id", "courier_id", "starts_at", "before", "after"}` for each move that would help, best first. It saves nothing, and has no pages |
| `GET /plans/:id/couriers/:id/forecast` | That courier | Their advice, and their runs, handoffs and deliveries if they follow it |
| `GET /plans/:id/advice` | Dispatchers | Every threatened handoff, with the late orders and overdue bags under each choice |
| `GET /plans/:id/harm` | Dispatchers | `{"courier_id", "late_orders", "overdue_bags"}` for each scooter whose forecast has either, whatever the cause, in order of id |
| `GET /healthz` | No token needed | It says that the server is up, even if the database isn't |

Dispatchers may do all that couriers may. Times are RFC 3339 on a whole minute, and replies give them
in Istanbul's time. A list takes `limit`, and goes on with `after=` its `next` until that's absent or
null, even if a page is empty. A write that's repeated within a day with the same `idempotency-key`
is done once, except that each request for a token makes a new one.

## The rules in full
### Reporting a delay
A report gives the run's whole delay, and isn't added to earlier ones. It covers all that was
planned for `from` or later, or the whole run if that's left out, and replaces what was reported of
that part, except as below. It doesn't include the minutes that left or moved orders add to that run,
and its `from` has to be within the run's planned times.

A run that sets off 5 minutes late is reported as `{"minutes": 5, "gone": true}`. Setting off is no
news of a longer delay that's still to come, so such a report keeps each of the run's reports that has
both a later `from` and more minutes. To take one of those back, report with no `gone`, or with
`"gone": false`.

A run never has more than 20 reports, and the ones that are kept count toward that. If there would be
more, the new one gets 409 `too_many_reports`. A refused report saves nothing.

### Runs that have gone
A run has gone once it, or a later run of its courier in the plan, is reported so, or is reported to
have left any bags, even ones that have moved since.

- It gets no advice and waits for nothing. It starts when it's ready, so a wait counts only if it's
  reported. Bags that come later go on like any left bags.
- A move to it is refused, and is never listed.
- `"gone": false` takes back every report that this run or a later one has gone, even one that a move
  made final. It gets 409 `run_has_gone` while a standing left-behind report names this run or a later
  one.
- Leaving `gone` out, or removing the run, takes nothing back.
- `gone` on a van's run gets 400 `not_a_scooter`.

### Rides and stranded orders
An order's ride is the minutes from the planned start of the run that it was entered for to its
`planned_at`. Whichever run takes it, it's delivered that long after that run's planned start, plus the
run's delay at that point. Past the run's planned end, that's the delay at its planned end, without any
added minutes.

A run ends no sooner than its last delivery, so the longest ride of a left or moved
order can lengthen it. The end's `expected` and `delay_minutes` show that, and the next run can't start
until then.

An order is stranded if no run takes its bags. It's also stranded if it would be delivered more than 360
minutes after the planned end of the run that takes them. It then doesn't lengthen that run, and its
handoff is still shown as `taken`. A stranded order's `expected_at` is null. It counts as late, and its
chilled bags as overdue.

### Advice
A handoff is threatened if its scooter's run hasn't gone, and could start before the bags arrive. Bags
that are left go with that courier's first run that starts once they're there. Both choices assume that
later advice is followed. The first of these that tells them apart is the `reason`:

1. `waiting_breaks_chilled_limit`: leave, since some bag is overdue only if the courier waits
2. `fewer_overdue_bags`
3. `fewer_stranded_orders`
4. `fewer_late_orders`
5. `earlier_deliveries`, in total minutes
6. `no_difference`: wait

### The grace
A plan's grace is 0 until it's set, and can be changed at any time. If `bags_arrive_at` is no more than
the grace after `ready_at`, the advice is to `wait`. That keeps its `reason` if the comparison favors
waiting anyway, and otherwise it's `within_grace`. Both choices are still shown in full, so you can see
what the grace costs.

- It never overrules `waiting_breaks_chilled_limit`.
- It counts from `ready_at`, so waiting for one van doesn't start it again for the next. A van beyond
  it is weighed against the best of the shorter waits, which may be one that the grace decided.
- Each run has the whole grace, also for left bags that it may wait for. It never brings back a run
  that has gone.
- Forecasts, the later advice under each choice, the plan's harm and the listed moves all follow it.

### Making a move
A move makes a handoff another run's own, wherever that is and whatever harm follows. The handoff
keeps its id, van, place and arrival, and its orders their promises, chilled limits and rides. It's no
longer left behind, and a report that it was becomes final: that run has gone until `"gone": false`
says otherwise. Naming the run that it has changes nothing. Otherwise the first of these refuses a move:

1. 400 `wrong_run`: it isn't a scooter's run in this plan
2. 400 `arrives_too_late`: it's planned to start before the bags' planned arrival
3. 409 `run_has_gone`: it has gone
4. 409 `scooter_full`: its scooter would be over a quota

### Finding a move
A candidate is another scooter's run that the move would be accepted for, and that
has a handoff of its own at exactly the same `place`. The service never looks at the clock, so pass the
present time as `from`. These are tried, with ties going to the lower run id:

- the 20 candidates whose planned starts are nearest the bags' expected arrival, leaving out any that
  are before `from`
- the 10 latest that are planned to start before `from`. One of those is only listed if, without the
  move, it's forecast to start at `from` or later

A run is listed if that very run would take the bags, no bag would be overdue that isn't already, and
something improves: overdue bags, or else stranded orders, or else late orders. `starts_at` is when the
run would leave with the bags, and it isn't listed if that's before `from`. Items are ranked by what
they save, in that order, and then by run id. `before` and `after` have the `late_orders` and
`overdue_bags` of the giving scooter's forecast, followed by the receiving one's.

## Limits
A delay is at most 360 minutes. A courier's runs in different plans have to be that far
apart, so that no delay can cross between plans. In one plan a courier may have 40 runs, each with
reports for 20 of its parts, and a scooter 60 handoffs and 400 bags. Names have up to 100 characters.

A page of advice or harm covers up to 50 scooters, and ends with the one who brings it to 5,000
choices, orders and bags. At those limits a reply can be 200 MB, and a request may use 1 GiB of memory
to make it. A page of 50 such scooters can take over 10 s, and a smaller `limit` makes it quicker.
A search for moves makes up to 62 forecasts, and its reply can be over 90 MB. The slowest forecast
that we've found takes 2 s, for a full scooter with rides of six hours moved onto short runs. A search
of 31 of those has taken up to 151 s. A search, or a page of advice or harm, gets 504 after 5 minutes,
and a busy server may refuse a slow one with 429.

## What it doesn't allow for
- A chilled limit outranks everything else, bag by bag. On a last run, the advice will strand five
  chilled orders to keep one bag from being a minute over.
- The service never moves bags by itself, and the advice never counts on a move. No courier is given
  time to fetch left or moved bags, even if their run's other handoffs are across the city.
- The search tries one whole handoff at a time, and never a swap. It can miss a better run that's
  beyond those it tries, at a place that's spelled differently, or without a handoff.
- A run that's waiting isn't offered for bags that it would have had to leave sooner for, until its
  delay so far is reported.
- Only the run that takes the bags is compared with `from`. If the giver's run is waiting for them,
  `after` has it leave when it was ready, which may have passed. So report its delay so far first.
- A van never waits for a late scooter, so the bags lie at the handoff until that comes. Delays pass
  from vans to scooters, and never back.
- A choice's lists leave out the orders that an earlier run delivers, so they aren't the day's total.
  The plan's harm has that.
- A run never makes up time on its way. A van that has caught up can only say so by correcting its
  report, and then its earlier handoffs are shown as on time too.
- A wait that's reported without `gone` counts as the courier's own delay. So it starts the grace again,
  and can change the advice for their earlier runs that aren't known to have gone.
- A wait that isn't reported is lost once its run has gone. That run is then shown as starting when it
  was ready, without the bags that it waited for.
- Removing a run drops its delays, so report them again if it's added again.
- Only one later run may wait for left bags: the last that can start before they arrive. So a better
  wait can be missed.
- A courier can't say that a run has its bags. So a van's report with no `from` makes bags late that
  were already handed over, and takes them off a run that has gone with them.

## What's proved and what's only tested
`stet prove` checks the proofs, and `stet test --scripts` runs the tests. The proofs cover the
calculation, from the rows that were read from the database to the values in the reply. They hold for
any plan, whenever the calculation finishes. They take the rules above and in NOTES.md as given, such
as that left bags need no time to fetch.

### Proved
- *From a van to its handoffs* (src/vans.stet, src/schedules.stet). A report reaches each later
  handoff of that van, less just the spare minutes in between. A handoff is late for no other reason,
  and never by more than the van's longest report. A scooter's forecast uses those delays, the grace,
  and all of its runs, reports, handoffs, orders and bags that were read.
- *Bags and orders* (src/shifts.stet). No bag leaves a handoff, or is delivered, before it arrives
  there. Bags go with the first run that can take them. No order is delivered in less than its ride.
  Once it's taken, only the limit of 360 minutes can strand it.
- *Runs* (src/runs.stet, src/shifts.stet). No courier starts a run before finishing the previous one
  and its deliveries. Only that, their own report or a wait for bags makes a run start late. Apart from
  a report, only an order whose ride is longer than the run makes it take longer.
- *Delays.* They're whole minutes, and never grow by being passed on. A delivery is as late as its run's
  start, or as a report for that part of the run if that's longer. No start or delivery is later than
  the longest delay of the courier or their bags, plus the minutes that such long rides added to
  earlier runs. All of this counts from the plan of the run that makes the delivery, so an order that's
  left for a later run can be much further behind its own.
- *Advice* (src/choices.stet, src/advice.stet). Every threatened handoff gets advice, and no other
  does. If bags are left, the last run that can start before they arrive is advised too, unless it has
  gone. Under `wait` the run takes the bags, and under `leave` it sets off before they arrive. Under
  both, earlier runs go as forecast and later ones follow their advice. The choice and its reason follow
  the order above and the grace, and the forecast is what's shown under each advised choice. That isn't
  always the best of all possible days.
- *Runs that have gone* (src/gone_runs.stet, src/advice.stet). A run counts as gone just if a report
  that was read says so of it or a later run, or says that one of those left some bags. It's never
  advised, and starts as soon as its report and the previous run allow. Once the earlier runs have gone,
  an accepted report that the next has gone, with its forecast delay, changes no start, end or
  delivery, whatever was reported before.
- *New reports* (src/runs.stet). One that's accepted changes nothing that's reported for before its
  `from`. With `"gone": true` it shortens no delay that has a later `from`, and otherwise it sets the
  reported delay for all the rest of the run. Refusing a report, and saving the ones that stand, are
  only tested.
- *The grace* (src/advice.stet, src/views.stet). If threatened bags come within the grace of `ready_at`,
  the courier is advised to wait, unless that alone would break a chilled bag's limit. For later bags,
  or with a grace of 0, the comparison alone decides, and the reason is never `within_grace`. A wait
  that's reported without `gone` moves `ready_at`, so this doesn't limit the courier's total wait.
- *Chilled bags.* If waiting is advised, even for the grace, each bag that's overdue under `wait` is
  overdue under `leave` too. Following all of the advice spoils no bag that would be in time if the
  courier never waited.
- *Replies* (src/harm.stet, src/views.stet). A forecast shows the times that were worked out, with all
  of its late orders and overdue bags, and no others. Each choice lists its own in the same way, except
  for orders that an earlier run delivers, which the choice doesn't affect.
- *Pages* (src/views.stet). No courier who was read for a page is skipped, up to its `next`. A page of
  advice has all of their advice. A page of harm has just those with a late order or an overdue bag,
  each once, with their forecast's lists.
- *Listed moves* (src/move_search.stet, src/trial_move.stet). A move is tried on a copy of the plan, in
  which only that handoff's run differs, and its left-behind report is final. `before`, `after` and
  `starts_at` are what the two scooters' forecasts show without the move and with it. Each bag that's
  overdue in `after` is overdue in `before`, and no `starts_at` is before `from`. Of the runs that are
  tried, just those that meet the rules under "Finding a move" are listed, best first.

### Only tested
- The SQL is only tested, and so is writing the JSON. That covers what each handler saves or refuses,
  which rows are read for a forecast, and which couriers are read for a page of advice or harm, in what
  order. These are run on generated plans, beside a model.
- A page of advice has nothing but the advice in its couriers' forecasts, each piece once.
- A grace that's set is saved, and a forecast reads its own plan's.
- A move is refused just when the rules say. One that's made gives what was listed, and leaves each
  order and bag unchanged with one scooter, within its quotas.
- The search for moves tries the right runs, so none that has gone is listed.
- A report that a run has gone is saved, and can be taken back.
- Once bags are reported as left, and the runs so far as gone with their delays, the forecast is
  what was shown under `leave`.
- A reply's other details are right, such as a handoff's place, and times are read and written
  correctly.
- Each caller sees and changes only what they may. A scooter's reports and orders make no difference to
  what its van or another scooter is sent. Ids are counters, so they do show how many rows there are.
- Writes that race or are repeated keep to the rules, and the limits hold. That a forecast finishes,
  without a panic, is tested on generated shifts and by test/largest.py, which runs the built program
  at the limits. slow/moves.sh runs its slowest search for moves, which takes too long for CI.

### Checked at run time
The database refuses any write, even another program's, after which:
- a courier's runs overlap, or their plans are less than 360 minutes apart
- a report is outside its run, over 360 minutes, or smaller than one for an earlier part of the run
- a handoff's runs are in different plans, or its bags are planned outside the van's run or after the
  scooter's starts, or were left by an earlier run than their own
- an order is entered twice, is planned outside its plan or the run that it was entered for, or has no
  bags, or a handoff has no orders
- a plan's grace is outside 0 to 15
- account 1 has a stored token

That a handoff goes from a van to a scooter is only checked as it's added or moved, and the quotas
only by the handlers. Each forecast also checks that its runs are in order, that none starts or ends
more than 360 minutes late, and that bags are planned to arrive by the start of their run. It fails
with 500 if another program has saved a time that isn't a whole minute.

NOTES.md has the remaining rules, and AGENTS.md says where things are in the code.
