# Reviews

## 2027-01-09, at e36771b
One bug was found. All of this was run on the built program, with Postgres.

The examples start from the plan in the grace's ticket. A scooter has runs A 10:00–10:50 and B
11:00–11:50, and three vans each have a run 09:00–12:00. Each order has one dry bag and its own
handoff for A, planned for 09:55. Van 1 brings X, planned for 10:30 and due at 12:00. Van 2 brings W,
planned for 10:10 and due at 10:12.

### Bug: a courier who reports a wait, as README.md tells them to, gets the grace again
**Input.** This is the ticket's case 4, with one more step.
1. Van 3 brings V, planned for 10:20 and due at 12:00. Van 2 also brings U, planned for 10:15 and due
   at 10:21. The grace is 5. Van 1 reports 10 minutes, and van 3 reports 14.
2. A is rightly advised to `wait` for X until 10:05, and to `leave` V, which comes at 10:09. Only W is
   late, by 3 minutes.
3. The courier waits for X. README.md says "A courier who has waited should report that delay", so they
   send `POST /runs/A/delays {"minutes": 5}`. No van has any news.

**The right answer** is still to `leave` V at 10:05, for `fewer_late_orders`. The ticket and README.md
both say that "waiting for one van doesn't start it again for the next". With a grace of 0, the same
reports give just that answer.

**What it did.** V's `ready_at` became 10:05, and its advice `wait`, for `within_grace`. A starts at
10:09, which is 9 minutes on a grace of 5. W is 7 minutes late, and U, which was on time, is 3 late.

The ticket's case 3 does want a courier's own delay to move the grace, and it's sent by the same request.
So each answer fits one of the ticket's rules, and the owner may have to say how a wait is reported.

### Known gaps that could hurt a user, for the owner to decide
README.md or NOTES.md names each of these, and the program does as they say.

1. **A run that has gone is still told to wait, which hides harm.** Van 1 also brings Y, planned for
   10:30 and chilled until 11:00, and reports 10 minutes. A is reported to have left X. It's still
   advised to wait for Y, from the same van in the same minute. The plan's harm has no overdue bag,
   though B would deliver Y at 11:30. A new handoff can also be added to A, and is shown as on time.
2. **A grace of 5 can hold a courier for 20 minutes.** Van 3 brings V as above. Van 1 reports 10
   minutes, and van 3 reports 25. With no grace, A leaves at 10:00 and nothing is late. With 5, it
   waits until 10:20, and W is 18 minutes late.
3. **One chilled minute outranks any number of bags, and the grace.** On a last run, with a grace of
   15, five chilled orders come a minute after `ready_at`. All five are stranded and spoil, to keep one
   bag from being a minute over. This bears on the open question in NOTES.md.
4. **A last run waits for hours to save one dry order.** With its van 300 minutes late, five other
   orders are each made 280 minutes late, for `fewer_stranded_orders`.
5. **A van's report reaches back to bags that it has handed over.** With no `from`, 100 minutes takes X
   off A, even if A already has it. A van that was 30 minutes late and has caught up can't say so (409
   `already_later`). Correcting its report to 0 puts X back on A, unless that was reported as left.
6. **Left bags take no time to fetch.** X is left at Moda, and B starts from Sarıyer. X and B's own
   order are both shown as on time.
7. **The grace can strand a dry order.** An order with a ride of 368 minutes is moved to a run of 10. A
   wait of 5 minutes, for `within_grace`, takes it past the limit of 360. Leaving has nothing late.

### What else was tried, and held
- 600 random plans, with 16 changes each, against a separate model in Python. They had reports, graces,
  left bags, moves and removed runs. Every forecast, page of advice or harm, and list of moves agreed.
  No grace spoiled a bag that was in time without it.
- Odd names (NUL, quotes, `NULL`, emoji, 101 characters), numbers, misspelled fields, offsets, the first
  and last times, huge ids, and paging one item at a time.
- Sixteen requests for dispatchers or for one scooter, sent with no token, a wrong one, a van's and
  another scooter's.
- Repeated and reused idempotency keys, and up to 32 callers at once on a plan of 200 scooters. A second
  copy was killed three times during 1,000 retried writes. No order was lost or doubled.
- A year of such plans in the database, where single requests took under 0.2 s. test/largest.py passed,
  with its default of two scooters.
- Fourteen writes by psql that README.md says the database refuses. It refused them all.

## 2027-01-09, at 30783da
This looked where the review above didn't, and found one more bug. The code hasn't changed since then,
so that review's bug and gaps still stand. All of this was run on the release build, with Postgres.

The bug and the first gap start from this plan, which has no grace. A scooter has runs A 10:00–10:20,
B 10:25–10:45 and C 10:50–11:10. Two vans each have a run 09:00–12:00, and van 1 reports 60 minutes.
Each order has one bag and its own handoff.

| Order | Van | Run | Planned to arrive | Expected | Planned delivery | Due |
|-|-|-|-|-|-|-|
| X | 1 | A | 09:55 | 10:55 | 10:15 | 11:20 |
| Y | 1 | C | 10:20 | 11:20 | 11:00 | 11:35 |
| Z | 2 | B | 10:20 | 10:20 | 10:35 | 12:00 |

### Bug: reporting an advised wait puts bags on a run that's over, and hides a late order
**Input.** X, Y and Z are dry. Van 2 also brings W for A at 09:55. It's planned for 10:10, and due and
chilled until 10:30. The courier follows all of the advice and reports it, and no van has any news.
1. A is advised to `leave` X. The courier does, and sends `PUT /handoffs/X/left-behind {"run_id": A}`.
2. B gets no advice, so it goes at 10:25 as forecast, and delivers Z at 10:35.
3. C is advised to `wait` until 11:20 for X and Y. The plan's harm has X, 15 minutes late at 11:35.
4. The courier waits, and sends `POST /runs/C/delays {"minutes": 30}`.

**The right answer** is the same times as in step 3, with X on C and still in the plan's harm. The
report only confirms what was forecast. README.md says that a courier who has waited should report that
delay, and that it's "until then" that later news can change the advice.

**What it did.** The plan's harm became empty, just as X sets off to be 15 minutes late. B, which ended
at 10:45, is now advised to `wait` until 10:55. It's shown as taking X then, and delivering it at 11:10,
while X was still lying at the handoff. Z's delivery moved from 10:35 to 11:05.

Reporting that B left X too puts the times right. But B was never advised about X, or forecast to take
it, so nothing prompts the courier to do that. README.md does warn that a courier can't say that a run
has gone, but not that following the advice can undo it.

### Known gaps that could hurt a user, for the owner to decide
README.md or NOTES.md names the rule behind each of the first five, and the program does as they say.

1. **The advice can spoil a bag when waiting one run later would harm nothing.** X and Y are each chilled
   until they're due. A is advised to `wait` 55 minutes, for `fewer_stranded_orders`, and Y is delivered
   at 11:45, spoiled. If A is reported to have left X, Y is stranded instead. Yet if B waited for X until
   10:55, and C for Y until 11:20, nothing would be late. That's never offered, since left bags are only
   waited for by the last run that can start before they arrive, which is C. If B then reports that it's
   10 minutes late, just those waits are advised, and the harm is gone. Moving X to B does that too, but
   the search lists only other scooters' runs.
2. **Passing the present time as `from` hides a scooter that's still at the corner.** A chilled order
   is stranded, and its van comes at 10:15. Another scooter's run is planned for 10:00, and is waiting
   for that same van. It's listed with no `from`, and leaves no harm. With `from` 10:05, as README.md
   advises, there are no moves, even once that run has reported its 15 minutes.
3. **Correcting the plan erases reports, and the harm with them.** To change a run, it's removed and
   added again. Doing that to give a van a later end dropped its report of 60 minutes without a word,
   and a spoiled bag was then shown as on time. Neither page says that a run's delays go with it.
   Entering a handoff again likewise put stranded milk back on the run that had left it.
4. **A slip in one report can close a scooter for the day.** A courier names their 18:00 run, and not
   the 10:00 one, as having left some bags, and a dispatcher moves those. Every move to their runs up
   to 18:00 then gets 409 `run_has_gone`. Taking the report back answers 204, and changes nothing.
5. **A place that looks the same may not match.** With `Kadıköy` written once with `ö`, and once with
   `o` and a combining mark, a move that would save a chilled bag isn't listed.
6. **For whoever runs it.** `/healthz` answers 200 while the database can't be reached, and other
   requests get 503. The build from before the grace still starts on today's database, and ignores the
   graces that are set.

### What else was tried
- 5,000 random shifts, each followed through its day by a courier who obeys and reports all advice. In
  22, a delivery time changed with no news, which is how the bug was found. Each shift was also set
  beside every possible choice of waits. In 27, one delivered some order sooner and none later, which
  led to gap 1. In none did one spoil fewer of the same bags.
- test/largest.py passed with 50 scooters. Its slowest search for moves took 79 s. A hunt through 1,100
  other full shifts turned up no forecast to rival the 2 s in README.md.
- A day of 500 scooters and 20,000 handoffs from one van, entered by 8 callers at once with no refusal.
  Forecasts, pages and searches each took under 0.3 s.
- With 8 slow pages of harm under way, a courier's forecast took 0.02 s. Work stops if its caller leaves.
- 100 plans saved by the build from before moves kept all of their answers through two upgrades, and
  through a dump and restore.
- 200 handoffs were entered with retries while connections to the database were cut at random, even at
  commit. None was lost or doubled.
- A replaced token is refused at once by a second copy. Two callers can use one idempotency key, and an
  old report that's sent again under its key doesn't undo a newer one.
- Empty and repeated query values, repeated JSON fields, leap seconds, and README.md's own example.
