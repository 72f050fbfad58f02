# Reviews

## 2027-01-09, at e36771b
One bug was found. All of this was run on the built program, with Postgres.

The examples start from the plan in the grace's ticket. A scooter has runs A 10:00–10:50 and B
11:00–11:50, and three vans each have a run 09:00–12:00. Each order has one dry bag and its own
handoff for A, planned for 09:55. Van 1 brings X, planned for 10:30 and due at 12:00. Van 2 brings W,
planned for 10:10 and due at 10:12.

### Bug: a courier who reports a wait, as README.md tells them to, gets the grace again
**Input.** This is the ticket's case 4, with one more step.
1. Van 3 brings V, planned for 10:20 and due at 12:00. Van 2 also brings U, planned for 10:15 and due
   at 10:21. The grace is 5. Van 1 reports 10 minutes, and van 3 reports 14.
2. A is rightly advised to `wait` for X until 10:05, and to `leave` V, which comes at 10:09. Only W is
   late, by 3 minutes.
3. The courier waits for X. README.md says "A courier who has waited should report that delay", so they
   send `POST /runs/A/delays {"minutes": 5}`. No van has any news.

**The right answer** is still to `leave` V at 10:05, for `fewer_late_orders`. The ticket and README.md
both say that "waiting for one van doesn't start it again for the next". With a grace of 0, the same
reports give just that answer.

**What it did.** V's `ready_at` became 10:05, and its advice `wait`, for `within_grace`. A starts at
10:09, which is 9 minutes on a grace of 5. W is 7 minutes late, and U, which was on time, is 3 late.

The ticket's case 3 does want a courier's own delay to move the grace, and it's sent by the same request.
So each answer fits one of the ticket's rules, and the owner may have to say how a wait is reported.

### Known gaps that could hurt a user, for the owner to decide
README.md or NOTES.md names each of these, and the program does as they say.

1. **A run that has gone is still told to wait, which hides harm.** Van 1 also brings Y, planned for
   10:30 and chilled until 11:00, and reports 10 minutes. A is reported to have left X. It's still
   advised to wait for Y, from the same van in the same minute. The plan's harm has no overdue bag,
   though B would deliver Y at 11:30. A new handoff can also be added to A, and is shown as on time.
2. **A grace of 5 can hold a courier for 20 minutes.** Van 3 brings V as above. Van 1 reports 10
   minutes, and van 3 reports 25. With no grace, A leaves at 10:00 and nothing is late. With 5, it
   waits until 10:20, and W is 18 minutes late.
3. **One chilled minute outranks any number of bags, and the grace.** On a last run, with a grace of
   15, five chilled orders come a minute after `ready_at`. All five are stranded and spoil, to keep one
   bag from being a minute over. This bears on the open question in NOTES.md.
4. **A last run waits for hours to save one dry order.** With its van 300 minutes late, five other
   orders are each made 280 minutes late, for `fewer_stranded_orders`.
5. **A van's report reaches back to bags that it has handed over.** With no `from`, 100 minutes takes X
   off A, even if A already has it. A van that was 30 minutes late and has caught up can't say so (409
   `already_later`). Correcting its report to 0 puts X back on A, unless that was reported as left.
6. **Left bags take no time to fetch.** X is left at Moda, and B starts from Sarıyer. X and B's own
   order are both shown as on time.
7. **The grace can strand a dry order.** An order with a ride of 368 minutes is moved to a run of 10. A
   wait of 5 minutes, for `within_grace`, takes it past the limit of 360. Leaving has nothing late.

### What else was tried, and held
- 600 random plans, with 16 changes each, against a separate model in Python. They had reports, graces,
  left bags, moves and removed runs. Every forecast, page of advice or harm, and list of moves agreed.
  No grace spoiled a bag that was in time without it.
- Odd names (NUL, quotes, `NULL`, emoji, 101 characters), numbers, misspelled fields, offsets, the first
  and last times, huge ids, and paging one item at a time.
- Sixteen requests for dispatchers or for one scooter, sent with no token, a wrong one, a van's and
  another scooter's.
- Repeated and reused idempotency keys, and up to 32 callers at once on a plan of 200 scooters. A second
  copy was killed three times during 1,000 retried writes. No order was lost or doubled.
- A year of such plans in the database, where single requests took under 0.2 s. test/largest.py passed,
  with its default of two scooters.
- Fourteen writes by psql that README.md says the database refuses. It refused them all.
