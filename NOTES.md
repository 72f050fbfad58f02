# Notes

## Open questions
- **When does waiting "alone" break a chilled bag's limit?** We take it to mean that some chilled bag
  is overdue if the courier waits, and in time if they leave. Leaving is then advised, even if that
  makes a larger number of other chilled bags overdue.
- **Does a van wait for a late scooter?** We assume not. Bags can be left at a handoff, so the van
  drops them there and drives on. Delays pass from vans to scooters, and never back.
- **Which run takes bags that were left?** We assume a later run of the same courier, who comes back
  to the same place. Nobody else is asked to fetch them.
- **How long does that run take with them?** We assume that it gets no longer. An order is delivered
  as many minutes into it as was planned for its own run, or at its end if it's shorter than that.
- **Does a choice list the orders that an earlier run delivers?** We assume not, since neither choice
  can change them. If they're late or overdue, they're in the courier's forecast. So a dispatcher who
  reads only a plan's advice may not see them.

## Rules that must always hold
1. No bag leaves a handoff before it arrives.
2. No courier starts a run before finishing the previous one.
3. Delays are whole minutes, and never grow merely by being passed on. Spare minutes absorb them.
4. Waiting is never advised if it alone breaks a chilled bag's limit.
5. Every threatened handoff gets advice, with every late order and overdue chilled bag under each
   choice.
6. Only dispatchers change the plan. A courier sees and reports on their own runs alone.

## Other rules
- A run never makes up time on its way. A report that's smaller than one for an earlier part of the
  run is refused, until that one is corrected.
- Bags that arrive in the minute that a run starts go with it. An order that's delivered at its
  `due_at` isn't late, and a bag that's delivered at its `chilled_until` isn't overdue.
- Left bags can be waited for once more, by the last run that can start before they arrive, given the
  courier's delays and other waits. So one handoff may have two pieces of advice.
- Once a run is reported to have left some bags, so has every run that's planned to start by then,
  even one that's added afterward. A report for an earlier run is refused, until that's taken back.
- A run that could wait for several vans considers them in order of arrival. Each longer wait has to
  be chosen over the best of the shorter ones. If it waits for a later van, that longer wait is what's
  shown under `wait` for the sooner ones too.
- A plan has to work when nobody is late: a courier's runs can't overlap, and bags have to be planned
  to arrive by the start of their scooter's run. But an order may be planned past its promise or its
  chilled limit, and is then shown as late or overdue.
- An order's reference is unique in its plan, and all of its bags go through one handoff.
- A run can't be removed while it has handoffs. To change a run or a handoff, remove it and add it
  again.
- The service never looks at the clock, so advice stays listed after its time has passed.
