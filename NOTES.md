# Notes

## Open questions
- **When does waiting "alone" break a chilled bag's limit?** We take it to mean that some chilled bag
  is overdue if the courier waits, and in time if they leave. Leaving is then advised, whatever it
  costs. On a last run, it strands five chilled orders to keep one from being a minute over.
- **How long does a run take with bags that were left?** We assume that it gets no longer. An order is
  delivered as many minutes into it as was planned for its own run, or at its end if it's shorter than
  that. So a 55-minute ride that's left for a 5-minute run is shown as taking 5, and its milk may
  wrongly be shown as in time. The alternative is to lengthen that run, which delays the next ones.
- **Which run takes bags that were left?** We assume a later run of the same courier, who comes back
  to the same place. No time is allowed for that, even if the run's own handoff is across the city.
  Nobody else is asked to fetch them.
- **Should a courier be able to say that a run has gone, or has its bags?** Today they can only report
  a delay, or one handoff's bags as left. So a run that's reported to have left one handoff may still
  be advised to wait for another. And a van's report with no `from` covers its whole run, so it makes
  bags late that were already handed over.
- **Can a run make up time on its way?** We assume not. A van that was 30 minutes late and has caught
  up can only say so by correcting that report. Its earlier handoffs are then shown as on time too,
  and orders that really were late drop off the lists.
- **Should a plan's advice show harm that no choice can change?** We assume not. A choice leaves out
  the orders that an earlier run delivers. A courier with no threatened handoff isn't on the page at
  all, even if their own delay spoils a bag, or their last run has left some. All of those are in that
  courier's forecast, so a dispatcher has to read each one to see them.
- **Does a van wait for a late scooter?** We assume not. Bags can be left at a handoff, so the van
  drops them there and drives on. Delays pass from vans to scooters, and never back.

## Rules that must always hold
1. No bag leaves a handoff before it arrives.
2. No courier starts a run before finishing the previous one.
3. Delays are whole minutes, and never grow merely by being passed on. Spare minutes absorb them.
4. Waiting is never advised if it alone breaks a chilled bag's limit.
5. Every threatened handoff gets advice. Each choice lists every late order and overdue chilled bag,
   except those that an earlier run delivers.
6. Only dispatchers change the plan. A courier sees and reports on their own runs alone.

## Other rules
- A run never makes up time on its way. A report that's smaller than one for an earlier part of the
  run is refused, until that one is corrected.
- Bags that arrive in the minute that a run starts go with it. An order that's delivered at its
  `due_at` isn't late, and a bag that's delivered at its `chilled_until` isn't overdue.
- Left bags can be waited for once more, by the last run that can start before they arrive, given the
  courier's delays and other waits. So one handoff may have two pieces of advice.
- Once a run is reported to have left some bags, so has every run that's planned to start by then,
  even one that's added afterward. A report for an earlier run is refused, until that's taken back.
- A run that could wait for several vans considers them in order of arrival. Each longer wait has to
  be chosen over the best of the shorter ones. If it waits for a later van, that longer wait is what's
  shown under `wait` for the sooner ones too.
- A plan has to work when nobody is late: a courier's runs can't overlap, and bags have to be planned
  to arrive by the start of their scooter's run. But an order may be planned past its promise or its
  chilled limit, and is then shown as late or overdue.
- An order's reference is unique in its plan, and all of its bags go through one handoff.
- A run can't be removed while it has handoffs. To change a run or a handoff, remove it and add it
  again.
- The service never looks at the clock, so advice stays listed after its time has passed.
