# Notes

## Open questions
- **When does waiting "alone" break a chilled bag's limit?** We take it to mean that some chilled bag
  is overdue if the courier waits, and in time if they leave. Leaving is then advised, even if that
  makes a larger number of other chilled bags overdue.
- **Does a van wait for a late scooter?** We assume not. Bags can be left at a handoff, so the van
  drops them there and drives on. Delays pass from vans to scooters, and never back.
- **Which run takes bags that were left?** We assume a later run of the same courier, who comes back
  to the same place. Nobody else is asked to fetch them.
- **How long does that run take with them?** We assume that it gets no longer. An order is delivered
  as many minutes into it as was planned for its own run, or at its end if it's shorter than that.

## Rules that must always hold
1. No bag leaves a handoff before it arrives.
2. No courier starts a run before finishing the previous one.
3. Delays are whole minutes, and never grow merely by being passed on. Spare minutes absorb them.
4. Waiting is never advised if it alone breaks a chilled bag's limit.
5. Every threatened handoff gets advice, with every late order and overdue chilled bag under each
   choice.
6. Only dispatchers change the plan. A courier sees and reports on their own runs alone.
