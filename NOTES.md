# Notes

## Rules that must always hold
1. No bag leaves a handoff before it arrives.
2. No order is shown as delivered in less than its ride, and no courier starts a run before finishing
   the previous one, which includes making its last delivery.
3. Delays are whole minutes. One grows only by the minutes that left or moved orders add to a run, and
   never by being passed on. Spare minutes absorb them, and none reaches the courier's next plan.
4. Waiting is never advised if it alone breaks a chilled bag's limit. That's judged bag by bag: one
   that's overdue if the courier waits, and in time if they leave, settles it, whatever leaving costs
   and whatever the plan's grace.
5. Every threatened handoff gets advice. Each choice lists every late order and overdue chilled bag,
   except those that an earlier run delivers.
6. Only dispatchers change the plan. A courier sees and reports on their own runs alone.
7. Every late order and overdue bag in any scooter's forecast is in the plan's harm, once, and nothing
   else is.
8. A move never loses, copies or changes an order or a bag. Each is in exactly one scooter's forecast,
   within its quotas, even when moves and reports come at once.
9. Making a listed move gives exactly the `after` and `starts_at` that were shown, if nothing else has
   changed.
10. No listed move starts before `from`, or spoils a chilled bag that would otherwise be in time, on
    either scooter.
11. Unless rule 4 forbids it, waiting is advised for threatened bags that arrive no more than the plan's
    grace after `ready_at`. `within_grace` is never the reason for later ones.
12. A forecast is just what's shown under each advised choice.
13. A run that has gone is never advised, and never forecast to wait.
14. A courier who follows the advice, and only reports each run in turn as gone with its forecast delay,
    changes no time in their forecast, so long as those reports are accepted. That's so whatever they
    had reported before, and with nothing sent again.

## Other rules
These are the ones that neither SPEC.md nor README.md gives.

**Plans**
- A plan has to work when nobody is late. But an order may be planned past its promise or its chilled
  limit, and is then shown as late or overdue.
- An order's reference is unique in its plan, and all of its bags go through one handoff.
- A run can't be removed while it has handoffs. To change a run, or anything of a handoff but its
  scooter's run, remove it and add it again.

**Reports**
- A report that's smaller than one for an earlier part of the run is refused, until that one is
  corrected.
- A `gone` that's null counts as left out. A report that's wrong in several ways gets its 400 first, and
  then `run_has_gone` before any other 409.
- Reports that a run has gone, or has left some bags, go by its planned start. They cover each of its
  courier's runs in the plan that's planned to start by then, even one that's added afterward, and
  those are advised again once no report covers them. A report that an earlier run left the same bags
  is refused, until the later one is taken back.
- A run that has gone can be given a new handoff. It takes any bags that are there when it's ready,
  unless they're reported as left.
- Removing a handoff takes back its standing left-behind report. One that a move has made final stays
  until `"gone": false`, even if the handoff or the run is removed. Taking it back as a left-behind
  report changes nothing, and answers 204, or 404 to a scooter that no longer has the handoff.

**Advice**
- Bags that arrive in the minute that a run starts go with it. An order that's delivered at its
  `due_at` isn't late, and a bag that's delivered at its `chilled_until` isn't overdue.
- Advice stays listed after its time has passed, until its run has gone.
- Which later run may wait for left bags depends on the courier's delays, other waits and the orders
  that it carries. If that run has gone, none waits for them. Otherwise one handoff may have two pieces
  of advice.
- A run that could wait for several vans considers them in order of arrival. Each longer wait has to be
  chosen over the best of the shorter ones, and is then what's shown under `wait` for the sooner vans
  too. So a van beyond the grace may be waited for because that beats a wait that the grace decided,
  though it wouldn't beat leaving at once. The sooner bags then show `within_grace`, with a `wait`
  that's longer than the grace.
- If two choices strand as many orders but different ones, `earlier_deliveries` compares the total of
  the delivery times that each has.

**Stranded orders**
- An order that's stranded by the limit of 360 minutes stays with the run that took its bags, even if a
  later one could deliver it, and the choices of later runs list it too. Advice weighs it like any other
  stranding. So a dry order may be pushed past the limit by the grace, or so that the next run starts in
  time to save a chilled bag.
- When moves are compared, a stranded order counts as late too, and a run that strands a moved order by
  that limit still counts as taking its bags.
