# Notes

## Open questions
- **Should a run be let past its 20 reports when it sets off?** If it has 20 that are all later and
  longer, reporting it as gone gets 409 `too_many_reports`, as was asked. A courier who ignores that,
  and goes on to report their next run as gone, loses any wait of the first. So rule 14 is taken to be
  about reports that are accepted.
- **Should a move be listed if it counts on some other run starting before `from`?** Only the run that
  takes the bags is tested against `from`, as was asked. A giver's run that's waiting for them is shown
  in `after` as leaving when it was ready, so an order may be shown as saved when it's too late for that.

## Rules that must always hold
1. No bag leaves a handoff before it arrives.
2. No order is shown as delivered in less than its ride, and no courier starts a run before finishing
   the previous one, which includes making its last delivery.
3. Delays are whole minutes. One grows only by the minutes that left or moved orders add to a run, and
   never by being passed on. Spare minutes absorb them, and none reaches the courier's next plan.
4. Waiting is never advised if it alone breaks a chilled bag's limit. That's judged bag by bag: one
   that's overdue if the courier waits, and in time if they leave, settles it, whatever leaving costs
   and whatever the plan's grace.
5. Every threatened handoff gets advice. Each choice lists every late order and overdue chilled bag,
   except those that an earlier run delivers.
6. Only dispatchers change the plan. A courier sees and reports on their own runs alone.
7. Every late order and overdue bag in any scooter's forecast is in the plan's harm, once, and nothing
   else is.
8. A move never loses, copies or changes an order or a bag. Each is in exactly one scooter's forecast,
   within its quotas, even when moves and reports come at once.
9. Making a listed move gives exactly the `after` and `starts_at` that were shown, if nothing else has
   changed.
10. No listed move spoils a chilled bag that would otherwise be in time, on either scooter.
11. Unless rule 4 forbids it, waiting is advised for threatened bags that arrive no more than the plan's
    grace after `ready_at`. `within_grace` is never the reason for later ones, so a grace of 0 changes
    no answer.
12. A forecast is just what's shown under each advised choice.
13. A run that has gone is never advised, and never forecast to wait.
14. A courier who follows the advice, and only reports each run in turn as gone with its forecast delay,
    changes no time in their forecast. That's so whatever they had reported before, and with nothing
    sent again.
15. No listed move starts before `from`.

## Other rules
- Vans never wait. They drop their bags and drive on, so delays pass from vans to scooters, and never
  back.
- Left bags go with a later run of the same courier. The service knows no distances, so it allows no
  time to fetch them.
- A run that has gone still takes any bags that are there when it's ready, unless they're reported as
  left.
- A run never makes up time on its way. A report that's smaller than one for an earlier part of the
  run is refused, until that one is corrected.
- Bags that arrive in the minute that a run starts go with it. An order that's delivered at its
  `due_at` isn't late, and a bag that's delivered at its `chilled_until` isn't overdue.
- Left bags can be waited for once more, by the last run that can start before they arrive, given the
  courier's delays, other waits and the orders that it carries. So one handoff may have two pieces of
  advice. If that run has gone, none waits for them.
- An order that's stranded by the limit of 360 minutes stays with the run that took its bags, even if a
  later one could deliver it. No run delivers it, so the choices of later runs list it too.
- The advice may strand an order by the limit of 360 minutes, like any other stranding. That order no
  longer lengthens its run, so a choice that pushes a dry order past the limit is advised if the next
  run then starts in time to save a chilled bag.
- A run has gone if it's planned to start no later than one that's reported so, even if it's added
  afterward. A new handoff can still be entered for it.
- A `gone` that's null counts as left out. A report that's wrong in several ways gets its 400 first, and
  then `run_has_gone` before any other 409.
- An earlier run that had gone only because of a report that's taken back is advised again.
- Once a run is reported to have left some bags, so has every run that's planned to start by then,
  even one that's added afterward. A report for an earlier run is refused, until that's taken back.
- Taking back a left-behind report after its bags have moved changes nothing. It answers 204, as for any
  handoff that isn't left behind, or 404 to a scooter that no longer has it.
- Removing a handoff takes back its standing left-behind report, so that no longer makes its run gone.
  A report that a move has made final stays until `"gone": false`, even if the handoff or the run is
  removed.
- When moves are compared, a stranded order counts as late too. A run that strands a moved order by
  the limit of 360 minutes still counts as taking its bags.
- A run that could wait for several vans considers them in order of arrival. Each longer wait has to
  be chosen over the best of the shorter ones. If it waits for a later van, that longer wait is what's
  shown under `wait` for the sooner ones too.
- A wait that the grace decides becomes the best of the shorter ones. So a van beyond the grace may be
  waited for because that beats such a wait, though it wouldn't beat leaving at once. The sooner bags
  then show `within_grace`, with a `wait` that's longer than the grace.
- The grace outranks every reason but a chilled limit, so it may strand a dry order by the limit of 360
  minutes.
- If two choices strand as many orders but different ones, `earlier_deliveries` compares the total of
  the delivery times that each has.
- A plan has to work when nobody is late: a courier's runs can't overlap, and bags have to be planned
  to arrive by the start of their scooter's run. But an order may be planned past its promise or its
  chilled limit, and is then shown as late or overdue.
- An order's reference is unique in its plan, and all of its bags go through one handoff.
- A run can't be removed while it has handoffs. To change a run, or anything of a handoff but its
  scooter's run, remove it and add it again.
- The service never looks at the clock, so advice stays listed after its time has passed, until its run
  has gone.
