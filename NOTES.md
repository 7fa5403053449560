# Notes

## Rules that must always hold
1. Every minute of a driver's timeline is exactly one of driving, other work, break or rest.
2. Loading and unloading never count as rest.
3. A driver rests only at a place that permits it, or in a ferry's cabin.
4. No driver breaks an hours limit, or gets more reductions or reduced weekly rests than allowed, even
   to be on time.
5. A late arrival is reported, to the minute.
6. The truck really makes the tour: each leg takes its full time, each ferry is one in the
   timetable, and all of the driving is on somebody's timeline.
7. Relief is only added to keep the truck from running late, or where there's no legal way without.
   The owner accepts the search's few misses, which README.md counts.
8. Every debt, whether it's brought or cut from a weekly rest, is paid in time or reported as owing. A
   timeline only ends in debt if resting from then would pay it all in time. That can be by a daily
   rest that ends no later than the weekly rest must start, by a full weekly rest, or by such a daily
   rest with a full weekly rest straight after it.
9. With a group of reductions on, a tour never fares worse than with both off, by README.md's order.
   So it isn't refused if it has a plan without them.
10. Debts that can wait never cost lateness or relief. They can wait if the plan for the tour without
    them would be legal with them.

The rules below are those that neither SPEC.md nor README.md gives.

## Numbers and refusals
- A plan is for one truck. Trucks whose times differ get a call each.
- Times run from 0 to 1,000,000,000 minutes, and a brought debt has from 1 to that many. Each basic
  limit is at least a minute, and the driving between breaks is at most a week. A group's first number
  can't be negative.
- A group that's on is refused unless 1 ≤ reduced daily rest < daily rest and longer shift ≥ shift, for
  the daily one, or daily rest ≤ reduced weekly rest < weekly rest and weeks for payback ≥ 1, for the
  weekly one. A group that's off may have any other numbers.
- A call is refused for one fault at a time. The limits come first, then the order of the debts, then
  the shows, then a debt that's due too soon, and last a route with no legal way.
- No show is made late on purpose. A tour with no other legal way is refused, at the later show.
- A tour that's refused both with and without reductions is refused at the later of those two shows.

## The truck's work
- The truck is already at the first hall when its crew arrives. For a depot, give a show with no
  unloading.
- Loading starts at the load-out, or as soon as unloading ends if that's later. It's never put off
  for a driver's rest: if the driver can't legally do it, a relief driver takes over.
- Every driver who is with the truck works through all of its loading, unloading, boarding and
  landing.
- The truck only stops, and drivers only change seats, between legs. So a road that's longer than
  the most driving between breaks can't be planned, and has to be split at a stopping place.

## Drivers
- A truck has at most two drivers. Relief joins and leaves only at halls, and there's no second
  driver between two shows that have no route between them.
- A takeover replaces the whole crew, and nobody comes back. A second driver neither takes the truck
  over nor stays on after that.
- A second driver may be added to a drive that one could make on time, if that makes room for the
  rest or saves the hours that keep a later show from needing more relief.
- A timeline runs from the crew's first work with that driver to its last. The rest that follows isn't
  in it, and getting to the truck and home again isn't planned.
- Each driver has separate counts and debts, so two drivers may mark the same wait differently. Plans
  are compared by the totals of all of their drivers.

## Breaks and rests
- Riding beside the other driver is a break, and never a rest. So is any wait or crossing that's too
  short for a rest, or where rest isn't allowed.
- Breaks in a row add up to a full break, but a wait and a crossing don't add up to one rest. Each has
  to be long enough by itself.
- Reductions are the only allowance that's used. There are no longer driving days, no split breaks or
  rests, and no rest that boarding a ferry interrupts.
- Each rest counts only as it's marked. One of full weekly length is marked weekly, or may be a daily
  one of either kind if it pays more debts that way.
- A shift uses one reduction if it's longer than the basic limits allow, if the rest after it is
  shorter, or both. Two drivers' longer shift and shorter rest are basic limits, and use none.
- The rest after such a shift is marked reduced daily, unless it's a weekly rest of either kind. The
  shift counts even then.
- A rest that's shorter than a full daily one has to follow a shift. So a short night in a cabin,
  straight after a rest at the port and with no time for boarding, is a break.
- A wait that's long enough for a reduced daily rest may be left as a break, which uses no reduction.
- Either kind of weekly rest restarts the count of daily reductions, and the time between weekly rests.
  Only a full one ends a row of reduced ones.

## Debts
- The minutes cut from a weekly rest are due as the last of the weeks for payback ends. Those are
  counted from the end of the calendar week in which the rest starts. A deadline that's too far off for
  a 64-bit number is given as the largest one.
- A later rest first takes a full weekly rest if it's marked so, and otherwise a full daily rest.
  What remains pays debts, oldest first, each whole and finished by its deadline, stopping at the
  first that doesn't fit. So an unpaid brought debt holds up the tour's own, even those that are due
  sooner.
- A reduced weekly rest pays nothing, and nor does the time before the driver's first work.
- A driver who stays on may pay in any legal way, such as by a daily rest after a reduced weekly one.
- A plan may use a daily reduction just to pay a debt.
