# Reviews

## 2027-01-08, of commit 36d85d9

Two bugs were found: a refusal that takes minutes, and relief that's added for debts that can wait.
No plan broke a limit or lost a debt, and no valid call panicked.

The inputs below use TICKET.md's defaults unless they say otherwise: the European limits with both
groups of reductions on, rest at every place, a road of 240 minutes between halls, crews at 09:00,
load-outs at 23:00, and 60 minutes each to unload and load. Day 0 is a Monday.

### What was tried

All of it called the released C library. A checker written for this review recounted each timeline's
hours, marks and payback.

- Inputs from the ticket's six cases, a deadline on each side of the last possible minute, the ends of
  the ranges, a tour with no shows, and a regular driver with no work.
- 8,400 bands' tours of up to 14 shows, each with no debts, distant ones and near ones, and with both
  groups off, the daily one on, and both on.
- 138,000 tours with odd limits, work that takes no time, and unsorted sailings. Debts never changed
  a show's lateness, or caused a refusal that didn't blame them.
- 25,000 short tours. Those that one driver makes with no weekly rest cut were given debts, and then
  deadlines that their own plans only just met. No plan got worse for those deadlines.
- 2,000 tours moved by whole weeks, which changed nothing, and their unpaid debts carried to a next tour.
- Two frequent ferries on one route, with up to 90 days between shows and a year of sailings.

### Bug 1: refusing a road that's too long takes three minutes and 5 GB

**Input.** Shows on days 0, 1 and 3. The driver brings 960 minutes, due at minute 30240. The route to
the last show is:

1. a road of 120 minutes
2. a ferry of 45 minutes, which leaves every 30
3. a road of 150 minutes
4. a ferry of 20 minutes, which leaves every 20
5. a road of 271 minutes

Both timetables run for 365 days from minute 0, with no cabins, and 15 minutes each to board and land.
That's much like Hamburg to Sweden, where the manager has left out a stop on the last road.

**Right answer.** A refusal at show 2, leg 4, within seconds. That road is longer than the 270 minutes
allowed between breaks, whichever sailings are taken. With a road of 270, the plan takes 0.03 s.
README.md warns only of half a minute, and of no memory.

**What it did.** It gave that refusal after 197 s, using 5.0 GB. These runs shared four cores, up to
four at a time:

| Timetables | Both groups off, no debt | Both on, no debt | Both on, with the debt |
|-|-|-|-|
| 30 days | 2 s, 0.1 GB | 11 s, 0.4 GB | 21 s, 1.0 GB |
| 365 days | 33 s, 1.2 GB | 116 s, 3.5 GB | 197 s, 5.0 GB |

### Bug 2: debts that can wait get the regular driver replaced

**Input.** Both groups are off. Shows are on days 0, 3, 6 and 7, and day 6's crew arrives at 12:00. The
route to day 3 is 270 minutes to a place with no rest, and then 90. The other two are single roads of
180 and 60. The driver brings 960, 300 and 1200 minutes, all due at minute 30240.

**Right answer.** No takeover, and a second driver for the drive to day 6's show. That's the library's
own plan for this tour without debts. It ends at minute 11520, in time to pay all three, so it's legal
with them too. NOTES.md says that a plan "adds no relief while one can wait".

**What it did.** A relief driver takes over at day 6's load-out. It does the same if the deadlines are
the largest 64-bit number.

With both groups off, one to three debts that were due long after the tour added relief to 38 of 8,461
drawn tours. Each of those needed some relief anyway. The owner accepts the search's few misses
(rule 7), and may count these among them. If so, it's that sentence of NOTES.md that's wrong.

### For the owner to decide

Each of these was seen, and follows NOTES.md or a ticket, but could hurt a user.

1. **Should a debt that's due too soon refuse the whole tour?** Shows on days 6 to 8, with 960 minutes
   due at minute 10080, get no plan. The ticket says that a debt which no rest pays is listed as still
   owed. This is NOTES.md's first open question. Of 538 drawn tours that ended in debt, 43 had their
   next tour refused like this, when nothing was left out as paid between the tours.
2. **Should a debt count as still payable if the weekly rest falls due first?** Shows on days 0 to 5,
   with 600 minutes due at minute 10080, get one driver, who leaves at 8640 still owing them. A daily
   rest would pay them at 9900, but the weekly rest has to start by 9180, and a full one pays them at
   11940. So the plan meets the rule for ending in debt, but by the library's own limits the driver
   can't pay in time, and nothing says so.
3. **Should idle days before the first work pay a debt?** A depot has no unloading, a crew at minute 0
   and a load-out on day 7, and there's a show on day 8. With 120 minutes due at minute 10080, the
   regular driver is replaced before doing any work, and is listed as still owing after a week off.
4. **Is it safe that only debts pass between tours?** Shows on days 0 to 3 and 5 to 8 get one driver.
   So do shows on days 9 to 14, given that driver's debt, though there are only nine hours between the
   two timelines. As one tour, they get a takeover. README.md's steps for passing debts don't tell the
   manager to check the rest between tours, or the last two weeks' driving.
5. **Should a tour be refused where halls have no rest?** Shows on days 0, 1 and 4, with roads of 60 and
   no rest at the last two halls, are refused at show 2, since relief only joins at a load-out and no
   show is made late on purpose. The message doesn't say that a place to rest is what's missing.

## 2027-01-08, second review, of commit 86d83bf

One bug was found: a two-driver run is planned hours late, though it can be made on time. No valid
call panicked. The first review's two bugs weren't tried again, since no code has changed.

The first review was mostly about debts, so this one was about lateness, routes with many stopping
places, and calling from C. The inputs use the same defaults.

### What was tried

All of it called the released C library. The hours weren't recounted, since those are proved.

- 2,967 drawn tours of 2 to 7 shows, and 18,208 single runs, with roads of 15 to 270 minutes, ferries,
  halls with no rest, and work that takes no time. Unless its plan had no lateness, relief or cut rest,
  each was planned again with fewer sailings, fewer places to stop or rest, or stricter limits. That
  should never help. It made 7 less late, and gave 27 less relief, which rule 7 accepts. It also gave
  a plan to one that was refused, by making a show late, as in the first review's question 5.
- 72,327 runs that were made from a legal and punctual journey by two drivers, in one to three shifts.
- Up to seven frequent ferries on a route, and up to 180 days between shows. All were planned, but long
  gaps are costly. With reductions on, ten shows with two ferries in a gap of 90 days took 8 s and
  0.5 GB, and with four in a gap of 180 days they took 38 s and 1.7 GB.
- From C: numbers out of range in each kind of list, the largest counts of reductions, 169 caps on a
  heap's memory, eight threads with small stacks, valgrind, and the demo. Nothing was wrong.

### Bug 1: a truck that can be on time is planned eight hours late

**Input.** A depot has no unloading, a crew at minute 0, and a load-out at 10:30 on day 0. There's one
show, on day 3. The route has no ferry, and its roads take these minutes:

    270, 170, 100, 220, 50, 30, 210, 270, 260, 210, 250, 230, 260, 270, 230

**Right answer.** On time, with a second driver. The two take turns of 270, 170 + 100, 220 + 50 and
30 + 210, and then one road each. They rest for 540 minutes after the 7th road and the 11th, and can
be at the hall by 08:00. The library itself plans this tour on time if those three pairs of roads are
each given as one. More places to stop only add choices, and README.md says that it "keeps each stage
crew waiting as little as it can".

**What it did.** It hired the second driver, took three rests, and gave a `late_by` of 480, with
reductions on or off. Nothing tells the manager that a punctual plan exists.

Two more inputs show it, again with reductions on or off:

- **A day is lost.** Add a last leg to that route, which is a ferry of 600 minutes with cabins, 30 to
  board and 15 to land. It leaves at 09:00 on days 3, 4 and 5. The crew arrives at 21:00 on day 3, and
  the load-out is 14 hours later. `late_by` is 1335. If only day 3's sailing is listed, it's 0.
- **A short route.** Shows on days 0 and 1 have no loading or unloading. The route is roads of 90 and
  180, a ferry of 20, a road of 150, a ferry of 200, and roads of 240 and 150. The first ferry leaves
  hourly from 06:00 to 23:00, with 30 minutes each to board and land. The second leaves every six hours
  from 02:00, with 60 and 30. Both run on days 0 to 7, with no cabins. `late_by` is 1280. If the first
  ferry has only its sailing at 09:00 on day 1, it's 920.

It's rare. Of the runs with a known punctual journey, it hit none of 36,169 with one shift, 2 of 17,976
with two, and 39 of 18,182 with three. Eleven of those 41 had no ferry. README.md does say that the
search isn't exhaustive, but the only late shows that it counts are in runs with many ferries, and it
has none among those "that two drivers have made". The misses that NOTES.md's rule 7 accepts are of
relief, and not of lateness.

### For the owner to decide

1. **Are a few needlessly late shows acceptable, as a little needless relief is?** If so, bug 1 is one
   for NOTES.md and README.md, which should say that a `late_by` may be avoidable even with no ferry.
2. **May a timeline begin or end with a break?** NOTES.md says that it runs from the first work to the
   last, and that riding beside the other driver is a break. Take shows on days 0 and 1 with no loading
   or unloading, the second crew at 10:00, and roads of 270, 270 and 100. The regular driver's timeline
   is a break, driving and a break. That's the safe way to count a shift, so it's probably the words
   that are wrong, but a caller who relies on them would take the first span for work.
