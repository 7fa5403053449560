# tourplan

A library for C programs that lays out a tour truck's driving, breaks and sleep between concerts.
You give it the shows, road legs, stopping places, ferry times and limits on drivers' hours. It
returns each driver's timeline, uses reduced rests if you allow them, adds relief drivers where the
truck would still be late, and says how late it is at each show. Maps and hotel bookings stay with you.

## Try it

    stet release tourplan.stet --lib c -o dist/c
    cc -O2 -iquote dist/c hosts/c/demo.c dist/c/tourplan_rt.c dist/c/tourplan_try.c \
      dist/c/libtourplan.a -pthread -o dist/demo
    dist/demo

It prints this, and then [the timelines](hosts/c/demo.txt), which have two reduced rests and a debt:

    Shows
      Amsterdam  arrives Mon 09:00
      Hamburg    arrives Tue 07:25
      Munich     arrives Wed 09:50, with a second driver
      Oslo       arrives Sun 10:50
      Stockholm  arrives Tue 10:00, LATE by 60 minutes, with a second driver
      Linkoping  arrives Wed 03:10
      Gothenburg arrives Thu 04:10
      Copenhagen arrives Sat 04:40
      Aarhus     arrives Sun 04:30
      Flensburg  arrives Mon 03:00

## Calling it

Start from [hosts/c/demo.c](hosts/c/demo.c). The generated header, dist/c/tourplan.h, describes
every field.

1. Fill in a `tourplan_Tour` and a `tourplan_Limits`. All times are minutes, **counted from the
   midnight that starts a Monday,** since driving is limited by the calendar week. Use one clock for
   the whole tour. Mark a hall `allows_rest` if the driver can sleep there or in a hotel by it.
   Reduced rests are off unless you set `daily_reductions` or `reduced_weekly_in_row`, and the two
   numbers after each. [hosts/c/touring.h](hosts/c/touring.h) has their usual values.
   The tour's `debts` are those that its regular driver brings, and can be left empty.
2. Call `tourplan_try_plan`. A status other than `tourplan_RETURNED` means that a number was out of
   range, that memory ran out, or that the library found a fault of its own. The plain
   `tourplan_plan` aborts the process for those.
3. If the result is `failed`, it names the show and the leg at fault, and `tourplan_describe` puts
   that in words. It has no show if the limits or the debts are at fault. Being late isn't a failure,
   so **look at each visit's `late_by`.** If no way was found, look for a road that needs a stopping
   place, and for **halls that allow no rest,** which can be enough to refuse a tour. **Look beyond
   the named leg too.** It may be the first that no crew can get past, or an earlier one where the
   search got stuck.
4. Read `drivers` for the timelines, `visits` for lateness and second drivers, and `steps` for where
   the truck is. Each rest has a `mark`, and each timeline lists its `debts`. **A debt with no
   `paid_by` is still owed** when that driver leaves. One with no `rest` was brought to the tour.
   Where there's no loading or unloading, a timeline may begin or end with a break, riding beside the
   other driver.
5. Free the plan with its heap, or by `tourplan_drop_Plan` if it had none.

The library keeps no state, so threads can plan at once. A tour of 60 shows and 630 legs takes about
0.2 s, and one of 1,000 shows about 4 s. With reductions on they take about 1 s and 19 s, and 60 shows
with an hourly ferry on every route take about 2 s. Brought debts can double those times, since the
tour may be searched twice. With reductions on, the 60 shows and 630 legs take under 2 s with up to
100 debts, 4 s with 1,000, and 11 s with 3,000.

An impossible route is usually refused in well under a second, even if its ferries have a year of
sailings. It can still take minutes and gigabytes if the only trouble is that several such ferries
never connect, with nowhere to rest between them. Of 4,400 drawn refusals, three took over 5 s.

## Passing debts to the next tour

`carry_debts` in [hosts/c/touring.h](hosts/c/touring.h) does steps 2 to 4.

1. Find the timeline of whoever will be the next tour's regular driver. That needn't be the first one.
2. Copy the `minutes` and `due` of each debt that has no `paid_by`, in order, into a `tourplan_Owed`.
3. If the next tour's clock starts on another Monday, **subtract 10,080 from each `due` for each week
   that it's later,** or add that for each week that it's earlier. So minute 40,320 becomes 20,160 on
   a clock that starts two weeks later. The `minutes` stay the same.
4. Working from the last debt to the first, lower any deadline that's later than the next one to match
   it. Debts are paid in order, so that changes nothing, and deadlines that go backward are refused.
   It's only needed if a brought debt was due after one of the tour's own.
5. Leave out any that the driver has paid before starting work on the next tour, and give the rest as
   the tour's `debts`. The plan counts no time before the driver's first work as paying anything.
6. Plan the next tour, and **check that the driver has a full weekly rest between the two.** From the
   end of the old timeline's last span to the start of the new one's first, there must be at least
   `weekly_rest` minutes of rest. Any debts that you left out take their minutes on top of that.
7. **Check the driving in the calendar weeks and fortnights that both tours share.** On one clock, add
   up the driving spans of both timelines for each week from Monday to Sunday. No week may have more
   than `driving_per_week`, and no two in a row more than `driving_per_two_weeks`.

The library makes neither check. If one fails, **one driver can't do both plans.** Give the next tour
to another driver, or plan the two as one tour, which adds the relief that's needed.

Rests pay brought debts first, whether reductions are on or off. If none can pay one in time, a relief
driver takes over while it can still be paid without missing a weekly rest. The call is refused if even
resting straight after the first show's unloading would be too late, as it is for a deadline that has
passed. A deadline may be any 64-bit number, and a tour with no shows lists every debt as still owed.

## How it chooses

It keeps each stage crew waiting as little as it can, in the order of the shows. Then it prefers
the fewest takeovers, then the fewest drives with two drivers, and then the fewest people hired. After
those come the fewest minutes cut from weekly rests, the fewest left owing, and the fewest daily
reductions. A tour is always planned without reductions too, and gets that plan unless they beat it.
Brought debts count as left owing if they're unpaid, but never as cut. A tour is planned without them
too, and if that plan is legal with them, they add no lateness or relief.

The search isn't exhaustive, so **a reported lateness may be avoidable, even with no ferry.** That's
rare, and the misses that are known are counted below.

A second driver joins at a load-out, and leaves after a later unloading. [NOTES.md](NOTES.md) has the
rules for reduced rests, and what the plan assumes, such as that every driver joins fully rested.

## What's proved

The search for a plan isn't proved. Its answer is **checked on every call,** and the call stops
rather than return a plan that fails. It's proved that in any plan that's returned:

- Each minute of a driver's timeline is in exactly one span of driving, other work, break or rest.
- No span that overlaps a show's loading or unloading is anything but other work.
- Each rest is a wait at a place that you marked as allowing rest, or a crossing that has a cabin in
  your timetable.
- No timeline breaks a limit on driving, breaks, shifts or rests, as [law.stet](law.stet) states them.
- No driver has more daily reductions between weekly rests, or more reduced weekly rests in a row,
  than you allow. A long shift counts as a reduction even if it ends the timeline.
- A rest that's marked `daily` is never cut short, and never follows a long shift. A weekly rest of
  either kind is as long as its mark says.
- Each brought debt is listed once, with the minutes and the deadline that you gave. They come first,
  in your order, on the first timeline, whose `role` is regular. Only they have no `rest`.
- Each reduced weekly rest has one debt, with the minutes that were cut and their deadline.
- A rest that's listed as paying a debt comes after any rest that caused it. It has room for the whole
  debt by the deadline, after its own minutes and any older debts that it pays.
- A driver's unpaid debts would all be paid in time by resting as the timeline ends: by a daily rest
  that ends before the weekly rest is overdue, by a full weekly rest, or by the one straight after the
  other. **That rest isn't planned, so see that the driver takes it.** For a driver with no work, it
  starts when the first crew arrives, and no weekly rest falls due. With no shows, a deadline is never
  late.
- Waits aside, the truck's steps are the whole tour in order, and nothing else, as
  [journey.stet](journey.stet) states it. Each road takes its full time, and loading and unloading
  take theirs at the show's hall. Each crossing is a sailing of its own leg, with boarding just
  before it and landing just after. Each step starts when and where the one before it ends.
- Each of the truck's steps, waits aside, is on its driver's timeline, and a road is driving there.
- The truck doesn't leave a hall before the load-out, or before its loading has ended.
- `arrives` is when the route's last step ends. With no route, it's when the previous loading ends,
  and at the first show it's when the crew arrives.
- `late_by` is exactly how long after the crew's arrival unloading starts, and is never less than the
  truck's arrival is late.
- The same drivers are there for all of the work from one show's loading to the next one's
  unloading. There are two if `has_second_driver` is set, and otherwise one.

**All of that is about one tour by itself.** It assumes that each driver joins from a full weekly rest,
with no driving in that week or the one before. Bringing debts carries over nothing else, so two legal
plans in a row can still break a limit for a driver who does both. Steps 6 and 7 above check for that.

The proofs say nothing about a refused route, about whether a better plan exists, or about any C code,
including `carry_debts`.

## What's only tested

It's only tested that a plan is found, that its check passes, and that it has little lateness and
relief. It's also only tested that the regular driver starts the tour, that each relief driver has the
right `role`, and that a timeline neither begins nor ends with a wait. So are calling from C, refusing
contradictory tours and limits, refusing impossible routes quickly, accepting debts that can be paid,
and adding no lateness or relief for debts that can wait.

Of reduced rests, it's only tested that a tour fares no worse with them, that they're used as little
as they can be, that debts are paid oldest first and by the first rest that can, that a rest is only
marked reduced daily if its shift used a reduction, and when a rest of full weekly length may be daily.

Some 2,900 drawn tours, and 50,000 single runs between two halls, are compared with an exhaustive
model, for each show's lateness, the amount of relief, and where a refused tour gets stuck. They have
up to 14 shows, some with no loading or unloading, and times in steps of six hours, an hour, 15
minutes or a minute. On tours with any other numbers, a refusal is only compared with a coarse
search. In 60 seasons of 40 shows, each show is compared with what this library's own plan for new
drivers would make of it. Another 350 tours, with up to 30 legs and weeks of sailings, are made from
a legal and punctual journey, and have to be planned on time. So are 200 drives of two to four full
shifts, with no time to spare, which may be no later than their journeys.

**The search isn't exhaustive,** so those comparisons have fixed seeds, and name the 15 tours that
get more relief than the least. Wider runs of the tours in tests/generated.tests, from seed 0, found
this:

| Tours | Refused, though it has a plan | A show is later | Relief, where none is needed | More relief than needed |
|-|-|-|-|-|
| 40,000 long ones, in steps of six hours | 0 | 0 | 1 (seed 31086) | 565 (1.4%) |
| 40,000 long ones, in steps of a minute | 0 | 0 | 1 (1357) | 827 (2.1%) |
| 400,000 runs with many ferries | 1 (119135) | 2 (57008, 293020) | 0 | 0 |
| 4,000 that one driver has made | 0 | 0 | 5 (such as 1220) | - |
| 4,000 that two drivers have made | 0 | 0 | - | - |
| 40,000 drives of two to four full shifts | 0 | 0 | - | - |

A harder set, which isn't kept here, had 20,000 drives of two to five full shifts, some cut into roads
of a few minutes. **Two were later than they need be,** by 540 and 2,700 minutes. Both had five
shifts, short roads and ferries.

Those have reductions off, apart from half of the full shifts. With them on, the model tries every mark
for every rest. Some 300 tours and 3,000 runs are compared with it, and the tests name the two that
miss. Wider runs found this:

| Tours | Refused, though it has a plan | A show is later | More relief than needed | More cut, owing or reduced than needed |
|-|-|-|-|-|
| 5,000 short ones | 0 | 0 | 2 | 7 |
| 1,500 long ones | 0 | 0 | 13 (0.9%) | 18 (1.2%) |
| 200 of a band's, to the hour | 0 | 0 | 1 (seed 48) | 0 |
| 100,000 runs with many ferries | 0 | 0 | 0 | 2 |

Three of the short ones (546, 2014 and 2142) aren't counted, since the model's soonest way leads to no
plan. The library plans two of them with a later show, and refuses the other a show sooner.

With one to three brought debts, 340 tours and 3,000 runs are compared with it, half with reductions
on, and the tests name the five that miss. About 100 tours of a band's are given debts that only just
fit their plans, and have to pay them all. Another 600 are given debts that may be able to wait, and if
so have to get no more lateness or relief. All of 10,000 passed. Wider runs against the model, with
reductions on and off, found this. Many in each row are rightly refused for a debt that's due too soon.

| Tours | Refused, though it has a plan | A show is later | More relief than needed | More cut, owing or reduced than needed |
|-|-|-|-|-|
| 5,500 short ones | 0 | 0 | 5 | 8 |
| 1,900 long ones | 0 | 0 | 20 (1.1%) | 12 (0.6%) |
| 230 of a band's, to the hour | 0 | 0 | 0 | 0 |
| 45,000 runs with many ferries | 0 | 0 | 4 (11584 and 40391 need none) | 17 |

## The files

| File | What it has |
|-|-|
| tourplan.stet | The exports, and the claims about a plan |
| tour.stet, timeline.stet | The tour, the limits and a timeline's spans |
| law.stet, hours.stet | What the limits mean, and the counts that enforce them |
| payback.stet | The debts that are brought or come from reduced weekly rests, and the rests that pay them |
| journey.stet | What it means to make the tour, and to report each show truly |
| itinerary.stet, roster.stet | The checks, which read visits and timelines from the truck's steps |
| course.stet, truck.stet | The tour as tasks, and what one does to the drivers' hours |
| run.stet, reach.stet, schedule.stet, relief.stet, shortlist.stet | The search, between two halls and across the tour |
| outlook.stet, probe.stet | What a crew needs to meet a deadline, and a search for one way that meets it, or for a leg that none gets past |
| proofs/ | Lemmas |
| tests/ | Drawn tours, their judge, the exhaustive model, the faults that it has found, and cases of reduced rests and brought debts |
| hosts/c/ | The demo, the C tests, the timed refusals and the large tours, which test/hosts.sh runs |
