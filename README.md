# tourplan

tourplan is a library for C programs that lays out a tour truck's driving, breaks and sleep between
concerts. You give it the shows, the roads and ferries between them, the places to stop, and the limits
on drivers' hours. It returns a timeline for each driver, and says how late the truck is at each show.
Maps and hotel bookings stay with you.

One **regular driver** starts the tour. Where that driver can't be on time, the plan adds **relief.**
That's either a second driver, who joins at a load-out and leaves after a later unloading, or a new
driver who takes the truck over.

You can also allow **reductions,** which are tried before relief. A daily reduction lengthens a shift,
shortens the rest after it, or both. A reduced weekly rest leaves a **debt** of the minutes that were
cut, and a longer rest has to pay that back by a deadline.

## Try it

These commands build the library and run the demo, in a few seconds. They need `stet` and a C compiler.

    stet build tourplan.stet --lib c -o dist/c
    cc -O2 -iquote dist/c hosts/c/demo.c dist/c/tourplan_rt.c dist/c/tourplan_try.c \
      dist/c/libtourplan.a -pthread -o dist/demo
    dist/demo

The demo plans ten shows. It prints this, and then [the timelines](hosts/c/demo.txt), which have two
reduced rests and a debt:

    Shows
      Amsterdam  arrives Mon 09:00
      Hamburg    arrives Tue 07:25
      Munich     arrives Wed 09:50, with a second driver
      Oslo       arrives Sun 10:50
      Stockholm  arrives Tue 10:00, LATE by 60 minutes, with a second driver
      Linkoping  arrives Wed 03:10
      Gothenburg arrives Thu 04:10
      Copenhagen arrives Sat 04:40
      Aarhus     arrives Sun 04:30
      Flensburg  arrives Mon 03:00

To make a library for shipping, use `stet release` in place of `stet build`. That runs the proofs and
the tests first, **which takes a few minutes.**

## Planning a tour

Start from [hosts/c/demo.c](hosts/c/demo.c). The generated header, dist/c/tourplan.h, describes
every field.

1. Fill in a `tourplan_Tour` with the places, the shows, and the route to each show. All times are
   minutes, **counted from the midnight that starts a Monday,** since driving is limited by the
   calendar week. Use one clock for the whole tour. Mark a hall `allows_rest` if the driver can sleep
   there or in a hotel by it. Leave `debts` empty, unless the regular driver brings some.
2. Fill in a `tourplan_Limits`. Reductions come in two groups, daily and weekly. They're off unless you
   set `daily_reductions` or `reduced_weekly_in_row`, and the two numbers after each.
   [hosts/c/touring.h](hosts/c/touring.h) has the European limits, with and without reductions.
3. Call `tourplan_try_plan`. A status other than `tourplan_RETURNED` means that a number was out of
   range, that memory ran out, or that the library found a fault of its own. The plain
   `tourplan_plan` aborts the process for those. The library keeps no state, so several threads can
   plan at once.
4. If the result is `failed`, the tour was refused. The result names a show and a leg, and
   `tourplan_describe` puts that in words. It has no show if the limits or the debts are at fault. If
   no way was found, look for a road that needs a stopping place, and for **halls that allow no
   rest,** which can be enough to refuse a tour. **Look beyond the named leg too.** It may be the first
   that no crew can get past, or an earlier one where the search got stuck.
5. Otherwise, read the plan's `visits`, which say when the truck gets to each show, and whether it
   needs a second driver. Being late isn't a failure, so **look at each visit's `late_by`.**
6. Read `drivers` for the timelines, and `steps` for where the truck is. Each rest has a `mark` that
   says what kind it is, and each timeline lists its `debts`. **A debt with no `paid_by` is still
   owed** when that driver leaves. One with no `rest` was brought to the tour. Where there's no loading
   or unloading, a timeline may begin or end with a break, riding beside the other driver.
7. Free the plan with its heap, or by `tourplan_drop_Plan` if it had none.

[NOTES.md](NOTES.md) has the finer rules, such as when a wait counts as a rest.

## Passing debts to the next tour

A driver who ends a tour in debt can bring those debts to the next one. `carry_debts` in
[hosts/c/touring.h](hosts/c/touring.h) does steps 2 to 4.

1. Find the timeline of whoever will be the next tour's regular driver. That needn't be the first one.
2. Copy the `minutes` and `due` of each debt that has no `paid_by`, in order, into a `tourplan_Owed`.
3. If the next tour's clock starts on another Monday, **subtract 10,080 from each `due` for each week
   that it's later,** or add that for each week that it's earlier. So minute 40,320 becomes 20,160 on
   a clock that starts two weeks later. The `minutes` stay the same.
4. Working from the last debt to the first, lower any deadline that's later than the next one to match
   it. Debts are paid in order, so that changes nothing, and deadlines that go backward are refused.
   It's only needed if a brought debt was due after one of the tour's own.
5. Leave out any that the driver has paid before starting work on the next tour, and give the rest as
   the tour's `debts`. The plan counts no time before the driver's first work as paying anything.
6. Plan the next tour, and **check that the driver has a full weekly rest between the two.** From the
   end of the old timeline's last span to the start of the new one's first, there must be at least
   `weekly_rest` minutes of rest. Any debts that you left out take their minutes on top of that.
7. **Check the driving in the calendar weeks and fortnights that both tours share.** On one clock, add
   up the driving spans of both timelines for each week from Monday to Sunday. No week may have more
   than `driving_per_week`, and no two in a row more than `driving_per_two_weeks`.

The library makes neither check. If one fails, **one driver can't do both plans.** Give the next tour
to another driver, or plan the two as one tour, which adds the relief that's needed.

Rests pay brought debts first, whether reductions are on or off. If none can pay one in time, a relief
driver takes over while it can still be paid without missing a weekly rest. The call is refused if even
resting straight after the first show's unloading would be too late, as it is for a deadline that has
passed. A deadline may be any 64-bit number, and a tour with no shows lists every debt as still owed.

## How it chooses

The library keeps each stage crew waiting as little as it can, in the order of the shows. Then it
prefers the fewest takeovers, then the fewest drives with two drivers, and then the fewest people hired.
After those come the fewest minutes cut from weekly rests, the fewest left owing, and the fewest daily
reductions. Brought debts count as left owing if they're unpaid, but never as cut.

A tour is always planned without reductions too, and gets that plan unless they beat it. It's also
planned without its brought debts, and if that plan is legal with them, they add no lateness or relief.

The search isn't exhaustive, so **a reported lateness may be avoidable, even with no ferry.** That's
rare, and the [known misses](#known-misses-and-slow-cases) are counted below.

## What's proved

The search for a plan isn't proved. Its answer is **checked on every call,** and the call stops
rather than return a plan that fails. It's proved that in any plan that's returned:

- Each minute of a driver's timeline is in exactly one span of driving, other work, break or rest.
- No span that overlaps a show's loading or unloading is anything but other work.
- Each rest is a wait at a place that you marked as allowing rest, or a crossing that has a cabin in
  your timetable.
- No timeline breaks a limit on driving, breaks, shifts or rests, as [law.stet](law.stet) states them.
- No driver has more daily reductions between weekly rests, or more reduced weekly rests in a row,
  than you allow. A long shift counts as a reduction even if it ends the timeline.
- A rest that's marked `daily` is never cut short, and never follows a long shift. A weekly rest of
  either kind is as long as its mark says.
- Each brought debt is listed once, with the minutes and the deadline that you gave. They come first,
  in your order, on the first timeline, whose `role` is regular. Only they have no `rest`.
- Each reduced weekly rest has one debt, with the minutes that were cut and their deadline.
- A rest that's listed as paying a debt comes after any rest that caused it. It has room for the whole
  debt by the deadline, after its own minutes and any older debts that it pays.
- A driver's unpaid debts would all be paid in time by resting as the timeline ends: by a daily rest
  that ends before the weekly rest is overdue, by a full weekly rest, or by the one straight after the
  other. **That rest isn't planned, so see that the driver takes it.** For a driver with no work, it
  starts when the first crew arrives, and no weekly rest falls due. With no shows, a deadline is never
  late.
- Waits aside, the truck's steps are the whole tour in order, and nothing else, as
  [journey.stet](journey.stet) states it. Each road takes its full time, and loading and unloading
  take theirs at the show's hall. Each crossing is a sailing of its own leg, with boarding just
  before it and landing just after. Each step starts when and where the one before it ends.
- Each of the truck's steps, waits aside, is on its driver's timeline, and a road is driving there.
- The truck doesn't leave a hall before the load-out, or before its loading has ended.
- `arrives` is when the route's last step ends. With no route, it's when the previous loading ends,
  and at the first show it's when the crew arrives.
- `late_by` is exactly how long after the crew's arrival unloading starts, and is never less than the
  truck's arrival is late.
- The same drivers are there for all of the work from one show's loading to the next one's
  unloading. There are two if `has_second_driver` is set, and otherwise one.

**All of that is about one tour by itself.** It assumes that each driver joins from a full weekly rest,
with no driving in that week or the one before. Bringing debts carries over nothing else, so two legal
plans in a row can still break a limit for a driver who does both. The last two steps for passing
debts check for that.

The proofs say nothing about a refused route, about whether a better plan exists, or about any C code,
including `carry_debts`.

## What's only tested

These things are tested, and not proved:

- A plan is found, passes its check, and has little lateness and relief.
- The regular driver starts the tour, each relief driver has the right `role`, and a timeline neither
  begins nor ends with a wait.
- Contradictory tours and limits are refused, and impossible routes are refused quickly.
- A tour fares no worse with reductions, and uses them as little as it can.
- A rest is only marked reduced daily if its shift used a reduction. One of full weekly length is only
  marked daily if it pays more that way.
- Debts that can be paid are accepted. They're paid oldest first, by the first rest that can, and those
  that can wait add no lateness or relief.
- The library can be called from C.

The tests draw thousands of small tours, and compare each plan with that of a slow model, which tries
every choice. Tours that are too large for the model are checked in other ways. For example, some are
made from a legal and punctual journey, and have to be planned on time.

## Known misses and slow cases

This is how often the search missed the best plan, in far larger samples than the tests run. A dash
means that it wasn't counted.

| Tours | Refused, though it has a plan | A show is later | More relief than needed | More cut, owing or reduced than needed |
|-|-|-|-|-|
| 80,000 of up to eight shows | 0 | 0 | 1,392 (1.7%) | - |
| 6,700 with reductions | 0 | 0 | 16 | 25 |
| 7,630 with brought debts | 0 | 0 | 25 | 20 |
| 545,000 single routes with many ferries | 1 | 2 | 4 | 19 |
| 68,000 made from a known journey | 0 | 2 | 5 | - |

Nine of those tours got relief though they needed none. The two late shows in the last row were 540 and
2,700 minutes later than they need be, after five full shifts of short roads and ferries. Many of the
tours with debts were rightly refused, for a debt that was due too soon.

A tour of 60 shows and 630 legs takes about 0.2 s to plan, and one of 1,000 shows about 4 s. With
reductions on, they take about 1 s and 19 s. These cases are slower:

- **Brought debts** can double the time, since the tour may be searched twice. With reductions on, the
  60 shows take about 2 s with up to 100 debts, 4 s with 1,000, and 11 s with 3,000.
- **Frequent ferries** add choices. With reductions on, 60 shows with an hourly ferry on every route
  take about 3 s, or up to 6 s with a large debt. Four half-hourly ferries in a gap of six months take
  about 10 s and 500 MB.
- **An impossible route** is usually refused in well under a second, even if its ferries have a year of
  sailings. But it **can take minutes and gigabytes** if the only trouble is that several such ferries
  never connect, with nowhere to rest between them. Of 4,400 drawn refusals, three took over 5 s.

## Working on it

`stet prove` proves the claims, and `stet test --scripts` runs the tests and the C programs, which takes
a few minutes. The search in search/ proposes the truck's steps, and the files at the top check them.

| File | What it has |
|-|-|
| tourplan.stet | The exports, and the claims about a plan |
| tour.stet, timeline.stet | The tour, the limits and a timeline's spans |
| law.stet, hours.stet | What the limits mean, and the counts that enforce them |
| payback.stet | The debts that are brought or come from reduced weekly rests, and the rests that pay them |
| journey.stet | What it means to make the tour, and to report each show truly |
| itinerary.stet, roster.stet | The checks, which read visits and timelines from the truck's steps |
| proofs/ | Lemmas |
| tests/ | Tests of whole plans by subject, comparisons with the model, and properties of drawn tours |
| samples.tests, tests/helpers/ | Ways to build and draw tours and to read plans, the judge, and the model |
| hosts/c/ | The demo, the C tests, the timed refusals and the large tours, which test/hosts.sh runs |

law.stet, journey.stet and the tests' card, judge, model and diary resemble the code on purpose. Don't
merge any of them with what it checks, or one slip would change both.

The search cuts a tour into **runs,** each from a load-out to the end of the next unloading. Read its
files from the top down:

| File in search/ | What it has |
|-|-|
| proposal.stet | The choice among searches with and without reductions and brought debts |
| schedule.stet, relief.stet | One search from hall to hall, and the relief that can join at each |
| run.stet | The order in which the searches of one run are tried |
| sweep.stet, probe.stet | Those searches, of which one keeps a shortlist, and the other follows a way at a time |
| obstacle.stet | The leg to blame when no crew can get through |
| tree.stet, moves.stet | The moves that have been made, with any postponed shifts, and those worth trying next |
| outlook.stet, reach.stet, capacity.stet | Bounds that rule out a truck which can't meet a deadline or get to a rest |
| shortlist.stet, compare.stet | Which trucks are worth keeping |
| course.stet, service.stet, truck.stet | The runs' tasks, their ferries, and what a task does to the drivers' hours |
