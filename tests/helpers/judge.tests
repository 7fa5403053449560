// Judges a plan by the rules in NOTES.md, from the caller's side. It calls none of the library's
// code.
import ./card { Burden, Card }
import ../../itinerary { Job, Step }
import ../../payback { Debt }
import ../../roster { Timeline }
import ../../timeline { Limits, Mark, Span }
import ../../tour { Leg, Owed, Tour }
import ../../tourplan { Plan }

pub fn judge(tour: Tour, limits: Limits, plan: Plan) {
  for index in 1..plan.steps.size {
    (before, step) = (plan.steps[index - 1], plan.steps[index])
    expect (step.start, step.from) == (before.end, before.to)
  }

  judge_timelines(tour, limits, plan)
  runs = runs_in(tour, plan)
  judge_journey(tour, plan, runs)
  judge_crews(tour, plan, runs)
}

fn judge_timelines(tour: Tour, limits: Limits, plan: Plan) {
  var driven = 0
  for timeline in plan.drivers {
    expect timeline.role is :regular or not timeline.spans.is_empty()

    brought = brought_by(timeline, tour)
    var card = Card.owing(brought)
    var debts =
      brought.map(owed => Debt { rest: none, minutes: owed.minutes, due: owed.due, paid_by: none })
    for index, span in timeline.spans {
      step = plan.steps[timeline.first_step + index]
      expect (span.start, span.end) == (step.start, step.end)
      expect (span.activity is :rest) == (span.mark is not none)
      expect span.has_co_driver == (step.co_driver is not none)
      card = after_span(card, span, limits)
      note_debts(edit debts, card, span, index)
      if span.activity is :driving { driven += span.end - span.start }
      if span.activity is :rest { expect permits_rest(tour, step) }

      for at, show in tour.shows {
        visit = plan.visits[at]
        for (start, minutes) in [
          (visit.unloading_starts, show.unloading),
          (visit.loading_starts, show.loading),
        ] {
          expect span.activity is :other_work
            or min(span.end, start + minutes) <= max(span.start, start)
        }
      }
    }

    expect timeline.debts == debts
    if timeline.spans.last() is some(last) { expect card.can_leave(last.end, limits) }

    // Drivers only come and go at halls.
    if not timeline.spans.is_empty() {
      joins = plan.steps[timeline.first_step]
      leaves = plan.steps[timeline.first_step + timeline.spans.size - 1]
      expect tour.shows.any(show => show.hall == joins.from)
        and tour.shows.any(show => show.hall == leaves.to)
      expect joins.job is not :waiting and leaves.job is not :waiting
    }
  }

  legs = tour.shows.flat_map(show => show.route)
  expect driven == legs.sum(leg => if leg.way is :road(minutes) { minutes } else { 0 })
}

fn brought_by(timeline: Timeline, tour: Tour) -> List<Owed> {
  if timeline.role is :regular { tour.debts } else { [] }
}

// What the reductions in a plan that has been judged cost its drivers.
pub fn burden_of(tour: Tour, limits: Limits, plan: Plan) -> Burden {
  var burden = Burden {}
  for timeline in plan.drivers {
    var card = Card.owing(brought_by(timeline, tour))
    for span in timeline.spans { card = after_span(card, span, limits) }
    burden = burden.plus(card)
  }

  burden
}

// Whether a plan's regular driver could have brought these debts to it. They may leave a long rest
// no reason to be marked daily, and then it's a weekly one.
pub fn has_room_for(debts: [Owed], limits: Limits, plan: Plan) -> Bool {
  var card = Card.owing(debts)
  for span in plan.drivers[0].spans {
    card = [span.mark, some(Mark.weekly)]
        .filter_map(
          mark => card.after(
            span.activity,
            mark,
            span.start,
            span.end,
            not span.has_co_driver,
            limits,
          )
        )
        .first()
      else return false
  }

  last = plan.drivers[0].spans.last() else return true
  card.can_leave(last.end, limits)
}

fn after_span(card: Card, span: Span, limits: Limits) -> Card {
  card.after(span.activity, span.mark, span.start, span.end, not span.has_co_driver, limits)
    else panic("a limit is broken")
}

// The card is from the end of the span, and has only the debts that are still owed.
fn note_debts(edit debts: List<Debt>, card: Card, span: Span, index: Size) {
  if span.mark == :reduced_weekly {
    (minutes, due) = card.debts[card.debts.size - 1]
    debts.push(Debt { rest: index, minutes, due: Int.of(due) else Int.max_value(), paid_by: none })
  }

  for edit debt in debts[..debts.size - card.debts.size] { debt.paid_by = debt.paid_by else index }
}

fn permits_rest(tour: Tour, step: Step) -> Bool {
  if step.job is :waiting {
    return step.from == step.to and tour.places[step.from].allows_rest
  }

  legs = tour.shows.flat_map(show => show.route)
  step.job is :crossing and legs.any(leg => has_sailing(leg, step, has_cabin: true))
}

fn has_sailing(leg: Leg, step: Step, has_cabin: Bool) -> Bool {
  leg.to == step.to
    and leg.way is :ferry(ferry)
    and ferry.sailings.any(
      each => (each.departs, each.arrives, each.has_cabin) == (step.start, step.end, has_cabin)
    )
}

// Returns the steps that aren't waits, cut at each load-out, so `runs[i]` ends with show i's
// unloading. They have to be the tour's own jobs, in order.
fn runs_in(tour: Tour, plan: Plan) -> List<List<Step>> {
  var left = plan.steps.filter(step => step.job is not :waiting).reversed()
  var runs = List<List<Step>>(), run = List<Step>()
  for show in tour.shows {
    for leg in show.route { run += take_leg(edit left, leg) }
    run += take_job(edit left, :unloading, show.unloading, show.hall)
    runs.push(run)
    run = take_job(edit left, :loading, show.loading, show.hall)
  }

  expect left.is_empty()
  runs + [run]
}

fn take_leg(edit left: List<Step>, leg: Leg) -> List<Step> {
  match leg.way {
    :road(minutes) => take_job(edit left, :road, minutes, leg.to)
    :ferry(ferry) => {
      var steps = take_job(edit left, :boarding, ferry.boarding, left[left.size - 1].from)
      crossing = left.pop() else panic("a crossing is missing")
      expect crossing.job is :crossing and has_sailing(leg, crossing, crossing.allows_rest)
      steps.push(crossing)
      steps += take_job(edit left, :landing, ferry.landing, leg.to)
      for index in 1..steps.size { expect steps[index].start == steps[index - 1].end }
      steps
    }
  }
}

fn take_job(edit left: List<Step>, job: Job, minutes: Int, to: Size) -> List<Step> {
  if minutes == 0 { return [] }
  step = left.pop() else panic("a step is missing")
  expect (step.job, step.end - step.start, step.to) == (job, minutes, to)
  [step]
}

fn judge_journey(tour: Tour, plan: Plan, runs: [List<Step>]) {
  expect plan.visits.size == tour.shows.size
  var loaded: Int = tour.shows.first()?.crew_arrives else 0
  for index, show in tour.shows {
    (visit, run) = (plan.visits[index], runs[index])
    last_travel = run.last_where(step => step.job is :road | :crossing | :landing)
    expect visit.arrives == (last_travel?.end else loaded)

    unloading = run.first_where(step => step.job is :unloading)
    expect visit.unloading_starts == (unloading?.start else max(visit.arrives, show.crew_arrives))
    expect visit.late_by == visit.unloading_starts - show.crew_arrives and visit.late_by >= 0
    expect visit.loading_starts == max(show.load_out, visit.unloading_starts + show.unloading)
    expect show.loading == 0 or runs[index + 1][0].start == visit.loading_starts
    expect visit.has_second_driver == run.any(step => step.co_driver is not none)
    loaded = visit.loading_starts + show.loading
  }
}

// A run has one crew, which is the latest driver to take the truck and perhaps a second driver.
// Drivers are listed in the order that they join.
fn judge_crews(tour: Tour, plan: Plan, runs: [List<Step>]) {
  for index, timeline in plan.drivers {
    expect (timeline.role is :regular) == (index == 0)
    expect index == 0 or plan.drivers[index - 1].first_step <= timeline.first_step
  }

  for index, run in runs {
    crew = crew_of(run.first() else continue)
    expect run.all(step => crew_of(step) == crew)
    expect plan.drivers[crew[0]].role is not :second_driver
    if crew.size == 2 {
      expect plan.drivers[crew[1]].role is :second_driver
      expect index < tour.shows.size and not tour.shows[index].route.is_empty()
    }
  }
}

fn crew_of(step: Step) -> List<Size> { [step.driver, step.co_driver].filter_map(id => id).sorted() }
