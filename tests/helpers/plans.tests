// Short ways to make a plan, and to read one.
import ./judge
import ../../payback { Debt }
import ../../roster { Role, Timeline }
import ../../samples { at, european, reducing, tour_of }
import ../../timeline { Limits, Mark }
import ../../tour { Show, Tour }
import ../../tourplan { Plan }

pub fn judged_plan(tour: Tour, limits: Limits = reducing) -> Plan {
  plan = tourplan.plan(tour, limits)
  judge.judge(tour, limits, plan)
  plan
}

// The plan for these shows under the European limits, with no reductions.
pub fn basic_plan(shows: List<Show>) -> Plan { judged_plan(tour_of(shows), european) }

pub fn punctual_plan(tour: Tour, limits: Limits = reducing) -> Plan {
  plan = judged_plan(tour, limits)
  expect plan.visits.all(visit => visit.late_by == 0)
  plan
}

// Expects the regular driver to make the tour on time, with no relief.
pub fn plan_for_one(tour: Tour, limits: Limits = reducing) -> Plan {
  plan = punctual_plan(tour, limits)
  expect roles(plan) == [:regular]
  plan
}

pub fn roles(plan: Plan) -> List<Role> { plan.drivers.map(timeline => timeline.role) }

pub fn lateness(plan: Plan) -> List<Int> { plan.visits.map(visit => visit.late_by) }

// Whether there's a second driver on the way to each show.
pub fn doubled(plan: Plan) -> List<Bool> { plan.visits.map(visit => visit.has_second_driver) }

pub fn runs_with_two(plan: Plan) -> Int { plan.visits.count(visit => visit.has_second_driver) }

// Writes a timeline as minutes of driving, work, break and rest, as in "w60 d270 b45 r660".
pub fn summary(timeline: Timeline) -> Text {
  words = timeline.spans.map(span => {
    letter = match span.activity {
      :driving => "d"
      :other_work => "w"
      :on_break => "b"
      :rest => "r"
    }

    "{letter}{span.minutes()}"
  })

  words.join(" ")
}

// The start and the minutes of each of the drivers' rests that has this mark.
pub fn rests(plan: Plan, mark: Mark) -> List<(Int, Int)> {
  spans = plan.drivers.flat_map(timeline => timeline.spans)
  spans.filter(span => span.mark == mark).map(span => (span.start, span.minutes()))
}

pub fn debts(plan: Plan) -> List<Debt> { plan.drivers.flat_map(timeline => timeline.debts) }

// The minutes and the deadline of each debt that's left unpaid.
pub fn owing(plan: Plan) -> List<(Int, Int)> {
  debts(plan).filter(debt => debt.paid_by is none).map(debt => (debt.minutes, debt.due))
}

// The day, the minutes and the mark of one of the regular driver's spans.
pub fn rest_at(plan: Plan, index: Size?) -> (Int, Int, Mark?)? {
  span = plan.drivers[0].spans[try index]
  (span.start / at(1, 0), span.minutes(), span.mark)
}
