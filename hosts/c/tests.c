// Tests what crosses between C and the library: plans, problems, bad numbers, memory and threads.
#include <pthread.h>
#include <stdio.h>
#include <stdlib.h>
#include <string.h>
#include "touring.h"

#define EXPECT(fact) \
  do { \
    if (!(fact)) { \
      fprintf(stderr, "%s:%d: failed: %s\n", __FILE__, __LINE__, #fact); \
      exit(1); \
    } \
  } while (0)

static tourplan_Place places[] = {{.allows_rest = true}};

// Plans two shows on following days, with two roads between them.
static tourplan_TryStatus plan_night(tourplan_Heap *heap, int64_t first, int64_t second,
                                     const tourplan_Limits *limits, tourplan_PlanOrProblem *result) {
  tourplan_Leg route[] = {ROAD(0, first), ROAD(0, second)};
  tourplan_Show shows[] = {{SHOW(0, 0, 9)}, {SHOW(0, 1, 9), .route = LIST(route)}};
  tourplan_Tour tour = {.places = LIST(places), .shows = LIST(shows)};
  return tourplan_try_plan(heap, &tour, limits, result);
}

static int64_t minutes_of(const tourplan_Timeline *timeline, tourplan_Activity activity) {
  int64_t minutes = 0;
  for (size_t i = 0; i < timeline->spans.size; i++) {
    const tourplan_Span *span = &timeline->spans.data[i];
    if (span->activity == activity) minutes += span->end - span->start;
  }
  return minutes;
}

static void one_driver_is_on_time(void) {
  tourplan_PlanOrProblem result;
  EXPECT(plan_night(NULL, 200, 200, &european, &result) == tourplan_RETURNED);
  EXPECT(result.kind == tourplan_PlanOrProblem_ok && result.ok.drivers.size == 1);

  const tourplan_Visit *visit = &result.ok.visits.data[1];
  EXPECT(visit->arrives == AT(1, 7, 55) && visit->late_by == 0 && !visit->has_second_driver);

  const tourplan_Timeline *regular = &result.ok.drivers.data[0];
  EXPECT(regular->role == tourplan_Role_regular);
  EXPECT(minutes_of(regular, tourplan_Activity_driving) == 400);
  EXPECT(minutes_of(regular, tourplan_Activity_other_work) == 240);
  EXPECT(minutes_of(regular, tourplan_Activity_on_break) == 110);
  EXPECT(minutes_of(regular, tourplan_Activity_rest) == 1620);
  tourplan_drop_Plan(&result.ok);
}

static void two_drivers_are_late(void) {
  tourplan_PlanOrProblem result;
  EXPECT(plan_night(NULL, 270, 270, &european, &result) == tourplan_RETURNED);
  EXPECT(result.kind == tourplan_PlanOrProblem_ok && result.ok.drivers.size == 2);
  EXPECT(result.ok.visits.data[1].late_by == 30 && result.ok.visits.data[1].has_second_driver);

  const tourplan_Timeline *second = &result.ok.drivers.data[1];
  const tourplan_Step *joins = &result.ok.steps.data[second->first_step];
  EXPECT(second->role == tourplan_Role_second_driver);
  EXPECT(minutes_of(second, tourplan_Activity_driving) == 270);
  EXPECT(joins->job == tourplan_Job_loading && joins->co_driver.is_some && joins->co_driver.value == 1);
  tourplan_drop_Plan(&result.ok);
}

static void a_problem_says_where_it_is(void) {
  tourplan_PlanOrProblem result;
  EXPECT(plan_night(NULL, 60, 271, &european, &result) == tourplan_RETURNED);
  EXPECT(result.kind == tourplan_PlanOrProblem_failed);
  EXPECT(result.failed.reason == tourplan_Reason_beyond_limits);
  EXPECT(result.failed.show.is_some && result.failed.show.value == 1);
  EXPECT(result.failed.leg.is_some && result.failed.leg.value == 1);

  const char *expected = "show 1, leg 1: no way was found to do it within the limits";
  tourplan_Text text = tourplan_describe(&result.failed);
  EXPECT(text.size == strlen(expected) && memcmp(text.data, expected, text.size) == 0);
  tourplan_drop_Text(&text);
}

static void a_number_out_of_range_stops_the_call(void) {
  tourplan_PlanOrProblem result;
  EXPECT(plan_night(NULL, 60, -1, &european, &result) == tourplan_PANICKED);
  EXPECT(plan_night(NULL, 60, INT64_MAX, &european, &result) == tourplan_PANICKED);

  // A limit that's left out of an initializer mustn't pass for "no rest needed".
  tourplan_Limits forgotten = european;
  forgotten.daily_rest = 0;
  EXPECT(plan_night(NULL, 60, 60, &forgotten, &result) == tourplan_PANICKED);
}

static void bad_reductions_blame_the_limits(void) {
  tourplan_Limits limits = european_with_reductions();
  limits.payback_weeks = -1;
  tourplan_PlanOrProblem result;
  EXPECT(plan_night(NULL, 60, 60, &limits, &result) == tourplan_RETURNED);
  EXPECT(result.kind == tourplan_PlanOrProblem_failed);
  EXPECT(result.failed.reason == tourplan_Reason_bad_payback_weeks && !result.failed.show.is_some);

  const char *expected = "the limits: there must be at least one week for payback";
  tourplan_Text text = tourplan_describe(&result.failed);
  EXPECT(text.size == strlen(expected) && memcmp(text.data, expected, text.size) == 0);
  tourplan_drop_Text(&text);

  limits.reduced_weekly_in_row = 0;
  EXPECT(plan_night(NULL, 60, 60, &limits, &result) == tourplan_RETURNED);
  EXPECT(result.kind == tourplan_PlanOrProblem_ok);
  tourplan_drop_Plan(&result.ok);
}

// Plans shows on days 0 to 3 and 5 to 8, for a driver who brings `count` debts.
static tourplan_PlanOrProblem plan_with_day_off(tourplan_Owed *owed, size_t count) {
  tourplan_Leg route[] = {ROAD(0, 240)};
  tourplan_Show shows[8] = {{SHOW(0, 0, 9)}};
  for (int i = 1; i < 8; i++) {
    shows[i] = (tourplan_Show){SHOW(0, i < 4 ? i : i + 1, 9), .route = LIST(route)};
  }

  tourplan_Tour tour = {.places = LIST(places), .shows = LIST(shows), .debts = {owed, count, 0}};
  tourplan_Limits limits = european_with_reductions();
  return tourplan_plan(&tour, &limits);
}

static void a_day_off_leaves_a_debt(void) {
  tourplan_PlanOrProblem result = plan_with_day_off(NULL, 0);
  EXPECT(result.kind == tourplan_PlanOrProblem_ok && result.ok.drivers.size == 1);

  const tourplan_Timeline *regular = &result.ok.drivers.data[0];
  EXPECT(regular->debts.size == 1);
  const tourplan_Debt *debt = &regular->debts.data[0];
  EXPECT(debt->rest.is_some);
  const tourplan_Span *rest = &regular->spans.data[debt->rest.value];
  EXPECT(debt->minutes == 990 && debt->due == AT(28, 0, 0) && !debt->paid_by.is_some);
  EXPECT(rest->mark.is_some && rest->mark.value == tourplan_Mark_reduced_weekly);
  tourplan_drop_Plan(&result.ok);
}

static void unpaid_debts_go_on_to_the_next_tour(void) {
  tourplan_Owed brought[] = {{.minutes = 150, .due = AT(14, 0, 0)}, {.minutes = 200, .due = INT64_MAX}};
  tourplan_PlanOrProblem first = plan_with_day_off(brought, 2);
  EXPECT(first.kind == tourplan_PlanOrProblem_ok && first.ok.drivers.data[0].debts.size == 3);

  // The 150 minutes were paid, and the day off cut another 990, which are due on day 28.
  tourplan_Owed owed[3];
  EXPECT(carry_debts(&first.ok.drivers.data[0], -1, owed) == 2);
  EXPECT(owed[0].due == AT(35, 0, 0) && owed[1].due == AT(35, 0, 0));
  size_t count = carry_debts(&first.ok.drivers.data[0], 2, owed);
  tourplan_drop_Plan(&first.ok);

  tourplan_Show shows[] = {{SHOW(0, 0, 9)}, {SHOW(0, 2, 9)}};
  tourplan_Tour tour = {.places = LIST(places), .shows = LIST(shows), .debts = {owed, count, 0}};
  tourplan_PlanOrProblem next = tourplan_plan(&tour, &european);
  EXPECT(next.kind == tourplan_PlanOrProblem_ok && next.ok.drivers.data[0].debts.size == 2);

  const tourplan_Debt *debts = next.ok.drivers.data[0].debts.data;
  EXPECT(debts[0].minutes == 200 && debts[1].minutes == 990);
  for (int i = 0; i < 2; i++) {
    EXPECT(debts[i].due == AT(14, 0, 0) && !debts[i].rest.is_some && debts[i].paid_by.is_some);
  }

  tourplan_drop_Plan(&next.ok);
}

static void bad_debts_are_refused(void) {
  tourplan_Owed owed[] = {{.minutes = 1, .due = 20160}, {.minutes = 1000000000, .due = 20159}};
  tourplan_Tour tour = {.debts = LIST(owed)};
  tourplan_PlanOrProblem result;
  EXPECT(tourplan_try_plan(NULL, &tour, &european, &result) == tourplan_RETURNED);
  EXPECT(result.kind == tourplan_PlanOrProblem_failed);
  EXPECT(result.failed.reason == tourplan_Reason_debts_out_of_order && !result.failed.show.is_some);

  owed[0].minutes = 0;
  EXPECT(tourplan_try_plan(NULL, &tour, &european, &result) == tourplan_PANICKED);
  owed[0].minutes = 1000000001;
  EXPECT(tourplan_try_plan(NULL, &tour, &european, &result) == tourplan_PANICKED);
}

static void an_empty_tour_is_planned(void) {
  tourplan_PlanOrProblem result = tourplan_plan(&(tourplan_Tour){0}, &european);
  EXPECT(result.kind == tourplan_PlanOrProblem_ok && result.ok.steps.size == 0);
  tourplan_drop_Plan(&result.ok);
}

static void *plan_repeatedly(void *unused) {
  for (int i = 0; i < 200; i++) {
    one_driver_is_on_time();
    two_drivers_are_late();
  }
  return unused;
}

static void threads_plan_at_once(void) {
  pthread_t threads[4];
  for (int i = 0; i < 4; i++) EXPECT(pthread_create(&threads[i], NULL, plan_repeatedly, NULL) == 0);
  for (int i = 0; i < 4; i++) EXPECT(pthread_join(threads[i], NULL) == 0);
}

int main(void) {
  one_driver_is_on_time();
  two_drivers_are_late();
  a_problem_says_where_it_is();
  a_number_out_of_range_stops_the_call();
  bad_reductions_blame_the_limits();
  a_day_off_leaves_a_debt();
  unpaid_debts_go_on_to_the_next_tour();
  bad_debts_are_refused();
  an_empty_tour_is_planned();
  threads_plan_at_once();
  puts("The C tests passed.");
}
