// A tour manager's program, which plans ten shows and prints each driver's timeline and debts.
#include <inttypes.h>
#include <stdio.h>
#include "touring.h"

enum {
  AMSTERDAM, OSNABRUECK, HAMBURG, MAGDEBURG, NUREMBERG, MUNICH, KASSEL,
  KIEL, OSLO_PORT, OSLO, ORJE, KARLSTAD, STOCKHOLM,
  LINKOPING, GOTHENBURG, COPENHAGEN, AARHUS, FLENSBURG,
};

static const char *const names[] = {
  "Amsterdam", "Osnabrueck", "Hamburg", "Magdeburg", "Nuremberg", "Munich", "Kassel",
  "Kiel", "Oslo port", "Oslo", "Orje", "Karlstad", "Stockholm",
  "Linkoping", "Gothenburg", "Copenhagen", "Aarhus", "Flensburg",
};

// Whether each place allows rest.
static tourplan_Place places[] = {
  [AMSTERDAM] = {true}, [OSNABRUECK] = {true}, [HAMBURG] = {true}, [MAGDEBURG] = {false},
  [NUREMBERG] = {true}, [MUNICH] = {true}, [KASSEL] = {true}, [KIEL] = {false},
  [OSLO_PORT] = {false}, [OSLO] = {true}, [ORJE] = {false}, [KARLSTAD] = {true},
  [STOCKHOLM] = {true}, [LINKOPING] = {true}, [GOTHENBURG] = {true}, [COPENHAGEN] = {true},
  [AARHUS] = {true}, [FLENSBURG] = {true},
};

static tourplan_Sailing from_kiel[] = {
  {.departs = AT(5, 14, 0), .arrives = AT(6, 10, 0), .has_cabin = true},
  {.departs = AT(6, 14, 0), .arrives = AT(7, 10, 0), .has_cabin = true},
};

static tourplan_Leg to_hamburg[] = {ROAD(OSNABRUECK, 190), ROAD(HAMBURG, 180)};
static tourplan_Leg to_munich[] = {ROAD(MAGDEBURG, 200), ROAD(NUREMBERG, 230), ROAD(MUNICH, 130)};
static tourplan_Leg to_oslo[] = {
  ROAD(NUREMBERG, 130), ROAD(KASSEL, 230), ROAD(HAMBURG, 235), ROAD(KIEL, 80),
  {.to = OSLO_PORT, .way = {
    .kind = tourplan_Way_ferry,
    .ferry = {.boarding = 60, .landing = 30, .sailings = LIST(from_kiel)},
  }},
  ROAD(OSLO, 20),
};
static tourplan_Leg to_stockholm[] = {ROAD(ORJE, 110), ROAD(KARLSTAD, 200), ROAD(STOCKHOLM, 260)};
static tourplan_Leg to_linkoping[] = {ROAD(LINKOPING, 160)};
static tourplan_Leg to_gothenburg[] = {ROAD(GOTHENBURG, 220)};
static tourplan_Leg to_copenhagen[] = {ROAD(COPENHAGEN, 250)};
static tourplan_Leg to_aarhus[] = {ROAD(AARHUS, 240)};
static tourplan_Leg to_flensburg[] = {ROAD(FLENSBURG, 150)};

static tourplan_Show shows[] = {
  {SHOW(AMSTERDAM, 0, 9)},
  {SHOW(HAMBURG, 1, 9), .route = LIST(to_hamburg)},
  {SHOW(MUNICH, 2, 10), .route = LIST(to_munich)},
  {SHOW(OSLO, 7, 11), .route = LIST(to_oslo)},
  {SHOW(STOCKHOLM, 8, 9), .route = LIST(to_stockholm)},
  {SHOW(LINKOPING, 9, 9), .route = LIST(to_linkoping)},
  {SHOW(GOTHENBURG, 11, 9), .route = LIST(to_gothenburg)},
  {SHOW(COPENHAGEN, 12, 12), .route = LIST(to_copenhagen)},
  {SHOW(AARHUS, 13, 9), .route = LIST(to_aarhus)},
  {SHOW(FLENSBURG, 15, 9), .route = LIST(to_flensburg)},
};

static void print_time(int64_t time) {
  static const char *const days[] = {"Mon", "Tue", "Wed", "Thu", "Fri", "Sat", "Sun"};
  printf("%s %02d:%02d", days[time / HOURS(24) % 7], (int)(time / 60 % 24), (int)(time % 60));
}

static void print_visit(const tourplan_Show *show, const tourplan_Visit *visit) {
  printf("  %-10s arrives ", names[show->hall]);
  print_time(visit->arrives);
  if (visit->late_by > 0) printf(", LATE by %" PRId64 " minutes", visit->late_by);
  puts(visit->has_second_driver ? ", with a second driver" : "");
}

static const char *activity_of(const tourplan_Span *span) {
  static const char *const marks[] = {
    [tourplan_Mark_daily] = "daily rest",
    [tourplan_Mark_reduced_daily] = "reduced daily rest",
    [tourplan_Mark_weekly] = "weekly rest",
    [tourplan_Mark_reduced_weekly] = "reduced weekly rest",
  };
  switch (span->activity) {
    case tourplan_Activity_driving: return "driving";
    case tourplan_Activity_other_work: return "other work";
    case tourplan_Activity_on_break: return "break";
    default: return marks[span->mark.value];
  }
}

// The tour starts in week 1.
static void print_date(int64_t time) {
  print_time(time);
  printf(" of week %d", (int)(time / AT(7, 0, 0)) + 1);
}

static void print_debt(const tourplan_Debt *debt, const tourplan_Span *spans) {
  printf("  Debt of %" PRId64 " minutes from ", debt->minutes);
  if (debt->rest.is_some) {
    printf("the rest at ");
    print_date(spans[debt->rest.value].start);
  } else {
    printf("an earlier tour");
  }

  printf(", due by ");
  print_date(debt->due);
  if (debt->paid_by.is_some) {
    printf("\n    paid by the rest at ");
    print_date(spans[debt->paid_by.value].start);
    puts("");
  } else {
    puts("\n    STILL OWED");
  }
}

static void print_timeline(const tourplan_Timeline *timeline, const tourplan_Step *steps) {
  static const char *const roles[] = {
    [tourplan_Role_regular] = "Regular driver",
    [tourplan_Role_second_driver] = "Second driver",
    [tourplan_Role_takes_over] = "Driver who takes over",
  };
  printf("\n%s\n", roles[timeline->role]);

  for (size_t i = 0; i < timeline->spans.size; i++) {
    const tourplan_Span *span = &timeline->spans.data[i];
    const tourplan_Step *step = &steps[timeline->first_step + i];
    int64_t minutes = span->end - span->start;
    printf("  ");
    print_time(span->start);
    printf(" %3" PRId64 "h%02d", minutes / 60, (int)(minutes % 60));
    printf("  %-19s  %s", activity_of(span), names[step->from]);
    if (step->to != step->from) printf(" to %s", names[step->to]);
    puts(step->job == tourplan_Job_crossing ? ", by ferry" : "");
  }

  for (size_t i = 0; i < timeline->debts.size; i++) {
    print_debt(&timeline->debts.data[i], timeline->spans.data);
  }
}

int main(void) {
  tourplan_Tour tour = {.places = LIST(places), .shows = LIST(shows)};
  tourplan_Limits limits = european_with_reductions();

  // The `try` form returns a status for a number that's out of range, where the plain one aborts.
  tourplan_Heap heap = {0};
  tourplan_PlanOrProblem result;
  if (tourplan_try_plan(&heap, &tour, &limits, &result) != tourplan_RETURNED) {
    fprintf(stderr, "The call was stopped: %s\n", tourplan_stopped());
    return 1;
  }

  if (result.kind == tourplan_PlanOrProblem_failed) {
    tourplan_Text why = tourplan_describe(&result.failed);
    fprintf(stderr, "There's no plan: %.*s\n", (int)why.size, why.data);
    tourplan_drop_Text(&why);
    tourplan_free_heap(&heap);
    return 1;
  }

  const tourplan_Plan *plan = &result.ok;
  puts("Shows");
  for (size_t i = 0; i < plan->visits.size; i++) print_visit(&shows[i], &plan->visits.data[i]);
  for (size_t i = 0; i < plan->drivers.size; i++) {
    print_timeline(&plan->drivers.data[i], plan->steps.data);
  }

  tourplan_free_heap(&heap);  // This frees the plan.
  return 0;
}
