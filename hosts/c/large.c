// Plans tours far larger than a band's, and prints how long each takes. They're too large for the
// model, so each is compared with the best result so far. A better search should lower those.
#include <inttypes.h>
#include <stdio.h>
#include <stdlib.h>
#include <time.h>
#include "dice.h"
#include "touring.h"

static tourplan_Place places[] = {{.allows_rest = true}, {.allows_rest = false}};

static void *zeroed(size_t count, size_t size) {
  void *memory = calloc(count, size);
  if (!memory) abort();
  return memory;
}

typedef struct {
  const char *name;
  int shows;
  int most_legs;
  int most_days_apart;
  // Each route has a ferry if this isn't 0. They share one timetable, with a sailing each hour.
  int sailings;
  bool has_reductions;
  // How many debts of 500 minutes the regular driver brings.
  int debts;
} Shape;

typedef struct {
  int64_t minutes_late;
  int takeovers;
  int doubled;
  int64_t minutes_cut;
} Totals;

static void plan_tour(Shape shape, Totals expected) {
  tourplan_Show *shows = zeroed(shape.shows, sizeof *shows);
  tourplan_Leg *legs = zeroed((size_t)shape.shows * shape.most_legs, sizeof *legs);
  tourplan_Sailing *sailings = zeroed(shape.sailings + 1, sizeof *sailings);
  for (int i = 0; i < shape.sailings; i++) {
    sailings[i] = (tourplan_Sailing){.departs = HOURS(i), .arrives = HOURS(i) + 90};
  }

  size_t used = 0;
  int64_t day = 0, road_minutes = 0;
  for (int i = 0; i < shape.shows; i++, day += between(1, shape.most_days_apart)) {
    size_t count = i == 0 ? 0 : between((shape.most_legs + 1) / 2, shape.most_legs);
    shows[i] = (tourplan_Show){SHOW(0, day, 9), .route = {&legs[used], count, 0}};
    for (size_t leg = 0; leg < count; leg++, used++) {
      bool is_last = leg + 1 == count;
      legs[used] = (tourplan_Leg)ROAD(is_last ? 0 : between(0, 1), between(15, 75));
      if (shape.sailings > 0 && leg == count / 2) {
        tourplan_Ferry ferry = {.boarding = 30, .landing = 15, .sailings = {sailings, shape.sailings, 0}};
        legs[used].way = (tourplan_Way){.kind = tourplan_Way_ferry, .ferry = ferry};
      } else {
        road_minutes += legs[used].way.road;
      }
    }
  }

  tourplan_Owed *owed = zeroed(shape.debts + 1, sizeof *owed);
  for (int i = 0; i < shape.debts; i++) owed[i] = (tourplan_Owed){.minutes = 500, .due = AT(14 + i, 0, 0)};

  tourplan_Tour tour = {
    .places = LIST(places), .shows = {shows, shape.shows, 0}, .debts = {owed, shape.debts, 0},
  };
  tourplan_Limits limits = shape.has_reductions ? european_with_reductions() : european;
  clock_t began = clock();
  tourplan_PlanOrProblem result = tourplan_plan(&tour, &limits);
  double seconds = (double)(clock() - began) / CLOCKS_PER_SEC;
  if (result.kind != tourplan_PlanOrProblem_ok) {
    fprintf(stderr, "%s: no plan, at show %" PRId64 "\n", shape.name, result.failed.show.value);
    exit(1);
  }

  int late = 0, doubled = 0;
  int64_t minutes_late = 0;
  for (size_t i = 0; i < result.ok.visits.size; i++) {
    late += result.ok.visits.data[i].late_by > 0;
    minutes_late += result.ok.visits.data[i].late_by;
    doubled += result.ok.visits.data[i].has_second_driver;
  }

  int takeovers = 0;
  int64_t minutes_cut = 0;
  for (size_t i = 0; i < result.ok.drivers.size; i++) {
    const tourplan_Timeline *timeline = &result.ok.drivers.data[i];
    takeovers += timeline->role == tourplan_Role_takes_over;
    for (size_t at = 0; at < timeline->debts.size; at++) minutes_cut += timeline->debts.data[at].minutes;
    for (size_t at = 0; at < timeline->spans.size; at++) {
      const tourplan_Span *span = &timeline->spans.data[at];
      if (span->activity == tourplan_Activity_driving) road_minutes -= span->end - span->start;
    }
  }

  if (road_minutes != 0) {
    fprintf(stderr, "%s: the driving doesn't add up to the roads\n", shape.name);
    exit(1);
  }

  printf("%s: %d shows and %zu legs in %.2f s; %d late, %d with two drivers, %d takeovers\n",
         shape.name, shape.shows, used, seconds, late, doubled, takeovers);
  if (minutes_late != expected.minutes_late || takeovers != expected.takeovers ||
      doubled != expected.doubled || minutes_cut != expected.minutes_cut) {
    fprintf(stderr, "%s: the totals have changed to {%" PRId64 ", %d, %d, %" PRId64 "}\n",
            shape.name, minutes_late, takeovers, doubled, minutes_cut);
    exit(1);
  }

  tourplan_drop_Plan(&result.ok);
  free(shows);
  free(legs);
  free(sailings);
  free(owed);
}

int main(void) {
  plan_tour((Shape){"a season", .shows = 60, .most_legs = 14, .most_days_apart = 3},
            (Totals){357, 4, 8, 0});
  plan_tour((Shape){"five years", .shows = 1000, .most_legs = 14, .most_days_apart = 3},
            (Totals){10043, 98, 177, 0});
  plan_tour((Shape){"long hauls", .shows = 30, .most_legs = 80, .most_days_apart = 10},
            (Totals){43593, 5, 19, 0});
  plan_tour((Shape){"hopelessly late", .shows = 3, .most_legs = 1000, .most_days_apart = 1},
            (Totals){170294, 2, 2, 0});
  plan_tour((Shape){"ferries", .shows = 60, .most_legs = 10, .most_days_apart = 5, .sailings = 8760},
            (Totals){392, 2, 0, 0});
  plan_tour((Shape){"a season with reductions", .shows = 60, .most_legs = 14, .most_days_apart = 3,
                    .has_reductions = true},
            (Totals){419, 2, 8, 3398});
  plan_tour((Shape){"five years with reductions", .shows = 1000, .most_legs = 6, .most_days_apart = 3,
                    .has_reductions = true},
            (Totals){0, 9, 0, 49576});
  plan_tour((Shape){"ferries with reductions", .shows = 60, .most_legs = 10, .most_days_apart = 5,
                    .sailings = 8760, .has_reductions = true},
            (Totals){0, 0, 0, 1141});
  plan_tour((Shape){"a season deep in debt", .shows = 60, .most_legs = 14, .most_days_apart = 3,
                    .has_reductions = true, .debts = 100},
            (Totals){451, 3, 9, 51102});
  plan_tour((Shape){"a season with a few debts", .shows = 60, .most_legs = 14, .most_days_apart = 3,
                    .has_reductions = true, .debts = 4},
            (Totals){1086, 5, 16, 5308});
}
