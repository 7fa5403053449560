// Tests that impossible routes are refused quickly and in little memory, though their ferries have
// a year of sailings.
#include <stdio.h>
#include <stdlib.h>
#include <time.h>
#include "dice.h"
#include "touring.h"

enum { MOST_SECONDS = 5, MOST_BYTES = 250 * 1000 * 1000, YEAR = AT(365, 0, 0) };
enum { TRUCK_STOP, LAY_BY };

static tourplan_Place places[] = {{.allows_rest = true}, {.allows_rest = false}};
static int failures;

typedef struct {
  tourplan_Leg legs[20];
  size_t size;
} Route;

static void add_road(Route *route, int to, int64_t minutes) {
  route->legs[route->size++] = (tourplan_Leg)ROAD(to, minutes);
}

// The ferry leaves every `gap` minutes, from `first` until just before `end`.
static void add_ferry(Route *route, int to, int64_t minutes, int64_t gap, int64_t first, int64_t end) {
  size_t count = (end - first + gap - 1) / gap;
  tourplan_Sailing *sailings = calloc(count, sizeof *sailings);
  if (!sailings) abort();
  for (size_t i = 0; i < count; i++) {
    sailings[i] = (tourplan_Sailing){.departs = first + i * gap, .arrives = first + i * gap + minutes};
  }

  tourplan_Ferry ferry = {.boarding = 15, .landing = 15, .sailings = {sailings, count, 0}};
  route->legs[route->size++] = (tourplan_Leg){.to = to, .way = {.kind = tourplan_Way_ferry, .ferry = ferry}};
}

// Each of these ends a route with a leg that no crew can get past.
typedef void Ending(Route *route);

static void long_road(Route *route) { add_road(route, TRUCK_STOP, 271); }

static void ferry_that_has_gone(Route *route) {
  add_road(route, TRUCK_STOP, 60);
  add_ferry(route, TRUCK_STOP, 60, 1, 600, 601);
}

static void too_much_driving(Route *route) {
  for (int i = 0; i < 5; i++) add_road(route, i < 4 ? LAY_BY : TRUCK_STOP, 270);
}

// Two drivers have the hours between them, but one would have to drive three of the roads.
static void uneven_turns(Route *route) {
  for (int i = 0; i < 5; i++) add_road(route, i < 4 ? LAY_BY : TRUCK_STOP, between(181, 210));
}

static void uneven_turns_around_a_ferry(Route *route) {
  int ferry = between(1, 4);
  for (int i = 0; i < 5; i++) {
    if (i == ferry) add_ferry(route, LAY_BY, 45, 30, 0, YEAR);
    add_road(route, i < 4 ? LAY_BY : TRUCK_STOP, between(181, 210));
  }
}

static void long_crossing(Route *route) { add_ferry(route, TRUCK_STOP, HOURS(21), 60, 0, YEAR); }

static void months_at_a_port_with_no_rest(Route *route) {
  add_ferry(route, LAY_BY, 60, 30, 0, AT(100, 0, 0));
  add_ferry(route, TRUCK_STOP, 60, 30, AT(200, 0, 0), YEAR);
}

// The last ferry would be caught, but for the rest that's needed on the way.
static void missed_connection(Route *route) {
  int64_t departs = AT(between(10, 300), 0, 0);
  add_ferry(route, TRUCK_STOP, 60, 1, departs, departs + 1);
  for (int i = 0; i < 5; i++) add_road(route, TRUCK_STOP, between(181, 270));
  add_ferry(route, TRUCK_STOP, 60, 30, 0, departs + HOURS(25));
}

// The route leads to a third show on `day`, and has to be refused at its last leg.
static void expect_refusal(const char *name, int number, Route route, int day, bool has_reductions,
                           bool has_debt) {
  tourplan_Leg night[] = {ROAD(TRUCK_STOP, 240)};
  tourplan_Show shows[] = {
    {SHOW(TRUCK_STOP, 0, 9)},
    {SHOW(TRUCK_STOP, 1, 9), .route = LIST(night)},
    {SHOW(TRUCK_STOP, day, 9), .route = {route.legs, route.size, 0}},
  };
  for (int i = 0; i < 3; i++) shows[i].load_out = shows[i].crew_arrives + HOURS(14);

  tourplan_Owed debt = {.minutes = 960, .due = 30240};
  tourplan_Tour tour = {.places = LIST(places), .shows = LIST(shows), .debts = {&debt, has_debt, 0}};
  tourplan_Limits limits = has_reductions ? european_with_reductions() : european;
  tourplan_Heap heap = {.limit = MOST_BYTES};
  tourplan_PlanOrProblem result;
  clock_t began = clock();
  tourplan_TryStatus status = tourplan_try_plan(&heap, &tour, &limits, &result);
  double seconds = (double)(clock() - began) / CLOCKS_PER_SEC;

  int64_t last = route.size - 1;
  bool is_ferry = route.legs[last].way.kind == tourplan_Way_ferry;
  tourplan_Reason reason = is_ferry ? tourplan_Reason_no_sailing : tourplan_Reason_beyond_limits;
  const char *fault = NULL;
  if (status == tourplan_OUT_OF_MEMORY) {
    fault = "ran out of memory";
  } else if (status != tourplan_RETURNED || result.kind != tourplan_PlanOrProblem_failed) {
    fault = "wasn't refused";
  } else if (result.failed.reason != reason || result.failed.show.value != 2 ||
             !result.failed.leg.is_some || result.failed.leg.value != last) {
    fault = "was refused at the wrong place";
  } else if (seconds > MOST_SECONDS) {
    fault = "took too long";
  }

  if (fault) {
    fprintf(stderr, "%s %d %s, after %.2f s\n", name, number, fault, seconds);
    failures++;
  }

  tourplan_free_heap(&heap);
  for (size_t i = 0; i < route.size; i++) {
    if (route.legs[i].way.kind == tourplan_Way_ferry) free(route.legs[i].way.ferry.sailings.data);
  }
}

// Each has two frequent ferries before its ending, with or without reductions and a debt.
static void two_frequent_ferries(void) {
  Ending *endings[] = {long_road, ferry_that_has_gone, too_much_driving};
  for (int i = 0; i < 12; i++) {
    Route route = {0};
    add_road(&route, TRUCK_STOP, 120);
    add_ferry(&route, TRUCK_STOP, 45, 30, 0, YEAR);
    add_road(&route, TRUCK_STOP, 150);
    add_ferry(&route, TRUCK_STOP, 20, 20, 0, YEAR);
    endings[i / 4](&route);
    expect_refusal("two frequent ferries", i, route, 3, i & 1, i & 2);
  }
}

// Each has up to four frequent ferries, with or without rest between them, and up to half a year
// before its show.
static void drawn_routes(void) {
  Ending *endings[] = {
    long_road, ferry_that_has_gone, too_much_driving, uneven_turns, long_crossing,
    months_at_a_port_with_no_rest, missed_connection, uneven_turns_around_a_ferry,
  };
  for (int i = 0; i < 80; i++) {
    Route route = {0};
    for (int ferries = between(1, 4); ferries > 0; ferries--) {
      for (int roads = between(0, 2); roads > 0; roads--) {
        int to = between(TRUCK_STOP, LAY_BY);
        add_road(&route, to, between(15, 75));
      }

      int to = ferries == 1 ? TRUCK_STOP : between(TRUCK_STOP, LAY_BY);
      int64_t minutes = between(20, 60);
      add_ferry(&route, to, minutes, between(20, 60), 0, YEAR);
    }

    endings[i % 8](&route);
    int day = i % 5 == 0 ? between(4, 180) : 3;
    expect_refusal("drawn route", i, route, day, i & 8, i & 16);
  }
}

int main(void) {
  two_frequent_ferries();
  drawn_routes();
  if (failures > 0) return 1;
  puts("The refusals were quick.");
}
