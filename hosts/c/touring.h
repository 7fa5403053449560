// Short ways to write a tour, which the demo and the tests share.
#pragma once
#include "tourplan.h"

#define HOURS(hours) ((hours) * 60)

// Day 0 is a Monday.
#define AT(day, hour, minute) (HOURS((day) * 24 + (hour)) + (minute))

// Lends an array to the library as one of its lists.
#define LIST(array) {array, sizeof(array) / sizeof *(array), 0}

#define ROAD(place, minutes) {.to = place, .way = {.kind = tourplan_Way_road, .road = minutes}}

// Each show loads out at 23:30, so the truck leaves half an hour after midnight.
#define SHOW(place, day, hour) \
  .hall = place, .crew_arrives = AT(day, hour, 0), .unloading = 60, \
  .load_out = AT(day, 23, 30), .loading = 60

// The basic European limits, without their allowances.
static const tourplan_Limits european = {
  .driving_between_breaks = 270,
  .full_break = 45,
  .driving_per_shift = HOURS(9),
  .shift = HOURS(13),
  .daily_rest = HOURS(11),
  .crew_shift = HOURS(21),
  .crew_daily_rest = HOURS(9),
  .weekly_rest = HOURS(45),
  .between_weekly_rests = HOURS(6 * 24),
  .driving_per_week = HOURS(56),
  .driving_per_two_weeks = HOURS(90),
};

// The same, with reduced daily and weekly rests.
static inline tourplan_Limits european_with_reductions(void) {
  tourplan_Limits limits = european;
  limits.daily_reductions = 3;
  limits.reduced_daily_rest = HOURS(9);
  limits.longer_shift = HOURS(15);
  limits.reduced_weekly_in_row = 1;
  limits.reduced_weekly_rest = HOURS(24);
  limits.payback_weeks = 3;
  return limits;
}

// Copies a timeline's unpaid debts for its driver's next tour, whose minute 0 is `weeks_later` than
// this one's. `owed` needs room for all of the timeline's debts. Returns how many were copied.
static inline size_t carry_debts(const tourplan_Timeline *timeline, int64_t weeks_later,
                                 tourplan_Owed *owed) {
  int64_t shift = weeks_later * AT(7, 0, 0);
  size_t count = 0;
  for (size_t i = 0; i < timeline->debts.size; i++) {
    const tourplan_Debt *debt = &timeline->debts.data[i];
    if (debt->paid_by.is_some) continue;

    bool is_too_far = shift < 0 && debt->due > INT64_MAX + shift;
    int64_t due = is_too_far ? INT64_MAX : debt->due - shift;
    owed[count++] = (tourplan_Owed){.minutes = debt->minutes, .due = due};
  }

  // An older debt is paid first, so it's really due no later than the next one.
  for (size_t i = count; i > 1; i--) {
    if (owed[i - 2].due > owed[i - 1].due) owed[i - 2].due = owed[i - 1].due;
  }

  return count;
}
