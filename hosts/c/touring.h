// Short ways to write a tour, which the demo and the tests share.
#pragma once
#include "tourplan.h"

#define HOURS(hours) ((hours) * 60)

// Day 0 is a Monday.
#define AT(day, hour, minute) (HOURS((day) * 24 + (hour)) + (minute))

// Lends an array to the library as one of its lists.
#define LIST(array) {array, sizeof(array) / sizeof *(array), 0}

#define ROAD(place, minutes) {.to = place, .way = {.kind = tourplan_Way_road, .road = minutes}}

// Each show loads out at 23:30, so the truck leaves half an hour after midnight.
#define SHOW(place, day, hour) \
  .hall = place, .crew_arrives = AT(day, hour, 0), .unloading = 60, \
  .load_out = AT(day, 23, 30), .loading = 60

// The basic European limits, without their allowances.
static const tourplan_Limits european = {
  .driving_between_breaks = 270,
  .full_break = 45,
  .driving_per_shift = HOURS(9),
  .shift = HOURS(13),
  .daily_rest = HOURS(11),
  .crew_shift = HOURS(21),
  .crew_daily_rest = HOURS(9),
  .weekly_rest = HOURS(45),
  .between_weekly_rests = HOURS(6 * 24),
  .driving_per_week = HOURS(56),
  .driving_per_two_weeks = HOURS(90),
};

// The same, with reduced daily and weekly rests.
static inline tourplan_Limits european_with_reductions(void) {
  tourplan_Limits limits = european;
  limits.daily_reductions = 3;
  limits.reduced_daily_rest = HOURS(9);
  limits.longer_shift = HOURS(15);
  limits.reduced_weekly_in_row = 1;
  limits.reduced_weekly_rest = HOURS(24);
  limits.payback_weeks = 3;
  return limits;
}
