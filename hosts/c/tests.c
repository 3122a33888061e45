// Calls each export from C, to test what crosses between the two languages.
#include <stdio.h>
#include <stdlib.h>
#include <string.h>
#include "firing.h"

#define EXPECT(condition) \
  do { \
    if (!(condition)) { \
      fprintf(stderr, "%s:%d: failed: %s\n", __FILE__, __LINE__, #condition); \
      exit(1); \
    } \
  } while (0)

static void test_conversions(void) {
  EXPECT(firing_convert_temperature(100000, firing_Scale_celsius, firing_Scale_fahrenheit) == 183200);
  EXPECT(firing_convert_rate(10000, firing_Scale_celsius, firing_Scale_fahrenheit) == 18000);
}

static const char bisque[] = "max 80C an hour to 600, then four hours to 1000, hold 15";

static const firing_Controller one_slot = {
  .scale = firing_Scale_fahrenheit, .ramp_unit = firing_RampUnit_degrees_per_hour, .slots = 1,
  .max_temperature = 2350, .max_rate = 1799, .max_minutes = 5999, .similar_percent = 50,
};

static firing_ScheduleOrUnreadable parse(const char *text) {
  return firing_parse((firing_Bytes){(const uint8_t *)text, strlen(text)});
}

static bool is_text(const char *data, size_t size, const char *expected) {
  return size == strlen(expected) && memcmp(data, expected, size) == 0;
}

static void test_steps(void) {
  firing_ScheduleOrUnreadable schedule = parse(bisque);
  EXPECT(schedule.kind == firing_ScheduleOrUnreadable_ok);

  firing_StepSlice steps = firing_Schedule_list_steps(&schedule.ok);
  EXPECT(steps.size == 2);
  const firing_Step *first = &steps.data[0], *second = &steps.data[1];
  EXPECT(first->pace.kind == firing_Pace_rate && first->pace.rate.hundredths_per_hour == 8000);
  EXPECT(first->is_maximum && !second->is_maximum);
  EXPECT(second->pace.kind == firing_Pace_minutes && second->pace.minutes == 240);
  EXPECT(second->from.hundredths == 60000 && second->to.hundredths == 100000);
  EXPECT(second->to.scale == firing_Scale_celsius && second->hold_minutes == 15);
  firing_drop_Schedule(&schedule.ok);
}

static void test_program(void) {
  firing_ScheduleOrUnreadable schedule = parse(bisque);
  firing_ProgramOrRefusal program = firing_fit(&schedule.ok, &one_slot);
  firing_drop_Schedule(&schedule.ok);  // A program outlives its schedule.
  EXPECT(program.kind == firing_ProgramOrRefusal_ok && program.ok.settings.size == 1);

  const firing_Setting *setting = &program.ok.settings.data[0];
  EXPECT(setting->number == 1 && setting->first_step == 1 && setting->last_step == 2);
  EXPECT(setting->ramp.kind == firing_Ramp_degrees_per_hour && setting->ramp.degrees_per_hour == 144);
  EXPECT(setting->from == 68 && setting->to == 1832 && setting->hold_minutes == 15);

  EXPECT(program.ok.differences.size == 1);
  const firing_Difference *difference = &program.ok.differences.data[0];
  EXPECT(difference->step == 2 && difference->cause == firing_Cause_combined);
  EXPECT(difference->written_seconds == 4 * 3600 && difference->set_seconds == 5 * 3600);
  EXPECT(program.ok.set_seconds - program.ok.written_seconds == 3600);
  firing_drop_Program(&program.ok);
}

static void test_unreadable_text(void) {
  firing_ScheduleOrUnreadable schedule = parse("80 an hour to 600");
  EXPECT(schedule.kind == firing_ScheduleOrUnreadable_failed);
  EXPECT(schedule.failed.problem == firing_Problem_no_scale);
  EXPECT(schedule.failed.span.start == 14 && schedule.failed.span.end == 17);
  firing_Str message = firing_Unreadable_message(&schedule.failed);
  EXPECT(is_text(message.data, message.size, "say whether this is C or F"));

  // Neither bytes that aren't UTF-8 nor an empty buffer may stop the process.
  schedule = parse("80\xb0");
  EXPECT(schedule.kind == firing_ScheduleOrUnreadable_failed);
  EXPECT(schedule.failed.problem == firing_Problem_unknown_character);
  schedule = firing_parse((firing_Bytes){NULL, 0});
  EXPECT(schedule.kind == firing_ScheduleOrUnreadable_failed);
  EXPECT(schedule.failed.problem == firing_Problem_no_steps);
}

static void test_refusal(void) {
  firing_ScheduleOrUnreadable schedule = parse("100C/h to 600, hold 5, 100 to 900");
  firing_ProgramOrRefusal program = firing_fit(&schedule.ok, &one_slot);
  EXPECT(program.kind == firing_ProgramOrRefusal_failed);
  EXPECT(program.failed.kind == firing_Refusal_too_few_slots && program.failed.too_few_slots == 2);

  // A profile that was left blank is refused too.
  program = firing_fit(&schedule.ok, &(firing_Controller){0});
  EXPECT(program.kind == firing_ProgramOrRefusal_failed);
  firing_Text message = firing_Refusal_message(&program.failed);
  EXPECT(is_text(message.data, message.size, "step 1's temperature is outside this kiln's range"));
  firing_drop_Text(&message);
  firing_drop_Schedule(&schedule.ok);
}

static void test_cones(void) {
  firing_ScheduleOrUnreadable schedule = parse("150C/h to 600, 150 to cone 06");
  firing_StepSlice steps = firing_Schedule_list_steps(&schedule.ok);
  EXPECT(!steps.data[0].cone.is_some && steps.data[1].cone.is_some);
  EXPECT(steps.data[1].cone.value == firing_Cone_cone_06 && steps.data[1].to.hundredths == 101300);

  firing_Controller slow = one_slot;
  slow.slots = 2;
  slow.max_rate = 108;
  firing_ProgramOrRefusal program = firing_fit(&schedule.ok, &slow);
  const firing_Setting *settings = program.ok.settings.data;
  EXPECT(!settings[0].cone.is_some && settings[1].cone.is_some);
  EXPECT(settings[1].cone.value == firing_Cone_cone_06 && settings[1].to == 1828);

  const firing_LoweredCone *lowered = &program.ok.lowered_cone.value;
  EXPECT(program.ok.lowered_cone.is_some && lowered->degrees_per_hour == 108);
  EXPECT(lowered->written_degrees == 1855 && lowered->set_degrees == 1828);
  firing_drop_Program(&program.ok);
  firing_drop_Schedule(&schedule.ok);

  firing_Str cool = firing_Cone_number(firing_Cone_cone_06), hot = firing_Cone_number(firing_Cone_cone_6);
  EXPECT(is_text(cool.data, cool.size, "06") && is_text(hot.data, hot.size, "6"));
}

static void test_slowest_rate(void) {
  firing_ScheduleOrUnreadable schedule = parse("15C/h to 100");

  // A profile that leaves it out has none.
  firing_ProgramOrRefusal program = firing_fit(&schedule.ok, &one_slot);
  EXPECT(program.ok.settings.data[0].ramp.degrees_per_hour == 27 && program.ok.differences.size == 0);
  firing_drop_Program(&program.ok);

  firing_Controller brisk = one_slot;
  brisk.min_rate = 30;
  program = firing_fit(&schedule.ok, &brisk);
  EXPECT(program.ok.settings.data[0].ramp.degrees_per_hour == 30 && program.ok.differences.size == 1);
  EXPECT(program.ok.differences.data[0].cause == firing_Cause_under_min_rate);
  firing_drop_Program(&program.ok);

  brisk.min_rate = brisk.max_rate + 1;
  program = firing_fit(&schedule.ok, &brisk);
  EXPECT(program.kind == firing_ProgramOrRefusal_failed);
  EXPECT(program.failed.kind == firing_Refusal_ramp_too_slow && program.failed.ramp_too_slow == 1);
  firing_drop_Schedule(&schedule.ok);
}

// A caller may have stored these, so new cases go after them.
_Static_assert(firing_Problem_may_be_a_cone == 22 && firing_Problem_list_number == 23, "a problem moved");
_Static_assert(firing_Problem_cone_not_the_peak == 29 && firing_Problem_time_of_day == 32, "a problem moved");
_Static_assert(firing_Refusal_ramp_too_slow == 3, "a refusal moved");
_Static_assert(firing_Cause_combined == 2 && firing_Cause_cone_is_lower == 3, "a cause moved");

int main(void) {
  test_conversions();
  test_steps();
  test_program();
  test_unreadable_text();
  test_refusal();
  test_cones();
  test_slowest_rate();
  puts("The C tests passed.");
}
