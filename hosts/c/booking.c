// The part of a studio's booking program that fits a member's schedule to the kiln they've booked.
//
//     booking KILN < schedule.txt
//
// It exits with 1 if the schedule is refused, and with 2 for any other trouble.
#include <stdio.h>
#include <stdlib.h>
#include <string.h>
#include "firing.h"

enum { REFUSED = 1, TROUBLE = 2 };

static const struct {
  const char *name;
  firing_Controller controller;
} kilns[] = {
  {"top-loader",
   {.scale = firing_Scale_fahrenheit, .ramp_unit = firing_RampUnit_degrees_per_hour, .slots = 8,
    .max_temperature = 2350, .max_rate = 1799, .max_minutes = 5999, .similar_percent = 50}},
  {"front-loader",
   {.scale = firing_Scale_celsius, .ramp_unit = firing_RampUnit_minutes, .slots = 4,
    .max_temperature = 1300, .max_rate = 400, .max_minutes = 5999, .similar_percent = 50}},
  {"test-kiln",
   {.scale = firing_Scale_celsius, .ramp_unit = firing_RampUnit_degrees_per_hour, .slots = 1,
    .max_temperature = 1100, .max_rate = 999, .max_minutes = 599, .similar_percent = 50,
    .min_rate = 20}},
};

enum { KILN_COUNT = sizeof kilns / sizeof kilns[0] };

static const firing_Controller *find_kiln(const char *name) {
  for (size_t i = 0; i < KILN_COUNT; i++) {
    if (strcmp(kilns[i].name, name) == 0) return &kilns[i].controller;
  }
  return NULL;
}

// Returns all of standard input, for the caller to free, or NULL if it can't be read.
static uint8_t *read_input(size_t *size) {
  uint8_t *text = NULL;
  *size = 0;
  for (size_t capacity = 4096;; capacity *= 2) {
    uint8_t *larger = realloc(text, capacity);
    if (!larger) break;
    text = larger;
    *size += fread(text + *size, 1, capacity - *size, stdin);
    if (ferror(stdin)) break;
    if (*size < capacity) return text;
  }
  free(text);
  return NULL;
}

// The text is a member's, so its control characters are kept from the terminal.
static void quote(const uint8_t *part, size_t size) {
  // One that's past ASCII is always refused by itself, as a stray byte or as U+0080 to U+009F.
  if ((size == 1 && part[0] >= 0x80) || (size == 2 && part[0] == 0xc2 && part[1] < 0xa0)) {
    fputc(' ', stderr);
    return;
  }

  for (size_t at = 0; at < size; at++) fputc(part[at] < ' ' || part[at] == 127 ? ' ' : part[at], stderr);
}

static void explain_unreadable(const firing_Unreadable *unreadable, const uint8_t *text) {
  size_t line = 1;
  for (int64_t at = 0; at < unreadable->span.start; at++) line += text[at] == '\n';

  fprintf(stderr, "Can't read \"");
  quote(text + unreadable->span.start, unreadable->span.end - unreadable->span.start);

  firing_Str message = firing_Unreadable_message(unreadable);
  fprintf(stderr, "\" on line %zu: %.*s.\n", line, (int)message.size, message.data);
}

static int print_settings(const firing_Schedule *schedule, const firing_Controller *controller) {
  firing_ProgramOrRefusal program = firing_fit(schedule, controller);
  if (program.kind == firing_ProgramOrRefusal_failed) {
    firing_Text message = firing_Refusal_message(&program.failed);
    fprintf(stderr, "Can't use this kiln: %.*s.\n", (int)message.size, message.data);
    firing_drop_Text(&message);
    return REFUSED;
  }

  firing_Text sheet = firing_write_sheet(&program.ok);
  bool is_written = fwrite(sheet.data, 1, sheet.size, stdout) == sheet.size && fflush(stdout) == 0;
  if (!is_written) perror("Can't write the settings");
  firing_drop_Text(&sheet);
  firing_drop_Program(&program.ok);
  return is_written ? EXIT_SUCCESS : TROUBLE;
}

int main(int argc, char **argv) {
  const firing_Controller *controller = argc == 2 ? find_kiln(argv[1]) : NULL;
  if (!controller) {
    fprintf(stderr, "Usage: booking KILN < schedule.txt\nKilns:");
    for (size_t i = 0; i < KILN_COUNT; i++) fprintf(stderr, " %s", kilns[i].name);
    fputc('\n', stderr);
    return TROUBLE;
  }

  size_t size;
  uint8_t *text = read_input(&size);
  if (!text) {
    perror("Can't read the schedule");
    return TROUBLE;
  }

  int status = REFUSED;
  firing_ScheduleOrUnreadable schedule = firing_parse((firing_Bytes){text, size});
  if (schedule.kind == firing_ScheduleOrUnreadable_ok) {
    status = print_settings(&schedule.ok, controller);
    firing_drop_Schedule(&schedule.ok);
  } else {
    explain_unreadable(&schedule.failed, text);
  }

  free(text);
  return status;
}
