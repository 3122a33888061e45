// Calls each export from C, to test what crosses between the two languages.
#include <stdio.h>
#include <stdlib.h>
#include <string.h>
#include "firing.h"

#define EXPECT(condition) \
  do { \
    if (!(condition)) { \
      fprintf(stderr, "%s:%d: failed: %s\n", __FILE__, __LINE__, #condition); \
      exit(1); \
    } \
  } while (0)

static void test_conversions(void) {
  EXPECT(firing_convert_temperature(100000, firing_Scale_celsius, firing_Scale_fahrenheit) == 183200);
  EXPECT(firing_convert_rate(10000, firing_Scale_celsius, firing_Scale_fahrenheit) == 18000);
}

int main(void) {
  test_conversions();
  puts("The C tests passed.");
}
