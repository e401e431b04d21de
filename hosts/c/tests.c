// Tests the library as a C server calls it.
#include <stdio.h>
#include <stdlib.h>
#include "birds.h"

#define EXPECT(condition) expect(condition, __LINE__, #condition)

static void expect(bool is_true, int line, const char *text) {
  if (is_true) return;
  fprintf(stderr, "tests.c:%d: failed: %s\n", line, text);
  exit(1);
}

static void test_bad_table(void) {
  birdid_Table table = birds;
  table.season_count = 3;
  birdid_GuideOrBadTable made = birdid_Guide_new(&table);
  EXPECT(made.kind == birdid_GuideOrBadTable_failed);
  EXPECT(made.failed.kind == birdid_BadTable_bad_likelihoods && made.failed.bad_likelihoods == 0);

  made = birdid_Guide_new(&(birdid_Table){0});
  EXPECT(made.kind == birdid_GuideOrBadTable_failed);
  EXPECT(made.failed.kind == birdid_BadTable_no_species);
}

int main(void) {
  birdid_GuideOrBadTable made = birdid_Guide_new(&birds);
  EXPECT(made.kind == birdid_GuideOrBadTable_ok);

  test_bad_table();

  birdid_drop_Guide(&made.ok);
  puts("The C tests passed.");
}
