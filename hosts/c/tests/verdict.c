// When a common species is recorded as its group, and which group that is.
#include "helpers.h"

// Of two groups that are as small, it's the one that the leader lists first.
static void test_tied_groups(void) {
  enum { NEW_GROUP = 7 };
  birdid_Species all[COUNT(species)];
  birdid_Table table = sample_table(all);
  all[FIELD_GULL].groups = all[FROST_GULL].groups = (birdid_IntList)INTS(GULLS, LARGE_GULLS, NEW_GROUP);

  birdid_Answer saved[] = {{1, SIZE, SURE(LARGER)}, {2, BACK, SURE(GRAY)}, {3, LEGS, SURE(PINK)}};
  birdid_Conversation talk = {.season = WINTER, .answers = LIST(saved)};
  struct { birdid_IntList groups; int64_t recorded; } cases[] = {
    {INTS(GULLS, LARGE_GULLS, NEW_GROUP), LARGE_GULLS},
    {INTS(NEW_GROUP, GULLS, LARGE_GULLS), NEW_GROUP},
  };
  for (size_t at = 0; at < COUNT(cases); at++) {
    all[HARBOR_GULL].groups = cases[at].groups;
    birdid_Guide guide = guide_to(&table);
    EXPECT(records_group(verdict_now(&guide, &talk), cases[at].recorded));
    birdid_drop_Guide(&guide);
  }
}

// Only its legs tell a Field Gull from a Harbor Gull, which is far likelier.
static void test_much_likelier_look_alike(void) {
  struct { int64_t likelihood; int per_ten_thousand; bool is_recorded; } cases[] = {{84, 8996, false}, {85, 9006, true}};
  for (size_t at = 0; at < COUNT(cases); at++) {
    birdid_Species all[COUNT(species)];
    birdid_Table table = sample_table(all);
    all[FIELD_GULL].likelihoods = (birdid_IntList)INTS(250, cases[at].likelihood);
    birdid_Guide guide = guide_to(&table);

    birdid_Conversation talk = {.season = WINTER};
    for (int times = 0; times < 2; times++) {
      for (int trait = SIZE; trait <= WINGS; trait++) say(&guide, &talk, trait, memory_of(FIELD_GULL).about[trait]);
    }
    birdid_Verdict verdict = conclusion(&guide, &talk);
    EXPECT(cases[at].is_recorded ? records(verdict, FIELD_GULL) : records_group(verdict, LARGE_GULLS));
    EXPECT((int)(10000 * rank_of(&guide, &talk, FIELD_GULL).share + 0.5) == cases[at].per_ten_thousand);
    birdid_drop_Conversation(&talk);
    birdid_drop_Guide(&guide);
  }
}

void run_verdict_tests(void) {
  test_tied_groups();
  test_much_likelier_look_alike();
}
