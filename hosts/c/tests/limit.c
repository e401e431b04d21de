// What a limit on the number of answers does.
#include "helpers.h"

static void test_limits(const birdid_Guide *guide) {
  birdid_Answer saved[] = {{1, SIZE, SURE(LARGER)}, {2, BACK, SURE(GRAY)}, {3, LEGS, SURE(PINK)}};
  struct { int64_t limit; bool is_reached; } cases[] = {{3, true}, {2, true}, {4, false}, {0, false}, {INT64_MAX, false}};
  for (size_t at = 0; at < COUNT(cases); at++) {
    birdid_Conversation talk = {.season = WINTER, .answers = LIST(saved), .limit = cases[at].limit};
    if (cases[at].is_reached) EXPECT(records_group(conclusion(guide, &talk), LARGE_GULLS));
    else EXPECT(asks(guide, &talk, birdid_Step_ask, WINGS));
    EXPECT(per_mille(rank_of(guide, &talk, HARBOR_GULL)) == 959);
  }
}

static void test_changed_limit_and_late_answer(const birdid_Guide *guide) {
  birdid_Conversation talk = {.season = WINTER, .limit = 4};
  say(guide, &talk, SIZE, SURE(LARGER));
  say(guide, &talk, BACK, SURE(GRAY));
  say(guide, &talk, LEGS, SURE(PINK));
  say(guide, &talk, WINGS, SURE(DARK_TIPPED));
  EXPECT(records_group(conclusion(guide, &talk), LARGE_GULLS));

  talk.limit = 5;
  EXPECT(asks(guide, &talk, birdid_Step_confirm, LEGS));

  talk.limit = 4;
  say(guide, &talk, LEGS, SURE(PINK));
  EXPECT(records(conclusion(guide, &talk), HARBOR_GULL) && per_mille(leader(guide, &talk)) == 991);
  birdid_drop_Conversation(&talk);
}

// An answer that wasn't seen, or was overridden, counts. A withdrawn or refused one doesn't.
static void test_what_counts_toward_a_limit(const birdid_Guide *guide) {
  birdid_Conversation talk = {.season = WINTER, .limit = 3};
  int64_t first = say(guide, &talk, SIZE, SURE(LARGER));
  int64_t not_seen = say(guide, &talk, BACK, NOT_SEEN);
  say(guide, &talk, BACK, ROUGHLY(unsure_one_of, GRAY, BROWN));
  EXPECT(is_too_uncertain(conclusion(guide, &talk)));

  EXPECT(is_done(birdid_withdraw_answer(&talk, not_seen)));
  EXPECT(asks(guide, &talk, birdid_Step_ask, LEGS));

  birdid_Answer answer = {first, LEGS, SURE(PINK)};
  expect_refusal(birdid_add_answer(guide, &talk, &answer), birdid_Problem_repeated_id);
  EXPECT(asks(guide, &talk, birdid_Step_ask, LEGS));
  birdid_drop_Conversation(&talk);
}

static void test_rarity_at_the_limit(const birdid_Guide *guide) {
  birdid_Answer saved[] = {{1, SIZE, SURE(LARGER)}, {2, BACK, SURE(WHITE)}, {3, HEAD, SURE(WHITE)}, {4, WINGS, SURE(PLAIN)}};
  birdid_Conversation talk = {.season = WINTER, .answers = LIST(saved), .limit = 4};
  EXPECT(suspects(conclusion(guide, &talk), FROST_GULL) && per_mille(rank_of(guide, &talk, FROST_GULL)) == 572);
}

static void test_ending_before_the_limit(const birdid_Guide *guide) {
  birdid_Answer saved[] = {{1, SIZE, SURE(LARGER)}, {2, BACK, SURE(BLACK)}, {3, HEAD, SURE(BLACK)}};
  birdid_Conversation talk = {.season = WINTER, .answers = LIST(saved), .limit = 10};
  EXPECT(records(conclusion(guide, &talk), SOOT_CROW));
}

// Rule 5 in NOTES.md outranks the limit.
static void test_revisit_at_the_limit(const birdid_Guide *guide) {
  birdid_Answer saved[] = {{1, SIZE, SURE(LARGER)}, {2, BACK, SURE(BLACK)}, {3, HEAD, SURE(WHITE)}};
  birdid_Conversation talk = {.season = WINTER, .answers = LIST(saved), .limit = 3};
  EXPECT(asks(guide, &talk, birdid_Step_revisit, BACK));
  say(guide, &talk, BACK, SURE(GRAY));
  EXPECT(records_group(conclusion(guide, &talk), GULLS));
  birdid_drop_Conversation(&talk);

  // A Frost Gull fits this, so with time to spare, the revisit would wait for the new questions.
  talk = (birdid_Conversation){.season = WINTER, .limit = 2};
  say(guide, &talk, BACK, SURE(WHITE));
  EXPECT(birdid_next_step(guide, &talk).ok.kind == birdid_Step_ask);
  talk.limit = 1;
  EXPECT(asks(guide, &talk, birdid_Step_revisit, BACK));
  say(guide, &talk, BACK, SURE(WHITE));
  EXPECT(is_too_uncertain(conclusion(guide, &talk)));
  birdid_drop_Conversation(&talk);
}

void run_limit_tests(const birdid_Guide *guide) {
  test_limits(guide);
  test_changed_limit_and_late_answer(guide);
  test_what_counts_toward_a_limit(guide);
  test_rarity_at_the_limit(guide);
  test_ending_before_the_limit(guide);
  test_revisit_at_the_limit(guide);
}
