// When a later answer about a trait is a repeat, and when it's a guess.
#include "helpers.h"

// A Harbor Gull or a Field Gull, with these answers about its legs.
#define LARGE_GULL(guide, ...) large_gull(guide, (birdid_Reply[]){__VA_ARGS__}, COUNT(((birdid_Reply[]){__VA_ARGS__})))

static birdid_Conversation large_gull(const birdid_Guide *guide, const birdid_Reply *legs, size_t count) {
  birdid_Conversation talk = {.season = WINTER};
  say(guide, &talk, SIZE, SURE(LARGER));
  say(guide, &talk, PLACE, SURE(SHORE));
  say(guide, &talk, BACK, SURE(GRAY));
  say(guide, &talk, BACK, SURE(GRAY));
  say(guide, &talk, HEAD, SURE(WHITE));
  say(guide, &talk, BILL, SURE(YELLOW));
  say(guide, &talk, WINGS, SURE(DARK_TIPPED));
  for (size_t at = 0; at < count; at++) say(guide, &talk, LEGS, legs[at]);
  return talk;
}

// A Frost Gull, from a volunteer who gives these answers about its back before saying white. The ids
// are out of order, since it's the answers' own order that counts.
static birdid_Conversation frost_gull_after(const birdid_Guide *guide, birdid_Answer *backs, size_t count) {
  birdid_Conversation talk = {.season = WINTER};
  EXPECT(is_done(birdid_add_answer(guide, &talk, &(birdid_Answer){30, SIZE, SURE(LARGER)})));
  EXPECT(is_done(birdid_add_answer(guide, &talk, &backs[0])));
  say(guide, &talk, HEAD, SURE(WHITE));
  for (size_t at = 1; at < count; at++) EXPECT(is_done(birdid_add_answer(guide, &talk, &backs[at])));
  say(guide, &talk, BACK, SURE(WHITE));
  say(guide, &talk, LEGS, SURE(PINK));
  say(guide, &talk, WINGS, SURE(PLAIN));
  say(guide, &talk, WINGS, SURE(PLAIN));
  return talk;
}

static void test_widening_and_narrowing(const birdid_Guide *guide) {
  birdid_Conversation talk = LARGE_GULL(guide, SURE(PINK), ONE_OF(PINK, RED));
  EXPECT(rank_of(guide, &talk, FIELD_GULL).doubt == 3);
  EXPECT(records(conclusion(guide, &talk), HARBOR_GULL) && per_mille(leader(guide, &talk)) == 989);
  birdid_drop_Conversation(&talk);

  talk = LARGE_GULL(guide, ONE_OF(PINK, RED), SURE(PINK));
  EXPECT(rank_of(guide, &talk, FIELD_GULL).doubt == 2);
  birdid_StepOrProblem next = birdid_next_step(guide, &talk);
  EXPECT(next.kind == birdid_StepOrProblem_ok && next.ok.kind == birdid_Step_confirm);
  EXPECT(next.ok.confirm.trait == LEGS && next.ok.confirm.value == PINK && next.ok.confirm.id == 9);
  birdid_drop_Conversation(&talk);

  talk = LARGE_GULL(guide, NONE_OF(PINK, YELLOW));
  EXPECT(leader(guide, &talk).species == HARBOR_GULL && leader(guide, &talk).doubt == 2);
  next = birdid_next_step(guide, &talk);
  EXPECT(next.kind == birdid_StepOrProblem_ok && next.ok.kind == birdid_Step_revisit);
  EXPECT(next.ok.revisit.trait == LEGS && next.ok.revisit.value == birdid_several_values && next.ok.revisit.id == 8);
  birdid_drop_Conversation(&talk);
}

// A third different answer isn't put again, whether it narrows the others down or is a guess.
static void test_third_answer(const birdid_Guide *guide) {
  birdid_Conversation talk = LARGE_GULL(guide, NONE_OF(BLACK), ONE_OF(PINK, RED), SURE(PINK));
  EXPECT(rank_of(guide, &talk, FIELD_GULL).doubt == 2);
  EXPECT(records_group(conclusion(guide, &talk), LARGE_GULLS));
  say(guide, &talk, LEGS, SURE(PINK));
  EXPECT(records(conclusion(guide, &talk), HARBOR_GULL) && per_mille(leader(guide, &talk)) == 992);
  birdid_drop_Conversation(&talk);

  talk = LARGE_GULL(guide, ONE_OF(BLACK, RED), ONE_OF(GRAY, BROWN), SURE(PINK));
  EXPECT(rank_of(guide, &talk, FIELD_GULL).doubt == 1 && per_mille(rank_of(guide, &talk, HARBOR_GULL)) == 888);
  EXPECT(records_group(conclusion(guide, &talk), LARGE_GULLS));
  birdid_drop_Conversation(&talk);
}

// A third or a fourth sure value is worth 1 point, until it's repeated.
static void test_guess(const birdid_Guide *guide) {
  birdid_Answer backs[] = {{20, BACK, SURE(BLACK)}, {10, BACK, SURE(RED)}, {1, BACK, SURE(YELLOW)}};
  for (size_t count = 2; count <= 3; count++) {
    birdid_Conversation talk = frost_gull_after(guide, backs, count);
    EXPECT(suspects(conclusion(guide, &talk), FROST_GULL));
    EXPECT(rank_of(guide, &talk, FROST_GULL).doubt == 0 && per_mille(rank_of(guide, &talk, FROST_GULL)) == 726);
    EXPECT(rank_of(guide, &talk, HARBOR_GULL).doubt == 4 && rank_of(guide, &talk, SOOT_CROW).doubt == 5);

    say(guide, &talk, BACK, SURE(WHITE));
    EXPECT(records(conclusion(guide, &talk), FROST_GULL));
    EXPECT(rank_of(guide, &talk, HARBOR_GULL).doubt == 6 && per_mille(rank_of(guide, &talk, FROST_GULL)) == 977);
    birdid_drop_Conversation(&talk);
  }
}

// Values that were withdrawn, or unsure, don't make a guess of a later one.
static void test_not_a_guess(const birdid_Guide *guide) {
  birdid_Answer backs[] = {{20, BACK, SURE(BLACK)}, {10, BACK, SURE(RED)}};
  birdid_Conversation withdrawn = frost_gull_after(guide, backs, COUNT(backs));
  EXPECT(is_done(birdid_withdraw_answer(&withdrawn, 10)));
  EXPECT(records(conclusion(guide, &withdrawn), FROST_GULL));
  EXPECT(rank_of(guide, &withdrawn, HARBOR_GULL).doubt == 5);
  EXPECT(per_mille(rank_of(guide, &withdrawn, FROST_GULL)) == 914);

  backs[0].reply = UNSURE(BLACK);
  backs[1].reply = UNSURE(RED);
  birdid_Conversation hunches = frost_gull_after(guide, backs, COUNT(backs));
  EXPECT(records(conclusion(guide, &hunches), FROST_GULL));
  expect_same_ranking(guide, &hunches, &withdrawn);
  birdid_drop_Conversation(&withdrawn);
  birdid_drop_Conversation(&hunches);
}

// A guess is still an earlier sure answer, so it can make a guess of a later one.
static void test_answer_after_a_guess(const birdid_Guide *guide) {
  birdid_Answer saved[] = {
    {1, SIZE, SURE(LARGER)}, {2, HEAD, SURE(WHITE)}, {3, BACK, UNSURE(BROWN)},
    {4, LEGS, ONE_OF(PINK, RED)}, {5, LEGS, ONE_OF(GRAY, BROWN)}, {6, LEGS, SURE(WHITE)}, {7, LEGS, SURE(PINK)},
  };
  birdid_Conversation talk = {.season = WINTER, .answers = LIST(saved)};
  EXPECT(records_group(verdict_now(guide, &talk), LARGE_GULLS) && per_mille(rank_of(guide, &talk, HARBOR_GULL)) == 957);

  saved[5].reply = UNSURE(WHITE);
  EXPECT(records(verdict_now(guide, &talk), HARBOR_GULL) && per_mille(leader(guide, &talk)) == 984);
}

void run_repeat_tests(const birdid_Guide *guide) {
  test_widening_and_narrowing(guide);
  test_third_answer(guide);
  test_guess(guide);
  test_not_a_guess(guide);
  test_answer_after_a_guess(guide);
}
