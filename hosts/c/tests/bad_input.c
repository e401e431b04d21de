// What's refused, and what stops a call.
#include "guard_sample.h"  // test/hosts.sh takes this from README.md.
#include "helpers.h"

static void expect_refused_everywhere(const birdid_Guide *guide, birdid_Conversation *talk, int problem) {
  birdid_Answer answer = {9, LEGS, SURE(PINK)};
  expect_refusal(birdid_add_answer(guide, talk, &answer), problem);
  birdid_RankListOrProblem ranks = birdid_ranking(guide, talk);
  EXPECT(ranks.kind == birdid_RankListOrProblem_failed && ranks.failed.kind == problem);
  birdid_VerdictOrProblem verdict = birdid_verdict(guide, talk);
  EXPECT(verdict.kind == birdid_VerdictOrProblem_failed && verdict.failed.kind == problem);
  birdid_StepOrProblem next = birdid_next_step(guide, talk);
  EXPECT(next.kind == birdid_StepOrProblem_failed && next.failed.kind == problem);
}

static void test_bad_table(void) {
  birdid_Table table = birds;
  table.season_count = 3;
  birdid_GuideOrBadTable made = birdid_Guide_new(&table);
  EXPECT(made.kind == birdid_GuideOrBadTable_failed);
  EXPECT(made.failed.kind == birdid_BadTable_bad_likelihoods && made.failed.bad_likelihoods == 0);

  made = birdid_Guide_new(&(birdid_Table){0});
  EXPECT(made.kind == birdid_GuideOrBadTable_failed);
  EXPECT(made.failed.kind == birdid_BadTable_no_species);
}

static void test_bad_answers(const birdid_Guide *guide) {
  birdid_Conversation talk = {.season = SUMMER};
  birdid_Answer good = {1, LEGS, SURE(PINK)}, no_trait = {2, INT64_MIN, SURE(0)}, no_value = {3, LEGS, SURE(INT64_MAX)};
  EXPECT(is_done(birdid_add_answer(guide, &talk, &good)));

  expect_refusal(birdid_add_answer(guide, &talk, &good), birdid_Problem_repeated_id);
  expect_refusal(birdid_add_answer(guide, &talk, &no_trait), birdid_Problem_unknown_trait);
  expect_refusal(birdid_add_answer(guide, &talk, &no_value), birdid_Problem_unknown_value);
  expect_refusal(birdid_withdraw_answer(&talk, 2), birdid_Problem_unknown_id);
  EXPECT(talk.answers.size == 1);

  talk.season = SEASON_COUNT;
  birdid_StepOrProblem next = birdid_next_step(guide, &talk);
  EXPECT(next.kind == birdid_StepOrProblem_failed && next.failed.kind == birdid_Problem_unknown_season);
  birdid_drop_Conversation(&talk);
}

static void test_bad_lists(const birdid_Guide *guide) {
  int kinds[] = {birdid_Reply_sure_one_of, birdid_Reply_unsure_one_of, birdid_Reply_sure_none_of, birdid_Reply_unsure_none_of};
  struct { birdid_IntList values; int problem; } cases[] = {
    {{NULL, 0, 0}, birdid_Problem_bad_list},
    {INTS(PLAIN, PLAIN), birdid_Problem_bad_list},
    {INTS(PLAIN, 3), birdid_Problem_unknown_value},
    {INTS(PLAIN, -1), birdid_Problem_unknown_value},
    {INTS(PLAIN, BARRED, DARK_TIPPED), birdid_Problem_bad_list},
  };
  for (size_t kind = 0; kind < COUNT(kinds); kind++) {
    for (size_t at = 0; at < COUNT(cases); at++) {
      birdid_Answer saved[] = {{1, WINGS, NONE_OF(BARRED)}, {2, WINGS, listing(kinds[kind], cases[at].values)}};
      birdid_Conversation built = {.season = WINTER, .answers = LIST(saved)};
      EXPECT(birdid_ranking(guide, &built).kind == birdid_RankListOrProblem_failed);
      EXPECT(birdid_verdict(guide, &built).kind == birdid_VerdictOrProblem_failed);
      EXPECT(birdid_next_step(guide, &built).kind == birdid_StepOrProblem_failed);

      birdid_Conversation talk = {.season = WINTER, .answers = {saved, 1, 0}};
      birdid_Conversation before = birdid_copy_conversation(&talk);
      expect_refusal(birdid_add_answer(guide, &talk, &saved[1]), cases[at].problem);
      EXPECT(talk.answers.size == 1);
      expect_same_ranking(guide, &talk, &before);
      birdid_drop_Conversation(&talk);
      birdid_drop_Conversation(&before);
    }
  }
}

static void test_negative_limit(const birdid_Guide *guide) {
  birdid_Answer saved[] = {{1, SIZE, SURE(LARGER)}, {2, BACK, SURE(GRAY)}};
  birdid_Conversation talk = {.season = WINTER, .answers = LIST(saved), .limit = -1};
  expect_refused_everywhere(guide, &talk, birdid_Problem_negative_limit);
  EXPECT(talk.season == WINTER && talk.limit == -1 && talk.answers.size == 2);
  EXPECT(talk.answers.data[0].id == 1 && talk.answers.data[1].id == 2);

  EXPECT(is_done(birdid_withdraw_answer(&talk, 1)));
  EXPECT(talk.limit == -1 && talk.answers.size == 1 && talk.answers.data[0].id == 2);

  talk.season = 2;
  expect_refused_everywhere(guide, &talk, birdid_Problem_unknown_season);
  birdid_drop_Conversation(&talk);
}

static void test_malformed_replies(const birdid_Guide *guide) {
  birdid_Answer blank[] = {{.id = 1, .trait = LEGS}};
  birdid_Conversation talk = {.season = SUMMER, .answers = LIST(blank)};
  expect_same_ranking(guide, &talk, &(birdid_Conversation){.season = SUMMER});

  // A kind that doesn't exist stops the call, which would abort the process outside birdid_TRY.
  blank[0].reply.kind = 99;
  EXPECT(birdid_TRY(NULL, birdid_next_step(guide, &talk)) != birdid_RETURNED);
  blank[0].reply.kind = birdid_Reply_not_seen;
  EXPECT(birdid_next_step(guide, &talk).kind == birdid_StepOrProblem_ok);
}

// A pointer into the list that's being edited stops the call, but a copy is just refused.
static void test_answer_from_the_conversation(const birdid_Guide *guide) {
  long blocks_before = blocks_in_use;
  static birdid_Conversation talk = {.season = SUMMER};
  say(guide, &talk, LEGS, SURE(PINK));

  // The conversation mustn't be freed once a call has stopped in it, so its blocks are written off.
  // It's static so that a leak sanitizer doesn't report them.
  blocks_abandoned += blocks_in_use - blocks_before;

  birdid_Answer answer = talk.answers.data[0];
  expect_refusal(birdid_add_answer(guide, &talk, &answer), birdid_Problem_repeated_id);
  EXPECT(birdid_TRY(NULL, birdid_add_answer(guide, &talk, &talk.answers.data[0])) != birdid_RETURNED);
}

static void test_guard_sample(const birdid_Guide *guide) {
  birdid_Conversation talk = {.season = SUMMER};
  birdid_Answer answer = {1, LEGS, SURE(PINK)};
  birdid_NothingOrProblem outcome;
  EXPECT(try_add_answer(guide, &talk, &answer, &outcome) && is_done(outcome));
  EXPECT(try_add_answer(guide, &talk, &answer, &outcome));
  expect_refusal(outcome, birdid_Problem_repeated_id);
  birdid_drop_Conversation(&talk);

  talk = (birdid_Conversation){.season = SUMMER};
  answer.reply.kind = 99;
  EXPECT(!try_add_answer(guide, &talk, &answer, &outcome));
}

void run_bad_input_tests(const birdid_Guide *guide) {
  test_bad_table();
  test_bad_answers(guide);
  test_bad_lists(guide);
  test_negative_limit(guide);
  test_malformed_replies(guide);
  test_answer_from_the_conversation(guide);
  test_guard_sample(guide);
}
