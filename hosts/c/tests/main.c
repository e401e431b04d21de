// Tests the library as a C server calls it.
#include <pthread.h>
#include <stdio.h>
#include <stdlib.h>
#include <string.h>
#include "guard_sample.h"  // test/hosts.sh takes the samples from README.md.
#include "helpers.h"
#include "preview_sample.h"

// The blocks that the library holds, and how many of them a test had to leave unfreed.
static _Atomic long blocks_in_use, blocks_abandoned;

static void test_bad_table(void) {
  birdid_Table table = birds;
  table.season_count = 3;
  birdid_GuideOrBadTable made = birdid_Guide_new(&table);
  EXPECT(made.kind == birdid_GuideOrBadTable_failed);
  EXPECT(made.failed.kind == birdid_BadTable_bad_likelihoods && made.failed.bad_likelihoods == 0);

  made = birdid_Guide_new(&(birdid_Table){0});
  EXPECT(made.kind == birdid_GuideOrBadTable_failed);
  EXPECT(made.failed.kind == birdid_BadTable_no_species);
}

// The server builds a conversation from answers that it saved, and carries on with it.
static void test_saved_conversation(const birdid_Guide *guide) {
  birdid_Answer saved[] = {{71, SIZE, SURE(LARGER)}, {72, BACK, SURE(BLACK)}, {73, HEAD, SURE(WHITE)}};
  birdid_Conversation talk = {.season = WINTER, .answers = LIST(saved)};

  birdid_StepOrProblem next = birdid_next_step(guide, &talk);
  EXPECT(next.kind == birdid_StepOrProblem_ok && next.ok.kind == birdid_Step_revisit);
  EXPECT(next.ok.revisit.trait == BACK && next.ok.revisit.value == BLACK && next.ok.revisit.id == 72);

  EXPECT(is_done(birdid_withdraw_answer(&talk, 72)));
  EXPECT(saved[1].id == 72);  // The library edits its own copy.

  birdid_Answer without[] = {saved[0], saved[2]};
  expect_same_ranking(guide, &talk, &(birdid_Conversation){.season = WINTER, .answers = LIST(without)});
  birdid_drop_Conversation(&talk);
}

static void test_bad_answers(const birdid_Guide *guide) {
  birdid_Conversation talk = {.season = SUMMER};
  birdid_Answer good = {1, LEGS, SURE(PINK)}, no_trait = {2, INT64_MIN, SURE(0)}, no_value = {3, LEGS, SURE(INT64_MAX)};
  EXPECT(is_done(birdid_add_answer(guide, &talk, &good)));

  expect_refusal(birdid_add_answer(guide, &talk, &good), birdid_Problem_repeated_id);
  expect_refusal(birdid_add_answer(guide, &talk, &no_trait), birdid_Problem_unknown_trait);
  expect_refusal(birdid_add_answer(guide, &talk, &no_value), birdid_Problem_unknown_value);
  expect_refusal(birdid_withdraw_answer(&talk, 2), birdid_Problem_unknown_id);
  EXPECT(talk.answers.size == 1);

  talk.season = SEASON_COUNT;
  birdid_StepOrProblem next = birdid_next_step(guide, &talk);
  EXPECT(next.kind == birdid_StepOrProblem_failed && next.failed.kind == birdid_Problem_unknown_season);
  birdid_drop_Conversation(&talk);
}

static void test_malformed_replies(const birdid_Guide *guide) {
  birdid_Answer blank[] = {{.id = 1, .trait = LEGS}};
  birdid_Conversation talk = {.season = SUMMER, .answers = LIST(blank)};
  expect_same_ranking(guide, &talk, &(birdid_Conversation){.season = SUMMER});

  // A kind that doesn't exist stops the call, which would abort the process outside birdid_TRY.
  blank[0].reply.kind = 99;
  EXPECT(birdid_TRY(NULL, birdid_next_step(guide, &talk)) != birdid_RETURNED);
  blank[0].reply.kind = birdid_Reply_not_seen;
  EXPECT(birdid_next_step(guide, &talk).kind == birdid_StepOrProblem_ok);
}

// A pointer into the list that's being edited stops the call, but a copy is just refused.
static void test_answer_from_the_conversation(const birdid_Guide *guide) {
  long blocks_before = blocks_in_use;
  birdid_Conversation talk = {.season = SUMMER};
  say(guide, &talk, LEGS, SURE(PINK));

  // The conversation mustn't be freed once a call has stopped in it, so its blocks are written off.
  blocks_abandoned += blocks_in_use - blocks_before;

  birdid_Answer answer = talk.answers.data[0];
  expect_refusal(birdid_add_answer(guide, &talk, &answer), birdid_Problem_repeated_id);
  EXPECT(birdid_TRY(NULL, birdid_add_answer(guide, &talk, &talk.answers.data[0])) != birdid_RETURNED);
}

static void test_guard_sample(const birdid_Guide *guide) {
  birdid_Conversation talk = {.season = SUMMER};
  birdid_Answer answer = {1, LEGS, SURE(PINK)};
  birdid_NothingOrProblem outcome;
  EXPECT(try_add_answer(guide, &talk, &answer, &outcome) && is_done(outcome));
  EXPECT(try_add_answer(guide, &talk, &answer, &outcome));
  expect_refusal(outcome, birdid_Problem_repeated_id);
  birdid_drop_Conversation(&talk);

  talk = (birdid_Conversation){.season = SUMMER};
  answer.reply.kind = 99;
  EXPECT(!try_add_answer(guide, &talk, &answer, &outcome));
}

// test/hosts.sh has the same interview at the terminal.
static void test_rough_interview(const birdid_Guide *guide) {
  Interview held = interview(guide, WINTER, (Memory){{
    [SIZE] = NONE_OF(SPARROW_SIZED), [BACK] = ONE_OF(GRAY, BROWN), [LEGS] = ONE_OF(PINK, RED), [BILL] = ONE_OF(YELLOW, PINK),
  }});
  EXPECT(!strcmp(held.log, "size, back, legs, bill, place, head, wings, confirm bill, confirm legs, confirm back"));
  EXPECT(records(held.verdict, HARBOR_GULL) && per_mille(held.leader) == 980);
}

static void test_bad_lists(const birdid_Guide *guide) {
  int kinds[] = {birdid_Reply_sure_one_of, birdid_Reply_unsure_one_of, birdid_Reply_sure_none_of, birdid_Reply_unsure_none_of};
  struct { birdid_IntList values; int problem; } cases[] = {
    {{NULL, 0, 0}, birdid_Problem_bad_list},
    {INTS(PLAIN, PLAIN), birdid_Problem_bad_list},
    {INTS(PLAIN, 3), birdid_Problem_unknown_value},
    {INTS(PLAIN, -1), birdid_Problem_unknown_value},
    {INTS(PLAIN, BARRED, DARK_TIPPED), birdid_Problem_bad_list},
  };
  for (size_t kind = 0; kind < COUNT(kinds); kind++) {
    for (size_t at = 0; at < COUNT(cases); at++) {
      birdid_Answer saved[] = {{1, WINGS, NONE_OF(BARRED)}, {2, WINGS, listing(kinds[kind], cases[at].values)}};
      birdid_Conversation built = {.season = WINTER, .answers = LIST(saved)};
      EXPECT(birdid_ranking(guide, &built).kind == birdid_RankListOrProblem_failed);
      EXPECT(birdid_verdict(guide, &built).kind == birdid_VerdictOrProblem_failed);
      EXPECT(birdid_next_step(guide, &built).kind == birdid_StepOrProblem_failed);

      birdid_Conversation talk = {.season = WINTER, .answers = {saved, 1, 0}};
      birdid_Conversation before = birdid_copy_conversation(&talk);
      expect_refusal(birdid_add_answer(guide, &talk, &saved[1]), cases[at].problem);
      EXPECT(talk.answers.size == 1);
      expect_same_ranking(guide, &talk, &before);
      birdid_drop_Conversation(&talk);
      birdid_drop_Conversation(&before);
    }
  }
}

// The library copies a list, whether it's in a new answer or in a conversation that the server built.
static void test_lists_are_copied(const birdid_Guide *guide) {
  int64_t backs[] = {GRAY, BROWN}, legs[] = {RED};
  birdid_Answer saved[] = {{1, BACK, {.kind = birdid_Reply_sure_one_of, .sure_one_of = LIST(backs)}}};
  birdid_Conversation talk = {.season = WINTER, .answers = LIST(saved)};
  say(guide, &talk, LEGS, (birdid_Reply){.kind = birdid_Reply_sure_none_of, .sure_none_of = LIST(legs)});
  backs[0] = backs[1] = legs[0] = -1;
  EXPECT(has_points(guide, &talk, "0022000002"));

  // A server may repeat a reply that it found in the conversation, and each answer has its own list.
  for (int times = 0; times < 20; times++) say(guide, &talk, BACK, talk.answers.data[0].reply);
  EXPECT(is_done(birdid_withdraw_answer(&talk, 1)));
  EXPECT(has_points(guide, &talk, "0032000003"));
  birdid_drop_Conversation(&talk);
}

static void expect_refused_everywhere(const birdid_Guide *guide, birdid_Conversation *talk, int problem) {
  birdid_Answer answer = {9, LEGS, SURE(PINK)};
  expect_refusal(birdid_add_answer(guide, talk, &answer), problem);
  birdid_RankListOrProblem ranks = birdid_ranking(guide, talk);
  EXPECT(ranks.kind == birdid_RankListOrProblem_failed && ranks.failed.kind == problem);
  birdid_VerdictOrProblem verdict = birdid_verdict(guide, talk);
  EXPECT(verdict.kind == birdid_VerdictOrProblem_failed && verdict.failed.kind == problem);
  birdid_StepOrProblem next = birdid_next_step(guide, talk);
  EXPECT(next.kind == birdid_StepOrProblem_failed && next.failed.kind == problem);
}

static void test_negative_limit(const birdid_Guide *guide) {
  birdid_Answer saved[] = {{1, SIZE, SURE(LARGER)}, {2, BACK, SURE(GRAY)}};
  birdid_Conversation talk = {.season = WINTER, .answers = LIST(saved), .limit = -1};
  expect_refused_everywhere(guide, &talk, birdid_Problem_negative_limit);
  EXPECT(talk.season == WINTER && talk.limit == -1 && talk.answers.size == 2);
  EXPECT(talk.answers.data[0].id == 1 && talk.answers.data[1].id == 2);

  EXPECT(is_done(birdid_withdraw_answer(&talk, 1)));
  EXPECT(talk.limit == -1 && talk.answers.size == 1 && talk.answers.data[0].id == 2);

  talk.season = 2;
  expect_refused_everywhere(guide, &talk, birdid_Problem_unknown_season);
  birdid_drop_Conversation(&talk);
}

static void test_previewed_withdrawal(const birdid_Guide *guide) {
  birdid_Conversation talk = {.season = WINTER, .limit = 10};
  say(guide, &talk, SIZE, SURE(LARGER));
  int64_t back = say(guide, &talk, BACK, ONE_OF(GRAY, BROWN));

  birdid_Conversation trial = birdid_copy_conversation(&talk);
  EXPECT(is_done(birdid_withdraw_answer(&trial, back)));
  EXPECT(trial.limit == 10 && asks(guide, &trial, birdid_Step_ask, BACK));
  birdid_drop_Conversation(&trial);
  EXPECT(talk.answers.size == 2 && per_mille(rank_of(guide, &talk, HARBOR_GULL)) == 599);
  EXPECT(asks(guide, &talk, birdid_Step_ask, LEGS));

  // The original may go first, too.
  trial = birdid_copy_conversation(&talk);
  birdid_drop_Conversation(&talk);
  EXPECT(per_mille(rank_of(guide, &trial, HARBOR_GULL)) == 599 && asks(guide, &trial, birdid_Step_ask, LEGS));
  EXPECT(is_done(birdid_withdraw_answer(&trial, back)));
  EXPECT(asks(guide, &trial, birdid_Step_ask, BACK));
  birdid_drop_Conversation(&trial);
}

static void test_preview_sample(const birdid_Guide *guide) {
  birdid_Conversation talk = {.season = WINTER};
  say(guide, &talk, SIZE, SURE(LARGER));
  int64_t back = say(guide, &talk, BACK, ONE_OF(GRAY, BROWN));

  birdid_StepOrProblem next = preview_withdrawal(guide, &talk, back);
  EXPECT(next.kind == birdid_StepOrProblem_ok && next.ok.kind == birdid_Step_ask && next.ok.ask == BACK);
  next = preview_withdrawal(guide, &talk, back + 1);
  EXPECT(next.kind == birdid_StepOrProblem_failed && next.failed.kind == birdid_Problem_unknown_id);
  EXPECT(asks(guide, &talk, birdid_Step_ask, LEGS));
  birdid_drop_Conversation(&talk);
}

static void test_copy_of_a_built_conversation(const birdid_Guide *guide) {
  int64_t backs[] = {GRAY, BROWN};
  birdid_Answer saved[] = {{1, SIZE, SURE(LARGER)}, {2, BACK, listing(birdid_Reply_sure_one_of, (birdid_IntList)LIST(backs))}};
  birdid_Conversation trial = birdid_copy_conversation(&(birdid_Conversation){.season = WINTER, .answers = LIST(saved)});
  backs[0] = backs[1] = -1;
  saved[0] = saved[1] = (birdid_Answer){3, LEGS, SURE(RED)};

  birdid_Answer as_given[] = {{1, SIZE, SURE(LARGER)}, {2, BACK, ONE_OF(GRAY, BROWN)}};
  expect_same_ranking(guide, &trial, &(birdid_Conversation){.season = WINTER, .answers = LIST(as_given)});
  birdid_drop_Conversation(&trial);

  trial = birdid_copy_conversation(&(birdid_Conversation){.season = WINTER});
  EXPECT(trial.season == WINTER && trial.answers.size == 0 && asks(guide, &trial, birdid_Step_ask, SIZE));
  birdid_drop_Conversation(&trial);

  trial = birdid_copy_conversation(&(birdid_Conversation){.season = 2, .answers = LIST(as_given), .limit = -1});
  EXPECT(trial.season == 2 && trial.limit == -1 && trial.answers.size == 2);
  birdid_drop_Conversation(&trial);
}

enum { MOST_ANSWERS = 8, MOST_VALUES = 3 };

// What a conversation should hold. It has no pointers, so nothing else can change it.
typedef struct {
  int64_t season, limit;
  size_t count;
  struct { int64_t id, trait, values[MOST_VALUES]; size_t size; int kind; } answers[MOST_ANSWERS];
} Saved;

static bool is_rough(int kind) { return kind >= birdid_Reply_unsure_one_of; }

// Adds an answer of any kind. Its list may be empty or have a repeat, and its id may be in use.
static void save_random_answer(Saved *saved) {
  size_t at = saved->count++;
  saved->answers[at].id = rand() % 100;
  saved->answers[at].trait = BACK + rand() % 4;
  saved->answers[at].kind = rand() % (birdid_Reply_sure_none_of + 1);
  saved->answers[at].size = rand() % (MOST_VALUES + 1);
  for (int value = 0; value < MOST_VALUES; value++) saved->answers[at].values[value] = rand() % COUNT(colors);
}

// A rough answer points into `saved`.
static birdid_Answer saved_answer(Saved *saved, size_t at) {
  int kind = saved->answers[at].kind;
  int64_t *values = saved->answers[at].values;
  birdid_Reply reply = is_rough(kind) ? listing(kind, (birdid_IntList){values, saved->answers[at].size, 0})
                                      : (birdid_Reply){.kind = kind, .sure = values[0]};
  return (birdid_Answer){saved->answers[at].id, saved->answers[at].trait, reply};
}

static void expect_as_saved(const birdid_Conversation *talk, const Saved *saved) {
  EXPECT(talk->season == saved->season && talk->limit == saved->limit && talk->answers.size == saved->count);
  for (size_t at = 0; at < saved->count; at++) {
    birdid_Answer answer = talk->answers.data[at];
    const int64_t *values = saved->answers[at].values;
    EXPECT(answer.id == saved->answers[at].id && answer.trait == saved->answers[at].trait);
    EXPECT(answer.reply.kind == saved->answers[at].kind);
    if (is_rough(answer.reply.kind)) {
      birdid_IntList list = answer.reply.sure_one_of;
      EXPECT(list.size == saved->answers[at].size);
      for (size_t value = 0; value < list.size; value++) EXPECT(list.data[value] == values[value]);
    } else if (answer.reply.kind != birdid_Reply_not_seen) {
      EXPECT(answer.reply.sure == values[0]);
    }
  }
}

// Returns a copy of a conversation that the server built, and has since overwritten. It may be invalid.
static birdid_Conversation copy_of_a_random_one(Saved *saved) {
  *saved = (Saved){.season = rand() % 10 ? WINTER : SEASON_COUNT, .limit = rand() % 10 - 1};
  for (int left = rand() % 4; left > 0; left--) save_random_answer(saved);

  static Saved own;
  static birdid_Answer answers[MOST_ANSWERS];
  own = *saved;
  for (size_t at = 0; at < own.count; at++) answers[at] = saved_answer(&own, at);
  birdid_Conversation built = {.season = own.season, .answers = {answers, own.count, 0}, .limit = own.limit};
  birdid_Conversation copy = birdid_copy_conversation(&built);
  memset(&own, -1, sizeof own);
  memset(answers, -1, sizeof answers);
  return copy;
}

// Conversations are copied from each other, edited and freed in any order. Each has to hold just what was
// done to it.
static void test_copies_share_nothing(const birdid_Guide *guide) {
  enum { TALK_COUNT = 4 };
  birdid_Conversation talks[TALK_COUNT] = {0};
  Saved all_saved[TALK_COUNT] = {0};
  srand(1);
  for (int round = 0; round < 100000; round++) {
    int chosen = rand() % TALK_COUNT, other = (chosen + 1 + rand() % (TALK_COUNT - 1)) % TALK_COUNT;
    birdid_Conversation *talk = &talks[chosen];
    Saved *saved = &all_saved[chosen];
    int action = rand() % 10;
    if (action == 0) {
      birdid_drop_Conversation(talk);
      *talk = copy_of_a_random_one(saved);
    } else if (action <= 2) {
      birdid_drop_Conversation(talk);
      *talk = birdid_copy_conversation(&talks[other]);
      *saved = all_saved[other];
    } else if (action <= 4 && saved->count > 0) {
      int64_t id = saved->answers[rand() % saved->count].id;
      EXPECT(is_done(birdid_withdraw_answer(talk, id)));
      size_t kept = 0;
      for (size_t at = 0; at < saved->count; at++) {
        if (saved->answers[at].id != id) saved->answers[kept++] = saved->answers[at];
      }
      saved->count = kept;
    } else if (saved->count < MOST_ANSWERS) {
      save_random_answer(saved);
      birdid_Answer answer = saved_answer(saved, saved->count - 1);
      if (!is_done(birdid_add_answer(guide, talk, &answer))) saved->count--;
    }
    for (int at = 0; at < TALK_COUNT; at++) expect_as_saved(&talks[at], &all_saved[at]);
  }
  for (int at = 0; at < TALK_COUNT; at++) birdid_drop_Conversation(&talks[at]);
}

static void *interview_every_bird(void *guide) {
  for (size_t round = 0; round < 200 * COUNT(species); round++) {
    int64_t bird = round % COUNT(species);
    birdid_Verdict verdict = interview(guide, SUMMER, memory_of(bird)).verdict;
    EXPECT(bird == FROST_GULL || bird == CRIMSON_FINCH ? suspects(verdict, bird) : records(verdict, bird));
  }
  return NULL;
}

static void test_threads_share_a_guide(birdid_Guide *guide) {
  pthread_t threads[4];
  for (size_t at = 0; at < COUNT(threads); at++) {
    EXPECT(pthread_create(&threads[at], NULL, interview_every_bird, guide) == 0);
  }
  for (size_t at = 0; at < COUNT(threads); at++) EXPECT(pthread_join(threads[at], NULL) == 0);
}

static void *counted(void *block) {
  blocks_in_use++;
  return block;
}

static void *counted_malloc(size_t size) { return counted(malloc(size)); }
static void *counted_calloc(size_t size) { return counted(calloc(1, size)); }

static void counted_free(void *block) {
  blocks_in_use--;
  free(block);
}

int main(void) {
  static const birdid_Allocator allocator = {counted_malloc, counted_calloc, realloc, counted_free};
  birdid_use_allocator(&allocator);

  birdid_Guide guide = guide_to(&birds);

  test_bad_table();
  test_saved_conversation(&guide);
  test_bad_answers(&guide);
  test_malformed_replies(&guide);
  test_answer_from_the_conversation(&guide);
  test_guard_sample(&guide);
  test_rough_interview(&guide);
  test_bad_lists(&guide);
  test_lists_are_copied(&guide);
  test_negative_limit(&guide);
  test_previewed_withdrawal(&guide);
  test_preview_sample(&guide);
  test_copy_of_a_built_conversation(&guide);
  test_copies_share_nothing(&guide);
  test_threads_share_a_guide(&guide);
  run_ranking_tests(&guide);
  run_repeat_tests(&guide);
  run_rarity_tests(&guide);
  run_limit_tests(&guide);

  // No test frees a step, so this shows that none needs it.
  EXPECT(blocks_in_use > blocks_abandoned);
  birdid_drop_Guide(&guide);
  EXPECT(blocks_in_use == blocks_abandoned);
  puts("The C tests passed.");
}
