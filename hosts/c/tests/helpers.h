// What the C tests share.
#ifndef HELPERS_H
#define HELPERS_H
#include <stdio.h>
#include <stdlib.h>
#include <string.h>
#include "birds.h"

// The blocks that the library holds, and how many of them a test had to leave unfreed.
extern _Atomic long blocks_in_use, blocks_abandoned;

// Each runs the tests in one file. The guide is to the table in birds.h.
void run_ranking_tests(const birdid_Guide *guide);
void run_repeat_tests(const birdid_Guide *guide);
void run_verdict_tests(void);
void run_rarity_tests(const birdid_Guide *guide);
void run_limit_tests(const birdid_Guide *guide);
void run_bad_input_tests(const birdid_Guide *guide);
void run_interview_tests(const birdid_Guide *guide);
void run_conversation_tests(const birdid_Guide *guide);

#define EXPECT(condition) expect(condition, __FILE__, __LINE__, #condition)

static inline void expect(bool is_true, const char *file, int line, const char *text) {
  if (is_true) return;
  fprintf(stderr, "%s:%d: failed: %s\n", file, line, text);
  exit(1);
}

static inline birdid_Guide guide_to(const birdid_Table *table) {
  birdid_GuideOrBadTable made = birdid_Guide_new(table);
  EXPECT(made.kind == birdid_GuideOrBadTable_ok);
  return made.ok;
}

// Returns the table in birds.h, with its species copied to `all`, where a test can change them.
static inline birdid_Table sample_table(birdid_Species all[static COUNT(species)]) {
  birdid_Table table = birds;
  table.species.data = memcpy(all, species, sizeof species);
  return table;
}

// ---- Giving answers ----

#define NOT_SEEN ((birdid_Reply){.kind = birdid_Reply_not_seen})
#define SURE(value) ((birdid_Reply){.kind = birdid_Reply_sure, .sure = value})
#define UNSURE(value) ((birdid_Reply){.kind = birdid_Reply_unsure, .unsure = value})
#define ROUGHLY(form, ...) ((birdid_Reply){.kind = birdid_Reply_##form, .form = INTS(__VA_ARGS__)})
#define ONE_OF(...) ROUGHLY(sure_one_of, __VA_ARGS__)
#define NONE_OF(...) ROUGHLY(sure_none_of, __VA_ARGS__)

// Returns a rough reply of one of the four kinds, which all hold a list in the same place.
static inline birdid_Reply listing(int kind, birdid_IntList values) {
  return (birdid_Reply){.kind = kind, .sure_one_of = values};
}

static inline bool is_done(birdid_NothingOrProblem outcome) { return outcome.kind == birdid_NothingOrProblem_ok; }

static inline void expect_refusal(birdid_NothingOrProblem outcome, int problem) {
  EXPECT(outcome.kind == birdid_NothingOrProblem_failed && outcome.failed.kind == problem);
}

// Adds an answer, and returns its id, which is 1 for the first and then one more than the latest's.
static inline int64_t say(const birdid_Guide *guide, birdid_Conversation *talk, int64_t trait, birdid_Reply reply) {
  int64_t id = talk->answers.size ? talk->answers.data[talk->answers.size - 1].id + 1 : 1;
  EXPECT(is_done(birdid_add_answer(guide, talk, &(birdid_Answer){id, trait, reply})));
  return id;
}

// ---- Reading the ranking ----

static inline birdid_Rank rank_of(const birdid_Guide *guide, const birdid_Conversation *talk, int64_t bird) {
  birdid_RankListOrProblem ranks = birdid_ranking(guide, talk);
  EXPECT(ranks.kind == birdid_RankListOrProblem_ok);
  size_t at = 0;
  while (ranks.ok.data[at].species != bird) at++;
  birdid_Rank rank = ranks.ok.data[at];
  birdid_drop_RankList(&ranks.ok);
  return rank;
}

static inline birdid_Rank leader(const birdid_Guide *guide, const birdid_Conversation *talk) {
  birdid_RankListOrProblem ranks = birdid_ranking(guide, talk);
  EXPECT(ranks.kind == birdid_RankListOrProblem_ok);
  birdid_Rank rank = ranks.ok.data[0];
  birdid_drop_RankList(&ranks.ok);
  return rank;
}

static inline int per_mille(birdid_Rank rank) { return (int)(1000 * rank.share + 0.5); }

// `points` has a digit for each species, in the table's order.
static inline bool has_points(const birdid_Guide *guide, const birdid_Conversation *talk, const char *points) {
  for (int64_t bird = 0; points[bird]; bird++) {
    if (rank_of(guide, talk, bird).doubt != points[bird] - '0') return false;
  }
  return true;
}

static inline void expect_same_ranking(const birdid_Guide *guide, const birdid_Conversation *one,
                                       const birdid_Conversation *other) {
  birdid_RankListOrProblem a = birdid_ranking(guide, one), b = birdid_ranking(guide, other);
  EXPECT(a.kind == birdid_RankListOrProblem_ok && b.kind == birdid_RankListOrProblem_ok);
  EXPECT(a.ok.size == COUNT(species) && b.ok.size == COUNT(species));
  for (size_t at = 0; at < a.ok.size; at++) {
    EXPECT(a.ok.data[at].species == b.ok.data[at].species);
    EXPECT(a.ok.data[at].doubt == b.ok.data[at].doubt && a.ok.data[at].share == b.ok.data[at].share);
  }
  birdid_drop_RankList(&a.ok);
  birdid_drop_RankList(&b.ok);
}

// ---- Reading steps and verdicts ----

static inline bool asks(const birdid_Guide *guide, const birdid_Conversation *talk, int kind, int64_t trait) {
  birdid_StepOrProblem next = birdid_next_step(guide, talk);
  return next.kind == birdid_StepOrProblem_ok && next.ok.kind == kind && birdid_Step_trait(&next.ok).value == trait;
}

static inline birdid_Verdict conclusion(const birdid_Guide *guide, const birdid_Conversation *talk) {
  birdid_StepOrProblem next = birdid_next_step(guide, talk);
  EXPECT(next.kind == birdid_StepOrProblem_ok && next.ok.kind == birdid_Step_conclude);
  return next.ok.conclude;
}

static inline birdid_Verdict verdict_now(const birdid_Guide *guide, const birdid_Conversation *talk) {
  birdid_VerdictOrProblem verdict = birdid_verdict(guide, talk);
  EXPECT(verdict.kind == birdid_VerdictOrProblem_ok);
  return verdict.ok;
}

static inline bool records(birdid_Verdict verdict, int64_t bird) {
  return verdict.kind == birdid_Verdict_record_species && verdict.record_species == bird;
}

static inline bool records_group(birdid_Verdict verdict, int64_t group) {
  return verdict.kind == birdid_Verdict_record_group && verdict.record_group == group;
}

static inline bool suspects(birdid_Verdict verdict, int64_t bird) {
  return verdict.kind == birdid_Verdict_request_photo &&
         verdict.request_photo.kind == birdid_PhotoReason_possible_rarity && verdict.request_photo.possible_rarity == bird;
}

static inline bool is_too_uncertain(birdid_Verdict verdict) {
  return verdict.kind == birdid_Verdict_request_photo && verdict.request_photo.kind == birdid_PhotoReason_too_uncertain;
}

// ---- Whole interviews ----

// What a volunteer says about each trait, however often it's asked. One that's left out wasn't seen.
typedef struct { birdid_Reply about[COUNT(traits)]; } Memory;

// Returns a sure memory of the first value that the species lists for each trait.
static inline Memory memory_of(int64_t bird) {
  Memory memory;
  for (size_t trait = 0; trait < COUNT(traits); trait++) memory.about[trait] = SURE(species[bird].shows.data[trait].data[0]);
  return memory;
}

// How an interview went. The log has its questions, as in "size, back, confirm size".
typedef struct { birdid_Verdict verdict; birdid_Rank leader; size_t question_count; char log[400]; } Interview;

static inline Interview interview(const birdid_Guide *guide, int64_t season, Memory memory) {
  static const char *const trait_names[] = {"size", "place", "back", "head", "legs", "bill", "wings"};
  static const char *const verbs[] = {[birdid_Step_ask] = "", [birdid_Step_revisit] = "revisit ", [birdid_Step_confirm] = "confirm "};
  birdid_Conversation talk = {.season = season};
  Interview held = {0};
  for (char *log = held.log;; held.question_count++) {
    birdid_StepOrProblem next = birdid_next_step(guide, &talk);
    EXPECT(next.kind == birdid_StepOrProblem_ok && held.question_count <= 3 * COUNT(traits));
    if (next.ok.kind == birdid_Step_conclude) {
      held.verdict = next.ok.conclude;
      held.leader = leader(guide, &talk);
      birdid_drop_Conversation(&talk);
      return held;
    }

    int64_t trait = birdid_Step_trait(&next.ok).value;
    log += sprintf(log, "%s%s%s", held.question_count ? ", " : "", verbs[next.ok.kind], trait_names[trait]);
    say(guide, &talk, trait, memory.about[trait]);
  }
}
#endif
