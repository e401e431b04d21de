// Conversations that a server saves, builds again and copies, and who owns their lists.
#include "helpers.h"
#include "preview_sample.h"  // test/hosts.sh takes this from README.md.

enum { MOST_ANSWERS = 8, MOST_VALUES = 3 };

// What a conversation should hold. It has no pointers, so nothing else can change it.
typedef struct {
  int64_t season, limit;
  size_t count;
  struct { int64_t id, trait, values[MOST_VALUES]; size_t size; int kind; } answers[MOST_ANSWERS];
} Saved;

static bool is_rough(int kind) { return kind >= birdid_Reply_unsure_one_of; }

// Adds an answer of any kind. Its list may be empty or have a repeat, and its id may be in use.
static void save_random_answer(Saved *saved) {
  size_t at = saved->count++;
  saved->answers[at].id = rand() % 100;
  saved->answers[at].trait = BACK + rand() % 4;
  saved->answers[at].kind = rand() % (birdid_Reply_sure_none_of + 1);
  saved->answers[at].size = rand() % (MOST_VALUES + 1);
  for (int value = 0; value < MOST_VALUES; value++) saved->answers[at].values[value] = rand() % COUNT(colors);
}

// A rough answer points into `saved`.
static birdid_Answer saved_answer(Saved *saved, size_t at) {
  int kind = saved->answers[at].kind;
  int64_t *values = saved->answers[at].values;
  birdid_Reply reply = is_rough(kind) ? listing(kind, (birdid_IntList){values, saved->answers[at].size, 0})
                                      : (birdid_Reply){.kind = kind, .sure = values[0]};
  return (birdid_Answer){saved->answers[at].id, saved->answers[at].trait, reply};
}

static void expect_as_saved(const birdid_Conversation *talk, const Saved *saved) {
  EXPECT(talk->season == saved->season && talk->limit == saved->limit && talk->answers.size == saved->count);
  for (size_t at = 0; at < saved->count; at++) {
    birdid_Answer answer = talk->answers.data[at];
    const int64_t *values = saved->answers[at].values;
    EXPECT(answer.id == saved->answers[at].id && answer.trait == saved->answers[at].trait);
    EXPECT(answer.reply.kind == saved->answers[at].kind);
    if (is_rough(answer.reply.kind)) {
      birdid_IntList list = answer.reply.sure_one_of;
      EXPECT(list.size == saved->answers[at].size);
      for (size_t value = 0; value < list.size; value++) EXPECT(list.data[value] == values[value]);
    } else if (answer.reply.kind != birdid_Reply_not_seen) {
      EXPECT(answer.reply.sure == values[0]);
    }
  }
}

// Returns a copy of a conversation that the server built, and has since overwritten. It may be invalid.
static birdid_Conversation copy_of_a_random_one(Saved *saved) {
  *saved = (Saved){.season = rand() % 10 ? WINTER : SEASON_COUNT, .limit = rand() % 10 - 1};
  for (int left = rand() % 4; left > 0; left--) save_random_answer(saved);

  static Saved own;
  static birdid_Answer answers[MOST_ANSWERS];
  own = *saved;
  for (size_t at = 0; at < own.count; at++) answers[at] = saved_answer(&own, at);
  birdid_Conversation built = {.season = own.season, .answers = {answers, own.count, 0}, .limit = own.limit};
  birdid_Conversation copy = birdid_copy_conversation(&built);
  memset(&own, -1, sizeof own);
  memset(answers, -1, sizeof answers);
  return copy;
}

// The server builds a conversation from answers that it saved, and carries on with it.
static void test_saved_conversation(const birdid_Guide *guide) {
  birdid_Answer saved[] = {{71, SIZE, SURE(LARGER)}, {72, BACK, SURE(BLACK)}, {73, HEAD, SURE(WHITE)}};
  birdid_Conversation talk = {.season = WINTER, .answers = LIST(saved)};

  birdid_StepOrProblem next = birdid_next_step(guide, &talk);
  EXPECT(next.kind == birdid_StepOrProblem_ok && next.ok.kind == birdid_Step_revisit);
  EXPECT(next.ok.revisit.trait == BACK && next.ok.revisit.value == BLACK && next.ok.revisit.id == 72);

  EXPECT(is_done(birdid_withdraw_answer(&talk, 72)));
  EXPECT(saved[1].id == 72);  // The library edits its own copy.

  birdid_Answer without[] = {saved[0], saved[2]};
  expect_same_ranking(guide, &talk, &(birdid_Conversation){.season = WINTER, .answers = LIST(without)});
  birdid_drop_Conversation(&talk);
}

// The library copies a list, whether it's in a new answer or in a conversation that the server built.
static void test_lists_are_copied(const birdid_Guide *guide) {
  int64_t backs[] = {GRAY, BROWN}, legs[] = {RED};
  birdid_Answer saved[] = {{1, BACK, {.kind = birdid_Reply_sure_one_of, .sure_one_of = LIST(backs)}}};
  birdid_Conversation talk = {.season = WINTER, .answers = LIST(saved)};
  say(guide, &talk, LEGS, (birdid_Reply){.kind = birdid_Reply_sure_none_of, .sure_none_of = LIST(legs)});
  backs[0] = backs[1] = legs[0] = -1;
  EXPECT(has_points(guide, &talk, "0022000002"));

  // A server may repeat a reply that it found in the conversation, and each answer has its own list.
  for (int times = 0; times < 20; times++) say(guide, &talk, BACK, talk.answers.data[0].reply);
  EXPECT(is_done(birdid_withdraw_answer(&talk, 1)));
  EXPECT(has_points(guide, &talk, "0032000003"));
  birdid_drop_Conversation(&talk);
}

static void test_previewed_withdrawal(const birdid_Guide *guide) {
  birdid_Conversation talk = {.season = WINTER, .limit = 10};
  say(guide, &talk, SIZE, SURE(LARGER));
  int64_t back = say(guide, &talk, BACK, ONE_OF(GRAY, BROWN));

  birdid_Conversation trial = birdid_copy_conversation(&talk);
  EXPECT(is_done(birdid_withdraw_answer(&trial, back)));
  EXPECT(trial.limit == 10 && asks(guide, &trial, birdid_Step_ask, BACK));
  birdid_drop_Conversation(&trial);
  EXPECT(talk.answers.size == 2 && per_mille(rank_of(guide, &talk, HARBOR_GULL)) == 599);
  EXPECT(asks(guide, &talk, birdid_Step_ask, LEGS));

  // The original may go first, too.
  trial = birdid_copy_conversation(&talk);
  birdid_drop_Conversation(&talk);
  EXPECT(per_mille(rank_of(guide, &trial, HARBOR_GULL)) == 599 && asks(guide, &trial, birdid_Step_ask, LEGS));
  EXPECT(is_done(birdid_withdraw_answer(&trial, back)));
  EXPECT(asks(guide, &trial, birdid_Step_ask, BACK));
  birdid_drop_Conversation(&trial);
}

static void test_preview_sample(const birdid_Guide *guide) {
  birdid_Conversation talk = {.season = WINTER};
  say(guide, &talk, SIZE, SURE(LARGER));
  int64_t back = say(guide, &talk, BACK, ONE_OF(GRAY, BROWN));

  birdid_StepOrProblem next = preview_withdrawal(guide, &talk, back);
  EXPECT(next.kind == birdid_StepOrProblem_ok && next.ok.kind == birdid_Step_ask && next.ok.ask == BACK);
  next = preview_withdrawal(guide, &talk, back + 1);
  EXPECT(next.kind == birdid_StepOrProblem_failed && next.failed.kind == birdid_Problem_unknown_id);
  EXPECT(asks(guide, &talk, birdid_Step_ask, LEGS));
  birdid_drop_Conversation(&talk);
}

static void test_copy_of_a_built_conversation(const birdid_Guide *guide) {
  int64_t backs[] = {GRAY, BROWN};
  birdid_Answer saved[] = {{1, SIZE, SURE(LARGER)}, {2, BACK, listing(birdid_Reply_sure_one_of, (birdid_IntList)LIST(backs))}};
  birdid_Conversation trial = birdid_copy_conversation(&(birdid_Conversation){.season = WINTER, .answers = LIST(saved)});
  backs[0] = backs[1] = -1;
  saved[0] = saved[1] = (birdid_Answer){3, LEGS, SURE(RED)};

  birdid_Answer as_given[] = {{1, SIZE, SURE(LARGER)}, {2, BACK, ONE_OF(GRAY, BROWN)}};
  expect_same_ranking(guide, &trial, &(birdid_Conversation){.season = WINTER, .answers = LIST(as_given)});
  birdid_drop_Conversation(&trial);

  trial = birdid_copy_conversation(&(birdid_Conversation){.season = WINTER});
  EXPECT(trial.season == WINTER && trial.answers.size == 0 && asks(guide, &trial, birdid_Step_ask, SIZE));
  birdid_drop_Conversation(&trial);

  trial = birdid_copy_conversation(&(birdid_Conversation){.season = 2, .answers = LIST(as_given), .limit = -1});
  EXPECT(trial.season == 2 && trial.limit == -1 && trial.answers.size == 2);
  birdid_drop_Conversation(&trial);
}

// Conversations are copied from each other, edited and freed in any order. Each has to hold just what was
// done to it.
static void test_copies_share_nothing(const birdid_Guide *guide) {
  enum { TALK_COUNT = 4 };
  birdid_Conversation talks[TALK_COUNT] = {0};
  Saved all_saved[TALK_COUNT] = {0};
  srand(1);
  for (int round = 0; round < 100000; round++) {
    int chosen = rand() % TALK_COUNT, other = (chosen + 1 + rand() % (TALK_COUNT - 1)) % TALK_COUNT;
    birdid_Conversation *talk = &talks[chosen];
    Saved *saved = &all_saved[chosen];
    int action = rand() % 10;
    if (action == 0) {
      birdid_drop_Conversation(talk);
      *talk = copy_of_a_random_one(saved);
    } else if (action <= 2) {
      birdid_drop_Conversation(talk);
      *talk = birdid_copy_conversation(&talks[other]);
      *saved = all_saved[other];
    } else if (action <= 4 && saved->count > 0) {
      int64_t id = saved->answers[rand() % saved->count].id;
      EXPECT(is_done(birdid_withdraw_answer(talk, id)));
      size_t kept = 0;
      for (size_t at = 0; at < saved->count; at++) {
        if (saved->answers[at].id != id) saved->answers[kept++] = saved->answers[at];
      }
      saved->count = kept;
    } else if (saved->count < MOST_ANSWERS) {
      save_random_answer(saved);
      birdid_Answer answer = saved_answer(saved, saved->count - 1);
      if (!is_done(birdid_add_answer(guide, talk, &answer))) saved->count--;
    }
    for (int at = 0; at < TALK_COUNT; at++) expect_as_saved(&talks[at], &all_saved[at]);
  }
  for (int at = 0; at < TALK_COUNT; at++) birdid_drop_Conversation(&talks[at]);
}

// An answer that's delivered again is refused, unless it has been withdrawn.
static void test_withdrawn_id_is_forgotten(const birdid_Guide *guide) {
  birdid_Conversation talk = {.season = WINTER};
  say(guide, &talk, SIZE, SURE(LARGER));
  say(guide, &talk, BACK, SURE(GRAY));
  say(guide, &talk, LEGS, SURE(YELLOW));
  say(guide, &talk, WINGS, SURE(DARK_TIPPED));
  birdid_Answer fifth = {5, LEGS, SURE(YELLOW)};
  EXPECT(is_done(birdid_add_answer(guide, &talk, &fifth)));
  EXPECT(records(conclusion(guide, &talk), FIELD_GULL) && per_mille(leader(guide, &talk)) == 968);
  expect_refusal(birdid_add_answer(guide, &talk, &fifth), birdid_Problem_repeated_id);

  EXPECT(is_done(birdid_withdraw_answer(&talk, 5)));
  for (int64_t id = 6; id <= 7; id++) EXPECT(is_done(birdid_add_answer(guide, &talk, &(birdid_Answer){id, LEGS, SURE(PINK)})));
  EXPECT(records(conclusion(guide, &talk), HARBOR_GULL) && per_mille(leader(guide, &talk)) == 991);

  EXPECT(is_done(birdid_add_answer(guide, &talk, &fifth)));
  EXPECT(records(conclusion(guide, &talk), FIELD_GULL) && per_mille(leader(guide, &talk)) == 968);
  birdid_drop_Conversation(&talk);
}

void run_conversation_tests(const birdid_Guide *guide) {
  test_saved_conversation(guide);
  test_lists_are_copied(guide);
  test_previewed_withdrawal(guide);
  test_preview_sample(guide);
  test_copy_of_a_built_conversation(guide);
  test_copies_share_nothing(guide);
  test_withdrawn_id_is_forgotten(guide);
}
