// The points and chances that plain and rough answers give.
#include <time.h>
#include "helpers.h"

static void test_rough_points(const birdid_Guide *guide) {
  struct { birdid_Reply back; const char *points; int64_t leader; int per_mille; } cases[] = {
    {ONE_OF(GRAY, BROWN), "0020000002", HARBOR_GULL, 305},
    {ONE_OF(BROWN, GRAY), "0020000002", HARBOR_GULL, 305},
    {NONE_OF(BLACK, WHITE, PINK, YELLOW, RED), "0020000002", HARBOR_GULL, 305},
    {ROUGHLY(unsure_one_of, GRAY, BROWN), "0010000001", HARBOR_GULL, 288},
    {ROUGHLY(unsure_one_of, BROWN, GRAY), "0010000001", HARBOR_GULL, 288},
    {ROUGHLY(unsure_none_of, BLACK, WHITE, PINK, YELLOW, RED), "0010000001", HARBOR_GULL, 288},
    {NONE_OF(GRAY, BROWN), "2202222220", SOOT_CROW, 823},
  };
  for (size_t at = 0; at < COUNT(cases); at++) {
    birdid_Conversation talk = {.season = WINTER};
    say(guide, &talk, BACK, cases[at].back);
    EXPECT(has_points(guide, &talk, cases[at].points));
    birdid_Rank first = leader(guide, &talk);
    EXPECT(first.species == cases[at].leader && per_mille(first) == cases[at].per_mille);
    birdid_drop_Conversation(&talk);
  }
}

static void test_rough_answer_replaces_another(const birdid_Guide *guide) {
  birdid_Conversation talk = {.season = WINTER};
  say(guide, &talk, LEGS, NONE_OF(PINK));
  int64_t second = say(guide, &talk, LEGS, NONE_OF(RED));
  EXPECT(has_points(guide, &talk, "0002000000"));
  EXPECT(is_done(birdid_withdraw_answer(&talk, second)));
  EXPECT(has_points(guide, &talk, "2020020220"));
  birdid_drop_Conversation(&talk);
}

static void test_longest_list(void) {
  enum { MOST = 65535 };
  static int64_t all_but_0[MOST - 1];
  for (int value = 1; value < MOST; value++) all_but_0[value - 1] = value;

  birdid_Trait wide[] = {{.value_count = MOST, .ease = 50}};
  birdid_Species pair[] = {{SHOWS(INTS(0)), INTS(100), {0}}, {SHOWS(INTS(MOST - 1)), INTS(100), {0}}};
  birdid_Guide guide = guide_to(&(birdid_Table){LIST(wide), LIST(pair), 1, 10});

  birdid_Reply forms[] = {NONE_OF(0), {.kind = birdid_Reply_sure_one_of, .sure_one_of = LIST(all_but_0)}};
  for (int first = 0; first < 2; first++) {
    clock_t start = clock();
    birdid_Conversation talk = {0};
    say(&guide, &talk, 0, forms[first]);
    EXPECT(has_points(&guide, &talk, "20"));
    EXPECT(birdid_next_step(&guide, &talk).ok.kind == birdid_Step_confirm);
    say(&guide, &talk, 0, forms[1 - first]);
    EXPECT(has_points(&guide, &talk, "30"));
    EXPECT(records(conclusion(&guide, &talk), 1) && records(verdict_now(&guide, &talk), 1));
    birdid_drop_Conversation(&talk);
    EXPECT(clock() - start < CLOCKS_PER_SEC / 2);
  }
  birdid_drop_Guide(&guide);
}

// Equal chances go to the fewer points, and then to the table's order.
static void test_tied_chances(const birdid_Guide *guide) {
  birdid_Answer saved[] = {{1, SIZE, SURE(SPARROW_SIZED)}};
  birdid_RankListOrProblem ranks = birdid_ranking(guide, &(birdid_Conversation){.season = WINTER, .answers = LIST(saved)});
  EXPECT(ranks.kind == birdid_RankListOrProblem_ok);
  const birdid_Rank *last = ranks.ok.data + ranks.ok.size - 3;
  EXPECT(last[0].species == REED_CHATTER && last[1].species == SEDGE_CHATTER && last[2].species == FROST_GULL);
  EXPECT(last[0].share == last[1].share && last[1].share == last[2].share);
  EXPECT(last[0].doubt == 0 && last[1].doubt == 0 && last[2].doubt == 2);
  birdid_drop_RankList(&ranks.ok);
}

void run_ranking_tests(const birdid_Guide *guide) {
  test_rough_points(guide);
  test_rough_answer_replaces_another(guide);
  test_longest_list();
  test_tied_chances(guide);
}
