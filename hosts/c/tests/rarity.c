// What it takes to record a rarity, to suspect one, and to stop asking about one.
#include "helpers.h"

// A Frost Gull in all but its head, which the volunteer calls red, and then says this of.
static birdid_Conversation red_headed_gull(const birdid_Guide *guide, birdid_Reply head) {
  birdid_Conversation talk = {.season = WINTER};
  say(guide, &talk, SIZE, SURE(LARGER));
  say(guide, &talk, BACK, SURE(WHITE));
  say(guide, &talk, HEAD, SURE(RED));
  say(guide, &talk, HEAD, head);
  say(guide, &talk, LEGS, SURE(PINK));
  say(guide, &talk, WINGS, SURE(PLAIN));
  say(guide, &talk, BILL, SURE(YELLOW));
  say(guide, &talk, BACK, SURE(WHITE));
  return talk;
}

#define ANY_OF_THREE INTS(0, 1, 2)
#define ANY_COLOR INTS(GRAY, BROWN, BLACK, WHITE, PINK, YELLOW, RED)

// The number of a species that's added at the end of the sample table.
enum { NEWCOMER = COUNT(species) };

static birdid_Guide guide_with(birdid_Species newcomer) {
  birdid_Species all[NEWCOMER + 1] = {[NEWCOMER] = newcomer};
  birdid_Table table = sample_table(all);
  table.species.size++;
  return guide_to(&table);
}

// The Motley Duck is common, and could look like anything.
static birdid_Guide guide_with_a_duck(void) {
  return guide_with((birdid_Species){
    SHOWS(INTS(LARGER), INTS(SHORE), ANY_COLOR, ANY_COLOR, ANY_COLOR, ANY_COLOR, ANY_OF_THREE), INTS(100, 100), {0}});
}

// The Stray is rare, and all that's known of it is its back.
static birdid_Guide guide_with_a_stray(int64_t back) {
  return guide_with((birdid_Species){
    SHOWS(ANY_OF_THREE, ANY_OF_THREE, INTS(back), ANY_COLOR, ANY_COLOR, ANY_COLOR, ANY_OF_THREE), INTS(0, 0), {0}});
}

static Interview interview_shore_crow(const birdid_Guide *guide) {
  Memory crow = memory_of(SOOT_CROW);
  crow.about[SIZE] = SURE(LARGER);
  return interview(guide, WINTER, crow);
}

// "Not dark-tipped" also allows barred wings, so it doesn't separate a rarity whose wings are plain.
static void test_rough_rarity(const birdid_Guide *guide) {
  birdid_Conversation talk = {.season = WINTER};
  say(guide, &talk, SIZE, SURE(LARGER));
  say(guide, &talk, PLACE, SURE(SHORE));
  say(guide, &talk, HEAD, SURE(WHITE));
  say(guide, &talk, LEGS, SURE(PINK));
  say(guide, &talk, BILL, SURE(YELLOW));
  for (int times = 0; times < 2; times++) say(guide, &talk, BACK, ONE_OF(WHITE, BLACK));
  for (int times = 0; times < 2; times++) say(guide, &talk, WINGS, NONE_OF(DARK_TIPPED));
  EXPECT(rank_of(guide, &talk, FROST_GULL).doubt == 0 && per_mille(rank_of(guide, &talk, FROST_GULL)) == 964);
  EXPECT(rank_of(guide, &talk, HARBOR_GULL).doubt == 6 && rank_of(guide, &talk, SOOT_CROW).doubt == 6);
  EXPECT(suspects(conclusion(guide, &talk), FROST_GULL));

  int64_t white = say(guide, &talk, BACK, SURE(WHITE));
  EXPECT(records(conclusion(guide, &talk), FROST_GULL) && per_mille(leader(guide, &talk)) == 929);
  EXPECT(is_done(birdid_withdraw_answer(&talk, white)));
  EXPECT(suspects(conclusion(guide, &talk), FROST_GULL));
  birdid_drop_Conversation(&talk);
}

static void test_repeat_against_a_rarity(const birdid_Guide *guide) {
  struct { birdid_Reply head; int per_mille; } cases[] = {{SURE(RED), 926}, {ONE_OF(RED, BROWN), 912}};
  for (size_t at = 0; at < COUNT(cases); at++) {
    birdid_Conversation talk = red_headed_gull(guide, cases[at].head);
    birdid_Rank gull = rank_of(guide, &talk, FROST_GULL);
    EXPECT(gull.doubt == 3 && per_mille(gull) == cases[at].per_mille);
    EXPECT(suspects(conclusion(guide, &talk), FROST_GULL));
    birdid_drop_Conversation(&talk);
  }
}

static void test_repeat_that_no_longer_stands(const birdid_Guide *guide) {
  birdid_Conversation talk = red_headed_gull(guide, SURE(RED));
  say(guide, &talk, HEAD, SURE(WHITE));
  EXPECT(records(conclusion(guide, &talk), FROST_GULL) && per_mille(leader(guide, &talk)) == 929);
  birdid_drop_Conversation(&talk);

  talk = red_headed_gull(guide, SURE(RED));
  EXPECT(is_done(birdid_withdraw_answer(&talk, talk.answers.data[3].id)));
  EXPECT(asks(guide, &talk, birdid_Step_revisit, HEAD));
  EXPECT(records(verdict_now(guide, &talk), FROST_GULL) && per_mille(leader(guide, &talk)) == 926);
  birdid_drop_Conversation(&talk);
}

static void test_repeat_against_a_common_species(const birdid_Guide *guide) {
  birdid_Answer saved[] = {
    {1, SIZE, SURE(LARGER)}, {2, BACK, SURE(GRAY)}, {3, LEGS, SURE(PINK)}, {4, LEGS, SURE(PINK)},
    {5, WINGS, SURE(DARK_TIPPED)}, {6, HEAD, SURE(RED)}, {7, HEAD, SURE(RED)}, {8, BILL, SURE(YELLOW)},
  };
  birdid_Conversation talk = {.season = WINTER, .answers = LIST(saved)};
  EXPECT(records(conclusion(guide, &talk), HARBOR_GULL) && per_mille(leader(guide, &talk)) == 992);
}

static void test_well_described_rarity(void) {
  birdid_Guide guide = guide_with_a_duck();
  birdid_Conversation talk = {.season = WINTER};
  say(&guide, &talk, SIZE, SURE(LARGER));
  for (int times = 0; times < 2; times++) {
    for (int trait = BACK; trait <= WINGS; trait++) {
      say(&guide, &talk, trait, SURE(species[FROST_GULL].shows.data[trait].data[0]));
    }
  }
  birdid_Rank duck = rank_of(&guide, &talk, NEWCOMER), gull = rank_of(&guide, &talk, FROST_GULL);
  EXPECT(duck.doubt == 0 && per_mille(duck) == 925 && gull.doubt == 0 && per_mille(gull) == 74);
  EXPECT(suspects(conclusion(&guide, &talk), FROST_GULL));
  birdid_drop_Conversation(&talk);
  birdid_drop_Guide(&guide);
}

// It takes equal points, and two traits that speak for the rarity.
static void test_barely_described_rarity(void) {
  birdid_Guide guide = guide_with_a_duck();
  struct { int64_t legs; birdid_Reply wings; int64_t gull_points; int duck_per_mille; bool is_duck; } cases[] = {
    {PINK, SURE(PLAIN), 0, 915, false},
    {PINK, NONE_OF(DARK_TIPPED), 0, 914, true},
    {RED, SURE(PLAIN), 1, 972, true},
  };
  for (size_t at = 0; at < COUNT(cases); at++) {
    birdid_Answer saved[] = {
      {1, SIZE, SURE(LARGER)}, {2, BACK, SURE(WHITE)}, {3, BACK, SURE(WHITE)},
      {4, HEAD, UNSURE(WHITE)}, {5, LEGS, UNSURE(cases[at].legs)}, {6, WINGS, cases[at].wings},
    };
    birdid_Conversation talk = {.season = WINTER, .answers = LIST(saved)};
    EXPECT(rank_of(&guide, &talk, FROST_GULL).doubt == cases[at].gull_points);
    EXPECT(per_mille(rank_of(&guide, &talk, NEWCOMER)) == cases[at].duck_per_mille);
    birdid_Verdict verdict = verdict_now(&guide, &talk);
    EXPECT(cases[at].is_duck ? records(verdict, NEWCOMER) : suspects(verdict, FROST_GULL));
  }
  birdid_drop_Guide(&guide);
}

static void test_little_known_rarity_that_falls_behind(void) {
  birdid_Guide guide = guide_with_a_stray(RED);
  Interview held = interview_shore_crow(&guide);
  EXPECT(records(held.verdict, SOOT_CROW) && !strcmp(held.log, "size, back, head, confirm back"));

  held = interview(&guide, WINTER, memory_of(HARBOR_GULL));
  EXPECT(records(held.verdict, HARBOR_GULL) && !strcmp(held.log, "size, back, legs, wings, confirm legs, confirm back"));

  held = interview(&guide, WINTER, memory_of(FROST_GULL));
  EXPECT(suspects(held.verdict, FROST_GULL) && !strcmp(held.log, "size, back, head, legs, wings, confirm back"));
  birdid_drop_Guide(&guide);
}

static void test_little_known_rarity_that_fits_as_well(void) {
  birdid_Guide guide = guide_with_a_stray(BLACK);
  Interview held = interview_shore_crow(&guide);
  EXPECT(records(held.verdict, SOOT_CROW) && !strcmp(held.log, "size, back, head, bill, legs, place, wings"));
  birdid_drop_Guide(&guide);
}

static void test_likeliest_suspect_is_named(const birdid_Guide *guide) {
  birdid_Answer saved[] = {{1, SIZE, SURE(SPARROW_SIZED)}, {2, PLACE, SURE(REEDS)}, {3, BACK, SURE(BROWN)}, {4, BILL, SURE(BROWN)}};
  birdid_Conversation talk = {.season = WINTER, .answers = LIST(saved)};
  EXPECT(leader(guide, &talk).species == LEAF_WARBLER && per_mille(leader(guide, &talk)) == 354);
  EXPECT(suspects(verdict_now(guide, &talk), REED_CHATTER));

  birdid_Species all[COUNT(species)];
  birdid_Table table = sample_table(all);
  all[SEDGE_CHATTER].likelihoods = (birdid_IntList)INTS(150, 1);
  birdid_Guide changed = guide_to(&table);
  EXPECT(suspects(verdict_now(&changed, &talk), SEDGE_CHATTER));
  birdid_drop_Guide(&changed);
}

// A likelihood of 0 counts as 0.5 on every scale.
static void test_scale_of_the_likelihoods(const birdid_Guide *guide) {
  Interview held = interview(guide, WINTER, memory_of(REED_CHATTER));
  EXPECT(records(held.verdict, REED_CHATTER) && held.question_count == 7 && per_mille(held.leader) == 966);

  birdid_Species all[COUNT(species)];
  birdid_Table table = sample_table(all);
  int64_t scaled[COUNT(species)][SEASON_COUNT];
  for (size_t bird = 0; bird < COUNT(species); bird++) {
    for (int season = 0; season < SEASON_COUNT; season++) scaled[bird][season] = 1000 * species[bird].likelihoods.data[season];
    all[bird].likelihoods.data = scaled[bird];
  }
  table.rare_below *= 1000;

  birdid_Guide changed = guide_to(&table);
  held = interview(&changed, WINTER, memory_of(REED_CHATTER));
  EXPECT(suspects(held.verdict, REED_CHATTER) && held.question_count == 13);
  EXPECT(held.leader.species == REED_CHATTER && per_mille(held.leader) == 772);
  birdid_drop_Guide(&changed);
}

void run_rarity_tests(const birdid_Guide *guide) {
  test_rough_rarity(guide);
  test_repeat_against_a_rarity(guide);
  test_repeat_that_no_longer_stands(guide);
  test_repeat_against_a_common_species(guide);
  test_well_described_rarity();
  test_barely_described_rarity();
  test_little_known_rarity_that_falls_behind();
  test_little_known_rarity_that_fits_as_well();
  test_likeliest_suspect_is_named(guide);
  test_scale_of_the_likelihoods(guide);
}
