// Interviews simulated volunteers against a large random table, and reports how that went.
// Usage: scale SPECIES TRAITS INTERVIEWS
#include <stdio.h>
#include <stdlib.h>
#include <time.h>
#include "birdid.h"

enum { VALUE_COUNT = 5, GROUP_SIZE = 8, RARE_BELOW = 10 };

static void expect(bool is_true, const char *what) {
  if (is_true) return;
  fprintf(stderr, "failed: %s\n", what);
  exit(1);
}

static int64_t random_below(int64_t limit) {
  static uint64_t state = 1;
  state = state * 6364136223846793005u + 1442695040888963407u;
  return (int64_t)(state >> 33) % limit;
}

static double milliseconds(void) {
  struct timespec now;
  clock_gettime(CLOCK_MONOTONIC, &now);
  return now.tv_sec * 1e3 + now.tv_nsec / 1e6;
}

// What it allocates lasts until the program ends.
static birdid_IntList ints(int64_t value) {
  int64_t *item = malloc(sizeof *item);
  expect(item, "there's enough memory");
  *item = value;
  return (birdid_IntList){item, 1, 0};
}

// Each species shares most of its traits with the first of its group, and a fifth are rare.
static birdid_Table random_table(size_t species_count, size_t trait_count) {
  birdid_Trait *traits = calloc(trait_count, sizeof *traits);
  birdid_Species *species = calloc(species_count, sizeof *species);
  birdid_IntList *shows = calloc(species_count * trait_count, sizeof *shows);
  expect(traits && species && shows, "there's enough memory");

  for (size_t trait = 0; trait < trait_count; trait++) {
    traits[trait] = (birdid_Trait){.value_count = VALUE_COUNT, .ease = 20 + random_below(81)};
  }
  for (size_t bird = 0; bird < species_count; bird++) {
    birdid_IntList *own = shows + bird * trait_count, *first = own - bird % GROUP_SIZE * trait_count;
    for (size_t trait = 0; trait < trait_count; trait++) {
      own[trait] = own == first || random_below(8) == 0 ? ints(random_below(VALUE_COUNT)) : first[trait];
    }
    int64_t likelihood = random_below(5) == 0 ? random_below(RARE_BELOW) : RARE_BELOW + random_below(500);
    species[bird] = (birdid_Species){{own, trait_count, 0}, ints(likelihood), ints(bird / GROUP_SIZE)};
  }
  return (birdid_Table){{traits, trait_count, 0}, {species, species_count, 0}, 1, RARE_BELOW};
}

static long questions;
static double slowest_step, time_in_steps;

// The volunteer sees each trait as often as its ease says, and gets one answer wrong.
static birdid_Verdict interview(const birdid_Guide *guide, const birdid_Table *table, int64_t bird) {
  birdid_Conversation talk = {0};
  int64_t slip = random_below(10);
  for (int64_t id = 0;; id++, questions++) {
    double start = milliseconds();
    birdid_StepOrProblem next = birdid_next_step(guide, &talk);
    double took = milliseconds() - start;
    time_in_steps += took;
    if (took > slowest_step) slowest_step = took;

    expect(next.kind == birdid_StepOrProblem_ok, "there's a next step");
    if (next.ok.kind == birdid_Step_conclude) {
      birdid_drop_Conversation(&talk);
      return next.ok.conclude;
    }

    int64_t trait = birdid_Step_trait(&next.ok).value;
    int64_t value = (table->species.data[bird].shows.data[trait].data[0] + (id == slip)) % VALUE_COUNT;
    birdid_Answer answer = {.id = id, .trait = trait, .reply = {.kind = birdid_Reply_sure, .sure = value}};
    if (next.ok.kind == birdid_Step_ask && random_below(100) >= table->traits.data[trait].ease) {
      answer.reply.kind = birdid_Reply_not_seen;
    }
    expect(birdid_add_answer(guide, &talk, &answer).kind == birdid_NothingOrProblem_ok, "the answer is taken");
  }
}

int main(int argc, char **argv) {
  expect(argc == 4 && atoi(argv[1]) > 0 && atoi(argv[2]) > 0 && atoi(argv[3]) > 0, "three counts are given");
  birdid_Table table = random_table(atoi(argv[1]), atoi(argv[2]));
  int interviews = atoi(argv[3]);

  double start = milliseconds();
  birdid_GuideOrBadTable guide = birdid_Guide_new(&table);
  expect(guide.kind == birdid_GuideOrBadTable_ok, "the table is accepted");
  printf("The table loaded in %.0f ms.\n", milliseconds() - start);

  int as_species = 0, as_group = 0;
  for (int round = 0; round < interviews; round++) {
    int64_t bird = random_below(table.species.size);
    bool is_common = table.species.data[bird].likelihoods.data[0] >= RARE_BELOW;
    birdid_Verdict verdict = interview(&guide.ok, &table, bird);
    if (verdict.kind == birdid_Verdict_record_species) {
      bool is_recorded_rare = table.species.data[verdict.record_species].likelihoods.data[0] < RARE_BELOW;
      if (is_common || is_recorded_rare) expect(verdict.record_species == bird, "the species is right");
      as_species += verdict.record_species == bird;
    } else if (verdict.kind == birdid_Verdict_record_group) {
      expect(verdict.record_group == bird / GROUP_SIZE, "the group is right");
      as_group++;
    }
  }

  printf("Of %d birds, %d were recorded as their species and %d as their group.\n", interviews, as_species, as_group);
  printf("An interview averaged %.1f questions. A step averaged %.2f ms, and the slowest took %.2f ms.\n",
         (double)questions / interviews, time_in_steps / (questions + interviews), slowest_step);
  expect(as_species * 4 >= interviews * 3, "three birds in four are identified");
  expect(questions <= 25L * interviews, "an interview averages at most 25 questions");
  birdid_drop_Guide(&guide.ok);
}
