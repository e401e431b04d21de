// Whole interviews, on one thread and on several.
#include <pthread.h>
#include "helpers.h"

static void *interview_every_bird(void *guide) {
  for (size_t round = 0; round < 200 * COUNT(species); round++) {
    int64_t bird = round % COUNT(species);
    birdid_Verdict verdict = interview(guide, SUMMER, memory_of(bird)).verdict;
    EXPECT(bird == FROST_GULL || bird == CRIMSON_FINCH ? suspects(verdict, bird) : records(verdict, bird));
  }
  return NULL;
}

// test/hosts.sh has the same interview at the terminal.
static void test_rough_interview(const birdid_Guide *guide) {
  Interview held = interview(guide, WINTER, (Memory){{
    [SIZE] = NONE_OF(SPARROW_SIZED), [BACK] = ONE_OF(GRAY, BROWN), [LEGS] = ONE_OF(PINK, RED), [BILL] = ONE_OF(YELLOW, PINK),
  }});
  EXPECT(!strcmp(held.log, "size, back, legs, bill, place, head, wings, confirm bill, confirm legs, confirm back"));
  EXPECT(records(held.verdict, HARBOR_GULL) && per_mille(held.leader) == 980);
}

static void test_threads_share_a_guide(const birdid_Guide *guide) {
  pthread_t threads[4];
  for (size_t at = 0; at < COUNT(threads); at++) {
    EXPECT(pthread_create(&threads[at], NULL, interview_every_bird, (void *)guide) == 0);
  }
  for (size_t at = 0; at < COUNT(threads); at++) EXPECT(pthread_join(threads[at], NULL) == 0);
}

void run_interview_tests(const birdid_Guide *guide) {
  test_rough_interview(guide);
  test_threads_share_a_guide(guide);
}
