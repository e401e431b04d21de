// Tests the library as a C server calls it, and counts its blocks of memory to show that none leaks.
#include "helpers.h"

_Atomic long blocks_in_use, blocks_abandoned;

static void *counted(void *block) {
  blocks_in_use++;
  return block;
}

static void *counted_malloc(size_t size) { return counted(malloc(size)); }
static void *counted_calloc(size_t size) { return counted(calloc(1, size)); }

static void counted_free(void *block) {
  blocks_in_use--;
  free(block);
}

int main(void) {
  static const birdid_Allocator allocator = {counted_malloc, counted_calloc, realloc, counted_free};
  birdid_use_allocator(&allocator);

  birdid_Guide guide = guide_to(&birds);
  run_ranking_tests(&guide);
  run_repeat_tests(&guide);
  run_verdict_tests();
  run_rarity_tests(&guide);
  run_limit_tests(&guide);
  run_bad_input_tests(&guide);
  run_interview_tests(&guide);
  run_conversation_tests(&guide);

  // No test frees a step, so this shows that none needs it.
  EXPECT(blocks_in_use > blocks_abandoned);
  birdid_drop_Guide(&guide);
  EXPECT(blocks_in_use == blocks_abandoned);
  puts("The C tests passed.");
}
