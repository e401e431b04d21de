// A made-up table of birds, as the count's server would supply it. The library only deals in
// numbers, so the names and the wording of the questions stay here.
#ifndef BIRDS_H
#define BIRDS_H
#include "birdid.h"

#define COUNT(array) (sizeof(array) / sizeof *(array))

// A list that C owns has a capacity of 0.
#define LIST(array) {array, COUNT(array), 0}
#define INTS(...) LIST(((int64_t[]){__VA_ARGS__}))

enum { SUMMER, WINTER, SEASON_COUNT };
static const char *const season_names[] = {"summer", "winter"};

enum { SIZE, PLACE, BACK, HEAD, LEGS, BILL, WINGS };
enum { SPARROW_SIZED, PIGEON_SIZED, LARGER };
enum { SHORE, REEDS, TREES };
enum { GRAY, BROWN, BLACK, WHITE, PINK, YELLOW, RED };
enum { PLAIN, BARRED, DARK_TIPPED };

static birdid_Trait traits[] = {
  [SIZE] = {.value_count = 3, .ease = 95},
  [PLACE] = {.value_count = 3, .ease = 100},
  [BACK] = {.value_count = 7, .ease = 80},
  [HEAD] = {.value_count = 7, .ease = 70},
  [LEGS] = {.value_count = 7, .ease = 40},
  [BILL] = {.value_count = 7, .ease = 50},
  [WINGS] = {.value_count = 3, .ease = 30},
};

static const char *const colors[] = {"gray", "brown", "black", "white", "pink", "yellow", "red"};

static const struct { const char *text, *const *choices; } questions[] = {
  [SIZE] = {"How big was it?", (const char *const[]){"sparrow", "pigeon", "larger"}},
  [PLACE] = {"Where was it?", (const char *const[]){"shore", "reeds", "trees"}},
  [BACK] = {"What color was its back?", colors},
  [HEAD] = {"What color was its head?", colors},
  [LEGS] = {"What color were its legs?", colors},
  [BILL] = {"What color was its bill?", colors},
  [WINGS] = {"How were its wings marked?", (const char *const[]){"plain", "barred", "dark-tipped"}},
};

enum { GULLS, LARGE_GULLS, WARBLERS, FINCHES, SONGBIRDS };
static const char *const group_names[] = {"gull", "large gull", "warbler", "finch", "songbird"};

enum {
  HARBOR_GULL, FIELD_GULL, FROST_GULL, HOODED_GULL, REED_CHATTER, SEDGE_CHATTER, LEAF_WARBLER,
  HEDGE_FINCH, CRIMSON_FINCH, SOOT_CROW,
};

static const char *const species_names[] = {
  "Harbor Gull", "Field Gull", "Frost Gull", "Hooded Gull", "Reed Chatter", "Sedge Chatter",
  "Leaf Warbler", "Hedge Finch", "Crimson Finch", "Soot Crow",
};

// The values that a species can show, for each trait in order.
#define SHOWS(...) LIST(((birdid_IntList[]){__VA_ARGS__}))

// The likelihoods are reports in 1,000 visits, in summer and in winter.
static birdid_Species species[] = {
  [HARBOR_GULL] = {
    SHOWS(INTS(LARGER), INTS(SHORE), INTS(GRAY, BROWN), INTS(WHITE), INTS(PINK), INTS(YELLOW), INTS(DARK_TIPPED)),
    INTS(400, 600), INTS(GULLS, LARGE_GULLS)},
  [FIELD_GULL] = {
    SHOWS(INTS(LARGER), INTS(SHORE), INTS(GRAY), INTS(WHITE), INTS(YELLOW), INTS(YELLOW), INTS(DARK_TIPPED)),
    INTS(250, 300), INTS(GULLS, LARGE_GULLS)},
  [FROST_GULL] = {
    SHOWS(INTS(LARGER), INTS(SHORE), INTS(WHITE), INTS(WHITE), INTS(PINK), INTS(YELLOW), INTS(PLAIN)),
    INTS(0, 8), INTS(GULLS, LARGE_GULLS)},
  [HOODED_GULL] = {
    SHOWS(INTS(PIGEON_SIZED), INTS(SHORE, REEDS), INTS(GRAY), INTS(BLACK, WHITE), INTS(RED), INTS(RED), INTS(DARK_TIPPED)),
    INTS(300, 450), INTS(GULLS)},
  [REED_CHATTER] = {
    SHOWS(INTS(SPARROW_SIZED), INTS(REEDS), INTS(BROWN), INTS(BROWN), INTS(GRAY), INTS(BROWN), INTS(PLAIN)),
    INTS(200, 0), INTS(WARBLERS, SONGBIRDS)},
  [SEDGE_CHATTER] = {
    SHOWS(INTS(SPARROW_SIZED), INTS(REEDS), INTS(BROWN), INTS(BROWN), INTS(PINK), INTS(BROWN), INTS(BARRED)),
    INTS(150, 0), INTS(WARBLERS, SONGBIRDS)},
  [LEAF_WARBLER] = {
    SHOWS(INTS(SPARROW_SIZED), INTS(TREES, REEDS), INTS(GRAY), INTS(YELLOW), INTS(BLACK), INTS(BROWN), INTS(PLAIN)),
    INTS(350, 30), INTS(WARBLERS, SONGBIRDS)},
  [HEDGE_FINCH] = {
    SHOWS(INTS(SPARROW_SIZED), INTS(TREES), INTS(BROWN), INTS(GRAY, BROWN), INTS(PINK), INTS(GRAY), INTS(BARRED)),
    INTS(500, 550), INTS(FINCHES, SONGBIRDS)},
  [CRIMSON_FINCH] = {
    SHOWS(INTS(SPARROW_SIZED), INTS(TREES), INTS(BROWN), INTS(RED), INTS(PINK), INTS(GRAY), INTS(BARRED)),
    INTS(3, 1), INTS(FINCHES, SONGBIRDS)},
  [SOOT_CROW] = {
    SHOWS(INTS(PIGEON_SIZED, LARGER), INTS(SHORE, TREES), INTS(BLACK), INTS(BLACK), INTS(BLACK), INTS(BLACK), INTS(PLAIN)),
    INTS(600, 600), INTS(SONGBIRDS)},
};

static const birdid_Table birds = {
  .traits = LIST(traits),
  .species = LIST(species),
  .season_count = SEASON_COUNT,
  .rare_below = 10,
};
#endif
