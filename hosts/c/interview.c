// Interviews you at the terminal about one of the made-up birds in birds.h.
#include <inttypes.h>
#include <stdio.h>
#include <stdlib.h>
#include <string.h>
#include "birds.h"

enum { LINE_ROOM = 100 };

static const char help[] =
  "Answer with a choice, adding ? if you're unsure, or with - if you didn't see.\n"
  "A rough answer will do, such as: gray or brown, not red, not red or black.\n"
  "You can also say: undo NUMBER, ranking, stop.\n";

// A step only goes back to a sure answer that's in the conversation.
static void print_quote(const birdid_Conversation *talk, birdid_Clue quote, const char *remark) {
  const char *const *choices = questions[quote.trait].choices;
  fputs("You said ", stdout);
  if (quote.value != birdid_several_values) {
    fputs(choices[quote.value], stdout);
  } else {
    const birdid_Answer *answer = talk->answers.data;
    while (answer->id != quote.id) answer++;
    bool is_none_of = answer->reply.kind == birdid_Reply_sure_none_of;
    birdid_IntList values = is_none_of ? answer->reply.sure_none_of : answer->reply.sure_one_of;
    if (is_none_of) fputs("not ", stdout);
    for (size_t at = 0; at < values.size; at++) printf("%s%s", at ? " or " : "", choices[values.data[at]]);
  }
  puts(remark);
}

static void print_question(const birdid_Conversation *talk, const birdid_Step *step, int64_t trait, int64_t id) {
  if (step->kind == birdid_Step_revisit) {
    print_quote(talk, step->revisit, ", which is surprising.");
  } else if (step->kind == birdid_Step_confirm) {
    print_quote(talk, step->confirm, ". Just to be sure:");
  }

  printf("%" PRId64 ". %s (", id, questions[trait].text);
  for (int value = 0; value < traits[trait].value_count; value++) {
    printf("%s%s", value ? ", " : "", questions[trait].choices[value]);
  }
  puts(")");
  fflush(stdout);
}

static void print_ranking(const birdid_Guide *guide, const birdid_Conversation *talk) {
  birdid_RankListOrProblem ranks = birdid_ranking(guide, talk);
  if (ranks.kind != birdid_RankListOrProblem_ok) return;
  for (size_t at = 0; at < ranks.ok.size && !ranks.ok.data[at].is_eliminated; at++) {
    birdid_Rank rank = ranks.ok.data[at];
    printf("%6.1f%%  %s%s\n", 100 * rank.share, species_names[rank.species], rank.is_rare ? " (rare)" : "");
  }
  birdid_drop_RankList(&ranks.ok);
}

static void print_verdict(birdid_Verdict verdict) {
  if (verdict.kind == birdid_Verdict_record_species) {
    printf("Record: %s\n", species_names[verdict.record_species]);
  } else if (verdict.kind == birdid_Verdict_record_group) {
    printf("Record: some kind of %s\n", group_names[verdict.record_group]);
  } else if (verdict.request_photo.kind == birdid_PhotoReason_possible_rarity) {
    printf("Please send a photograph: it may be a %s, which is rare now.\n",
           species_names[verdict.request_photo.possible_rarity]);
  } else if (verdict.request_photo.kind == birdid_PhotoReason_no_match) {
    puts("Please send a photograph: it matches nothing in the table.");
  } else {
    puts("Please send a photograph: there's too little to go on.");
  }
}

// Reads a whole line, or returns false if there are no more. One that can't be held as a string
// comes back empty, so that no part of it can pass for an answer.
static bool read_line(char *line, size_t room) {
  size_t size = 0;
  int next;
  for (; (next = getchar()) != EOF && next != '\n'; size++) {
    if (size < room) line[size] = next;
  }
  if (next == EOF && (size == 0 || ferror(stdin))) return false;

  if (size >= room || memchr(line, 0, size)) size = 0;
  if (size > 0 && line[size - 1] == '\r') size--;
  line[size] = 0;
  return true;
}

static bool parse_undo(const char *line, int64_t *id) {
  char extra;
  return sscanf(line, "undo %18" SCNd64 " %c", id, &extra) == 1;
}

// Moves past these words, if the text begins with them.
static bool skip(const char **text, const char *words) {
  if (strncmp(*text, words, strlen(words))) return false;
  *text += strlen(words);
  return true;
}

// Moves past one of the trait's choices, or returns false if the text doesn't begin with one.
static bool parse_choice(const char **text, int64_t trait, int64_t *value) {
  for (*value = 0; *value < traits[trait].value_count; ++*value) {
    const char *rest = *text;
    if (!skip(&rest, questions[trait].choices[*value])) continue;
    if (strcmp(rest, "") && strcmp(rest, "?") && strncmp(rest, " or ", 4)) continue;
    *text = rest;
    return true;
  }
  return false;
}

// Returns false if the line isn't made of the trait's choices. A rough reply points into `values`.
static bool parse_reply(const char *line, int64_t trait, int64_t values[LINE_ROOM], birdid_Reply *reply) {
  if (!strcmp(line, "-")) {
    *reply = (birdid_Reply){.kind = birdid_Reply_not_seen};
    return true;
  }

  bool is_none_of = skip(&line, "not ");
  birdid_IntList list = {values, 0, 0};
  do {
    if (!parse_choice(&line, trait, &values[list.size++])) return false;
  } while (skip(&line, " or "));

  bool is_unsure = skip(&line, "?");
  if (is_none_of) {
    *reply = is_unsure ? (birdid_Reply){.kind = birdid_Reply_unsure_none_of, .unsure_none_of = list}
                       : (birdid_Reply){.kind = birdid_Reply_sure_none_of, .sure_none_of = list};
  } else if (list.size > 1) {
    *reply = is_unsure ? (birdid_Reply){.kind = birdid_Reply_unsure_one_of, .unsure_one_of = list}
                       : (birdid_Reply){.kind = birdid_Reply_sure_one_of, .sure_one_of = list};
  } else {
    *reply = is_unsure ? (birdid_Reply){.kind = birdid_Reply_unsure, .unsure = values[0]}
                       : (birdid_Reply){.kind = birdid_Reply_sure, .sure = values[0]};
  }
  return true;
}

// Asks until there's a verdict. Returns what went wrong, or NULL.
static const char *interview(const birdid_Guide *guide, birdid_Conversation *talk) {
  const char *refused = "The conversation was refused.";
  for (int64_t id = 1;;) {
    birdid_StepOrProblem next = birdid_next_step(guide, talk);
    if (next.kind != birdid_StepOrProblem_ok) return refused;
    birdid_Step step = next.ok;
    if (step.kind == birdid_Step_conclude) {
      print_verdict(step.conclude);
      return NULL;
    }

    birdid_Answer answer = {.id = id, .trait = birdid_Step_trait(&step).value};
    print_question(talk, &step, answer.trait, id);

    char line[LINE_ROOM];
    if (!read_line(line, sizeof line) || !strcmp(line, "stop")) break;

    int64_t withdrawn, values[LINE_ROOM];
    if (!strcmp(line, "ranking")) {
      print_ranking(guide, talk);
    } else if (parse_undo(line, &withdrawn)) {
      bool is_done = birdid_withdraw_answer(talk, withdrawn).kind == birdid_NothingOrProblem_ok;
      puts(is_done ? "Withdrawn." : "There's no such answer.");
    } else if (parse_reply(line, answer.trait, values, &answer.reply)) {
      birdid_NothingOrProblem added = birdid_add_answer(guide, talk, &answer);
      if (added.kind == birdid_NothingOrProblem_ok) id++;
      else if (added.failed.kind == birdid_Problem_bad_list) fputs(help, stdout);
      else return refused;
    } else {
      fputs(help, stdout);
    }
  }

  if (ferror(stdin)) return "The answers couldn't be read.";
  birdid_VerdictOrProblem early = birdid_verdict(guide, talk);
  if (early.kind != birdid_VerdictOrProblem_ok) return refused;
  print_verdict(early.ok);
  return NULL;
}

// Returns false unless the text is one to nine digits.
static bool parse_limit(const char *text, int64_t *limit) {
  size_t digits = strspn(text, "0123456789");
  if (digits < 1 || digits > 9 || text[digits]) return false;
  *limit = atol(text);
  return true;
}

// Returns false unless the arguments are a season, and perhaps a limit.
static bool parse_arguments(int argc, char **argv, birdid_Conversation *talk) {
  if (argc != 2 && argc != 3) return false;
  while (talk->season < SEASON_COUNT && strcmp(argv[1], season_names[talk->season])) talk->season++;
  return talk->season < SEASON_COUNT && (argc == 2 || parse_limit(argv[2], &talk->limit));
}

int main(int argc, char **argv) {
  birdid_Conversation talk = {0};
  if (!parse_arguments(argc, argv, &talk)) {
    fputs("usage: interview summer|winter [QUESTION_LIMIT]\n", stderr);
    return 2;
  }

  birdid_GuideOrBadTable guide = birdid_Guide_new(&birds);
  if (guide.kind != birdid_GuideOrBadTable_ok) {
    fputs("The table was refused.\n", stderr);
    return 1;
  }

  fputs(help, stdout);
  const char *problem = interview(&guide.ok, &talk);
  if (fflush(stdout) || ferror(stdout)) problem = "The interview couldn't be written.";
  if (problem) fprintf(stderr, "%s\n", problem);
  birdid_drop_Conversation(&talk);
  birdid_drop_Guide(&guide.ok);
  return problem != NULL;
}
