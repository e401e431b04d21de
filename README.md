# birdid

birdid helps a bird count to identify a bird that a volunteer only partly remembers. It's a library
that the count's server calls from C. The server supplies a table of species, and the library chooses
each question to ask. At the end it says to record a species, record a broader group or request a
photograph. It tolerates one mistaken answer, and asks for more before it accepts a rarity.

## Run an interview

The library deals only in numbers, so the names and the wording of the questions stay with the server.
Species, traits, values and seasons are all numbered from 0. A **table** holds these things:

- A **trait** is something to ask about, such as the color of the head. It has from 1 to 65,535
  **values** to choose from. Its **ease** is the percentage of volunteers who can observe it, from 1 to 100.
- A **species** lists, for each trait, at least one value that it can show. It lists them all if the
  trait varies that much or isn't known. It also has a **likelihood** for each season, such as reports
  in 1,000 visits, and lists the broader **groups** that it belongs to, by any numbers that you like.
- A species is a **rarity** in any season when its likelihood is under the table's `rare_below`, so a
  summer visitor can be one in winter. Otherwise it's **common**.

The server turns its table into a **guide** once, and starts a **conversation** for each bird. It then
gets the next step, puts that question to the volunteer and adds the answer, until a step concludes with
a **verdict**. In this example, the volunteer saw a Marsh Duck but gets one answer wrong.

```c
#include <stdio.h>
#include "birdid.h"

// A list is a pointer, a size and a capacity, which is 0 for a list of your own.
#define LIST(type, ...) {(type[]){__VA_ARGS__}, sizeof (type[]){__VA_ARGS__} / sizeof(type), 0}
#define INTS(...) LIST(int64_t, __VA_ARGS__)

enum { HEAD, BACK, BILL };
enum { BROWN, GRAY, WHITE };
enum { DUCKS };
static const char *const traits[] = {"head", "back", "bill"}, *const colors[] = {"brown", "gray", "white"};
static const char *const names[] = {"Pond Duck", "Marsh Duck", "Snow Duck"};

// A trait gives its number of values and its ease. A species gives its values, likelihoods and groups.
static const birdid_Table table = {
  .traits = LIST(birdid_Trait, {3, 90}, {3, 70}, {3, 40}),
  .species = LIST(birdid_Species,
    {LIST(birdid_IntList, INTS(BROWN), INTS(BROWN, GRAY), INTS(BROWN)), INTS(500), INTS(DUCKS)},
    {LIST(birdid_IntList, INTS(GRAY), INTS(GRAY), INTS(GRAY)), INTS(300), INTS(DUCKS)},
    {LIST(birdid_IntList, INTS(WHITE), INTS(WHITE), INTS(GRAY)), INTS(2), INTS(DUCKS)}),
  .season_count = 1,
  .rare_below = 10,
};

int main(void) {
  birdid_GuideOrBadTable guide = birdid_Guide_new(&table);
  if (guide.kind != birdid_GuideOrBadTable_ok) return 1;

  birdid_Conversation talk = {.season = 0};
  birdid_StepOrProblem next;
  for (int64_t id = 1;; id++) {
    next = birdid_next_step(&guide.ok, &talk);
    if (next.kind != birdid_StepOrProblem_ok) return 1;
    if (next.ok.kind == birdid_Step_conclude) break;

    // A server would ask its volunteer. This bird was gray all over, but the first answer is a slip.
    int64_t trait = birdid_Step_trait(&next.ok).value, color = id == 1 ? BROWN : GRAY;
    printf("What color was its %s%s? %s\n", traits[trait], next.ok.kind == birdid_Step_ask ? "" : ", again", colors[color]);

    birdid_Answer answer = {.id = id, .trait = trait, .reply = {.kind = birdid_Reply_sure, .sure = color}};
    if (birdid_add_answer(&guide.ok, &talk, &answer).kind != birdid_NothingOrProblem_ok) return 1;
  }

  birdid_Verdict verdict = next.ok.conclude;
  if (verdict.kind == birdid_Verdict_record_species) printf("Record a %s.\n", names[verdict.record_species]);
  else if (verdict.kind == birdid_Verdict_record_group) puts("Record some kind of duck.");
  else puts("Request a photograph.");

  birdid_drop_Conversation(&talk);
  birdid_drop_Guide(&guide.ok);
}
```

Save that as example.c in this folder, and then build and run it:

    stet release birdid.stet --lib c -o out
    cc -O2 -iquote out example.c out/birdid_rt.c out/libbirdid.a -pthread -lm -o out/example
    out/example

It prints this:

```text
What color was its head? brown
What color was its bill? gray
What color was its bill, again? gray
What color was its head, again? gray
What color was its back? gray
Record a Marsh Duck.
```

No duck has both a brown head and a gray bill, so the library goes back to those answers.

These are the main calls, and out/birdid.h documents every type.

| Call | What it does |
|-|-|
| `birdid_Guide_new` | It checks the table, and copies it into a guide. A guide never changes, so threads can share one. |
| `birdid_next_step` | It says to `ask` about a trait, `revisit` a contradiction, `confirm` a deciding answer, or `conclude`. |
| `birdid_add_answer` | It takes an answer that's `sure`, `unsure`, `not_seen` or rough, such as "gray or brown". |
| `birdid_withdraw_answer` | It takes back any one answer, by its id. |
| `birdid_ranking` | It lists every species, with its points and its chance. Free the list with `birdid_drop_RankList`. |
| `birdid_verdict` | It says what to do now, if the volunteer leaves early. |
| `birdid_copy_conversation` | It copies any conversation, even one that would be refused. |

C has its own names for four things. A species' points are its `doubt`, and its chance is its `share`.
A repeat is `birdid_Firmness_confirmed`, and a step's quote of an answer is a `birdid_Clue`.

### Be the volunteer

hosts/c/interview.c interviews you at the terminal, about the ten made-up birds in hosts/c/birds.h.

    cc -O2 -iquote out hosts/c/interview.c out/birdid_rt.c out/libbirdid.a -pthread -lm -o out/interview
    out/interview winter

Answer `larger`, `black`, `white`, `gray`, `pink`, `dark-tipped` and `pink`, of which the second is a
slip, and it ends with "Record: Harbor Gull". It also takes rough answers, such as `gray or brown`,
`not red` and `not red or black?`, where the `?` means unsure. If you only have time for ten questions,
run `out/interview winter 10`. That limit has one to nine digits.

## How it decides

### The ranking

An answer **allows** the values that it leaves possible, and **fits** a species that can show any of them.
Otherwise the species **mismatches** it. Two answers that allow the same values are the same answer,
whatever their form or order. Only the latest answer about a trait counts, so to rule out two values,
one answer has to name both.

That answer gives **points** to each species that it doesn't fit: 1 if it's unsure, 2 if it's sure, and 3
if it's a repeat. Each point divides the species' likelihood by 4, and its **chance** is its part of the
total that's left. Four points **eliminate** it. The **leader** is the first species in the ranking, which
goes from the likeliest down and puts the eliminated ones last.

- A **repeat** is a sure answer that allows every value that some earlier sure answer about its trait
  allowed. So "pink or red" repeats "pink", but "pink" doesn't repeat "pink or red".
- A **guess** is a sure answer that isn't a repeat, and shares no value with each of two different earlier
  sure answers about its trait. It counts as unsure, except that it's still an earlier sure answer when a
  later one is judged a repeat or a guess. Unsure and withdrawn answers play no part in repeats or guesses.
- A likelihood of 0 counts as 0.5, so a bird can turn up out of season. That's so on any scale, so the
  scale matters: the larger the table's numbers, the more it takes to record a species that has a 0.

### The verdict

The first of these that applies is the verdict.

1. A photograph is requested if every species is eliminated, or if no answer fits the leader.
2. A common leader is recorded if it has a 90% chance, leads every other common species by 3 points, and
   no rarity *fits better*.
3. A rare leader is recorded if it has a 90% chance, leads every other species by 4 points, and is
   *separated* from each, though not necessarily by the same answer. But it's named in a request for a
   photograph instead if it mismatches a repeat, since an escape or a hybrid looks just like that. A
   common leader is forgiven such an answer.
4. If any rarity fits better than every common species, the likeliest such rarity is named in a request
   for a photograph.
5. A group of the leader's is recorded if it has a 90% chance, and holds each common species that's less
   than 3 points behind the best fit. Of several, it's the smallest.
6. Otherwise a photograph is requested.

An answer **separates** a rarity from another species if it's sure, allows only values that the rarity can
show, doesn't fit the other, and is about a trait for which the rarity lists fewer than all the values.
An answer that doesn't separate still gives its points. Every common species counts as a rarity's
look-alike, and the rarer it is, the more it takes to reach 90%.

A rarity **fits better** than a common species if it has fewer points. It also does with equal points, if
there are two traits like this: the common species lists every value, the rarity lists fewer, and the
latest answer counts as sure and allows only values that the rarity can show.

### The next step

A sure answer is **unchecked** if it's the latest about its trait, unless it's a repeat, or the volunteer
has given three different sure answers about that trait. Only an unchecked answer is put again, and a
trait that wasn't seen isn't asked again. The first of these that applies is the next step.

1. It **asks** about a new trait if one could part the leader from a *close rival*, however rare, or bring
   the leader or one of its groups up to 90%, or if no answer fits the leader yet. It picks the trait
   that's expected to reveal the most, times its ease. It asks nothing once every species is eliminated,
   or while a revisit is due and no species fits all the sure answers.
2. It **revisits** an unchecked answer that doesn't fit the leader.
3. It **confirms** an unchecked answer whose trait could part the leader from a close rival, or bring the
   leader or one of its groups up to 90%.
4. It **concludes** with the verdict.

A **close rival** is less than 3 points behind the leader, or less than 4 behind a rare one. One that's
further behind a rare leader, but not yet separated from it, counts too, in the traits for which the
leader lists fewer than all the values. A rival that's rare and lists every value of a trait is no reason
to confirm that trait, and is a reason to ask it only while it has no more points than the leader.

### Where it can go wrong

- **A mistake that's repeated counts as two,** and can get the wrong common species or group recorded. Say
  twice that a Harbor Gull had yellow legs, and it's a Field Gull. That's the price of recording common
  species that differ in only one trait.
- **A rare bird can be recorded as a common species,** or in that one's group, with no wrong answer and no
  warning. That can happen if what marks it out wasn't seen, or if the common species could show all that
  was seen and fewer than two traits make the rarity fit better. It can also happen if a limit or
  `birdid_verdict` ends the interview before the questions that would part them.
- **A common species can be overshadowed.** One trait is worth at most 3 points, which is a factor of 64.
  So it never reaches 90% if a species that differs from it in only one trait is over 7.1 times as likely
  (64 / 9). It gets its group or a photograph instead.
- **A little-known rarity lengthens an interview** while it fits as well as the leader. It can also keep
  other rarities from being recorded, since only its known traits can put it 4 points behind them.
- **The library doesn't look ahead,** so it now and then asks or confirms something that can't change the
  verdict.

## What else a server needs to know

### Saving and freeing a conversation

The library keeps nothing between calls. The server owns each conversation, and can save it and build
it again. Give a list of your own a `capacity` of 0. Once a conversation has been passed to
`birdid_add_answer` or `birdid_withdraw_answer`, its answers are the library's copy, which
`birdid_drop_Conversation` frees. A step never has to be freed.

### Ids

An answer is refused if the conversation already has its `id`, so a message that's delivered twice counts
once. **But a withdrawn id is forgotten.** If that message comes again it's taken as new, and can override
its own correction or count as a repeat, so the server has to remember which ids it has withdrawn.

A `revisit` or a `confirm` quotes the answer that it goes back to. It gives that answer's `id` and `trait`,
and its `value` if it allows just one. Otherwise `value` is `birdid_several_values`, and you look the
answer up in the conversation by its id, as hosts/c/interview.c does.

### Rough answers

A rough reply is `sure_one_of`, `sure_none_of`, `unsure_one_of` or `unsure_none_of`, and holds a list
of values, as in `{.kind = birdid_Reply_sure_one_of, .sure_one_of = {values, 2, 0}}`. The list is
refused if it's empty, repeats a value, has one that the trait lacks, or has them all. You may free or
reuse it as soon as the answer has been added. The conversation's copy lasts until that answer is
withdrawn or the conversation is freed, so to save a rough answer, copy the values themselves.

### Limits

A conversation's `limit` is how many answers the volunteer has time for, as in
`{.season = 0, .limit = 10}`. Save it with the rest, and change it whenever you like. It's 0 for none,
which is what an initializer that leaves it out gives, and a negative one is refused as `negative_limit`.
If you fill in a conversation field by field, zero it first or set `limit` too, since junk there is taken
for a limit.

The limit is reached once the conversation holds that many answers or more, of any kind, even overridden
ones. Nothing is then asked or confirmed, **but a `revisit` can still come** before the step that
concludes. To stop regardless, call `birdid_verdict`. A late answer is still taken, and raising the limit
or withdrawing an answer can reopen the interview.

### Copies

To try something out, work on a copy from `birdid_copy_conversation`. It has the same season, limit and
answers, and shares nothing with the original, so either may be edited or freed first. Free the copy with
`birdid_drop_Conversation`.

```c
#include "birdid.h"

// Returns the step that would come next if this answer were withdrawn.
birdid_StepOrProblem preview_withdrawal(const birdid_Guide *guide, const birdid_Conversation *talk, int64_t id) {
  birdid_Conversation trial = birdid_copy_conversation(talk);
  birdid_NothingOrProblem withdrawn = birdid_withdraw_answer(&trial, id);
  birdid_StepOrProblem next = withdrawn.kind == birdid_NothingOrProblem_ok
    ? birdid_next_step(guide, &trial)
    : (birdid_StepOrProblem){.kind = birdid_StepOrProblem_failed, .failed = withdrawn.failed};
  birdid_drop_Conversation(&trial);
  return next;
}
```

**Don't copy a conversation or its answers by hand.** Editing or freeing such a copy takes a rough
answer's list from the original, even if you gave the copy's `answers` a `capacity` of 0. The original
then reads freed memory, and freeing it can abort the server, even inside `birdid_TRY`.

### Failures and aborts

A bad table, season, limit, trait, value, list or id comes back as a failure. Three things abort the
process unless the call is inside `birdid_TRY`: running out of memory, a reply whose `kind` doesn't
exist, and giving `birdid_add_answer` a pointer into the conversation's own answers. A server guards a
call like this:

```c
#include "birdid.h"

// Returns false if the call stopped. Otherwise `outcome` says whether the answer was taken.
bool try_add_answer(const birdid_Guide *guide, birdid_Conversation *talk, const birdid_Answer *answer,
                    birdid_NothingOrProblem *outcome) {
  return birdid_TRY(NULL, *outcome = birdid_add_answer(guide, talk, answer)) == birdid_RETURNED;
}
```

A call that stops may leak memory. If it was editing a conversation, don't use or free that one, but
build it again from the answers that you saved.

### Size and speed

Nothing limits the number of species, traits or answers. With 600 species and 40 traits, an interview
averages 12 questions and a step takes under 1 ms. With 11,000 and 100, a step averages about 8 ms
(hosts/c/scale.c). A rough answer costs time in proportion to its trait's values, which is about half a
millisecond a call for the longest list of the largest trait.

## What's proved

These hold for every table and conversation, with plain or rough answers. An answer that has been
overridden no longer counts as a mismatch. The claims are in birdid.stet, core/guide.stet and
proved.stet, in the words of rules.stet and rules/.

**The ranking**
- It lists every species, in order, with exactly the points and the chance that "How it decides" gives
  it. The chance is as floating point works it out.
- A species that mismatches answers about just one trait, however often, is never eliminated. It
  keeps at least a 64th of the chance that the season alone gives it, and stays ahead of each species
  that's eliminated, or over 64 times less likely in the season. To allow for rounding, the claim's
  64 is 64.001.
- Withdrawing an answer gives exactly the ranking that there would have been without it, whatever
  was answered in between.
- While a guess is the latest answer about its trait, it gives exactly the ranking, the verdict and the
  next step that an unsure answer would in its place.
- Rewording any answers so that they allow the same values changes none of those three.

**The verdict**
- It follows the six rules in "How it decides" exactly. That the group is the smallest, and that the
  rarity named by rule 4 is the likeliest, are only tested.
- A rarity is recorded as a species only if each other species mismatches answers about two traits, and
  is separated from the rarity by an answer that hasn't been overridden. So one mistake never makes a
  rarity, even if it's repeated.
- No rarity is recorded while it mismatches a repeat, and no common species while a rarity fits better.
- A group is recorded only if it holds a common species that has as few points as any species does,
  and no rarity fits better than all of its common species.
- If the bird is a common species and at most one answer is wrong, it's never recorded as another
  species, or in a group that it isn't in. A wrong answer that repeats an earlier wrong one counts as
  two. **A rare bird has no such promise.**
- Enough evidence always gets a bird recorded, provided that it mismatches answers about at most one
  trait. It's enough that an answer fits the bird, that it leads every other species by 3 points (for a
  rarity, by 4 and a separating answer), and that it's 10n times as likely as each, in a table of n
  species. A rarity that mismatches a repeat is named in a request for a photograph instead. This one is
  proved for n up to a billion.

**The interview**
- It doesn't end while the leader mismatches an unchecked answer. Only a new question comes before that
  revisit, and not even that if no species fits all the sure answers. A `revisit` is only for such an
  answer.
- A `revisit` or a `confirm` gives the true id, trait and value of an unchecked answer.
- It doesn't end short of its limit while a trait in which the leader differs from a close rival is
  unasked or has an unchecked answer. The exceptions are the ones in "How it decides", for a rare rival
  that lists every value and for when every species is eliminated.
- Nothing is asked or confirmed unless the leader differs in that trait from some species. A rarity that
  lists every value counts only as "How it decides" says. The exception is a new question while no answer
  fits the leader. That the species is also close or likely enough to matter is only tested.
- If every answer is true of a bird in the table, and a trait always gets the same reply, then an
  interview that ends with no limit records nothing where giving those replies twice, and true ones twice
  to any other questions, would get a photograph of a possible rarity.
- An interview that follows the steps, from any conversation, and withdraws nothing, asks about no trait
  more than three times, so it ends. It ends with what `birdid_verdict` gives.

**The limit**
- A limit of 0 or more changes neither the ranking nor the verdict, and gets no answer refused. Adding
  or withdrawing an answer leaves the limit as it was.
- Until it's reached, the next step is exactly what it would be with no limit.
- Once it's reached, the next step is a `revisit` if the leader mismatches an unchecked answer.
  Otherwise it concludes, as it always does if it would have with no limit.

**Copies and bad input**
- A copy equals the original, whether or not that's valid.
- A table, an answer or a conversation is refused exactly when it's invalid, and a refusal changes
  nothing. `birdid_withdraw_answer` only checks that the id is there.
- Every call ends, and none panics, apart from the three aborts above.

## What's only tested

- **The choice of the next question** is only tested, as is which of several answers is gone back to
  first. Every step of 18,000 random interviews, 13,000 of them with rough answers and 4,000 with limits,
  is compared with a plain model (tests/model.tests), as are rankings and verdicts. Their tables have up
  to 7 species, 5 traits of up to 5 values, and 3 seasons.
- **Simulated volunteers** show that following the steps gathers enough evidence to identify a bird. They
  have no limit, give plain answers, and slip (tests/interviews.tests and hosts/c/scale.c). One who
  doesn't slip gets as definite a record as they would by answering every question twice.
- **The reason that a refusal gives** is only tested.
- **The C side** is only tested (hosts/c/tests/ and test/hosts.sh). That covers threads that share a guide,
  that lists are copied and nothing leaks, that copies share no memory, the terminal caller, and the three
  samples above. The proofs start from well-formed values. A reply's `kind` is checked at run time, but a
  list's pointer and size have to be right.

Nothing shows that the points and the 90% suit real volunteers.

To check it all, run `stet prove --thorough` and then `stet test --thorough --scripts`. AGENTS.md says
where the code is.
