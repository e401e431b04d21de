# birdid

A library for a bird count's C server. It chooses the next question to ask a volunteer about an
unfamiliar bird, goes back to contradictions, and then says to record a species, record a broader
group or request a photograph. It tolerates one mistaken answer, and asks for more before it accepts
a rarity.

## Try it

    stet release birdid.stet --lib c -o out
    cc -O2 -iquote out hosts/c/interview.c out/birdid_rt.c out/libbirdid.a -pthread -lm -o out/interview
    out/interview winter

That interviews you about the made-up birds in hosts/c/birds.h. For a gull and one slip, answer
`larger`, `black`, `white`, `gray`, `pink`, `dark-tipped` and `pink`. It also takes rough answers, such
as `gray or brown`, `not red` and `not red or black?`, where the `?` means unsure. If you only have
time for ten questions, run `out/interview winter 10`. That limit has one to nine digits.

## Call it from C

The library deals only in numbers, and keeps nothing between calls. The server has the names and the
wording, and owns each conversation, which is plain data that it can save and build again. A guide
never changes, so threads can share one. out/birdid.h documents every type.

```c
#include <stdio.h>
#include "birds.h"  // The table, `birds`, from hosts/c.

int main(void) {
  birdid_GuideOrBadTable guide = birdid_Guide_new(&birds);
  if (guide.kind != birdid_GuideOrBadTable_ok) return 1;

  birdid_Conversation talk = {.season = SUMMER};
  birdid_StepOrProblem next;
  for (int64_t id = 1;; id++) {
    next = birdid_next_step(&guide.ok, &talk);
    if (next.kind != birdid_StepOrProblem_ok) return 1;
    if (next.ok.kind == birdid_Step_conclude) break;

    // A server would ask its volunteer. This one has had a good look at a crow.
    int64_t trait = birdid_Step_trait(&next.ok).value;
    birdid_Reply reply = {.kind = birdid_Reply_sure, .sure = species[SOOT_CROW].shows.data[trait].data[0]};
    birdid_Answer answer = {.id = id, .trait = trait, .reply = reply};
    if (birdid_add_answer(&guide.ok, &talk, &answer).kind != birdid_NothingOrProblem_ok) return 1;
  }

  birdid_Verdict verdict = next.ok.conclude;
  if (verdict.kind == birdid_Verdict_record_species) puts(species_names[verdict.record_species]);
  birdid_drop_Conversation(&talk);
  birdid_drop_Guide(&guide.ok);
}
```

| Call | What it does |
|-|-|
| `birdid_Guide_new` | Checks the table, and copies it |
| `birdid_next_step` | Says to `ask` about a trait, `revisit` a contradiction, `confirm` a deciding answer, or `conclude` |
| `birdid_add_answer` | Takes an answer that's `sure`, `unsure`, `not_seen` or rough |
| `birdid_withdraw_answer` | Takes back any one answer, by its id |
| `birdid_copy_conversation` | Copies any conversation, even one that would be refused. Free the copy with `birdid_drop_Conversation` |
| `birdid_ranking` | Lists every species, with its chance. Free it with `birdid_drop_RankList` |
| `birdid_verdict` | Says what to do now, if the volunteer leaves early |

Give a list of your own a `capacity` of 0. Once a conversation has been passed to `birdid_add_answer`
or `birdid_withdraw_answer`, its answers are the library's copy, which `birdid_drop_Conversation` frees.

A conversation's `limit` is how many answers the volunteer has time for, as in
`{.season = SUMMER, .limit = 10}`. Save it with the rest, and change it whenever you like. It's 0 for
none, which is what an initializer that leaves it out gives, and a negative one is refused as
`negative_limit`. If you fill in a conversation field by field, zero it first or set `limit` too, since
junk there is taken for a limit. **A `revisit` can still come after the limit** (see below). To stop
regardless, call `birdid_verdict`. Either way of stopping early can get a rarity recorded as a common
species, with no slip and no warning, since the questions that would part them may not have been asked.

An answer is refused if the conversation already has its `id`, so a message that's delivered twice counts
once. But a withdrawn id is forgotten. If that message comes again it's taken as new, and can override
its own correction or count as a repeat, so the server has to remember which ids it has withdrawn.

A rough reply is `sure_one_of`, `sure_none_of`, `unsure_one_of` or `unsure_none_of`, and holds a list
of values, as in `{.kind = birdid_Reply_sure_one_of, .sure_one_of = {values, 2, 0}}`. The list is
refused if it's empty, repeats a value, has one that the trait lacks, or has them all. You may free or
reuse it as soon as the answer has been added. The conversation's copy lasts until that answer is
withdrawn or the conversation is freed, so to save a rough answer, copy the values themselves.

To try something out, work on a copy. It has the same season, limit and answers, and shares nothing
with the original, so either may be edited or freed first.

```c
#include "birdid.h"

// Returns the step that would come next if this answer were withdrawn.
birdid_StepOrProblem preview_withdrawal(const birdid_Guide *guide, const birdid_Conversation *talk, int64_t id) {
  birdid_Conversation trial = birdid_copy_conversation(talk);
  birdid_NothingOrProblem withdrawn = birdid_withdraw_answer(&trial, id);
  birdid_StepOrProblem next = withdrawn.kind == birdid_NothingOrProblem_ok
    ? birdid_next_step(guide, &trial)
    : (birdid_StepOrProblem){.kind = birdid_StepOrProblem_failed, .failed = withdrawn.failed};
  birdid_drop_Conversation(&trial);
  return next;
}
```

**Don't copy a conversation or its answers by hand.** Editing or freeing such a copy takes a rough
answer's list from the original, even if you gave the copy's `answers` a `capacity` of 0. The original
then reads freed memory, and freeing it can abort the server, even inside `birdid_TRY`.

A step never has to be freed. A `revisit` or a `confirm` gives the answer's `id`, and its `value` if it
allows just one. Otherwise `value` is `birdid_several_values`, and you quote the answer that has that
id in the conversation, as hosts/c/interview.c does.

A bad table, season, limit, trait, value, list or id comes back as a failure. Three things abort the
process unless the call is inside `birdid_TRY`: running out of memory, a reply whose `kind` doesn't
exist, and giving `birdid_add_answer` a pointer into the conversation's own answers. A server guards a
call like this:

```c
#include "birdid.h"

// Returns false if the call stopped. Otherwise `outcome` says whether the answer was taken.
bool try_add_answer(const birdid_Guide *guide, birdid_Conversation *talk, const birdid_Answer *answer,
                    birdid_NothingOrProblem *outcome) {
  return birdid_TRY(NULL, *outcome = birdid_add_answer(guide, talk, answer)) == birdid_RETURNED;
}
```

A call that stops may leak memory. If it was editing a conversation, don't use or free that one, but
build it again from the answers that you saved.

## How it decides

- **An answer allows** the values that it leaves possible, and fits a species that can show any of
  them. Two answers that allow the same values are the same answer, whatever their form or order.
- **Points.** The latest answer about a trait counts against each species that it doesn't fit: 1
  point if it's unsure, 2 if it's sure, and 3 if it's a repeat. Each point divides the species'
  seasonal likelihood by 4, and 4 points eliminate it. To rule out two values, one answer names both.
- **A likelihood of 0** counts as 0.5, so a bird can turn up out of season. That's so on any scale, so the
  scale matters: the larger the table's numbers, the more it takes to record a species that has a 0.
- **A repeat** is a sure answer that allows every value that some earlier sure answer about its trait
  allowed. So "pink or red" repeats "pink", but "pink" doesn't repeat "pink or red".
- **A guess** is a sure answer that isn't a repeat, and shares no value with each of two different
  earlier sure answers about its trait. Unsure and withdrawn answers play no part in repeats or guesses.
  It counts as unsure: it's worth 1 point, separates nothing, and isn't put again. But it's still an
  earlier sure answer when a later one is judged a repeat or a guess. No other third different sure
  answer is put again either, though that keeps its points.
- **Questions.** It asks what's expected to reveal the most, times how easy it is to observe, for as
  long as a question could part the leader from a close rival, however rare, or could bring the
  leader or one of its groups up to 90%. Once a rarity has its lead, it goes on while a question could
  still separate it, and leaves out the traits for which it lists every value.
- **A little-known rarity** that isn't the leader is no reason to confirm a trait for which it lists every
  value. It's a reason to ask that trait only while it has no more points than the leader. So it still
  lengthens an interview while it fits as well as the leader. It can also keep other rarities from being
  recorded, since only its known traits can put it 4 points behind them.
- **A limit** is reached once the conversation holds that many answers or more, of any kind, even
  overridden ones. Nothing new is then asked, and nothing is confirmed. A sure answer that doesn't fit
  the leader is still revisited, as it is before any interview ends, and then the step concludes with
  the verdict for the answers so far. A late answer is still taken, and raising the limit or
  withdrawing an answer can reopen the interview.
- **A common species** is recorded if it has a 90% chance, leads every other common species by 3
  points, and no rarity fits better.
- **A rarity fits better** than a common species if it has fewer points. It also does with equal points,
  if there are two traits like this: the common species lists every value, the rarity lists fewer, and
  the latest answer counts as sure and allows only values that the rarity can show. With fewer than two
  such traits the common species can still be recorded, even if the bird was the rarity.
- **A rarity** is a species whose likelihood in the season is under the table's `rare_below`, so a
  summer visitor can be one in winter. Every species that's common in that season is its look-alike.
  It's recorded if it has a 90% chance, leads every other species by 4 points, and is separated from
  each, though not necessarily by the same answer. So one separating answer is needed but isn't enough,
  and the rarer it is, the more it takes. If it falls short, but fits better than every common species, a
  photograph is requested. One is also requested in place of its record while the latest answer about
  some trait is a repeat that doesn't fit it, since an escape or a hybrid looks just like that. A common
  species is forgiven such an answer.
- **An answer separates** a rarity from another species if it's sure, allows only values that the
  rarity can show, doesn't fit the other, and is about a trait for which the rarity lists fewer than
  all the values. (It lists them all if the trait varies that much or isn't known.) An answer that
  doesn't separate still gives other species their points.
- **A group** is recorded otherwise: the leader's smallest that has a 90% chance, and holds each
  common species that's less than 3 points behind the best fit. Failing that, it's a photograph.

A mistake that's repeated counts as two. It never eliminates the bird or makes a rarity, but it can get
the wrong common species or group recorded: say twice that a Harbor Gull had yellow legs, and it's a
Field Gull. That's the price of recording common species that differ in only one trait.

One trait is worth at most 3 points, which is a factor of 64. So a common species never reaches 90%, and
is never recorded as itself, if one that differs from it in only one trait is over 7.1 times as likely
(64 / 9). It gets its group or a photograph instead.

## What's proved

These hold for every table and conversation, with plain or rough answers. The claims are in
birdid.stet, core/guide.stet and proved.stet, in the words of rules.stet and rules/. A species
*mismatches* an answer that doesn't fit it, until a later answer about that trait overrides that one.
The *leader* is the first species in the ranking.

**The ranking**
- It lists every species, in order, with exactly the points and the chance that "How it decides" gives
  it. The chance is as floating point works it out.
- A species that mismatches answers about just one trait, however often, is never eliminated. It
  keeps at least a 64th of the chance that the season alone gives it, and stays ahead of each species
  that's eliminated, or over 64 times less likely in the season. To allow for rounding, the claim's
  64 is 64.001.
- Withdrawing an answer gives exactly the ranking that there would have been without it, whatever
  was answered in between.
- While a guess is the latest answer about its trait, it gives exactly the ranking, the verdict and the
  next step that an unsure answer would in its place.
- Rewording any answers so that they allow the same values changes none of those three.

**The verdict**
- A rarity is recorded as a species only if each other species mismatches answers about two traits, and
  is separated from the rarity by an answer that hasn't been overridden.
- A rarity is never recorded as a species while it mismatches a repeat.
- A common species is never recorded while a rarity fits better.
- A group is recorded only if it holds a common species that has as few points as any species does,
  and no rarity fits better than all of its common species.
- If the bird is a common species and at most one answer is wrong, it's never recorded as another
  species, or in a group that it isn't in. A wrong answer that repeats an earlier wrong one counts as
  two. **A rare bird has no such promise.** Even with no wrong answer, it can be recorded as a common
  species, or in that one's group, if what marks it out wasn't seen, the interview was cut short, or
  the common species could show all that was seen and fewer than two traits make the rarity fit better.
- It records a species, records a group or requests a photograph exactly when "How it decides" says
  to, provided that the leader isn't eliminated and an answer fits it. Otherwise it's a photograph.
  That the group is the smallest, and that a rarity it names is the likeliest, are only tested.
- Enough evidence always gets a bird recorded, provided that it mismatches answers about at most one
  trait. It's enough that an answer fits the bird, that it leads every other species by 3 points (for a
  rarity, by 4 and a separating answer), and that it's 10n times as likely as each, in a table of n
  species. A rarity that mismatches a repeat is named in a request for a photograph instead. This one is
  proved for n up to a billion.

**The interview**

A sure answer is *unchecked* if it's the latest about its trait, unless it's a repeat, or the volunteer
has given three different sure answers about that trait.
- The interview doesn't end while the leader mismatches an unchecked answer. Only a new question comes
  before that revisit, and not even that if no species fits all the sure answers. A `revisit` is only
  for such an answer.
- A `revisit` or a `confirm` gives the id and the trait of the answer that it goes back to, and its
  value if it allows just one, or else `birdid_several_values`.
- It doesn't end short of its limit while a trait in which the leader differs from a close rival is
  unasked or has an unchecked answer, unless every species is eliminated. A rival is close if it's less
  than 3 points behind, or less than 4 behind a rarity. One that's further behind a rarity, but not yet
  separated from it, counts too, in the traits for which the rarity lists fewer than all the values.
  A rival that's rare and lists every value of the trait only counts if the trait is unasked, and it has
  no more points than the leader.
- Nothing is asked or confirmed unless the leader differs in that trait from some species, other than a
  rarity that doesn't count in that way. The exception is a new question while no answer fits the leader.
  That the species is also close or likely enough to matter is only tested.
- If every answer is true of a bird in the table, and a trait always gets the same reply, then an
  interview that ends with no limit records nothing where giving those replies twice, and true ones twice
  to any other questions, would get a photograph of a possible rarity.
- An interview that follows the steps, from any conversation, and withdraws nothing, asks about no trait
  more than three times, so it ends. It ends with what `birdid_verdict` gives.

**The limit**
- A limit of 0 or more changes neither the ranking nor the verdict, and gets no answer refused. Adding
  or withdrawing an answer leaves the limit as it was.
- Until it's reached, the next step is exactly what it would be with no limit.
- Once it's reached, the next step is a `revisit` if the leader mismatches an unchecked answer, so an
  interview can run past its limit. Otherwise it concludes, as it always does if it would have with no
  limit.

**A copy** has the same season, limit and answers as the original, whether or not that's valid. That it
shares no memory with it in C is only tested.

**Bad input**
- A table, an answer or a conversation is refused exactly when it's invalid, and a refusal changes
  nothing. `birdid_withdraw_answer` only checks that the id is there.
- Every call ends, and none panics, apart from the three aborts above.

## What's only tested

- **Which question comes next,** and which of several answers is gone back to first. Every step of
  18,000 random interviews, 13,000 of them with rough answers and 4,000 with limits, is compared with a
  plain model (tests/model.tests), as are rankings and verdicts. Their tables have up to 7 species,
  5 traits of up to 5 values, and 3 seasons.
- **That following the steps gathers enough evidence** to identify a bird, with simulated volunteers
  who have no limit, give plain answers, and slip (tests/interviews.tests and hosts/c/scale.c). One who
  doesn't slip gets as definite a record as they would by answering every question twice.
- **Which reason a refusal gives.**
- **The C side,** including threads that share a guide, that lists are copied and nothing leaks, that
  copies share nothing, the terminal caller, and the three samples above. The proofs start from
  well-formed values. A reply's `kind` is checked at run time, but a list's pointer and size have to be
  right.

Nothing shows that the points and the 90% suit real volunteers. It doesn't look ahead, so it now and
then asks or confirms something that can't change the verdict.

With 600 species and 40 traits, an interview averages 12 questions and a step takes under 1 ms. With
11,000 and 100, a step averages about 8 ms (hosts/c/scale.c). A rough answer costs time in proportion
to its trait's values: about half a millisecond a call, for the longest list of the largest trait.
