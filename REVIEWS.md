# Reviews

## 2027-01-09, at e2596c8

**No bug found.** Six cases are for the owner to decide, below.

### What was tried
All of it ran against the released C library.
- 2.8 million interviews on the sample table: each bird and season, limits of 0 to 10, each new question
  answered sure, unsure or not seen, and one sure slip in each place. No common bird was misrecorded.
- 9.7 million truthful interviews, plain and rough, on random tables of up to 40 species and 12 traits,
  with overlapping groups, unknown traits and likelihoods from 0 to the largest. None recorded less than
  answering everything twice would, and none recorded a bird where that would have suspected a rarity.
- From C: rebuilt conversations with shared lists, freed after a taken or refused call, and a rough answer
  given again from the conversation's own copy (both under sanitizers). Also a thread for each call on
  small stacks, a million conversations with `birdid_TRY`, and another rounding mode. Memory stayed flat.
- 200,000 answers with widely spaced ids (20 ms a step), and 100,000 species with 200 traits (0.3 s).
- 3,000 terminal sessions of random answers, undos and junk, under sanitizers.

### For the owner to decide
Each follows from a rule that a ticket or README.md gives, but could hurt a user.

1. **One little-known rarity lengthens every interview, and stops other rarities being recorded.** Add
   to the sample a species with a likelihood of 0, a red back, and every value of the other traits. In
   winter, with true and sure answers, a Soot Crow takes 8 questions instead of 4, and a Harbor Gull 9
   instead of 5. A Frost Gull was recorded after 6, and now gets a photograph after 14. In scale.c's table
   of 600 species and 40 traits, making one species such a rarity takes the average from 12 questions to
   58, or to 35 if five of its traits are known. Most of those questions can't count against it.
2. **A limit can get a rarity recorded as a common species, with no slip and no warning.** A Reed Chatter
   in `interview winter 3`, answered `sparrow`, `brown?`, `brown`, ends "Record: Hedge Finch". With no
   limit it goes on, and `reeds`, `brown`, `gray`, `plain` record the Reed Chatter. The ticket's first
   must-hold calls for this, and `birdid_verdict` does the same for a volunteer who leaves. But NOTES.md
   says that it happens only "once the questions that could part them have been asked".
3. **A rare bird can be misrecorded with no limit, too,** if what marks it out wasn't seen. A Frost Gull in
   `interview summer`, answered `white`, `larger`, `pink`, `-`, `-`, `pink`, is a Harbor Gull. Answered `-`,
   `larger?`, `-`, `-`, `shore?`, `-`, `plain`, `plain`, it's "some kind of songbird". Every answer is true.
4. **An interview can run past its limit,** where the ticket says that it concludes. This is the open
   question in NOTES.md. `interview winter 3`, answered `larger`, `black`, `white`, `black`, asks a fifth
   question. With at most one slip, the sample's longest were 3 questions for a limit of 1, 6 for 3, 9 for
   5 and 12 for 10.
5. **A guess still counts as sure when a later answer is judged.** NOTES.md's rule 7 says that it counts
   for just what an unsure answer would. In winter: size larger, head white, back brown (unsure), and then
   legs pink or red, gray or brown, white, and pink. "White" is a guess, and makes "pink" one too, so the
   verdict is the group of large gulls. Were "white" unsure, a Harbor Gull would be recorded. That fits
   the definition of a guess, errs toward caution, and takes an answer that wasn't asked for.
6. **A second answer can spoil a record.** A repeated slip records the wrong species: a Harbor Gull in
   `interview winter`, answered `larger`, `gray`, `yellow`, `dark-tipped`, `yellow`, is a Field Gull. And
   `-` to "Just to be sure" overrides the sure answer: after `larger`, `gray`, `pink`, `dark-tipped`, `-`,
   the pink legs count for nothing, and the Harbor Gull is down to 64.5%.

## 2027-01-09, at 822cf88

**No bug found.** This looked where the review above didn't. Seven more cases are for the owner to
decide, and the first of them can crash a server.

### What was tried
All of it ran against the released C library.
- The last two tickets' promises that nothing else changes, against builds of a142ac5 and 9468aa4. On
  20,000 random tables, with withdrawals and unasked answers, 3.4 million plain steps and 3.6 million
  rough ones gave the same questions, verdicts and rankings, bit for bit. Steps are within about a tenth
  of the old times, and both old sets of C tests pass when recompiled (but see case 13).
- 620,000 interviews with up to one sure slip, on tables of up to 600 species, half of them full of ties.
  No common bird was misrecorded, and none got less (species, group or photograph) than true answers to
  everything twice would. Reordering the species, traits and values changed no record in 4.4 million.
- Every bird that the sample's traits can describe and its table lacks, in both seasons (case 8).
- From C, mostly under sanitizers: a table freed once it's loaded, a conversation in read-only memory, an
  answer that lies next to the saved ones or in another conversation, junk in unused bytes, a table with no
  traits, and a conversation built from another's answers (case 7). Also running out of memory at each of
  172 allocations, forking among busy threads, floating-point traps, and a shared object.
- Wide tables. The slowest step took 0.35 s with 600 species that each list 65,535 values, 0.06 s with
  11,000 in 30 groups each, 1.5 s with 300 groups each, and 0.1 s with 100,000 identical species.

### For the owner to decide
The numbers go on from the review above.

7. **Editing a trial copy of a conversation corrupts the original, if it has a rough answer.** Add back
   gray or brown to `talk`. To preview a withdrawal, make
   `trial = {.season = WINTER, .answers = {talk.answers.data, talk.answers.size, 0}}`, withdraw the answer
   from `trial`, and drop `trial`. Now `birdid_next_step` on `talk` reads freed memory, and refused it as
   `unknown_value`. Dropping `talk` then aborts with a double free, even inside `birdid_TRY`. With a plain
   answer the same code works. It's the caller's fault, as `stet doc C-API` says that a list with a capacity
   is given back, and README.md says to copy the values to save them. But README.md also calls a
   conversation plain data, and never says that a copied answer takes its list away from the original.
8. **A rarity is recorded although the volunteer insists on something that it never shows.**
   `interview winter`, answered `larger`, `white`, `red`, `red`, `pink`, `plain`, `yellow`, `white`, calls
   the red head surprising, hears it again, and ends "Record: Frost Gull". That's how a repeated slip is
   forgiven, but an escape or a hybrid looks just the same, and an earlier ticket calls a false rarity the
   costliest record. Of the 64,808 true descriptions that fit no species, 6,684 are recorded as a species in
   winter. 59 of those are rarities, 39 of them against a repeated answer.
9. **One little-known common species takes a rarity's records, and blocks others.** Add to the sample a
   species with a likelihood of 100 and no group, which is larger, is found on the shore, and lists every
   value of the other traits. In winter, with true and sure answers, a Frost Gull whose white back and plain
   wings are both confirmed is recorded as that species. NOTES.md allows that, but README.md only warns of it
   where the marks weren't seen, or the interview was cut short. A Harbor Gull and a Field Gull each get a
   photograph after 11 questions, as too uncertain.
10. **A common species is never recorded if one that differs in a single trait is over 7.1 times as
    likely.** Lower the Field Gull's winter likelihood from 300 to 80, which is still 8 times the threshold.
    Every trait, answered truly and twice, gives it 89.5% and "some kind of large gull", so the count would
    have no Field Gulls. At 85 it's recorded. This follows from the 90%, but an earlier ticket says that
    such species "must stay recordable", and only a comment in a test gives the exception.
11. **A withdrawn answer that's delivered again can overturn its correction.** In winter, with ids from 1:
    size larger, back gray, legs yellow, wings dark-tipped, legs yellow. Withdraw 5, and add legs pink twice,
    which records a Harbor Gull. Deliver 5 again, and it's taken as a repeat, and records a Field Gull.
    NOTES.md says that a withdrawn id is forgotten, but birdid.h says that a message delivered twice is
    refused, and "can't pass for a confirmation".
12. **The likelihoods' scale matters,** though birdid.h says "on any scale", because 0 counts as 0.5 on all
    of them. Multiply the sample's likelihoods and threshold by 1,000. A Reed Chatter in winter, which was
    recorded after 7 true answers, now gets a photograph after 13, at 77.2%.
13. **An old server may need more than recompiling.** One that sets a conversation's season and answers
    field by field, in memory that it hasn't zeroed, now has junk for a limit. Bytes of 0xFF get it refused
    as `negative_limit`, and a small number would cut interviews short with no warning. One that initializes
    it by position, as 9468aa4's tests.c does, no longer compiles with `-Wextra -Werror`.

## What the owner decided
Cases 1, 7, 8 and 9 led to the call that copies a conversation, and to new rules on little-known species
and repeated answers, which README.md gives. The other cases stay as they are.
