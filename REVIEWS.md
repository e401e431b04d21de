# Reviews

## 2027-01-09, at e2596c8

**No bug found.** Six cases are for the owner to decide, below.

### What was tried
All of it ran against the released C library.
- 2.8 million interviews on the sample table: each bird and season, limits of 0 to 10, each new question
  answered sure, unsure or not seen, and one sure slip in each place. No common bird was misrecorded.
- 9.7 million truthful interviews, plain and rough, on random tables of up to 40 species and 12 traits,
  with overlapping groups, unknown traits and likelihoods from 0 to the largest. None recorded less than
  answering everything twice would, and none recorded a bird where that would have suspected a rarity.
- From C: rebuilt conversations with shared lists, freed after a taken or refused call, and a rough answer
  given again from the conversation's own copy (both under sanitizers). Also a thread for each call on
  small stacks, a million conversations with `birdid_TRY`, and another rounding mode. Memory stayed flat.
- 200,000 answers with widely spaced ids (20 ms a step), and 100,000 species with 200 traits (0.3 s).
- 3,000 terminal sessions of random answers, undos and junk, under sanitizers.

### For the owner to decide
Each follows from a rule that a ticket or README.md gives, but could hurt a user.

1. **One little-known rarity lengthens every interview, and stops other rarities being recorded.** Add
   to the sample a species with a likelihood of 0, a red back, and every value of the other traits. In
   winter, with true and sure answers, a Soot Crow takes 8 questions instead of 4, and a Harbor Gull 9
   instead of 5. A Frost Gull was recorded after 6, and now gets a photograph after 14. In scale.c's table
   of 600 species and 40 traits, making one species such a rarity takes the average from 12 questions to
   58, or to 35 if five of its traits are known. Most of those questions can't count against it.
2. **A limit can get a rarity recorded as a common species, with no slip and no warning.** A Reed Chatter
   in `interview winter 3`, answered `sparrow`, `brown?`, `brown`, ends "Record: Hedge Finch". With no
   limit it goes on, and `reeds`, `brown`, `gray`, `plain` record the Reed Chatter. The ticket's first
   must-hold calls for this, and `birdid_verdict` does the same for a volunteer who leaves. But NOTES.md
   says that it happens only "once the questions that could part them have been asked".
3. **A rare bird can be misrecorded with no limit, too,** if what marks it out wasn't seen. A Frost Gull in
   `interview summer`, answered `white`, `larger`, `pink`, `-`, `-`, `pink`, is a Harbor Gull. Answered `-`,
   `larger?`, `-`, `-`, `shore?`, `-`, `plain`, `plain`, it's "some kind of songbird". Every answer is true.
4. **An interview can run past its limit,** where the ticket says that it concludes. This is the open
   question in NOTES.md. `interview winter 3`, answered `larger`, `black`, `white`, `black`, asks a fifth
   question. With at most one slip, the sample's longest were 3 questions for a limit of 1, 6 for 3, 9 for
   5 and 12 for 10.
5. **A guess still counts as sure when a later answer is judged.** NOTES.md's rule 7 says that it counts
   for just what an unsure answer would. In winter: size larger, head white, back brown (unsure), and then
   legs pink or red, gray or brown, white, and pink. "White" is a guess, and makes "pink" one too, so the
   verdict is the group of large gulls. Were "white" unsure, a Harbor Gull would be recorded. That fits
   the definition of a guess, errs toward caution, and takes an answer that wasn't asked for.
6. **A second answer can spoil a record.** A repeated slip records the wrong species: a Harbor Gull in
   `interview winter`, answered `larger`, `gray`, `yellow`, `dark-tipped`, `yellow`, is a Field Gull. And
   `-` to "Just to be sure" overrides the sure answer: after `larger`, `gray`, `pink`, `dark-tipped`, `-`,
   the pink legs count for nothing, and the Harbor Gull is down to 64.5%.
