# Notes

## Rules that must always hold
These cover rough answers too. A slip is an answer that doesn't allow what the bird really showed.

1. One answer that doesn't match my bird never eliminates it, even if I repeat that answer.
2. A rarity is never recorded unless, for each other species, I'm sure of something that fits the
   rarity and not that species, whichever of the values that I allowed was the true one, in a trait
   where some other answer wouldn't have fitted the rarity.
3. If I withdraw an answer, the ranking is exactly what it would be had I never given it.
4. One slip of mine never gets a common bird recorded as another species or in the wrong group, and
   never gets a false rarity recorded. The first half doesn't hold if I repeat the slip.
5. The interview ends, and first any sure answer that doesn't fit the leading species is put to me
   again, unless I've already repeated it, or given three different sure answers about its trait.
   This holds at my limit too.
6. A bad table, or an answer that the table has no place for, is refused, changes nothing, and
   doesn't crash the count's server. A malformed call, such as one with a reply whose `kind` doesn't
   exist, needs the guard `birdid_TRY`, or it aborts the server. README.md lists the three aborts.
7. A sure answer that I haven't repeated, and that shares no value with each of two different sure
   answers that I gave earlier about its trait, counts for just what an unsure answer would, while
   it's the latest. That's so even if it narrows down a guess. When a later answer is judged a repeat or
   a guess, it's still one of the earlier sure answers.
8. Rewording an answer so that it allows the same values never changes the ranking, the verdict or
   what I'm asked next.
9. However I widen, narrow or shift my answers, the interview asks about no trait more than three
   times.
10. A limit of 0 or more never changes the ranking or the verdict for the same answers.
11. With no limit, or until I reach mine, I'm asked exactly what I'd be asked without one.
12. Once my conversation holds as many answers as my limit, or more, I'm asked nothing but what rule 5
    calls for, and then get the verdict for the answers so far. No answer is refused for coming late.
13. Nothing that's done to a copy from `birdid_copy_conversation` changes the original, or the other
    way round.
14. A rarity is never recorded while an answer that I've repeated stands against it. An answer stands
    while it's the latest about its trait.
15. If I truly describe a bird in the table, with no limit, nothing is recorded where answering every
    question twice would get a photograph of a possible rarity.

## Other rules that a user would notice
- A changed answer is taken as a correction, unless it only widens an earlier sure one. It's only
  asked a third time if it doesn't fit the leader, or if the verdict may turn on it.
- Only sure answers are revisited or confirmed. An unsure one is left as it is, and a trait that
  wasn't seen isn't asked again.
- A list that allows one value is quoted as that value, so `not sparrow or pigeon` comes back as
  `larger`. Any other is quoted as it was given.
- An answer against the leader is revisited at once if no species fits all the sure answers.
  Otherwise it waits until the new questions have run out, or the limit is reached.
- Once every species is eliminated, nothing new is asked. A photograph is requested unless going back
  over the answers revives one.
- Nothing is recorded until at least one answer fits the leader, however likely the season makes it.
- A rarity that differs from another species in only one trait is never recorded. Nor is one whose
  known traits can't separate it from each other species. In a table of one species there's nothing
  to separate it from, so any answer that fits records it.
- A rarity that fits no better than a common species can be recorded as that species, or in its group.
  With no limit, the questions that could part them come first. At a limit, or from `birdid_verdict`,
  they may not have been asked, and the verdict doesn't say so.
- A tie between species goes to the better fit, and then to the table's order. One between questions
  goes to the easier, and then to the table's order, and scores within a billionth count as a tie.
  One between groups goes to the first that the leader lists.
- A repeated answer is two answers, and each is withdrawn by its own id.
- A species lists at least one value for every trait, and lists them all if the trait isn't known.
- A trait has at most 65,535 values. There's no other limit on the table's size, or on a list's.
- A negative limit is reported after an unknown season, and before anything wrong with an answer.
- A server from before limits and rough answers has to be recompiled, and has to leave `limit` 0. So it
  needs a change too if it fills in a conversation that it hasn't zeroed, or if it initializes one by
  position and compiles with `-Wextra -Werror`.
