# Notes

## Rules that must always hold
These cover rough answers too. A slip is an answer that doesn't allow what the bird really showed, and
README.md defines the other terms.

1. One answer that doesn't match my bird never eliminates it, even if I repeat that answer.
2. A rarity is never recorded unless, for each other species, I'm sure of something that fits the
   rarity and not that species, whichever of the values that I allowed was the true one, in a trait
   where some other answer wouldn't have fitted the rarity. Nor is it recorded while my latest answer
   about some trait is a repeat that doesn't fit it.
3. If I withdraw an answer, the ranking is exactly what it would be had I never given it.
4. One slip of mine never gets a common bird recorded as another species or in the wrong group, and
   never gets a false rarity recorded. The first half doesn't hold if I repeat the slip.
5. The interview ends. However I widen, narrow or shift my answers, it asks about no trait more than
   three times. But first, even at my limit, any sure answer that doesn't fit the leading species is put
   to me again, unless I've already repeated it, or given three different sure answers about its trait.
6. A bad table, or an answer that the table has no place for, is refused, changes nothing, and
   doesn't crash the count's server. A malformed call, such as one with a reply whose `kind` doesn't
   exist, needs the guard `birdid_TRY`, or it aborts the server. README.md lists the three aborts.
7. A sure answer that I haven't repeated, and that shares no value with each of two different sure
   answers that I gave earlier about its trait, counts for just what an unsure answer would, while
   it's the latest. That's so even if it narrows down a guess. When a later answer is judged a repeat or
   a guess, it's still one of the earlier sure answers.
8. Rewording an answer so that it allows the same values never changes the ranking, the verdict or
   what I'm asked next.
9. A limit of 0 or more only cuts my interview short. It never changes the ranking or the verdict for the
   same answers, or what I'm asked before I reach it, and no answer is refused for coming late. Once I've
   reached it, I'm asked nothing but what rule 5 calls for, and then get the verdict for the answers so far.
10. Nothing that's done to a copy from `birdid_copy_conversation` changes the original, or the other
    way round.
11. If I truly describe a bird in the table, with no limit, nothing is recorded where answering every
    question twice would get a photograph of a possible rarity.

## Other rules that a user would notice
- A rarity that differs from another species in only one trait is never recorded. Nor is one whose
  known traits can't separate it from each other species. In a table of one species there's nothing
  to separate it from, so any answer that fits records it.
- A tie between species goes to the better fit, and then to the table's order. One between questions
  goes to the easier, and then to the table's order, and scores within a billionth count as a tie.
  One between groups goes to the first that the leader lists.
- Of several answers to revisit, the first is about the trait that's hardest to observe. Of several to
  confirm, it's the one that counts against the most chance among the species still worth asking about.
- A repeated answer is two answers, and each is withdrawn by its own id.
- At the terminal, a list that allows one value is quoted as that value, so `not sparrow or pigeon` comes
  back as `larger`. Any other is quoted as it was given.
- A negative limit is reported after an unknown season, and before anything wrong with an answer.
- A server from before limits and rough answers has to be recompiled. It needs a change too if it
  initializes a conversation by position and compiles with `-Wextra -Werror`.
