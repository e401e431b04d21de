# Notes

## Open questions about the spec
- **Which species are rare?** The table has only likelihoods, so it also gives a threshold,
  `rare_below`. A species is rare in each season in which its likelihood is under that, so a summer
  visitor can be a rarity in winter.
- **Which species are a rarity's look-alikes?** The spec lists none, so the safest reading is used:
  every species that's common in that season. Each needs a separating answer, though not the same one.
- **Is one separating answer enough for a rarity?** The spec says that it's needed, and also that one
  answer may be mistaken. So it's needed but isn't enough: a rarity that differs from another species
  in only one trait always ends in a request for a photograph.

## Rules that must always hold
1. One answer that doesn't match my bird never eliminates it, even if I repeat that answer.
2. A rarity is never recorded unless, for each common species, I'm sure of something that fits the
   rarity and not that species.
3. If I withdraw an answer, the ranking is exactly what it would be had I never given it.
4. One slip of mine never gets a common bird recorded as another species or in the wrong group, and
   never gets a false rarity recorded.
5. The interview ends, and a contradiction is put to me again before it does.
6. A bad table or a bad answer is refused, changes nothing, and doesn't crash the count's server.
