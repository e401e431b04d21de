// Compares the library with a plain model of README.md's rules, which calls none of its code.

import random
import /birdid { add_answer, ranking, verdict, withdraw_answer }
import /core/answers { Answer, Conversation }
import /core/guide { Guide, Species, Table }
import /core/verdicts { Verdict }
import ./worlds { random_conversation, random_table, rare_below }

// Returns the points that the answer at this place counts against a species.
fn points(answers: [Answer], at: Int, bird: Species) -> Int {
  answer = answers[at]
  if answers[at + 1..].any(later => later.trait == answer.trait) { return 0 }
  is_repeat =
    answers[..at].any(earlier => earlier.trait == answer.trait and earlier.reply == answer.reply)
  match answer.reply {
    :unsure(value) if not bird.shows[answer.trait].has(value) => 1
    :sure(value) if not bird.shows[answer.trait].has(value) => if is_repeat { 3 } else { 2 }
    else => 0
  }
}

// The weight is a whole number, so the model is exact.
data Entry { number: Int, bird: Species, doubt: Int, weight: Int, is_rare: Bool }

fn model_ranking(source: Table, talk: Conversation) -> List<Entry> {
  answers = talk.answers
  entries = List.filled_by(source.species.size, number => {
    bird = source.species[number]
    doubt = List.filled_by(answers.size, at => points(answers, at, bird)).sum()
    likelihood = bird.likelihoods[talk.season]
    weight = max(2 * likelihood, 1) * 4.pow(15 - doubt)
    Entry { number, bird, doubt, weight, is_rare: likelihood < rare_below }
  })

  entries.sorted_by(entry => (entry.doubt >= 4, -entry.weight, entry.doubt, entry.number))
}

fn model_verdict(source: Table, talk: Conversation) -> Verdict {
  answers = talk.answers
  entries = model_ranking(source, talk)
  top = entries[0]
  total = entries.sum(entry => entry.weight)
  if top.doubt >= 4 { return :request_photo(:no_match) }

  // A species that shows nothing mismatches every answer that stands.
  nothing = Species { ..top.bird, shows: List.filled(source.traits.size, []) }
  fitting = List
    .filled_by(answers.size, at => at)
    .filter(at => points(answers, at, nothing) > 0 and points(answers, at, top.bird) == 0)
  if fitting.is_empty() { return :request_photo(:too_uncertain) }

  is_clear = entries[1..].all(rival => if top.is_rare {
    rival.doubt >= top.doubt + 4 and fitting.any(at => points(answers, at, rival.bird) >= 2)
  } else {
    rival.doubt >= top.doubt + if rival.is_rare { 0 } else { 3 }
  })

  if is_clear and 10 * top.weight >= 9 * total { return :record_species(top.number) }

  for entry in entries {
    if entry.is_rare and entries.all(other => other.is_rare or other.doubt > entry.doubt) {
      return :request_photo(:possible_rarity(entry.number))
    }
  }

  close = entries.filter(
    entry => not entry.is_rare and entries.all(other => entry.doubt < other.doubt + 3)
  )
  for group in top.bird.groups.sorted_by(
    group => entries.count(entry => entry.bird.groups.has(group))
  ) {
    weight = entries.filter(entry => entry.bird.groups.has(group)).sum(entry => entry.weight)
    if 10 * weight >= 9 * total and close.all(entry => entry.bird.groups.has(group)) {
      return :record_group(group)
    }
  }

  :request_photo(:too_uncertain)
}

test "the ranking and the verdict agree with the model" {
  var rng = random.new(1)
  for _ in 0..5000 {
    source = random_table(edit rng)
    talk = random_conversation(edit rng, source)
    guide = Guide.new(source)

    entries = model_ranking(source, talk)
    total = F64(entries.sum(entry => entry.weight))
    expect ranking(guide, talk)
        .map(rank => (rank.species, rank.doubt, rank.share, rank.is_rare, rank.is_eliminated))
      == entries.map(
        entry => (
          entry.number,
          entry.doubt,
          F64(entry.weight) / total,
          entry.is_rare,
          entry.doubt >= 4,
        )
      )
    expect verdict(guide, talk) == model_verdict(source, talk)
  }
}

test "withdrawing any answer is the same as never giving it" (seed: u32) {
  var rng = random.new(seed)
  source = random_table(edit rng)
  guide = Guide.new(source)
  Conversation { season, answers } = random_conversation(edit rng, source)
  for regretted in answers {
    var withdrawn = Conversation { season, answers: [] }
    var never_given = Conversation { season, answers: [] }
    for answer in answers {
      add_answer(guide, edit withdrawn, answer)
      if answer != regretted { add_answer(guide, edit never_given, answer) }
    }

    withdraw_answer(edit withdrawn, regretted.id)
    expect ranking(guide, withdrawn) == ranking(guide, never_given)
  }
}
