// Compares the library with a plain model of README.md's rules, which calls none of its code.

import random
import /birdid { Step, add_answer, next_step, ranking, verdict, withdraw_answer }
import /core/answers { Answer, Conversation }
import /core/guide { Guide, Species, Table }
import /core/quotes { Quote }
import /core/verdicts { Verdict }
import ./worlds {
  Said, Wording, all_values, random_conversation, random_reply, random_table, rare_below,
  roomy_table, spelled_out, trait_count,
}

fn fits(answer: Said, bird: Species) -> Bool {
  answer.values.any(value => bird.shows[answer.trait].has(value))
}

// Returns the different sure answers about the same trait that came before this place.
fn sure_before(answers: [Said], at: Int) -> Set<List<Int>> {
  sure = answers[..at].filter(other => other.trait == answers[at].trait and other.is_sure)
  Set.of(sure.map(other => other.values))
}

// Returns the points that the answer at this place counts against a species.
fn points_at(answers: [Said], at: Int, bird: Species) -> Int {
  answer = answers[at]
  if answers[at + 1..].any(later => later.trait == answer.trait) { return 0 }
  if answer.values.is_empty() or fits(answer, bird) { return 0 }
  if not answer.is_sure { return 1 }

  earlier = sure_before(answers, at)
  if earlier.any(values => values.all(value => answer.values.has(value))) { return 3 }
  if earlier.count(values => values.all(value => not answer.values.has(value))) >= 2 {
    1
  } else {
    2
  }
}

// A species that shows nothing mismatches every answer that stands.
fn worth(answers: [Said], at: Int) -> Int {
  points_at(answers, at, Species {
    shows: List.filled(trait_count, []),
    likelihoods: [],
    groups: [],
  })
}

// The weight is a whole number, so the model is exact.
data Entry { number: Int, bird: Species, points: Int, weight: Int, is_rare: Bool }

fn model_ranking(source: Table, talk: Conversation) -> List<Entry> {
  answers = spelled_out(source, talk)
  entries = List.filled_by(source.species.size, number => {
    bird = source.species[number]
    points = List.filled_by(answers.size, at => points_at(answers, at, bird)).sum()
    likelihood = bird.likelihoods[talk.season]
    weight = max(2 * likelihood, 1) * 4.pow(15 - points)
    Entry { number, bird, points, weight, is_rare: likelihood < rare_below }
  })

  entries.sorted_by(entry => (entry.points >= 4, -entry.weight, entry.points, entry.number))
}

// Returns the places of the answers that stand, and that allow a value which the species shows.
fn fitting_places(answers: [Said], bird: Species) -> List<Int> {
  places = List.filled_by(answers.size, at => at)
  places.filter(at => worth(answers, at) > 0 and fits(answers[at], bird))
}

fn is_far_ahead(source: Table, answers: [Said], top: Entry, rival: Entry) -> Bool {
  if not top.is_rare { return rival.points >= top.points + 3 }
  rival.points >= top.points + 4
    and fitting_places(answers, top.bird).any(
      at => points_at(answers, at, rival.bird) >= 2
        and not lists_all(source, top.bird, answers[at].trait)
        and answers[at].values.all(value => top.bird.shows[answers[at].trait].has(value))
    )
}

fn lists_all(source: Table, bird: Species, trait: Int) -> Bool {
  bird.shows[trait].sorted() == all_values(source.traits[trait].value_count)
}

fn fits_better(source: Table, answers: [Said], rarity: Entry, common: Entry) -> Bool {
  telling = fitting_places(answers, rarity.bird).count(at => {
    Said { trait, values, .. } = answers[at]
    lists_all(source, common.bird, trait)
      and not lists_all(source, rarity.bird, trait)
      and worth(answers, at) >= 2
      and values.all(value => rarity.bird.shows[trait].has(value))
  })

  rarity.points < common.points or (rarity.points == common.points and telling >= 2)
}

fn model_verdict(source: Table, talk: Conversation) -> Verdict {
  answers = spelled_out(source, talk)
  entries = model_ranking(source, talk)
  top = entries[0]
  total = entries.sum(entry => entry.weight)
  if top.points >= 4 { return :request_photo(:no_match) }

  if fitting_places(answers, top.bird).is_empty() { return :request_photo(:too_uncertain) }

  is_clear = entries[1..].all(rival => if rival.is_rare and not top.is_rare {
    not fits_better(source, answers, rival, top)
  } else {
    is_far_ahead(source, answers, top, rival)
  })

  if is_clear and 10 * top.weight >= 9 * total {
    is_insisted_against = any at in 0..answers.size { points_at(answers, at, top.bird) == 3 }
    if top.is_rare and is_insisted_against { return :request_photo(:possible_rarity(top.number)) }
    return :record_species(top.number)
  }

  for entry in entries {
    if entry.is_rare
        and entries.all(other => other.is_rare or fits_better(source, answers, entry, other)) {
      return :request_photo(:possible_rarity(entry.number))
    }
  }

  close = entries.filter(
    entry => not entry.is_rare and entries.all(other => entry.points < other.points + 3)
  )
  for group in top.bird.groups.sorted_by(
    group => entries.count(entry => entry.bird.groups.has(group))
  ) {
    weight = entries.filter(entry => entry.bird.groups.has(group)).sum(entry => entry.weight)
    if 10 * weight >= 9 * total and close.all(entry => entry.bird.groups.has(group)) {
      return :record_group(group)
    }
  }

  :request_photo(:too_uncertain)
}

// Returns the species that are worth asking about: the likeliest 90%, the leader's close rivals,
// and any that, with those below it, is all that keeps the leader or a group of its under 90%.
// A question that can't separate is no use against a rival that's already 4 points behind.
fn model_contenders(source: Table, talk: Conversation, can_separate: Bool) -> List<Entry> {
  answers = spelled_out(source, talk)
  entries = model_ranking(source, talk)
  top = entries[0]
  total = entries.sum(entry => entry.weight)
  hopes = [top.weight] + top.bird.groups.map(
    group => entries.filter(entry => entry.bird.groups.has(group)).sum(entry => entry.weight)
  )
  places = List.filled_by(entries.size, at => at).filter(at => {
    above = entries[..at].sum(entry => entry.weight)
    10 * above < 9 * total
      or hopes.any(weight => 9 * above <= 10 * weight < 9 * total)
      or (not is_far_ahead(source, answers, top, entries[at])
        and (can_separate or entries[at].points < top.points + 4))
  })

  places.map(at => entries[at])
}

// Returns the mutual information between the species and its value, by the textbook formula.
fn model_information(field: [Entry], trait: Int) -> F64 {
  total = F64(field.sum(entry => entry.weight))
  var information = 0.0
  for entry in field {
    for value in entry.bird.shows[trait] {
      given_species = chance_of_showing(entry.bird, trait, value)
      overall =
        field.sum(other => F64(other.weight) / total * chance_of_showing(other.bird, trait, value))
      information += F64(entry.weight) / total * given_species * (given_species / overall).ln()
    }
  }

  information
}

fn chance_of_showing(bird: Species, trait: Int, value: Int) -> F64 {
  if bird.shows[trait].has(value) { 1.0 / F64(bird.shows[trait].size) } else { 0.0 }
}

fn model_step(source: Table, talk: Conversation) -> Step {
  answers = spelled_out(source, talk)
  field = model_contenders(source, talk, true)
  top = field[0]
  var new = List<Int>(), parting = List<Int>(), open = List<Said>()
  for trait in 0..source.traits.size {
    is_new = answers.all(answer => answer.trait != trait)
    rivals = model_contenders(source, talk, not lists_all(source, top.bird, trait)).filter(
      entry => not (entry.is_rare and lists_all(source, entry.bird, trait))
        or (is_new and entry.points <= top.points)
    )
    if rivals.any(entry => entry.bird.shows[trait].sorted() != top.bird.shows[trait].sorted()) {
      parting.push(trait)
    }

    if answers.find_last_where(answer => answer.trait == trait) is some(at) {
      if worth(answers, at) == 2 and sure_before(answers, at).size < 2 { open.push(answers[at]) }
    } else {
      new.push(trait)
    }
  }

  odd = open
    .filter(answer => not fits(answer, top.bird))
    .sorted_by(answer => source.traits[answer.trait].ease)
  can_all_be_right =
    source.species.any(bird => every at in 0..answers.size { points_at(answers, at, bird) < 2 })

  if talk.limit != 0 and answers.size >= talk.limit {
    return if odd.is_empty() {
      :conclude(model_verdict(source, talk))
    } else {
      :revisit(quote(odd[0]))
    }
  }

  if not odd.is_empty() and not can_all_be_right { return :revisit(quote(odd[0])) }

  is_supported = not fitting_places(answers, top.bird).is_empty()
  useful = new.filter(trait => top.points < 4 and (parting.has(trait) or not is_supported))
  if not useful.is_empty() { return :ask(model_question(source, field, useful)) }
  if not odd.is_empty() { return :revisit(quote(odd[0])) }

  deciding = open.filter(answer => parting.has(answer.trait)).sorted_by(answer => {
    against = field.filter(entry => not fits(answer, entry.bird))
    -against.sum(entry => entry.weight)
  })

  if deciding.is_empty() {
    :conclude(model_verdict(source, talk))
  } else {
    :confirm(quote(deciding[0]))
  }
}

fn quote(answer: Said) -> Quote {
  value = if answer.values is [only] { only } else { -1 }
  Quote { trait: answer.trait, value, firmness: :sure, id: answer.id }
}

// Logarithms can't be exact, so scores that agree to nine places are a tie.
fn model_question(source: Table, field: [Entry], useful: [Int]) -> Int {
  scores =
    useful.map(trait => (trait, F64(source.traits[trait].ease) * model_information(field, trait)))
  best = scores.filter(((_, score)) => scores.all(((_, other)) => other <= score + 1e-9))
  best.sorted_by(((trait, _)) => -source.traits[trait].ease)[0].0
}

fn expect_agreement(source: Table, talk: Conversation) {
  guide = Guide.new(source)
  entries = model_ranking(source, talk)
  total = F64(entries.sum(entry => entry.weight))
  expect ranking(guide, talk)
      .map(rank => (rank.species, rank.doubt, rank.share, rank.is_rare, rank.is_eliminated))
    == entries.map(
      entry => (
        entry.number,
        entry.points,
        F64(entry.weight) / total,
        entry.is_rare,
        entry.points >= 4,
      )
    )
  expect verdict(guide, talk) == model_verdict(source, talk)
}

// An interview's steps, and those of them that came once its limit was reached.
data Transcript { steps: List<Step> = [], late_steps: List<Step> = [] }

// Runs an interview about one of the species, and compares it with the model before each answer.
fn checked_interview(
  edit rng: random.Rng,
  source: Table,
  wording: Wording,
  changes_limit: Bool = false,
) -> Transcript {
  guide = Guide.new(source)
  bird = source.species[rng.below(source.species.size)]

  // Half of the interviews start from answers that nobody asked for.
  var talk = random_conversation(edit rng, source, wording)
  if rng.below(2) == 0 { talk.answers.clear() }

  var transcript = Transcript {}
  loop {
    if changes_limit and (talk.limit == 0 or rng.below(4) == 0) {
      talk.limit = rng.below(talk.answers.size + 6)
    }

    expect_agreement(source, talk)
    step = next_step(guide, talk)
    expect step == model_step(source, talk)
    transcript.steps.push(step)
    if 0 < talk.limit <= talk.answers.size { transcript.late_steps.push(step) }

    trait = step.trait() else return transcript
    reply = random_reply(edit rng, source, bird, trait, wording)
    add_answer(guide, edit talk, Answer { id: 100 + talk.answers.size, trait, reply })
  }
}

test "the ranking and the verdict agree with the model" {
  var rng = random.new(1)
  for round in 0..10_000 {
    source = random_table(edit rng, if round < 5000 { :nowhere } else { :in_rarities })
    expect_agreement(source, random_conversation(edit rng, source, :plain))
  }
}

test "each step of an interview agrees with the model" {
  var rng = random.new(3), steps = List<Step>()
  for round in 0..5000 {
    source = random_table(edit rng, if round < 2500 { :nowhere } else { :in_rarities })
    steps += checked_interview(edit rng, source, :plain).steps
  }

  expect steps.count(step => step is :revisit(_)) > 500
  expect steps.count(step => step is :confirm(_)) > 500
}

test "each step of an interview with rough answers agrees with the model" {
  var rng = random.new(7), steps = List<Step>()
  for round in 0..9000 {
    source = if round < 6000 {
      roomy_table(edit rng)
    } else {
      random_table(edit rng, :anywhere, u16(3 + rng.below(3)))
    }

    steps += checked_interview(edit rng, source, :rough).steps
  }

  expect steps.count(step => step is :revisit(quoted) and quoted.value == -1) > 500
  expect steps.count(step => step is :confirm(quoted) and quoted.value == -1) > 500
}

test "each step of an interview whose limit changes agrees with the model" {
  var rng = random.new(12), late_steps = List<Step>()
  for _ in 0..4000 {
    source = roomy_table(edit rng)
    late_steps += checked_interview(edit rng, source, :rough, changes_limit: true).late_steps
  }

  expect late_steps.count(step => step is :revisit(_)) > 500
  expect late_steps.count(step => step is :conclude(_)) > 500
}

test "withdrawing any answer is the same as never giving it" (seed: u32) {
  var rng = random.new(seed)
  wording = each(Wording.all)
  source = if wording == :rough { roomy_table(edit rng) } else { random_table(edit rng) }
  guide = Guide.new(source)
  Conversation { season, answers, .. } = random_conversation(edit rng, source, wording)
  for regretted in answers {
    var withdrawn = Conversation { season, answers: [] }
    var never_given = Conversation { season, answers: [] }
    for answer in answers {
      add_answer(guide, edit withdrawn, answer)
      if answer != regretted { add_answer(guide, edit never_given, answer) }
    }

    withdraw_answer(edit withdrawn, regretted.id)
    expect ranking(guide, withdrawn) == ranking(guide, never_given)
  }
}
