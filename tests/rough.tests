// What has to hold however roughly the volunteer answers.

import random
import /birdid { next_step, ranking, verdict }
import /core/guide { Guide }
import ./volunteers { interview }
import ./worlds {
  blurred, random_conversation, rare_below, roomy_table, spelled_out, trait_count, worded,
}

test "rewording the answers changes nothing" {
  var rng = random.new(8)
  for _ in 0..5000 {
    source = roomy_table(edit rng)
    guide = Guide.new(source)
    talk = random_conversation(edit rng, source, :rough)
    var reworded = copy talk
    for at, said in spelled_out(source, talk) {
      if said.values.is_empty() { continue }
      value_count = source.traits[said.trait].value_count
      reworded.answers[at].reply = worded(edit rng, said.values, value_count, said.is_sure)
    }

    expect ranking(guide, reworded) == ranking(guide, talk)
    expect verdict(guide, reworded) == verdict(guide, talk)
    expect next_step(guide, reworded) == next_step(guide, talk)
  }
}

test "however the answers widen, narrow or shift, no trait is asked over three times" {
  var rng = random.new(9), thirds = 0
  for _ in 0..5000 {
    source = roomy_table(edit rng)
    guide = Guide.new(source)
    var times = List.filled(trait_count, 0)
    _ = interview(guide, 0, (_, trait) => {
      times[trait] += 1
      value_count = source.traits[trait].value_count
      allowed = blurred(edit rng, rng.below(value_count), value_count)
      worded(edit rng, allowed, value_count, is_sure: true)
    })

    expect times.all(count => count <= 3)
    thirds += times.count(count => count == 3)
  }

  expect thirds > 1000
}

test "one slip among rough answers never gets a false record" {
  var rng = random.new(10), recorded = 0
  for _ in 0..3000 {
    source = roomy_table(edit rng)
    guide = Guide.new(source)
    for bird, species in source.species {
      slip = rng.below(8)
      (talk, _) = interview(guide, 0, (id, trait) => {
        value_count = source.traits[trait].value_count
        seen = species.shows[trait][0]
        var allowed = blurred(edit rng, seen, value_count)
        if id == slip {
          allowed =
            blurred(edit rng, (seen + 1) % value_count, value_count).filter(value => value != seen)
        }

        worded(edit rng, allowed, value_count, is_sure: true)
      })

      expect ranking(guide, talk).any(rank => rank.species == bird and not rank.is_eliminated)
      is_common = species.likelihoods[0] >= rare_below
      match verdict(guide, talk) {
        :record_species(named) if named == bird => recorded += 1
        :record_species(named) =>
          expect not is_common and source.species[named].likelihoods[0] >= rare_below
        :record_group(group) => expect not is_common or species.groups.has(group)
        :request_photo(_) => {}
      }
    }
  }

  expect recorded > 1000
}

test "a rarity is only recorded on answers that tell for it, whichever allowed value was true" {
  var rng = random.new(11), recorded = 0
  for _ in 0..20_000 {
    source = roomy_table(edit rng)
    talk = random_conversation(edit rng, source, :rough)
    :record_species(rarity) = verdict(Guide.new(source), talk) else continue
    own = source.species[rarity]
    if own.likelihoods[talk.season] >= rare_below or source.species.size == 1 { continue }

    recorded += 1
    said = spelled_out(source, talk)
    for other, bird in source.species {
      expect other == rarity
        or said.any(
          answer => answer.is_sure
            and answer.values.all(
              value => own.shows[answer.trait].has(value)
                and not bird.shows[answer.trait].has(value)
            )
        )
    }
  }

  expect recorded > 50
}
