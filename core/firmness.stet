// Judges an answer by the earlier ones about its trait, which can make it a repeat or a guess.

import /rules
import ./allowed { Allowed, allowed_by }
import ./answers { Answer }
import ./guide { Guide }

// An answer's points count against each species that it doesn't fit. A guess is `unsure`. The C
// interface fixes the name `confirmed`, for what's called a repeat everywhere else.
pub table Firmness | points: Int {
  unsure           | 1
  sure             | 2
  confirmed        | 3
}

pub spec fn Firmness.is_of(self, guide: Guide, said: [Answer], at: Int) -> Bool {
  match self {
    :unsure => not rules.counts_as_sure(guide, said, at)
    :sure => rules.counts_as_sure(guide, said, at) and not rules.is_repeat(guide, said, at)
    :confirmed => rules.is_repeat(guide, said, at)
  }
}

// Returns the firmness of an answer that allows these values, and whether it can be put again. A
// volunteer isn't pressed about what they're unsure of, have repeated, or keep changing.
pub fn judge(guide: Guide, answers: [Answer], at: Int, allowed: Allowed) -> (Firmness, Bool) {
  proved require every answer in answers { rules.is_valid_answer(guide, answer) }
  proved require rules.stands(answers, at), allowed.is_of(guide, answers[at])
  claim result.0.is_of(guide, answers, at)
  claim result.1 == rules.is_unchecked(guide, answers, at)

  if not answers[at].reply.is_sure() { return (:unsure, false) }
  if is_repeat(guide, answers, at, allowed) { return (:confirmed, false) }

  // Only a third different answer can be a guess.
  if not follows_two(guide, answers, at) { return (:sure, true) }
  (if is_guess(guide, answers, at, allowed) { :unsure } else { :sure }, false)
}

fn is_repeat(guide: Guide, answers: [Answer], at: Int, allowed: Allowed) -> Bool {
  proved require every answer in answers { rules.is_valid_answer(guide, answer) }
  proved require is_sure_answer(guide, answers, at, allowed)
  claim result == rules.is_repeat(guide, answers, at)

  any before in 0..at {
    is_sure_about(answers[before], answers[at].trait)
      and allowed_by(guide, answers[before]).is_within(allowed)
  }
}

fn follows_two(guide: Guide, answers: [Answer], at: Int) -> Bool {
  proved require 0 <= at < answers.size,
    every answer in answers { rules.is_valid_answer(guide, answer) }
  claim result == rules.follows_two(guide, answers, at)

  trait = answers[at].trait
  first = answers[..at].find_where(answer => is_sure_about(answer, trait)) else return false
  one = allowed_by(guide, answers[first])
  any second in first + 1..at {
    is_sure_about(answers[second], trait) and not allowed_by(guide, answers[second]).is_same_as(one)
  }
}

fn is_guess(guide: Guide, answers: [Answer], at: Int, allowed: Allowed) -> Bool {
  proved require every answer in answers { rules.is_valid_answer(guide, answer) }
  proved require is_sure_answer(guide, answers, at, allowed)
  proved require not rules.is_repeat(guide, answers, at)
  claim result == rules.is_guess(guide, answers, at)

  trait = answers[at].trait
  first = answers[..at].find_where(
    answer => is_sure_about(answer, trait) and allowed_by(guide, answer).is_apart_from(allowed)
  ) else return false
  one = allowed_by(guide, answers[first])
  any second in first + 1..at {
    is_sure_about(answers[second], trait) and {
      other = allowed_by(guide, answers[second])
      other.is_apart_from(allowed) and not other.is_same_as(one)
    }
  }
}

fn is_sure_about(answer: Answer, trait: Int) -> Bool {
  answer.trait == trait and answer.reply.is_sure()
}

spec fn is_sure_answer(guide: Guide, said: [Answer], at: Int, allowed: Allowed) -> Bool {
  0 <= at < said.size and rules.is_sure(said[at]) and allowed.is_of(guide, said[at])
}
