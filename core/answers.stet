// What a volunteer has said, and the checks that it has to pass.

import /rules
import ./guide { Guide }

// A case that holds a number gives one of the trait's values. One that holds a list is a rough
// answer, and lists some of those values, once each, but not all of them. `not_seen` comes first,
// so that a reply which C leaves zeroed is no evidence of anything.
pub type Reply =
  | not_seen
  | unsure(Int)
  | sure(Int)
  | unsure_one_of(List<Int>)
  | sure_one_of(List<Int>)
  | unsure_none_of(List<Int>)
  | sure_none_of(List<Int>)

pub data Answer {
  // Any number that no other answer in the conversation has, such as the id of its message. A
  // message that's delivered twice is then refused, unless its answer has been withdrawn. A
  // withdrawn id is forgotten, so that message would be taken as new, and could count as a repeat.
  id: Int,
  trait: Int,
  reply: Reply,
}

// All that's known of one sighting, with the oldest answer first. The library keeps nothing between
// calls, so the server may save this, and build it again later. Copy one with `copy_conversation`,
// since editing or freeing a copy that C made by hand takes a rough answer's list from the
// original.
pub data Conversation {
  season: Int,
  answers: List<Answer>,
  // How many answers the volunteer has time for, or 0 for no limit. The server may change it at any
  // time, and has to set or zero it. A limit can end an interview before the questions that would
  // tell a rarity from a common species.
  limit: Int = 0,
}

// A case that holds a number gives the id of the answer.
pub type Problem =
  | unknown_season
  | unknown_trait(Int)
  | unknown_value(Int)
  | repeated_id(Int)
  | unknown_id(Int)
  // Its list is empty, repeats a value or has all of the trait's values.
  | bad_list(Int)
  | negative_limit

Problem is Shown {
  fn text(self) -> Text {
    match self {
      :unknown_season => "the table has no such season"
      :unknown_trait(id) => "answer {id} is about a trait that the table doesn't have"
      :unknown_value(id) => "answer {id} gives a value that its trait doesn't have"
      :repeated_id(id) => "there's already an answer {id}"
      :unknown_id(id) => "there's no answer {id}"
      :bad_list(id) => "answer {id} must list some of its trait's values, once each, but not all"
      :negative_limit => "the limit is negative"
    }
  }
}

pub fn Reply.is_sure(self) -> Bool { self is :sure(_) | :sure_one_of(_) | :sure_none_of(_) }

pub fn Conversation.has_id(self, id: Int) -> Bool { @answers.any(answer => answer.id == id) }

pub fn Conversation.is_at_limit(self) -> Bool { 0 < @limit <= @answers.size }

// Fails unless the conversation makes sense for this guide.
pub fn Conversation.check(self, guide: Guide) fails Problem {
  claim succeeds == rules.is_valid(guide, self)

  if not guide.has_season(@season) { fail :unknown_season }
  if @limit < 0 { fail :negative_limit }

  var ids = Set<Int>()
  for at, answer in @answers {
    invariant every id: Int {
      ids.has(id) == any before in 0..at { @answers[before].id == id }
    }

    answer.check(guide)
    if ids.has(answer.id) { fail :repeated_id(answer.id) }
    ids.add(answer.id)
  }
}

pub fn Answer.check(self, guide: Guide) fails Problem {
  claim succeeds == rules.is_valid_answer(guide, self)

  asked = guide.traits.get(@trait) else fail :unknown_trait(@id)
  match @reply {
    :not_seen => {}
    :unsure(value) | :sure(value) => if not asked.has_value(value) { fail :unknown_value(@id) }
    :unsure_one_of(values)
        | :sure_one_of(values)
        | :unsure_none_of(values)
        | :sure_none_of(values) => {
      if not values.all(value => asked.has_value(value)) { fail :unknown_value(@id) }
      if not asked.are_valid_values(values) or asked.is_covered_by(values) { fail :bad_list(@id) }
    }
  }
}
