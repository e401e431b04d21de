// The values that an answer leaves possible, whatever its wording.

import /rules
import ./answers { Answer }
import ./guide { Guide }

// A set of values has only one form, so nothing that's worked out from it can depend on the
// wording.
pub type Allowed =
  | only(Int)
  // Whether each of the trait's values is allowed. At least two are.
  | several(List<Bool>)

// Whether these are just the values that the answer allows, in their one form.
pub spec fn Allowed.is_of(self, guide: Guide, answer: Answer) -> Bool {
  opaque
  (every value: Int { @has(value) == rules.allows(guide, answer, value) }) and match self {
    :only(_) => true
    :several(marks) => guide.traits.get(answer.trait) is some(asked)
      and marks.size == asked.value_count
      and any last in 0..marks.size {
        marks[last] and any first in 0..last { marks[first] }
      }
  }
}

pub proof fn has_one_form(guide: Guide, answer: Answer, one: Allowed, other: Allowed) {
  require one.is_of(guide, answer), other.is_of(guide, answer)
  claim one == other

  if one is :only(value) { prove one.has(value) and other.has(value) }
}

pub fn allowed_by(guide: Guide, answer: Answer) -> Allowed {
  proved require rules.is_valid_answer(guide, answer), answer.reply is not :not_seen
  claim result.is_of(guide, answer)

  count = guide.traits[answer.trait].value_count
  match answer.reply {
    :not_seen => panic("the trait was seen")
    :unsure(value) | :sure(value) => :only(value)
    :unsure_one_of(values) | :sure_one_of(values) => simplest(mark(values, count, true))
    :unsure_none_of(values) | :sure_none_of(values) => simplest(mark(values, count, false))
  }
}

// Returns, for each of a trait's values, whether it's allowed.
fn mark(listed: [Int], value_count: u16, allows_listed: Bool) -> List<Bool> {
  proved require every value in listed { 0 <= value < value_count }
  claim result.size == value_count
  claim every value in 0..value_count { result[value] == (listed.has(value) == allows_listed) }

  var marks = List.filled(value_count, not allows_listed)
  for value in listed { marks[value] = allows_listed }
  marks
}

fn simplest(take marks: List<Bool>) -> Allowed {
  if marks.find(true) is some(first) and not marks[first + 1..].has(true) { return :only(first) }
  :several(marks)
}

pub fn Allowed.has(self, value: Int) -> Bool {
  match self {
    :only(own) => own == value
    :several(marks) => marks.get(value) == true
  }
}

pub fn Allowed.has_any(self, values: [Int]) -> Bool {
  match self {
    :only(own) => values.has(own)
    :several(_) => values.any(value => @has(value))
  }
}

// Returns whether every allowed value is one of these.
pub fn Allowed.is_among(self, values: [Int]) -> Bool {
  claim result == every value: Int {
    if @has(value) { values.has(value) }
  }

  match self {
    :only(own) => values.has(own)
    :several(marks) => {
      given = Set.of(values)
      every value in 0..marks.size { not marks[value] or given.has(value) }
    }
  }
}

// Returns whether the other allows every value that this does.
pub fn Allowed.is_within(self, other: Allowed) -> Bool {
  claim result == every value: Int {
    if @has(value) { other.has(value) }
  }

  match self {
    :only(own) => other.has(own)
    :several(marks) => every value in 0..marks.size { not marks[value] or other.has(value) }
  }
}

pub fn Allowed.is_same_as(self, other: Allowed) -> Bool {
  @is_within(other) and other.is_within(self)
}

// Returns whether the two share no value.
pub fn Allowed.is_apart_from(self, other: Allowed) -> Bool {
  claim result == every value: Int { not (@has(value) and other.has(value)) }

  match self {
    :only(own) => not other.has(own)
    :several(marks) => every value in 0..marks.size { not (marks[value] and other.has(value)) }
  }
}
