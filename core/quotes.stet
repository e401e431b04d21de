// What a step tells the server about the answer that it goes back to.

import ./firmness { Firmness }

// A quote's value, if its answer allows more than one.
export const several_values = -1

// An answer to go back to. It holds no list, so a step never has to be freed.
pub data Clue {
  trait: Int,
  // The one value that the answer allows, or else `several_values`.
  value: Int,
  firmness: Firmness,
  // The answer's id, by which the server can find all of it in the conversation.
  id: Int,
}

// The C interface fixes the name `Clue`, for what's called a quote everywhere else.
pub type Quote = Clue
