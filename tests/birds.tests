// A small made-up table that the tests share. It isn't the sample in hosts/c/birds.h, which has
// other traits and species.

import /birdid { Step, next_step }
import /core/answers { Answer, Conversation, Reply }
import /core/guide { Guide, Species, Table, Trait }

// The traits, from the easiest to observe to the hardest.
pub const size = 0
pub const back = 1
pub const legs = 2
pub const bill = 3
pub const eye = 4

pub const summer = 0
pub const winter = 1

pub const pier_gull = 0
pub const moor_gull = 1      // It differs from the pier gull only in its legs.
pub const ice_gull = 2       // It's rare, and differs from the pier gull in its bill and its eye.
pub const ghost_gull = 3     // It's rare, and differs from the pier gull only in its eye.
pub const reed_warbler = 4   // It's rare in winter.
pub const sedge_warbler = 5  // So is this, and the table can't tell the two apart.
pub const crow = 6           // Its size varies.

pub const gulls = 10
pub const warblers = 20
pub const songbirds = 30

pub fn sample_table() -> Table {
  Table {
    traits: [90, 80, 50, 30, 10].map(ease => Trait { value_count: 3, ease }),
    species: [
      species([[2], [0], [0], [0], [0]], [600, 900], [gulls]),
      species([[2], [0], [1], [0], [0]], [400, 500], [gulls]),
      species([[2], [0], [0], [1], [1]], [0, 9], [gulls]),
      species([[2], [0], [0], [0], [2]], [1, 2], [gulls]),
      species([[0], [1], [0], [2], [0]], [300, 0], [songbirds, warblers]),
      species([[0], [1], [0], [2], [0]], [200, 0], [songbirds, warblers]),
      species([[1, 2], [2], [2], [2], [0]], [700, 700], [songbirds]),
    ],
    season_count: 2,
    rare_below: 10,
  }
}

pub fn sample_guide() -> Guide { Guide.new(sample_table()) }

pub fn species(
  take shows: List<List<Int>>,
  take likelihoods: List<Int>,
  take groups: List<Int>,
) -> Species {
  Species { shows, likelihoods, groups }
}

// Returns a conversation whose answers have the ids 0, 1 and so on.
pub fn told(season: Int, replies: [(Int, Reply)]) -> Conversation {
  answers =
    List.filled_by(replies.size, id => Answer { id, trait: replies[id].0, reply: replies[id].1 })
  Conversation { season, answers }
}

pub fn step_after(season: Int, replies: [(Int, Reply)]) -> Step {
  next_step(sample_guide(), told(season, replies))
}

pub fn sure(trait: Int, value: Int) -> List<(Int, Reply)> { [(trait, :sure(value))] }
pub fn unsure(trait: Int, value: Int) -> List<(Int, Reply)> { [(trait, :unsure(value))] }

pub fn repeated(trait: Int, value: Int) -> List<(Int, Reply)> {
  sure(trait, value) + sure(trait, value)
}

pub fn some_gull() -> List<(Int, Reply)> { sure(size, 2) + repeated(back, 0) }
