// Follows a team along the chain of puzzles.
import ./chain { Chain }
import ./events { Puzzle }

pub type Status = in_play | solved

// An object is hidden until the puzzle that gives it is finished.
pub type Whereabouts = hidden | in_hand

type Progress {
  status: Status,
  // How many entries in the puzzle's `follows` are unfinished.
  blockers: Int,
}

internal type Director {
  chain: Frozen<Chain>,
  progress: List<Progress>,
  internal readonly objects: List<Whereabouts>,
  required_left: Int,
}

internal fn Director.new(chain: Frozen<Chain>) -> Director {
  Director {
    chain,
    progress: chain.links.map(link => Progress { status: :in_play, blockers: link.follows.size }),
    objects: chain.items.map(item => if item.source is none {
      Whereabouts.in_hand
    } else {
      :hidden
    }),
    required_left: chain.links.size,
  }
}

internal fn Director.status(self, puzzle: Int) -> Status { @progress[puzzle].status }

internal fn Director.is_finished(self, puzzle: Int) -> Bool { @status(puzzle) is :solved }

internal fn Director.is_won(self) -> Bool { @required_left == 0 }

// Returns false if the puzzle was already finished.
internal fn Director.solve(edit self, puzzle: Puzzle) -> Bool {
  if @is_finished(puzzle.index) { return false }
  @finish(puzzle.index, :solved)
  @required_left -= 1
  true
}

fn Director.finish(edit self, puzzle: Int, status: Status) {
  @progress[puzzle].status = status
  link = @chain.links[puzzle]
  for object in link.plan.gives {
    if @objects[object.index] is :hidden { @objects[object.index] = :in_hand }
  }

  for next in link.leads_to { @progress[next].blockers -= 1 }
}
