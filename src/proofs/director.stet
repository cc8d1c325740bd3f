// Why the director's counts and surveys can be trusted.
part of director

proof fn one_less_unfinished(puzzles: [u32], before: [Progress], after: [Progress], puzzle: Int) {
  require is_unfinished(before, puzzle), not is_unfinished(after, puzzle)
  require every other in puzzles {
    other == puzzle or is_unfinished(before, other) == is_unfinished(after, other)
  }

  claim count_unfinished(puzzles, after)
    == count_unfinished(puzzles, before) - times(puzzles, puzzle)
}

proof fn survey_finds_needed(director: Director, events: [Event], puzzle: Int) {
  require director.is_surveyed(), 0 <= puzzle < director.chain.links.size
  require every other in 0..director.chain.links.size {
    if director.is_finished(other) { was_finished(events, other) }
  }

  claim if is_needed(director.chain, events, puzzle) { director.is_on_way_out(puzzle) }
  decreases director.chain.links.size - puzzle

  prove every later in puzzle + 1..director.chain.links.size {
    if director.chain.puts_before(puzzle, later) and is_needed(director.chain, events, later) {
      director.is_finished(puzzle) or director.outlooks[puzzle].feeds_exit
    }
  } by {
    survey_finds_needed(director, events, later)
    links_follow_plans(director.chain, puzzle, later)
  }
}
