import puzzleroom { Game, Happening }

// Takes the game's events, and leaves out their times.
pub fn news(edit game: Game) -> List<Happening> { game.take_events().map(event => event.what) }
