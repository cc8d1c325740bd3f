// The Astronomer's Study, a room of five puzzles.
//
//   globe ── lens ──> star chart ──> telescope ──> exit
//     ├── crank ──> orrery (optional) ── brass key ──┘
//     └──> music box (bonus)
import puzzleroom { Bonus, Design, Prop, Puzzle, PuzzlePlan, Room, Sensor, Settings, Shortcut }

// The room, the things in it that players can move, and its puzzles.
pub data Study {
  room: Room,
  globe: Sensor,
  uv_torch: Sensor,
  stars: List<Sensor>,
  orrery: Sensor,
  music_box: Sensor,
  eyepiece: Sensor,
  // The game master can open this by hand.
  chart: Prop,
  puzzles: Puzzles,
}

pub data Puzzles {
  globe: Puzzle,
  chart: Puzzle,
  orrery: Puzzle,
  music_box: Puzzle,
  telescope: Puzzle,
}

pub fn Study.new() -> Study {
  var design = Design.new()
  globe = design.sensor("the globe", levels: 24)
  uv_torch = design.sensor("the UV torch")
  stars = ["Vega", "Deneb", "Altair"].map(star => design.sensor("the {star} magnet"))
  orrery = design.sensor("the orrery's handle", levels: 12)
  music_box = design.sensor("the music box's pin")
  eyepiece = design.sensor("the eyepiece")

  // A dial: the globe has to rest on 17 and then on 4, for two seconds each.
  lock = design.prop("the globe lock", ["shut", "on 17", "half", "on 4", "open"])
  design.rule(lock, "shut", "on 17", [globe.at(17)])
  design.rule(lock, "on 17", "shut", [globe.at(17).negated()])
  design.timeout(lock, "on 17", "half", after: 2s)
  design.rule(lock, "half", "on 4", [globe.at(4)])
  design.rule(lock, "on 4", "half", [globe.at(4).negated()])
  design.timeout(lock, "on 4", "open", after: 2s)
  _ = design.sound("a click", lock.is_in("half"))
  _ = design.latch("the desk drawer", lock.is_in("open"))

  // A clue: the writing glows under the torch, and for ten minutes afterward.
  writing = design.prop("the wall writing", ["faded", "lit", "glowing"])
  design.rule(writing, "faded", "lit", [uv_torch.at(1)])
  design.rule(writing, "glowing", "lit", [uv_torch.at(1)])
  design.rule(writing, "lit", "glowing", [uv_torch.at(0)])
  design.timeout(writing, "glowing", "faded", after: 10m)
  _ = design.lamp("the wall writing", writing.is_in("faded").negated())

  // Magnets: all three stars have to be on the chart together.
  chart = design.prop("the star chart", ["dark", "complete"])
  design.rule(chart, "dark", "complete", stars.map(star => star.at(1)))
  _ = design.lamp("the constellation", chart.is_in("complete"))
  _ = design.latch("the telescope's shutter", chart.is_in("complete"))

  // A drawer: it opens when the planets line up, or by the director's shortcut.
  drawer = design.prop("the orrery drawer", ["shut", "open", "bypassed"])
  design.rule(drawer, "shut", "open", [orrery.at(9), lock.is_in("open")])
  _ = design.sound("a chime", drawer.is_in("open"))
  _ = design.sound("the ghost's whisper", drawer.is_in("bypassed"))
  _ = design.latch("the orrery drawer", drawer.is_in("shut").negated())

  tune = design.prop("the music box", ["asleep", "awake", "playing"])
  design.rule(tune, "awake", "playing", [music_box.at(1)])
  _ = design.lamp("the music box", tune.is_in("awake"))
  _ = design.sound("a waltz", tune.is_in("playing"))

  lens = design.object("the lens", "in the desk drawer")
  crank = design.object("the crank", "in the desk drawer")
  key = design.object("the brass key", "in the orrery drawer")
  medal = design.object("the medal", "in the music box")

  globe_puzzle = design.puzzle(PuzzlePlan {
    name: "the globe",
    solved_when: lock.is_in("open"),
    takes: 12m,
    gives: [lens, crank],
    hints: ["The postcards show two cities.", "Rest the globe on each city's hour."],
  })

  chart_puzzle = design.puzzle(PuzzlePlan {
    name: "the star chart",
    solved_when: chart.is_in("complete"),
    takes: 14m,
    needs: [lens],
    clues: [writing.is_in("faded").negated()],
    hints: ["Read the wall through the lens.", "The three stars make a triangle."],
  })

  orrery_puzzle = design.puzzle(PuzzlePlan {
    name: "the orrery",
    solved_when: drawer.is_in("open"),
    takes: 25m,
    role: :optional(Shortcut { moves: [drawer.state("bypassed")], removes: [crank] }),
    needs: [crank],
    gives: [key],
    hints: ["The diary gives a date."],
  })

  music_box_puzzle = design.puzzle(PuzzlePlan {
    name: "the music box",
    solved_when: tune.is_in("playing"),
    takes: 13m,
    role: :bonus(Bonus {
      opens: [tune.state("awake")],
      shortcut: Shortcut { moves: [tune.state("asleep")], removes: [medal] },
    }),
    after: [globe_puzzle],
    gives: [medal],
  })

  telescope_puzzle = design.puzzle(PuzzlePlan {
    name: "the telescope",
    solved_when: eyepiece.at(1),
    takes: 10m,
    after: [chart_puzzle],
    needs: [lens, key],
    hints: ["The lens fits the eyepiece."],
  })

  room = Room.compile(design, Settings { time_limit: 1h })
  puzzles = Puzzles {
    globe: globe_puzzle,
    chart: chart_puzzle,
    orrery: orrery_puzzle,
    music_box: music_box_puzzle,
    telescope: telescope_puzzle,
  }

  Study { room, globe, uv_torch, stars, orrery, music_box, eyepiece, chart, puzzles }
}
