# puzzleroom

A Stet package that simulates an escape room, so that its designer can rehearse it before wiring the props. You describe the props as small state machines, and supply timed player actions and sensor faults. You get back the lamp, sound and latch events, a director's hints and shortcuts, and a checklist for resetting the room.

Add it to a project with `stet add PATH/TO/THIS/FOLDER rooms/puzzleroom`.

```stet
import rooms/puzzleroom { Cue, Design, PuzzlePlan, Rehearsal, Room, Settings }

fn main() {
  var design = Design.new()
  dial = design.sensor("the dial", levels: 40)

  // The safe opens once the dial has rested on 17 for two seconds.
  safe = design.prop("the safe", ["shut", "resting", "open"])
  design.rule(safe, "shut", "resting", [dial.at(17)])
  design.rule(safe, "resting", "shut", [dial.at(17).negated()])
  design.timeout(safe, "resting", "open", after: 2s)
  _ = design.latch("the safe door", safe.is_in("open"))
  _ = design.puzzle(PuzzlePlan {
    name: "the safe",
    solved_when: safe.is_in("open"),
    takes: 10m,
    hints: ["Count the candles."],
  })

  room = Room.compile(design, Settings { time_limit: 30m })
  rehearsal = Rehearsal.play(room, [
    Cue { at: 1m, action: :fault(dial, :frozen) },
    Cue { at: 8m, action: :set(dial, 17) },
    Cue { at: 12m, action: :repair(dial) },
  ])

  for event in rehearsal.events { Console.print(room.event_text(event)) }
  for chore in rehearsal.checklist { Console.print("[ ] {room.chore_text(chore)}") }
}
```
```text
10:00.000  hint for the safe: Count the candles.
12:02.000  latch released: the safe door
12:02.000  solved: the safe
12:02.000  EXIT RELEASED: the team escaped
[ ] set the dial to 0
[ ] reset the safe to shut
[ ] close and lock the safe door
[ ] lock the exit
```

demo/study.stet is a whole room to start from, with a dial, magnets, a drawer, a clue that fades, an optional puzzle and a bonus. To watch three teams play it, run `stet build demo/main.stet -o tmp/demo && tmp/demo`.

## Describing a room
| On a `Design` | What it adds |
|-|-|
| `sensor(name, levels, rest)` | Something that players move, with up to 256 levels. `at(n)` and `between(a, b)` make conditions on it, and any condition can be `negated()`. |
| `prop(name, states)` | A state machine of up to 256 states, which starts in the first. `is_in(state)` makes a condition on it. |
| `rule(prop, from, to, when)` | A move that's made whenever all its conditions hold. The first rule that matches wins. |
| `timeout(prop, from, to, after)` | A move that's made after some time in a state. |
| `lamp`, `latch`, `sound` | An output that follows a condition. A sound plays as its condition begins to hold. |
| `object(name, home)` | Something that puzzles give and need. |
| `puzzle(plan)` | A puzzle, with its usual time, objects, clues, hints and role. Add them in an order in which they could be solved. |

Props react as on a PLC. Each takes one step, in the order that they were added, and that repeats until none moves. A watchdog ends a game whose props never settle. The exit is built in, so no design can hold it shut.

## Playing it
`Rehearsal.play(room, script)` plays a whole script. To react to events as they come, make a `Game.new(room)`, and call `run_until(time)`, `apply(action)`, `take_events()` and `checklist()`. A game is a plain value, so you can copy one to try two futures.

The actions are `:set`, `:fault` (`:stuck`, `:frozen` or `:chatter`), `:repair`, `:force` (the game master moves a prop), `:ask_for_hint`, `:emergency` and `:power_loss`.

Every 30 seconds, the director compares the longest remaining chain of puzzles with the time that's left. `Settings` can change each of these times.
- **Shortcuts.** It skips an `:optional` puzzle that the team has come to, if keeping it would make them late.
- **Bonuses.** It offers a `:bonus` puzzle if that leaves 5 minutes to spare, and withdraws it if time gets short.
- **Hints.** It gives one when the team asks, and otherwise at most every 3 minutes, when a puzzle has overrun or its chain is late. The longest chain comes first.

## Speed
A prop's step is one load from a table of bytes, and a prop is only visited if its state or an input that matters to it has changed. Its table has a row for each combination of inputs that its rules tell apart, so one with more than about 19 inputs has to be split, or given a larger `max_table_bytes`.

| Room (test/large_room.stet, on one core) | To build and compile | An hour's game |
|-|-|-|
| 60 props, 2,000 actions | 0.1 ms | 0.07 ms |
| 100,000 props, 5 million actions | 0.1 s | About 1 s |

## What's proved
- In any state of a game, `apply` accepts an emergency or a power loss, and if the exit was locked, the very next event releases it, with no delay. A game that has ended stays ended, with every latch released.
- If a script plays to its end, the exit was released by the time of each emergency and power loss in it, in whatever order they were written.
- The director only gives a hint for a puzzle that it has as in play and unsolved, whose objects the team has, and all of whose clues hold at that moment. Noticing that a puzzle has been solved, or that the team has come to one, is only tested.
- No object is ever removed while a required puzzle that's unsolved needs it, and a required puzzle is never skipped. Sparing the objects of an optional puzzle that a required one waits for is only tested.

## What's only tested
The packed tables, timers, faults, output events and checklist are compared with a plain model on random rooms. The director's decisions are compared with a plain director's on random chains, where every required puzzle also has to stay solvable.

Indexes and arithmetic are checked at run time. Only the step that releases the exit and the latches is proved not to panic. A call that only reads, such as `status` or `event_text`, may panic if it's given a handle from another design.
