# puzzleroom

A Stet package that simulates an escape room, so that its designer can rehearse it before wiring the props. You describe the props as small state machines, and supply timed player actions and sensor faults. You get back the lamp, sound and latch events, a director's hints and shortcuts, and a checklist for resetting the room.

Add it to a project with `stet add PATH/TO/THIS/FOLDER rooms/puzzleroom`.

```stet
import rooms/puzzleroom { Cue, Design, PuzzlePlan, Rehearsal, Room, Settings }

fn main() {
  var design = Design.new()
  dial = design.sensor("the dial", levels: 40)

  // The safe opens once the dial has rested on 17 for two seconds.
  safe = design.prop("the safe", ["shut", "resting", "open"])
  design.rule(safe, "shut", "resting", [dial.at(17)])
  design.rule(safe, "resting", "shut", [dial.at(17).negated()])
  design.timeout(safe, "resting", "open", after: 2s)
  _ = design.latch("the safe door", safe.is_in("open"))
  _ = design.puzzle(PuzzlePlan {
    name: "the safe",
    solved_when: safe.is_in("open"),
    takes: 10m,
    hints: ["Count the candles."],
  })

  room = Room.compile(design, Settings { time_limit: 30m })
  rehearsal = Rehearsal.play(room, [
    Cue { at: 1m, action: :fault(dial, :frozen) },
    Cue { at: 8m, action: :set(dial, 17) },
    Cue { at: 12m, action: :repair(dial) },
  ])

  for event in rehearsal.events { Console.print(room.event_text(event)) }
  for chore in rehearsal.checklist { Console.print("[ ] {room.chore_text(chore)}") }
}
```
```text
10:00.000  hint for the safe: Count the candles.
12:02.000  latch released: the safe door
12:02.000  solved: the safe
12:02.000  EXIT RELEASED: the team escaped
[ ] set the dial to 0
[ ] reset the safe to shut
[ ] close and lock the safe door
[ ] lock the exit
```

demo/study.stet is a whole room to start from, with a dial, magnets, a drawer, a clue that fades, an optional puzzle and a bonus. To watch three teams play it, run `stet build demo/main.stet -o tmp/demo && tmp/demo`.

## Describing a room
| On a `Design` | What it adds |
|-|-|
| `sensor(name, levels, rest)` | Something that players move, with up to 256 levels. `at(n)` and `between(a, b)` make conditions on it, and any condition can be `negated()`. |
| `prop(name, states)` | A state machine of up to 256 states, which starts in the first. `is_in(state)` makes a condition on it. |
| `rule(prop, from, to, when)` | A move that's made whenever all its conditions hold. The first rule that matches wins. |
| `timeout(prop, from, to, after)` | A move that's made after some time in a state. |
| `lamp`, `latch`, `sound` | An output that follows a condition. A sound plays as its condition begins to hold. |
| `object(name, home)` | Something that puzzles give and need. |
| `puzzle(plan)` | A puzzle, with its usual time, objects, clues, hints and role. Add them in an order in which they could be solved. |

Props react as on a PLC. Each takes one step, in the order that they were added, and that repeats until none moves. A watchdog ends a game whose props are still moving after 1,000 scans in one instant, which `max_scans` can change. The exit is built in, so no design can hold it shut.

## Playing it
`Rehearsal.play(room, script)` plays a whole script. To react to events as they come, make a `Game.new(room)`, and call `run_until(time)`, `apply(action)`, `take_events()` and `checklist()`. A game is a plain value, so you can copy one to try two futures.

The actions are `:set`, `:fault` (`:stuck`, `:frozen` or `:chatter`), `:repair`, `:force` (the game master moves a prop), `:ask_for_hint`, `:emergency` and `:power_loss`.

**Use each handle with the design that made it.** One from another design means whatever has its place, if anything does. So if you rebuild a room with a sensor inserted, an old script can move the wrong sensor, with no warning.

A puzzle is *vital* if it's required, or if a required one comes after it, directly or through others, by order or by objects. That depends on the design alone.

Every 30 seconds, the director compares the longest remaining chain of puzzles with the time that's left. `Settings` can change each of these times.
- **Shortcuts.** It skips an `:optional` puzzle that the team has come to, if keeping it would make them late. In deciding that, it counts no time for an optional puzzle that they haven't come to yet and that's *free to skip*, which means that its shortcut removes nothing that another vital puzzle needs. A chain that fits exactly isn't late. Bonuses and hints go by the full times.
- **Bonuses.** It offers a `:bonus` puzzle if that leaves 5 minutes to spare, and withdraws it if time gets short.
- **Hints.** It gives one when the team asks, and otherwise at most every 3 minutes, when a puzzle has overrun or its chain is late. The longest chain comes first.

A shortcut, or the withdrawal of a bonus, waits while it would remove an object that another vital puzzle needs, if that puzzle is still on the team's way out, or is solved but its condition doesn't hold at that moment. So a glitch that solves a vital puzzle doesn't cost the team the objects that it needs. That has two limits:
- A sensor that's wrong at the moment of the review still fools the director.
- A puzzle whose condition only holds briefly, like a button's, keeps its objects unless a prop remembers the press.

Do the checklist in order, with the props stopped. They stop when a game ends, so only the checklist of a game that's still running begins with `:stop_game`.

## Speed
A prop's step is one load from a table of bytes, and a prop is only visited if its state or an input that matters to it has changed. Its table has a row for each combination of inputs that its rules tell apart, so one with more than about 19 inputs has to be split, or given a larger `max_table_bytes`.

| Room (test/large_room.stet, on one core) | To build and compile | An hour's game |
|-|-|-|
| 60 props, 2,000 actions | 0.1 ms | 0.07 ms |
| 100,000 props, 5 million actions | 0.1 s | About 1 s |

## What's proved
These hold for every compiled room, and for any order of calls on a `Game`, which is also what `Rehearsal.play` uses. src/history.stet has the rules on events, and src/game.stet has most of the others.

The rules for hints and shortcuts go by what the sensors report. A faulty sensor can make a clue seem to be in view, or a puzzle seem solved, and while it does, a shortcut may remove that puzzle's objects.

**The exit**
- `apply` always accepts an emergency or a power loss. If the exit was locked, the very next event releases it, and each latch that was locked gets its release event in the same instant. After that, no event locks anything.
- `Game.new`, `apply`, `run_until`, `take_events`, `checklist` and `Rehearsal.play` never panic or loop forever, unless memory runs out. That doesn't say how long they take: a sensor that chatters every microsecond for an hour is billions of steps.
- A script is only refused if one of its cues is invalid. Otherwise its events include the exit's release, no later than the time limit or any emergency or power loss in the script, and they leave every latch released. A cue from before the start counts as at the start.

**Hints**
- A hint is never about a puzzle that was skipped, or whose condition has ever held, however briefly.
- At that moment, all of the puzzle's clues hold. Earlier events show that every puzzle in its `after`, or that gives something it needs, was solved or skipped, that none of its objects was removed, and that it was offered if it's a bonus.

**Shortcuts**
- No `:removed` event takes an object that a required puzzle needs, unless that puzzle is solved and its condition holds at that moment.
- Nor does one take an object from a solved vital puzzle whose condition doesn't hold, or from an unfinished puzzle that a required one is waiting for through other unfinished ones.
- A required puzzle is never skipped, and none counts as solved unless its condition has held.
- The proof stops at objects. A shortcut's `moves` are the designer's, and could still put a prop where its puzzle can't be solved.

**Props**
- From any readings and states, the packed tables make just the moves, in just the order, of a plain PLC that reads every rule of every prop in every scan. Given the same limit on scans, the watchdog trips just when that PLC's would.
- Between calls in a running game, no prop has a move left to make, each lamp is lit and each latch released just if its condition holds, and the events so far say the same.

**The checklist**
- It stops a running game first, and has a chore for every fault, every sensor and prop that's out of place, every lit lamp, every latch and the exit. No chore moves a sensor or a prop to anywhere but its start.
- It goes by the game's records. `apply` records each sensor's move, fault and repair, and each prop that's forced after the end. That the rest of the game keeps those records right is only tested.

The proofs rely on the claims of Stet's standard library, a few of which aren't proved themselves.

## What's only tested
Whole games are compared, event by event, with a plain model on random rooms. Some have up to 150 sensors and props, of up to 256 values each. Others have up to 8 puzzles, which the props solve and whose shortcuts and bonuses move the props. That covers what the proofs leave out:
- That a `Design` records the rules, outputs and puzzles that it was given, and that `Room.compile` accepts it.
- What a moved or faulty sensor reports, and that `:force`, `moves` and `opens` put a running game's props in their states.
- That timeouts and chatter fall at the right times and in the right order. The heap that holds them is proved, and so is that none is left overdue.
- Sounds, and the order and times of the other outputs' events.
- That the director does give hints, take shortcuts and offer bonuses, which it picks, and when. On random chains, every required puzzle also has to stay solvable, and no puzzle may be skipped while the remaining chain has time for it, unless it has lost an object. For an optional puzzle, that chain has no time for those further on that are free to skip.
- That the team gets the objects that a solved or skipped puzzle gives.
- That solving the last required puzzle releases the exit, that the exit stays locked until there's a reason to release it, and that its event gives the right reason. That includes the watchdog's keeping to `max_scans`.
- The chores for objects, the power and the emergency button, and that doing the chores in order resets the room, whether or not its game had ended.

The wording of events, chores and errors is tested by examples.

Indexes and arithmetic in `Design`, `Room.compile` and the calls that only read are checked at run time. One such as `status` or `event_text` may panic if it's given a handle from another design.
