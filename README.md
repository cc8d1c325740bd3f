# puzzleroom

This Stet package simulates an escape room, so that its designer can rehearse it before wiring the props. You describe the props and the puzzles, and say what the players do and which sensors fail. You get back the lamp, sound and latch events, the hints and shortcuts that a built-in *director* gives, and a checklist for resetting the room.

## Rehearsing a room
Add the package to your project with `stet add PATH/TO/THIS/FOLDER rooms/puzzleroom`. Then describe a room in a `Design`, compile it, and play a *script*, which is a list of timed actions called *cues*. In this one, the safe's dial freezes, so the right number only counts once the dial is repaired.

```stet
import rooms/puzzleroom { Cue, Design, PuzzlePlan, Rehearsal, Room, Settings }

fn main() {
  var design = Design.new()
  dial = design.sensor("the dial", levels: 40)

  // The safe opens once the dial has rested on 17 for two seconds.
  safe = design.prop("the safe", ["shut", "resting", "open"])
  design.rule(safe, "shut", "resting", [dial.at(17)])
  design.rule(safe, "resting", "shut", [dial.at(17).negated()])
  design.timeout(safe, "resting", "open", after: 2s)
  _ = design.latch("the safe door", safe.is_in("open"))
  _ = design.puzzle(PuzzlePlan {
    name: "the safe",
    solved_when: safe.is_in("open"),
    takes: 10m,
    hints: ["Count the candles."],
  })

  room = Room.compile(design, Settings { time_limit: 30m })
  rehearsal = Rehearsal.play(room, [
    Cue { at: 1m, action: :fault(dial, :frozen) },
    Cue { at: 8m, action: :set(dial, 17) },
    Cue { at: 12m, action: :repair(dial) },
  ])

  for event in rehearsal.events { Console.print(room.event_text(event)) }
  for chore in rehearsal.checklist { Console.print("[ ] {room.chore_text(chore)}") }
}
```
```text
10:00.000  hint for the safe: Count the candles.
12:02.000  latch released: the safe door
12:02.000  solved: the safe
12:02.000  EXIT RELEASED: the team escaped
[ ] set the dial to 0
[ ] reset the safe to shut
[ ] close and lock the safe door
[ ] lock the exit
```

demo/study.stet is a whole room of five puzzles to copy. To watch three scripts and two teams play it, run `stet build demo/main.stet -o tmp/demo && tmp/demo` in this folder.

### Describing the room
| On a `Design` | What it adds |
|-|-|
| `sensor(name, levels, rest)` | A sensor is something that players move, with up to 256 levels. `at(n)` and `between(a, b)` make conditions on it, and any condition can be `negated()`. |
| `prop(name, states)` | A prop is a state machine of up to 256 states, which starts in the first. `is_in(state)` makes a condition on it. |
| `rule(prop, from, to, when)` | A rule moves a prop whenever all its conditions hold. The first rule that matches wins. |
| `timeout(prop, from, to, after)` | A timeout moves a prop after some time in a state. |
| `lamp`, `latch`, `sound` | Each follows a condition. A sound plays as its condition begins to hold. |
| `object(name, home)` | An object is something that puzzles give and need, such as a key. |
| `puzzle(plan)` | A puzzle has a usual time, objects, clues, hints and a role. It's solved for good the first time that its condition holds, even by a guess or a fault. |

Add the puzzles in an order in which they could be solved. Each has one of three roles:
- A `:required` puzzle has to be solved before the team can escape.
- An `:optional` puzzle has a *shortcut*, which skips it. A shortcut can move props, and can remove objects for good.
- A `:bonus` is held back until the director offers it, and its shortcut withdraws it.

The exit is built in, so no design can hold it shut. The game ends, and the exit and every latch are released, when the last required puzzle is solved, at the time limit, or on an emergency or a power loss. A watchdog also ends a game whose props are still moving after 1,000 scans in one instant, which `max_scans` can change. In a *scan*, each prop takes one step, in the order that they were added, as on a programmable logic controller (PLC).

### Playing it
A cue can `:set` a sensor, give it a `:fault` (`:stuck`, `:frozen` or `:chatter`) or `:repair` it. The game master can `:force` a prop into a state, or `:skip` a puzzle. The other actions are `:ask_for_hint`, `:emergency` and `:power_loss`.

**Props see each sensor at rest before any fault,** even one from before the start. So a trap that's armed by a plate at rest is still armed in a game in which that plate is stuck elsewhere from 0:00.

**Use each handle, such as a `Sensor` or a `Puzzle`, with the design that made it.** One from another design means whatever has its place, if anything does. So if you rebuild a room with a sensor inserted, an old script can move the wrong sensor, with no warning.

To react to events as they come, make a `Game.new(room)`, and call `run_until(time)`, `apply(action)`, `take_events()` and `checklist()`. A game is a plain value, so you can copy one to try two futures.

### Resetting it
Do the checklist in order, with the props stopped. They stop when a game ends, so only the checklist of a game that's still running begins with `:stop_game`.

**Add a door's latch before those of the boxes behind it,** since the checklist locks latches from the last-added to the first.

## Letting a team play
A script does the same whatever the room does, but a `Team` reacts to it. A fault survey then finds the stuck sensors that change how that team's game turns out.

```stet
import rooms/puzzleroom { Design, FaultSurvey, Playthrough, PuzzlePlan, Room, Settings, Team }

fn main() {
  var design = Design.new()
  dial = design.sensor("the dial", levels: 40)
  safe = design.puzzle(PuzzlePlan {
    name: "the safe",
    solved_when: dial.at(17),
    takes: 5m,
    hints: ["Count the candles."],
  })

  room = Room.compile(design, Settings { time_limit: 30m })
  var team = Team { groups: 1, saving: 3m, patience: 4m }
  team.steps[safe] = [:think(12m), :set(dial, 17)]

  played = Playthrough.play(room, team)
  for event in played.rehearsal.events { Console.print(room.event_text(event)) }

  survey = FaultSurvey.run(room, team)
  for finding in survey.findings { Console.print(room.finding_text(finding)) }
}
```
```text
04:00.000  hint for the safe: Count the candles.
09:00.000  solved: the safe
09:00.000  EXIT RELEASED: the team escaped
the dial stuck at 0 to 16: time is up at 30:00.000, with the safe unsolved
the dial stuck at 17: the team escaped at 00:00.000
the dial stuck at 18 to 39: time is up at 30:00.000, with the safe unsolved
```

A team has *come to* a puzzle once every puzzle in its `after`, or that gives something it needs, is solved or skipped. A bonus also has to have been offered. The puzzle is then *ready* until it's solved or skipped, or loses an object that it needs.

Each of a team's `groups` takes the earliest-added ready puzzle that has steps and was never taken. It does those steps in order, until they run out or the puzzle stops being ready. So a team never goes back to a puzzle, even one that only a glitch solved. A step is `:think(time)`, `:wait(time)`, `:set(sensor, level)` or `:look`, which lasts until all of the puzzle's clues hold. Each hint takes the `saving` off its puzzle's thinking, and a team asks for one whenever its `patience` runs out.

`Playthrough.play` can also take a script, for faults and the game master. It returns the `rehearsal`, the required puzzles left `unsolved`, and the whole `script` as it was played, with the team's actions among your cues.

`FaultSurvey.run` plays once with no fault, and then once with each sensor stuck at each level from 0:00. Its `findings` are the faults that change why or when the exit is released, or what's left unsolved. It tries no other kind of fault, and here too the props see each sensor at rest first. So it can miss the harm of a wire that was cut overnight.

## How the director helps
The director goes by the order that `after` and the objects put the puzzles in.
- The *way out* is the unfinished puzzles that the exit is waiting for. Those are the required ones, and any that they wait for, directly or through other unfinished ones.
- Any other optional puzzle that's unfinished is a *side puzzle*.
- A puzzle is *vital* if it's required, or if a required one comes after it, directly or through others. That depends on the design alone.
- An optional puzzle is *free to skip* if its shortcut removes nothing that another vital puzzle needs.

Every 30 seconds, the director holds a *review*, in which it compares the longest remaining chain of puzzles with the time that's left. A puzzle's usual time counts down from when the team comes to it, but never below a quarter. A review takes shortcuts, then offers a bonus, and then gives a hint. `Settings` can change how often that happens, and the other times below.

**Shortcuts.** The director skips an optional puzzle that the team has come to, if keeping it would make them late. In deciding that, it counts no time for a puzzle that they haven't come to and that's free to skip. On the way out it also looks ahead, and skips a puzzle if the next review would be too late for the chain after it.

**Kept objects.** A shortcut waits while it would remove an object that another puzzle keeps. A puzzle keeps the objects that it needs while it's on the way out. A vital one that's solved also keeps them whenever its condition doesn't hold, in case a glitch solved it.

**Bonuses.** The director offers a bonus if that leaves 5 minutes to spare, and withdraws it if time gets short. For an offer, it adds up the whole usual times of the bonus, the longest chain to the exit, every side puzzle and any other bonus that's on offer.

**Hints.** The director gives a hint when the team asks. Otherwise it gives at most one every 3 minutes, when a puzzle has overrun or its chain is late.

**The game master's skips.** `:skip(puzzle)` takes a shortcut at once, however much time is left. Nothing happens if the team hasn't come to the puzzle, it's already solved or skipped, its shortcut has to wait, or the game has ended. The request isn't remembered, so look for the `:skipped` event, and ask again if you need to.

NOTES.md has the finer rules, such as the order of things that fall in the same instant.

## Limits
The director can't always get a team out.
- It expects a team to split up where the way out forks. One that stays together can run out of time, as can one that's stuck on a side puzzle or a bonus.
- A team that's on pace can lose a puzzle that it would have solved, because of the quarter that always remains, or because reviews are rare.
- A team that comes to a puzzle between reviews has to wait for the next, and looking ahead allows nothing for that wait at a later puzzle. So a team that's stuck on two optional puzzles, with a required one between them, can run out of time.
- Two shortcuts on the way out that each remove what the other's puzzle needs both wait, even for the game master.
- A puzzle whose condition only holds briefly, like a button's, keeps its objects unless a prop remembers the press.
- The props that a shortcut or a bonus moves aren't checked, and could jam a required puzzle.

It also goes by what the sensors report, so a faulty one can fool it.
- A fault can make a clue seem to be in view.
- While a fault makes a puzzle seem solved, a shortcut may remove that puzzle's objects.
- Even a brief glitch counts as a solve for good. So the optional puzzles that led to that one may no longer be on the way out, and may lose their objects.

### Speed and size
Props are compiled into packed tables, and a prop is only visited if its state or an input that matters to it has changed. These times are from the scripts in test/, on one core.

| Room | To build and compile | An hour's game |
|-|-|-|
| 60 props, 2,000 actions | 0.1 ms | 0.07 ms |
| 100,000 props, 5 million actions | 0.1 s | About 1 s |

Nothing limits a game's work, and some rooms are slower.
- A prop with more than about 19 inputs has to be split, or given a larger `max_table_bytes`.
- A prop of 19 inputs and 92,378 rules, which opens when any 10 are on, compiles in about 0.2 s. Rules that leave most inputs free, or allow most of their levels, cost more. Every 10,000 that name only three of the 19 take about 1 s.
- A sensor that chatters every microsecond for an hour takes billions of steps.
- A team of 10,000 groups that work at once takes about a second.
- A survey takes about 10 ms for 60 dials of 40 levels, and 1 s for 600.
- A review or a game master's skip looks over every puzzle, which takes about 0.1 ms for 10,000 and 3 ms for 100,000. A review does so again after each shortcut whose moves solve a puzzle.
- A review that takes 100,000 shortcuts takes about 20 ms, even if half have to wait for the others. But 2,000 that each wait for two objects, which 2,000 others free by turns but never together, take about 0.2 s. Thousands that go on waiting for one object can take seconds over a game.

## What's proved
These hold for every compiled room, and for any order of calls on a `Game`, which is also what scripts and teams play. The proofs rely on the claims of Stet's standard library, a few of which aren't proved themselves.

**The exit**
- `apply` always accepts an emergency or a power loss. If the exit was locked, the very next event releases it, and each locked latch is released in the same instant. After that, no event locks anything.
- A script is only refused if one of its cues is invalid. Otherwise its events release the exit, no later than the time limit or any emergency or power loss in it, and leave every latch released.
- `Game.new`, `apply`, `run_until`, `take_events`, `checklist`, `Rehearsal.play`, `Playthrough.play` and `FaultSurvey.run` never panic or loop forever, unless memory runs out.

**Hints**
- A hint is only about a puzzle that's ready, and whose condition has never held, however briefly.
- It only comes while all of that puzzle's clues hold.

**Shortcuts,** whether the director or the game master takes them
- A shortcut never removes an object that a required puzzle needs, unless that puzzle is solved and its condition holds at that moment. It never removes one that any other puzzle keeps, either.
- A required puzzle is never skipped, and only counts as solved once its condition has held.
- `apply` refuses a skip if its puzzle is required or isn't in the room, and for no other reason. A skip that isn't taken leaves the `Game` exactly as it was.
- A skip is only taken if the team has come to its puzzle, and that's neither solved nor skipped. A game master's is then the very next event. It brings no other shortcut, offer or hint, and doesn't move the next review.

**Bonuses**
- The director only chooses a bonus to offer if it, the longest chain to the exit, the side puzzles, any other bonus on offer and the margin all fit in the time left, at their whole usual times. That goes by the director's records of which puzzles wait for which, and which bonuses are on offer.

**Props**
- The packed tables make the same moves, in the same order, as a plain PLC that reads every rule of every prop in every scan. Given the same limit on scans, the watchdog trips just when that PLC's would.
- Between calls in a running game, no prop has a move left to make, and no timer is overdue. A lamp is lit, or a latch released, exactly when its condition holds, and the events so far say the same.

**The checklist**
- The list from `Game.checklist` begins with `:stop_game` if the game is still running. It has a chore for every fault, every sensor and prop that's out of place, every lit lamp, every latch and the exit. No chore moves a sensor or a prop to anywhere but its start.
- That goes by the game's records. `apply` records each sensor's move, fault and repair, and each prop that's forced after the end.

**Teams**
- A team only moves a sensor by one of its steps for a puzzle that's ready at that moment. Its only other action is to ask for a hint.
- The script that's returned has every cue that you gave, and `Rehearsal.play` of it gives the same events, ending and checklist.
- Whatever the team does, the exit is released no later than any emergency or power loss in your script.
- `unsolved` has just the required puzzles that no event solves.
- `Playthrough.play` and `FaultSurvey.run` refuse just the teams and cues that are invalid.

## What's only tested
It isn't proved that a team can get out. Whole games are compared, event by event, with plain models of a room, a director and a team. The random rooms have up to 150 sensors and props, or up to 11 puzzles. Those tests and others cover what the proofs leave out.
- **The design.** A `Design` records what it's given, and `Room.compile` accepts it.
- **The props.** Sensors and their faults report the right levels, and `:force`, `moves` and `opens` move the props. Timeouts, chatter, sounds and the other outputs come at the right times and in the right order.
- **The exit.** It stays locked until there's a reason to release it, the last required puzzle is one, and its event gives the right reason. The watchdog keeps to `max_scans`.
- **The director.** Its records are right, and it does give hints, take shortcuts and offer bonuses, at the right times and in the right order. No side puzzle or bonus goes ahead of an earlier-added shortcut, or one on the way out. The team gets the objects that a puzzle gives, and a game master's skip is taken in full whenever it can be.
- **Harm to a team.** Every required puzzle stays solvable, and the director skips no puzzle that there's time for, unless it has lost an object or the next review would be too late. Two more tests have a way out that's one line of puzzles. A team that's on pace and is offered a bonus gets out with the margin to spare. One that's stuck on a run of optional puzzles gets out, if the first review after it comes to them leaves time for the rest.
- **The checklist.** The rest of the game keeps its records right, and `Rehearsal.play` and `Playthrough.play` return it. It has the chores for objects, the power and the emergency button, and doing it in order resets the room.
- **Teams.** A team acts just when its rules say, and its game is the same without a skip that wasn't taken. Its script keeps a repeated cue, and the order of cues with the same time. A survey's findings agree with a game for each fault.
- **The wording.** Examples cover how events, chores, findings and errors are put into words.

Indexes and arithmetic in `Design`, `Room.compile` and the calls that only read are checked at run time. A call such as `status` or `event_text` may panic if it's given a handle from another design.

## Working on the package
Start with src/game.stet, which runs a game and has most of the claims. src/history.stet has the rules on events, and src/director/ has a file for each of the director's jobs. tests/ has a file for each subject, and tests/support/ has the plain models, the random rooms, and the `Sketch` that tests build their rooms with. To check a change, run `stet prove --thorough` and `stet test --thorough --scripts`.
