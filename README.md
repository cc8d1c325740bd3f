# puzzleroom

A Stet package that simulates an escape room, so that its designer can rehearse it before wiring the props. You describe the props as small state machines, and supply timed player actions and sensor faults. You get back the lamp, sound and latch events, a director's hints and shortcuts, and a checklist for resetting the room. You can also describe a team that reacts to the room, and find the sensor faults that strand it.

Add it to a project with `stet add PATH/TO/THIS/FOLDER rooms/puzzleroom`.

```stet
import rooms/puzzleroom { Cue, Design, PuzzlePlan, Rehearsal, Room, Settings }

fn main() {
  var design = Design.new()
  dial = design.sensor("the dial", levels: 40)

  // The safe opens once the dial has rested on 17 for two seconds.
  safe = design.prop("the safe", ["shut", "resting", "open"])
  design.rule(safe, "shut", "resting", [dial.at(17)])
  design.rule(safe, "resting", "shut", [dial.at(17).negated()])
  design.timeout(safe, "resting", "open", after: 2s)
  _ = design.latch("the safe door", safe.is_in("open"))
  _ = design.puzzle(PuzzlePlan {
    name: "the safe",
    solved_when: safe.is_in("open"),
    takes: 10m,
    hints: ["Count the candles."],
  })

  room = Room.compile(design, Settings { time_limit: 30m })
  rehearsal = Rehearsal.play(room, [
    Cue { at: 1m, action: :fault(dial, :frozen) },
    Cue { at: 8m, action: :set(dial, 17) },
    Cue { at: 12m, action: :repair(dial) },
  ])

  for event in rehearsal.events { Console.print(room.event_text(event)) }
  for chore in rehearsal.checklist { Console.print("[ ] {room.chore_text(chore)}") }
}
```
```text
10:00.000  hint for the safe: Count the candles.
12:02.000  latch released: the safe door
12:02.000  solved: the safe
12:02.000  EXIT RELEASED: the team escaped
[ ] set the dial to 0
[ ] reset the safe to shut
[ ] close and lock the safe door
[ ] lock the exit
```

demo/study.stet is a whole room to start from, with a dial, magnets, a drawer, a clue that fades, an optional puzzle and a bonus. To watch three scripts and two teams play it, and see its fault survey, run `stet build demo/main.stet -o tmp/demo && tmp/demo`.

## Describing a room
| On a `Design` | What it adds |
|-|-|
| `sensor(name, levels, rest)` | Something that players move, with up to 256 levels. `at(n)` and `between(a, b)` make conditions on it, and any condition can be `negated()`. |
| `prop(name, states)` | A state machine of up to 256 states, which starts in the first. `is_in(state)` makes a condition on it. |
| `rule(prop, from, to, when)` | A move that's made whenever all its conditions hold. The first rule that matches wins. |
| `timeout(prop, from, to, after)` | A move that's made after some time in a state. |
| `lamp`, `latch`, `sound` | An output that follows a condition. A sound plays as its condition begins to hold. |
| `object(name, home)` | Something that puzzles give and need. |
| `puzzle(plan)` | A puzzle, with its usual time, objects, clues, hints and role. Add them in an order in which they could be solved. |

Props react as on a PLC. Each takes one step, in the order that they were added, and that repeats until none moves. A watchdog ends a game whose props are still moving after 1,000 scans in one instant, which `max_scans` can change. The exit is built in, so no design can hold it shut.

## Playing it
`Rehearsal.play(room, script)` plays a whole script. To react to events as they come, make a `Game.new(room)`, and call `run_until(time)`, `apply(action)`, `take_events()` and `checklist()`. A game is a plain value, so you can copy one to try two futures.

The actions are `:set`, `:fault` (`:stuck`, `:frozen` or `:chatter`), `:repair`, `:force` (the game master moves a prop), `:skip` (the game master skips a puzzle), `:ask_for_hint`, `:emergency` and `:power_loss`.

**Use each handle with the design that made it.** One from another design means whatever has its place, if anything does. So if you rebuild a room with a sensor inserted, an old script can move the wrong sensor, with no warning.

A puzzle is *vital* if it's required, or if a required one comes after it, directly or through others, by order or by objects. That depends on the design alone.

Every 30 seconds, the director compares the longest remaining chain of puzzles with the time that's left. `Settings` can change each of these times.
- **Shortcuts.** It skips an `:optional` puzzle that the team has come to, if keeping it would make them late. In deciding that, it counts no time for an optional puzzle that they haven't come to yet and that's *free to skip*, which means that its shortcut removes nothing that another vital puzzle needs. A chain that fits exactly isn't late. Bonuses and hints go by the full times.
- **Looking ahead.** On the way out, a shortcut is also due if the longest chain after its puzzle, counted in that way, would take all of the time that's left at the next review, or more. So rare reviews can cost a team a puzzle that it would have solved. A team that comes to a puzzle between reviews still has to wait for the next. Looking ahead allows nothing for that wait at a later optional puzzle. So a team that's stuck on two optional puzzles, with a required one between them, can still run out of time.
- **Bonuses.** It offers a `:bonus` puzzle if that leaves 5 minutes to spare, and withdraws it if time gets short. For an offer, it adds up the bonus, the longest chain to the exit and every unfinished side puzzle, whether or not the team has come to it. Each counts for its whole usual time, however long the team has had it, and another bonus counts only while it's on offer. A team that stays together can still run out of time, if the way out forks, or if it's stuck on a side puzzle or a bonus.
- **Hints.** It gives one when the team asks, and otherwise at most every 3 minutes, when a puzzle has overrun or its chain is late. The longest chain comes first.

A review goes on until no shortcut is due that can be taken, including those that its own shortcuts bring about. Each time it takes the earliest-added on the way out, or if there's none, the earliest-added side puzzle's or bonus's. That includes one that had to wait earlier in the same review. Its offer and then its hint come after that.

A shortcut, or the withdrawal of a bonus, waits while it would remove an object that another vital puzzle needs, if that puzzle is still on the team's way out, or is solved but its condition doesn't hold at that moment. So a glitch that solves a vital puzzle doesn't cost the team the objects that it needs. That has two limits:
- A sensor that's wrong at the moment of the review still fools the director.
- A puzzle whose condition only holds briefly, like a button's, keeps its objects unless a prop remembers the press.

`:skip(puzzle)` lets the game master take a puzzle's shortcut at once, however much time is left, in a script, beside a team or in a live game. For a bonus that has been offered, that withdraws it. It has a shortcut's usual events and effects, but starts no review.
- Nothing happens if the puzzle is already solved or skipped, the team hasn't come to it, it's a bonus that hasn't been offered, the game has ended, or its shortcut would have to wait for an object, as above. The request isn't remembered, so look for the `:skipped` event, and ask again if you need to.
- A skip of a required puzzle is refused with `:no_shortcut` and the puzzle's name, and one of a puzzle that the room lacks with `:foreign_handle`, even after the game has ended.

Do the checklist in order, with the props stopped. They stop when a game ends, so only the checklist of a game that's still running begins with `:stop_game`.

## Letting a team play
A script does the same whatever the room does, but a `Team` reacts to it.

```stet
import rooms/puzzleroom { Design, FaultSurvey, Playthrough, PuzzlePlan, Room, Settings, Team }

fn main() {
  var design = Design.new()
  dial = design.sensor("the dial", levels: 40)
  safe = design.puzzle(PuzzlePlan {
    name: "the safe",
    solved_when: dial.at(17),
    takes: 5m,
    hints: ["Count the candles."],
  })

  room = Room.compile(design, Settings { time_limit: 30m })
  var team = Team { groups: 1, saving: 3m, patience: 4m }
  team.steps[safe] = [:think(12m), :set(dial, 17)]

  played = Playthrough.play(room, team)
  for event in played.rehearsal.events { Console.print(room.event_text(event)) }

  survey = FaultSurvey.run(room, team)
  for finding in survey.findings { Console.print(room.finding_text(finding)) }
}
```
```text
04:00.000  hint for the safe: Count the candles.
09:00.000  solved: the safe
09:00.000  EXIT RELEASED: the team escaped
the dial stuck at 0 to 16: time is up at 30:00.000, with the safe unsolved
the dial stuck at 17: the team escaped at 00:00.000
the dial stuck at 18 to 39: time is up at 30:00.000, with the safe unsolved
```

A step is `:think(time)`, `:wait(time)`, `:set(sensor, level)` or `:look`, which lasts until all of its puzzle's clues hold, and may end at once.
- **Groups.** A puzzle is *ready* if it's neither solved nor skipped, the team has come to it and holds all the objects that it needs, and it has been offered if it's a bonus. A free group takes the earliest-added ready puzzle that has steps and was never taken, and does those steps in order. It's free again once they run out, or the moment that the puzzle stops being ready, when the rest are dropped.
- **Hints.** Each takes the `saving` off its puzzle's thinking: first off a think that's under way, and the rest off later ones, even if no group has taken that puzzle yet. Hints never shorten a wait.
- **Patience.** A team that has a `patience` asks for a hint whenever that long has passed since the latest of the start, a solve, a skip, a hint and its own last request.
- **Within an instant,** the team acts last, after any cues. Of the steps that can end then, the earliest-added puzzle's goes first. The room reacts to each step, and groups drop and take puzzles before the next. Asking comes once no step can end, and a hint may then let more steps end. The team does nothing once the game has ended.

`Playthrough.play(room, team, script)` also takes a script, for faults and the game master. It returns the `rehearsal`, the required puzzles left `unsolved`, and the whole `script` as it was played, with the team's moves and requests among your cues. It fails with a `BadTeam` if the team has no groups, a negative time, a patience of zero, or a puzzle, sensor or level that the room lacks, even in a step that's never reached.

`FaultSurvey.run(room, team)` plays once with no fault, and then once for each level of each sensor, stuck there by a cue at 0:00. A game's `Outcome` is why the exit was released, when, and which required puzzles were left unsolved. The survey has the outcome with `no_fault`, and the `findings`, which are the faults with any other outcome, in order of sensor and then level. Neighbouring levels of one sensor with the same outcome share a finding. `room.outcome_text` and `room.finding_text` put them into words.

## Speed
A prop's step is one load from a table of bytes, and a prop is only visited if its state or an input that matters to it has changed. Its table has a row for each combination of inputs that its rules tell apart, so one with more than about 19 inputs has to be split, or given a larger `max_table_bytes`.

| Room (test/large_room.stet, on one core) | To build and compile | An hour's game |
|-|-|-|
| 60 props, 2,000 actions | 0.1 ms | 0.07 ms |
| 100,000 props, 5 million actions | 0.1 s | About 1 s |

Compiling writes each rule into the rows that it matches, at 2 or 3 ns a row. An altar that opens when any 10 of 19 candles are lit has 92,378 rules, which each match 512 rows, and takes about 0.2 s (test/large_props.stet). A prop is still slow if it has very many rules that each leave most of its inputs free, or allow most of their levels. With 19 inputs, every 10,000 rules that name only three of them take about 1 s.

A team looks over its busy groups at each step and each instant, so a few cost little, but 10,000 that work at once take about a second. A survey plays a whole game for each level of each sensor, which takes about 10 ms for 60 dials of 40 levels, and 1 s for 600.

A skip of a puzzle that the team has come to looks over every puzzle, as a review does. That takes about 0.1 ms among 10,000 puzzles, and 3 ms among 100,000. A review that takes 100,000 shortcuts takes about 20 ms, even if half of them have to wait for the others. But it looks over every puzzle again after each shortcut whose moves solve one, and it tries a waiting shortcut again whenever the object that stopped it is freed. So 2,000 that each wait for two objects, which 2,000 others free by turns but never together, take about 0.2 s.

## What's proved
These hold for every compiled room, and for any order of calls on a `Game`, which is also what `Rehearsal.play` and `Playthrough.play` use. src/history.stet has the rules on events, and src/game.stet has most of the others.

The rules for hints and shortcuts go by what the sensors report, so a faulty sensor can fool them:
- It can make a clue seem to be in view.
- While it makes a puzzle seem solved, a shortcut may remove that puzzle's objects.
- Even a brief glitch counts as a solve for good. So the optional puzzles that led to that one may no longer be on the way out, and may lose their objects.

**The exit**
- `apply` always accepts an emergency or a power loss. If the exit was locked, the very next event releases it, and each latch that was locked gets its release event in the same instant. After that, no event locks anything.
- `Game.new`, `apply`, `run_until`, `take_events`, `checklist` and `Rehearsal.play` never panic or loop forever, unless memory runs out. That doesn't say how long they take: a sensor that chatters every microsecond for an hour is billions of steps.
- A script is only refused if one of its cues is invalid. Otherwise its events include the exit's release, no later than the time limit or any emergency or power loss in the script, and they leave every latch released. A cue from before the start counts as at the start.

**Hints**
- A hint is never about a puzzle that was skipped, or whose condition has ever held, however briefly.
- A hint only comes while all of its puzzle's clues hold, and none of the objects that it needs has been removed.
- The team has *come to* that puzzle: every puzzle in its `after`, or that gives something it needs, was solved or skipped. If it's a bonus, it has been offered.

**Shortcuts,** whether the director or the game master takes them
- A shortcut never removes an object that a required puzzle needs, unless that puzzle is solved and its condition holds at that moment.
- Nor does it remove one that another optional puzzle needs, while that puzzle is still on the team's way out. A vital puzzle that's solved keeps its objects too, whenever its condition doesn't hold.
- A required puzzle is never skipped, and only counts as solved once its condition has held.
- It isn't proved that the team can still get out. A shortcut's `moves` are the designer's, and could put a prop where its puzzle can't be solved.

**Bonuses** (src/director/bonuses.stet)
- The director only chooses a bonus to offer if it, the longest chain to the exit, the unfinished side puzzles, any other bonus on offer and the margin all fit in the time left, at their whole usual times.
- That goes by the director's records of which puzzles wait for which, and which bonuses are on offer. That those are right, and that a bonus that fits is offered, are only tested.

**The game master's skips**
- `apply` refuses a skip if its puzzle is required or isn't in the room, and for no other reason.
- A skip that isn't taken leaves the `Game` exactly as it was, so no later call on it can differ.
- A skip is only taken if the team has come to its puzzle, and the puzzle is neither solved nor skipped. A bonus has to have been offered.
- One that's taken is the very next event, in that instant. It brings no other shortcut, offer or hint, and doesn't move the next review.
- That a skip is taken whenever it can be is only tested.

**Props**
- The packed tables make the same moves, in the same order, as a plain PLC that reads every rule of every prop in every scan. Given the same limit on scans, the watchdog trips just when that PLC's would.
- Between calls in a running game, no prop has a move left to make. A lamp is lit, or a latch released, exactly when its condition holds, and the events so far say the same.

**The checklist**
- The list from `Game.checklist` begins with `:stop_game` if the game is still running. It has a chore for every fault, every sensor and prop that's out of place, every lit lamp, every latch and the exit. No chore moves a sensor or a prop to anywhere but its start.
- It goes by the game's records. `apply` records each sensor's move, fault and repair, and each prop that's forced after the end. That the rest of the game keeps those records right is only tested.
- That `Rehearsal.play` and `Playthrough.play` return this checklist is only tested too.

**Teams** (src/playthrough.stet)
- A team only moves a sensor by one of its steps for a puzzle that's ready at that moment, as the earlier events show. Its only other action is to ask for a hint.
- `Rehearsal.play` of the returned script gives the same events, ending and checklist. That script has every cue that you gave. That it keeps a repeated cue, and the order of cues with the same time, is only tested.
- Whatever the team does, the exit is released no later than any emergency or power loss in your script.
- `unsolved` has just the required puzzles that no event solves.
- `Playthrough.play` and `FaultSurvey.run` refuse just the teams and cues that are invalid, and never panic or loop forever, unless memory runs out. What a survey finds is only tested.

The proofs rely on the claims of Stet's standard library, a few of which aren't proved themselves.

## What's only tested
Whole games are compared, event by event, with a plain model on random rooms. Some have up to 150 sensors and props, of up to 256 values each. Others have up to 8 puzzles, which the props solve and whose shortcuts and bonuses move the props. That covers what the proofs leave out:
- That a `Design` records the rules, outputs and puzzles that it was given, and that `Room.compile` accepts it.
- What a moved or faulty sensor reports, and that `:force`, `moves` and `opens` put a running game's props in their states.
- That timeouts and chatter fall at the right times and in the right order. The heap that holds them is proved, and so is that none is left overdue.
- Sounds, and the order and times of the other outputs' events.
- That the director does give hints, take shortcuts and offer bonuses, which it picks, and when. On random chains, every required puzzle also has to stay solvable, and the director may skip no puzzle while the remaining chain has time for it, unless it has lost an object or the next review would be too late. For an optional puzzle, that chain has no time for those further on that are free to skip.
- That a review takes every shortcut that's due and can be taken, in order, and so never skips a side puzzle or withdraws a bonus ahead of an earlier-added shortcut, or one on the way out. That's also tried in rooms of up to 11 puzzles, whose shortcuts bring each other about and free each other's objects.
- That a game master's skip is taken whenever it can be, and removes its objects and moves its props.
- That the team gets the objects that a solved or skipped puzzle gives.
- That solving the last required puzzle releases the exit, that the exit stays locked until there's a reason to release it, and that its event gives the right reason. That includes the watchdog's keeping to `max_scans`.
- The chores for objects, the power and the emergency button, and that doing the chores in order resets the room, whether or not its game had ended.

A team is compared, cue by cue, with a plain one on random rooms of up to 8 puzzles, with random faults and skips. That covers whether and when it acts: which puzzles its groups take, when each step ends, what hints save, when it asks, and the order within an instant. Its game also has to be the same without any skip that wasn't taken. A survey's findings are compared with a game for each fault.

Where the way out is one line of puzzles, two more tests don't use the director's rules. A team that's on pace and is offered a bonus has to get out with the margin to spare. One that's stuck on a run of optional puzzles has to get out, if the first review after it comes to them leaves time for the rest.

The wording of events, chores, findings and errors is tested by examples.

Indexes and arithmetic in `Design`, `Room.compile` and the calls that only read are checked at run time. One such as `status` or `event_text` may panic if it's given a handle from another design.
