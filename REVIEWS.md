# Reviews

## 2027-01-09, at 41564b5
I found two bugs, both in the director's choices. Neither breaks one of the ten rules that must always hold.

In the cases below, the settings are the defaults, with a limit of 30 minutes. Unless a case says otherwise, a puzzle is required, has no hints and is solved when its own switch is on, and a shortcut is empty. Puzzles are added in the order given.

### What I tried
I used the package from another project, by `stet add`. Apart from the bugs and gaps below, it all came out right.
- Both of README.md's examples, and the demo.
- An empty room, 256 levels and states, a sensor of one level, odd names, repeated needs and moves, the largest saving and number of groups, and cues from before the start and after the end.
- 200,000 random rooms with a team and a game master's skips. Each played the same from its returned script, as a live game that was copied along the way, and without its skips that weren't taken. Given three hours, no team was stranded by a shortcut.
- The same room with its puzzles added in another order, or with one `after` more.
- Sizes: 20 props of 19 inputs compile in 2 s, and one of 65,280 rules in 0.1 s. A chain of 100,000 props settles. A survey of about 2,600 levels, beside a lamp that flickers every 50 ms, takes 7 s.

### Bug 1: a bonus is offered in the time that a side puzzle needs
**Input.** There's a 2-minute lock, a 14-minute bonus that stands alone, an optional 15-minute riddle after the lock, and a 5-minute door after the lock. So the riddle is a side puzzle. A team of one group solves each in just its usual time.

**Right answer.** The bonus is never offered, and the team solves the riddle and escapes at 22:00. README.md says that a bonus is offered "if that leaves 5 minutes to spare", by the full times, and NOTES.md says that side puzzles are "added up before a bonus is offered". These add up to 36 minutes. The game does go that way if the riddle doesn't have to come after the lock.

**What it did.** It offered the bonus at 0:00. The team solved that at 16:00, lost the riddle to a shortcut at 25:30, and ran out of time at 30:00.

It needs no team to show. With a 5-minute door, an optional 2-minute puzzle, an optional 20-minute one after that and a 15-minute bonus, an empty script has the bonus offered at 0:00.

### Bug 2: a side puzzle is skipped to make time for one that's skipped 30 seconds later
**Input.** The script is empty, and the puzzles are:
1. A 2-minute vault, which is solved when its prop is open.
2. An optional 25-minute maze, after the vault.
3. An optional 25-minute orrery, whose shortcut opens the vault's prop.
4. A 10-minute door, after the maze and the orrery.
5. An optional 2-minute riddle that stands alone.

**Right answer.** The riddle is kept until 27:30. Once the orrery's shortcut has solved the vault at 0:00, the team has come to the maze, which makes them late and has nothing to wait for. NOTES.md says that a review "takes the shortcuts on the way out, then those of side puzzles". The game does go that way if the orrery is added before the maze.

**What it did.** At 0:00 it skipped the orrery and then the riddle, and at 0:30 the maze. Skipping the riddle saved nothing, and can't be undone.

The same happens with no vault and no moves, if the orrery needs a crank that the maze's shortcut removes. There NOTES.md lets the maze wait for the next review, but the riddle is lost for nothing all the same, and again only if the maze is added before the orrery.

### Gaps for the owner to decide
These look deliberate, but each could hurt a team. I saw each one happen.

New:
- **A team that's on pace can lose a puzzle that fits.** An optional 20-minute maze and then an 8-minute door leave 2 minutes to spare, but the maze is skipped at 17:30. The director takes it to need a quarter of its usual time, which NOTES.md only says of a puzzle that has overrun.
- **A glitch can still strand a team, beyond README.md's two limits.** An optional chest needs a crank and gives a key, and its shortcut removes that key. A plate needs the key. An optional 25-minute maze, whose shortcut removes the crank, comes before a 10-minute door. If the plate's switch shorts for 1 ms at 1:10, the crank is removed at 1:30. The chest can then be neither solved nor skipped, even by the game master, so a real team never gets the plate's key. The owner has kept this rule, but NOTES.md doesn't say that it can end this way.
- **A team never goes back to a puzzle that a glitch solved.** If a door only opens while a plate is set, a 1 ms short on the plate leaves the team stuck until time is up, with hints only for the door. The survey tries no glitches, so it doesn't warn of this.
- **The game master can't overrule a shortcut that waits, and isn't told.** After a button's puzzle that needs a lens, a maze whose shortcut removes the lens can't be skipped by anyone once the button is let go. `apply` succeeds, and there's no event.
- **The watchdog can stop props that would settle.** A chain of 1,001 props that were added last to first ends the game with "never settles". One of 1,000 doesn't.

Already settled by the owner, and still so:
- A shortcut's moves can jam a required puzzle's prop.
- A stuck sensor can get a hint for a clue that's out of sight, or let a shortcut remove an object that a required puzzle still needs.
- A handle from another design can solve the wrong puzzle and release the exit, with no warning.
- Side puzzles are skipped one by one. A team of one group that starts with three 9-minute side puzzles keeps the last until 25:00, too late for its 12-minute door.
- A withdrawn bonus takes a side puzzle with it if its shortcut removes that puzzle's object.
- There's no limit on a game's work. A 10 µs chatter through a team's 40-minute game takes 15 s, and each year of an idle room's time limit takes 0.2 s.

## 2027-01-09, a second look, at e8e2a9e
I found one more bug, a compile that takes minutes, and no new wrong answer. The code hasn't changed since the review above, so its two bugs are still open. The cases below follow its conventions.

### What I tried
I looked where that review didn't, again from another project. Apart from the bug and gaps below, it all came out right.
- 100,000 random rooms with random `Settings`, from reviews that are rarer than the time limit to a watchdog of one scan. Each had a team, faults, forced props, skips and emergencies.
  - Each played the same with every time scaled from a minute to 4 µs and to 10,000 hours, and with 155 idle props among the real ones.
  - Events came in order of time, and a hint that wasn't asked for came only at a review, and kept to `hint_gap`.
  - Doing the checklist's repairs, moves and resets on the ended game left none of them to do.
- The surveys of 10,000 of those rooms, each against a game for every fault, and 16 surveys in tasks that share one `Room`.
- Props that have both many inputs and many rules. The review above tried each of those alone.
- Teams that are stuck on an optional puzzle, or that share their time between side puzzles and the way out.

### Bug 3: one prop with many inputs and many rules takes minutes to compile
**Input.** There are 19 candles, each an on/off sensor, and an altar with the states shut and open. It opens when any 10 candles are lit. A rule can't count, so a loop adds one from shut to open for each set of 10 candles, which makes 92,378 rules.

**Right answer.** `Room.compile` returns in a few seconds. README.md allows a prop 19 inputs, and gives no limit on its rules or warning about them. The table is 1 MB, as it is for a 19-candle altar with one rule, which compiles in 0.06 s.

**What it did.** It took 4 minutes and 27 seconds, which a designer pays on every run. The altar then worked. Smaller props are slow too:

| The prop opens when | Rules | `Room.compile` |
|-|-|-|
| Any 6 of 12 candles are lit | 924 | 0.03 s |
| Any 8 of 16 are | 12,870 | 4.5 s |
| Any 9 of 18 are | 48,620 | 73 s |
| The weights on a scale, of 1 to 19 units, total 95 | 8,220 | 31 s |

### More gaps for the owner to decide
Each of these follows the rules as they're written, but could hurt a team or mislead a designer. I saw each one happen.
- **A bonus that doesn't fit is offered once a few minutes have passed.** There's an optional 10-minute side puzzle, an 11-minute bonus and a 10-minute door, which add up to 31 minutes. The bonus is offered at 6:00, with nothing solved. A team of one group that's exactly on pace then runs out of time, where with no bonus it escapes at 20:00. The director adds the puzzles up as if the team did them in turn, but counts each down as if it did them all at once. Unlike in bug 1, the team has come to the side puzzle.
  - The room in the test "bonuses are only offered while all of them fit together" shows it too. That test stops at 2:00, and the third bonus is offered at 3:00.
- **A bonus can be withdrawn too late to help,** for the same reason. A team of one group that's stuck on a 10-minute bonus keeps it until 25:30, and so has no time for its 10-minute door.
- **A shortcut can come one review too late.** The director asks whether the team is late now, and not whether it will be by the next review.
  - A team that's stuck on an optional riddle of 1 or 2 minutes, before a 10-minute door, gets the shortcut at 20:00. It does the door in its usual time, and time is up.
  - With `review_every: 5m`, a team that's stuck on an optional 10-minute maze, before a 12-minute door, also gets it at 20:00, which is 2 minutes too late. With the default it escapes at 28:00.
- **Two optional puzzles can block each other's shortcuts.** A 25-minute orrery and a 25-minute winch both need a crank, both shortcuts remove it, and a 10-minute door comes after both. Neither can be skipped until the other is solved, even by the game master, though no required puzzle needs the crank. A team of two groups that's on pace runs out of time. `Room.compile` accepts the room.
- **A sensor can't be broken before the game starts, so a survey can miss a fault that strands the team.** A plate rests at 1. An altar is armed while the plate is at 1, and then opens when it's at 0. The survey says "the plate stuck at 0: the team escaped at 00:00.000", since the props see the plate at rest before any cue, even one with a negative time. With a wire that was cut overnight, the altar would never be armed, and the team would run out of time.
- **The checklist can lock a door before the box behind it.** Latches are locked from the last added to the first, so that happens if the box is added before the door. README.md says to do the checklist in order, but only a comment on `Chore` says to add the door first.
