# Reviews

## 2027-01-09, at 41564b5
I found two bugs, both in the director's choices. Neither breaks one of the ten rules that must always hold.

In the cases below, the settings are the defaults, with a limit of 30 minutes. Unless a case says otherwise, a puzzle is required, has no hints and is solved when its own switch is on, and a shortcut is empty. Puzzles are added in the order given.

### What I tried
I used the package from another project, by `stet add`. Apart from the bugs and gaps below, it all came out right.
- Both of README.md's examples, and the demo.
- An empty room, 256 levels and states, a sensor of one level, odd names, repeated needs and moves, the largest saving and number of groups, and cues from before the start and after the end.
- 200,000 random rooms with a team and a game master's skips. Each played the same from its returned script, as a live game that was copied along the way, and without its skips that weren't taken. Given three hours, no team was stranded by a shortcut.
- The same room with its puzzles added in another order, or with one `after` more.
- Sizes: 20 props of 19 inputs compile in 2 s, and one of 65,280 rules in 0.1 s. A chain of 100,000 props settles. A survey of about 2,600 levels, beside a lamp that flickers every 50 ms, takes 7 s.

### Bug 1: a bonus is offered in the time that a side puzzle needs
**Input.** There's a 2-minute lock, a 14-minute bonus that stands alone, an optional 15-minute riddle after the lock, and a 5-minute door after the lock. So the riddle is a side puzzle. A team of one group solves each in just its usual time.

**Right answer.** The bonus is never offered, and the team solves the riddle and escapes at 22:00. README.md says that a bonus is offered "if that leaves 5 minutes to spare", by the full times, and NOTES.md says that side puzzles are "added up before a bonus is offered". These add up to 36 minutes. The game does go that way if the riddle doesn't have to come after the lock.

**What it did.** It offered the bonus at 0:00. The team solved that at 16:00, lost the riddle to a shortcut at 25:30, and ran out of time at 30:00.

It needs no team to show. With a 5-minute door, an optional 2-minute puzzle, an optional 20-minute one after that and a 15-minute bonus, an empty script has the bonus offered at 0:00.

### Bug 2: a side puzzle is skipped to make time for one that's skipped 30 seconds later
**Input.** The script is empty, and the puzzles are:
1. A 2-minute vault, which is solved when its prop is open.
2. An optional 25-minute maze, after the vault.
3. An optional 25-minute orrery, whose shortcut opens the vault's prop.
4. A 10-minute door, after the maze and the orrery.
5. An optional 2-minute riddle that stands alone.

**Right answer.** The riddle is kept until 27:30. Once the orrery's shortcut has solved the vault at 0:00, the team has come to the maze, which makes them late and has nothing to wait for. NOTES.md says that a review "takes the shortcuts on the way out, then those of side puzzles". The game does go that way if the orrery is added before the maze.

**What it did.** At 0:00 it skipped the orrery and then the riddle, and at 0:30 the maze. Skipping the riddle saved nothing, and can't be undone.

The same happens with no vault and no moves, if the orrery needs a crank that the maze's shortcut removes. There NOTES.md lets the maze wait for the next review, but the riddle is lost for nothing all the same, and again only if the maze is added before the orrery.

### Gaps for the owner to decide
These look deliberate, but each could hurt a team. I saw each one happen.

New:
- **A team that's on pace can lose a puzzle that fits.** An optional 20-minute maze and then an 8-minute door leave 2 minutes to spare, but the maze is skipped at 17:30. The director takes it to need a quarter of its usual time, which NOTES.md only says of a puzzle that has overrun.
- **A glitch can still strand a team, beyond README.md's two limits.** An optional chest needs a crank and gives a key, and its shortcut removes that key. A plate needs the key. An optional 25-minute maze, whose shortcut removes the crank, comes before a 10-minute door. If the plate's switch shorts for 1 ms at 1:10, the crank is removed at 1:30. The chest can then be neither solved nor skipped, even by the game master, so a real team never gets the plate's key. The owner has kept this rule, but NOTES.md doesn't say that it can end this way.
- **A team never goes back to a puzzle that a glitch solved.** If a door only opens while a plate is set, a 1 ms short on the plate leaves the team stuck until time is up, with hints only for the door. The survey tries no glitches, so it doesn't warn of this.
- **The game master can't overrule a shortcut that waits, and isn't told.** After a button's puzzle that needs a lens, a maze whose shortcut removes the lens can't be skipped by anyone once the button is let go. `apply` succeeds, and there's no event.
- **The watchdog can stop props that would settle.** A chain of 1,001 props that were added last to first ends the game with "never settles". One of 1,000 doesn't.

Already settled by the owner, and still so:
- A shortcut's moves can jam a required puzzle's prop.
- A stuck sensor can get a hint for a clue that's out of sight, or let a shortcut remove an object that a required puzzle still needs.
- A handle from another design can solve the wrong puzzle and release the exit, with no warning.
- Side puzzles are skipped one by one. A team of one group that starts with three 9-minute side puzzles keeps the last until 25:00, too late for its 12-minute door.
- A withdrawn bonus takes a side puzzle with it if its shortcut removes that puzzle's object.
- There's no limit on a game's work. A 10 µs chatter through a team's 40-minute game takes 15 s, and each year of an idle room's time limit takes 0.2 s.
