# Notes

## Open questions about the spec
None.

## Rules that must always hold
1. The exit opens the moment that someone asks in an emergency or the power fails, whatever the room is doing, and it doesn't lock again.
2. A hint is only about a puzzle that we haven't solved, and whose clues we can get at right now.
3. A shortcut never takes away an object that we'll need for a required puzzle. So it never removes one that a required puzzle needs, unless that puzzle is solved and its condition holds at that moment.
4. My props do just what their rules say, at the right times. Packing them into tables and skipping the idle ones changes nothing.
5. If I follow the checklist, the next team finds the room as this team did.
6. We never lose an optional puzzle to make time for one that we haven't come to and that's free to skip. The exception is a withdrawn bonus: it goes by the full times, and a side puzzle is lost with it if its shortcut removes an object that that puzzle needs.
7. A team only moves a sensor for a puzzle that's ready at that moment.
8. If I play the script that a team's game returns, with no team, I get the same events and checklist.

## Other rules
- The exit is also released when the last required puzzle is solved, at the time limit, and when the watchdog stops the props.
- An emergency or a power loss ends the game for good.
- However a game ends, every latch is released too, since one may hold an inner door. A power loss also darkens the lamps, even after the end.
- A state that a prop leaves in the same instant still drives its lamps, sounds and latches.
- A sound whose condition holds in a reset room plays as the game starts.
- Putting a prop in the state that it's already in doesn't restart its timeout.
- Of things that fall at the same instant, the time limit comes first, then timers in the order that their props and sensors were added, then the director's review, then the caller's actions, and last the team.
- A sensor has one fault at a time, and a new one replaces the old.
- A puzzle counts as solved the first time that its condition holds, even by a guess or a sensor's fault, and it stays solved for hints, the chain and the exit.
- A room with no required puzzle runs until its time limit, so that props can be tried alone.
- The director expects a team to split up where the chain forks, so it goes by the longest chain and not the total. A puzzle that has overrun is taken to need a quarter of its usual time.
- Clues are judged by the controller's readings, so a faulty sensor can fool it, as it would in the wired room.
- If a team asks for a hint and no puzzle can have one, nothing happens.
- A shortcut is only taken once the team has come to its puzzle. One that has to wait is considered again at each review.
- A skipped puzzle keeps no objects, and a shortcut doesn't wait for an object that's already been removed.
- An unsolved optional puzzle only keeps its objects while it's on the way out. So it stops keeping them once the required puzzles after it count as solved, even by a glitch.
- The props that a shortcut or a bonus moves are the designer's choice, and aren't checked. They may jam a required puzzle's prop.
- A side puzzle is one that the exit isn't waiting for. Each is skipped only once it no longer fits by itself, though they're added up before a bonus is offered.
- A side puzzle that has lost one of its objects to a shortcut is skipped too, however much time is left. That includes the shortcut of a bonus, which is withdrawn by the full times.
- A review takes the shortcuts on the way out, then those of side puzzles, then offers a bonus and then gives a hint. Each decision goes by the chain that the earlier ones have left.
- At most one bonus is offered in each review, and a bonus that was withdrawn isn't offered again.
- Props are stopped during a reset. They stop when a game ends, and stay stopped until the next one starts, even if the power is restored, so the wired room needs a way to stop them.
- What the players or the game master move after the game has ended is on the checklist too.
- A lamp stays as it was when the game ended, so the checklist switches off each one that's lit.
- A puzzle is ready if it's neither solved nor skipped, the team has come to it and holds all the objects that it needs, and it has been offered if it's a bonus.
- A team's free group takes the earliest-added ready puzzle that has steps and was never taken, and does those steps in order. It's free again once they run out, or the moment that the puzzle stops being ready.
- A step is to think or wait for a time, to set a sensor, or to look until all of its puzzle's clues hold.
- Each hint takes the team's saving off its puzzle's thinking: first off a think that's under way, and the rest off later ones, even if no group has taken that puzzle yet. It never shortens a wait.
- A team with patience asks for a hint whenever that long has passed since the latest of the start, a solve, a skip, a hint and its own last request.
- Of the steps that can end in an instant, the earliest-added puzzle's goes first. The room reacts to each step, and groups drop and take puzzles before the next. Asking comes once no step can end, and a hint may then let more steps end in that instant.
- A team does nothing once the game has ended.
- A team is refused if it has no groups, a negative time, a patience of zero, or a puzzle, sensor or level that the room lacks, even in a step that's never reached.
- A fault survey plays once with no fault, and once with each sensor stuck at each of its levels by a cue at 0:00. It lists the faults that change why or when the exit is released, or which required puzzles are left unsolved, in order of sensor and then level. Neighbouring levels with the same outcome share an entry.
- A handle from another design means whatever has its place, if anything does.
- There's no limit on a room's size or on a game's work. Every flip of a chatter and every review is a step, and thousands of shortcuts that wait on one object take seconds.
