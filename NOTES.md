# Notes

## Open questions about the spec
None.

## Rules that must always hold
1. The exit opens the moment that someone asks in an emergency or the power fails, whatever the room is doing, and it doesn't lock again.
2. A hint is only about a puzzle that we haven't solved, and whose clues we can get at right now.
3. A shortcut never takes away an object that we'll need for a required puzzle, whether the director or the game master takes it. So it never removes one that a required puzzle needs, unless that puzzle is solved and its condition holds at that moment.
4. My props do just what their rules say, at the right times. Packing them into tables and skipping the idle ones changes nothing.
5. If I follow the checklist, the next team finds the room as this team did.
6. We never lose an optional puzzle to make time for one that we haven't come to and that's free to skip. The exception is a withdrawn bonus: it goes by the full times, and a side puzzle is lost with it if its shortcut removes an object that that puzzle needs.
7. A team only moves a sensor for a puzzle that's ready at that moment.
8. If I play the script that a team's game returns, with no team, I get the same events and checklist.
9. A required puzzle is never skipped.
10. A skip that isn't taken changes nothing that I can see, then or later.
11. A bonus is only offered if it, the way out and all the unfinished side puzzles fit in the time left, at their whole usual times, with the margin to spare.
12. The director never skips a side puzzle or withdraws a bonus while a shortcut on the way out, or an earlier-added puzzle's, is due and can be taken.

## Other rules
- The exit is also released when the last required puzzle is solved, at the time limit, and when the watchdog stops the props.
- An emergency or a power loss ends the game for good. A power loss also darkens the lamps, even after the end.
- A state that a prop leaves in the same instant still drives its lamps, sounds and latches.
- A sound whose condition holds in a reset room plays as the game starts.
- Putting a prop in the state that it's already in doesn't restart its timeout.
- Of things that fall at the same instant, the time limit comes first, then timers in the order that their props and sensors were added, then the director's review, then the caller's actions, and last the team.
- A sensor has one fault at a time, and a new one replaces the old.
- A puzzle counts as solved the first time that its condition holds, even by a guess or a sensor's fault, and it stays solved for hints, the chain and the exit.
- A room with no required puzzle runs until its time limit, so that props can be tried alone.
- The director expects a team to split up where the chain forks, so it goes by the longest chain and not the total. For shortcuts, withdrawals and hints, a puzzle that the team has come to counts down from then, but is always taken to need a quarter of its usual time.
- If a team asks for a hint and no puzzle can have one, nothing happens.
- A skipped puzzle keeps no objects, and a shortcut doesn't wait for an object that's already been removed.
- The props that a shortcut or a bonus moves are the designer's choice, and aren't checked. They may jam a required puzzle's prop.
- A side puzzle is one that the exit isn't waiting for. Each is skipped only once it no longer fits by itself, though they're added up before a bonus is offered.
- A side puzzle that has lost one of its objects to a shortcut is skipped too, however much time is left. That includes the shortcut of a bonus, which is withdrawn by the full times. After a game master's skip, it goes at the next review.
- Each decision in a review goes by the chain that the earlier ones have left. A shortcut that a bonus's opening brings about waits for the next review.
- At most one bonus is offered in each review, and a bonus that was withdrawn isn't offered again.
- Props are stopped during a reset. They stop when a game ends, and stay stopped until the next one starts, even if the power is restored, so the wired room needs a way to stop them.
- What the players or the game master move after the game has ended is on the checklist too.
- A lamp stays as it was when the game ended, unless the power fails.
- A team looks by the controller's readings too, and only when its turn comes, so it misses a clue that shows and is hidden again earlier in the same instant.
- A team's step that's due at the time limit is too late.
- A request in the script only restarts a team's patience if it gets a hint.
- The script that a team's game returns has the caller's cues as they were written, including any from before the start or after the end.
- If both a team and a cue are bad, it's the team that's refused. A bad cue is named by its place in the caller's script.
- There's no limit on a room's size or on a game's work. Every flip of a chatter, every review, every skip and every request by a team is a step, and thousands of shortcuts that wait on one object take seconds.
