# Notes

## Open questions about the spec
None.

## Rules that must always hold
1. The exit opens the moment that someone asks in an emergency or the power fails, whatever the room is doing, and it doesn't lock again.
2. A hint is only about a puzzle that we haven't solved, and whose clues we can get at right now.
3. A shortcut never takes away an object that we'll need for a required puzzle, whether the director or the game master takes it. So it never removes one that a required puzzle needs, unless that puzzle is solved and its condition holds at that moment.
4. My props do just what their rules say, at the right times. Packing them into tables and skipping the idle ones changes nothing.
5. If I follow the checklist, the next team finds the room as this team did.
6. We never lose an optional puzzle to make time for one that we haven't come to and that's free to skip. The exception is a withdrawn bonus: it goes by the full times, and a side puzzle is lost with it if its shortcut removes an object that that puzzle needs.
7. A team only moves a sensor for a puzzle that's ready at that moment.
8. If I play the script that a team's game returns, with no team, I get the same events and checklist.
9. A required puzzle is never skipped.
10. A skip that isn't taken changes nothing that I can see, then or later.
11. A bonus is only offered if it, the way out and all the unfinished side puzzles fit in the time left, at their whole usual times, with the margin to spare.
12. The director never skips a side puzzle or withdraws a bonus while a shortcut on the way out, or an earlier-added puzzle's, is due and can be taken.

## Other rules

### The room
- An emergency or a power loss ends the game for good. A power loss also darkens the lamps, even after the end. Otherwise a lamp stays as it was when the game ended.
- A room with no required puzzle runs until its time limit, so that props can be tried alone.
- A state that a prop leaves in the same instant still drives its lamps, sounds and latches.
- A sound whose condition holds in a reset room plays as the game starts.
- Putting a prop in the state that it's already in doesn't restart its timeout.
- A sensor has one fault at a time, and a new one replaces the old.
- Of things that fall at the same instant, the time limit comes first, then timers in the order that their props and sensors were added, then the director's review, then the caller's actions, and last the team. A cue from before the start counts as at the start.
- Props stay stopped until the next game starts, even if the power is restored, so the wired room needs a way to stop them.
- What the players or the game master move after the game has ended is on the checklist too.

### The director
- A review goes on until no shortcut is due that can be taken, including any that it brings about or that had to wait. Each time it takes the earliest-added on the way out, or if there's none, the earliest-added of the rest.
- Each decision in a review goes by the chain that the earlier ones have left. A shortcut that a bonus's opening brings about waits for the next review.
- A chain that fits exactly isn't late. But looking ahead skips a puzzle if the chain after it would take all of the time that's left at the next review, or more.
- Only an optional puzzle's shortcut leaves out the puzzles that are free to skip. Bonuses and hints go by the full times.
- A side puzzle is skipped only once it no longer fits by itself beside the way out, however many others there are.
- A side puzzle, or a bonus on offer, that has lost one of its objects to any shortcut is skipped too, however much time is left. After a game master's skip, it goes at the next review.
- A shortcut doesn't wait for an object that's already been removed.
- At most one bonus is offered in each review, and a bonus that was withdrawn isn't offered again.
- A hint goes to the way out before any other puzzle, and then to the longest chain. If a team asks and no puzzle can have one, nothing happens.
- A skip of a required puzzle is refused with `:no_shortcut` and the puzzle's name, and one of a puzzle that the room lacks with `:foreign_handle`, even after the game has ended.

### Teams
- Of the steps that can end in an instant, the earliest-added puzzle's goes first. The room reacts to each step, and groups drop and take puzzles before the next. Asking comes once no step can end, and a hint may then let more steps end.
- A team does nothing once the game has ended, so a step that's due at the time limit is too late.
- A look goes by what the sensors report, and may end at once. A team only looks when its turn comes, so it misses a clue that shows and is hidden again earlier in the same instant.
- A hint's saving comes first off a think that's under way, and the rest off later ones, even if no group has taken that puzzle yet. It never shortens a wait.
- Patience counts from the latest of the start, a solve, a skip or a withdrawal, a hint and the team's own last request. So a request in the script only restarts it if that gets a hint.
- The script that a team's game returns has the caller's cues as they were written, including any from before the start or after the end.
- A team is refused with a `BadTeam` if it has no groups, a negative time, a patience of zero, or a puzzle, sensor or level that the room lacks, even in a step that's never reached.
- If both a team and a cue are bad, it's the team that's refused. A bad cue is named by its place in the caller's script.
- A survey's findings are in order of sensor and then level, and neighbouring levels with the same outcome share one.
