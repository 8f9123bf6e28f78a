# Notes

## Open questions about the spec
None.

## Rules that must always hold
### The stage
- A step that I've committed is never changed or taken back, by me or by the director.
- Typing letters, digits or punctuation never commits a step, wherever the focus is.
- I take one step on each beat, and the beat is played once everyone has taken theirs.
- A step is one square up, down, left or right, or standing still. It never goes off the stage or into scenery.
- A step onto a square that another actor has just claimed is refused, so two actors never stand on one square.
- A square is its actor's until they commit a step off it. So actors can follow each other, but can't swap places or all move round a ring.
- I'm never left without a step that I can take.
- My shadow stands where I stood two beats earlier. It's in nobody's way. I take my place on beat 0, and it's in the wings until beat 2.
- A cue counts only if every one of its marks holds an actor or a shadow on that exact beat.
- A run's scene and cast don't change once the curtain is up, and a run that's over stays as it ended.
- Saving the same scene leaves its marks listed as they were, and changes nothing about which run stays on the stage or becomes the book. Two scenes are the same when they have the same stage and scenery, the same entrances in the same order, and cues with the same names, beats and marks. The order in which scenery, marks or cues were placed doesn't count.
- Shrinking the stage and growing it straight back leaves the scene as it was.

### The prompt book
- "Can be won" is never false: that many actors, following the book, can hit every cue of the scene as it's saved.
- Nothing sent to an actor gives away a book, beyond its number of actors, the steps played, the prompts given and the solutions shown.
- A prompt or a solution never moves an actor, pencils a route, or changes a run's score or ending. Neither can be taken back.
- A run takes the show's book as the curtain rises, if that's for exactly as many actors as it has. Later changes don't reach it.
- The page never lets a rehearsal replace a book for a different number of actors without asking the director. The question gives both numbers, and Cancel leaves the book and the rehearsal as they were. If a book for yet another number comes meanwhile, they're asked about that one too.

### Copies
- Only someone who is in a show's company now can copy it, and that changes nothing in the original. From then on the two shows are separate, whoever leaves or is dismissed.
- A copy starts with exactly the scene that's saved, and not a half-set one or an older one that a run is still playing. Whoever made it directs it, and it counts toward their limit. It has its own code, and no cast, runs or whispers.
- The director's copy has the show's book, and an actor's never gets one that's still a secret. If the show has a book, an actor's copy gets steps for as many actors that win the saved scene: the latest such solution that's been shown, or else the first such run that hit every cue. Those aren't compared with the show's book, and may differ from it.

### Who may see and do what
- **A visitor** can create an account, sign in, and try the practice scene.
- **Anyone who is signed in** can start a show, which they then direct, or join one with its invitation code. Without the code, they can't tell that a show exists.
- **The company** is a show's director and its actors. Only they see its scene, its runs, its pencilled routes, its prompts, its solutions and its whispers. Each whisper bears its sender's name, and only the director's have the director's mark.
- **No two people in a show appear under one name,** though two accounts may share one. Names that are equal apart from extra spaces are numbered: "Dee", "Dee (2)". The director keeps the plain name, and each actor takes the first that's free, in the order that they last joined, so someone really named "Dee (2)" may be "Dee (2) (2)". A former actor keeps their place in that order while one of their whispers is shown or one of their runs can be replayed, or comes after the cast in a show that was saved without that order. A number may change when someone leaves, rejoins or stops counting.
- **An actor** commits and pencils their own steps, and nobody else's. They can leave the company.
- **The director** alone sets the scene, sees and renews the invitation code, dismisses actors, starts and stops runs, calls a beat, keeps and replays the prompt book, prompts, shows a solution, and closes the show, which deletes it with its runs. They can't move an actor, and don't act in their own show.
- **After a confirmed dismissal,** that person is out, and no earlier code or link lets anyone in. That's so even if they left, or left and rejoined, while the director was being asked.
- **Staff and admins** look after accounts. That gives them no way into a show.

## Other rules
### The company
- An invitation code works until it's renewed. Leaving doesn't renew it, so someone who left can still see the cast, or rejoin.
- A link that's pasted for a code works as its code does. Only the code is used, so it never leads to another site.
- A member sees the whispers and runs from before they joined.
- Anyone can copy the show from its Company screen, even during a run. The title starts as the show's own, and an actor is warned that the book may stay behind. Once "Make the copy" is pressed, it can't be cancelled.
- Someone who is already over one of README.md's limits keeps what they have.

### Setting a scene
- A scene that's half set stays on the director's device until they save or cancel it, even through a sign-out.
- Placing scenery drops whatever was on its square, and only Cancel brings that back.
- Shrinking the stage hides marks, scenery and entrances, and growing it brings them back, until the scene is saved, cancelled or improvised afresh. Entrances keep their order, and one that would be the seventh on the stage is dropped. Saving keeps just what's on the stage.
- The editor warns of a cue with too many marks, or with one that's out of reach, but still saves it. A cue with no warning may be impossible too.

### A run
- A run needs an entrance for each actor. They take those in the order that they joined, and may leave spare ones empty. Someone who joins during a run watches it, and acts in the next.
- A show has one run going at a time, which ends on its last cue's beat. It stops early if one of its actors leaves or is dismissed, and the cues that were hit still count.
- Beats have no clock. The director can call the beat, and whoever hasn't stepped then stands still, for good.
- A pencilled route claims nothing. It's dropped if its actor goes another way, or picks a square that only follows from where they really stand.
- The preview takes everyone to stand still where their route ends, and warns of the first beat on which actors would meet, swap or go round a ring. On that beat, two who need one square come first. Otherwise it names everyone who'd be stuck, in cast order, even if they're in separate swaps.
- The key for Commit is Ctrl+Enter, or Cmd+Enter on a Mac, and does nothing to the stage from among the whispers. Space or Enter presses the Commit button while that has the focus. For half a second after a commit, the page ignores another.
- A run that's over stays on the stage until the director sets a different scene. Anyone who was watching it keeps it until they press "See the next scene", leave the screen, or another run starts.

### Getting and losing a book
- A show has at most one book, and can be run without one. It has steps for some number of actors, from the first entrances in order, that keep the stage's rules and hit every cue. Each actor stands still where their steps end, and steps past the last cue are dropped. The server refuses any other, judging by the scene as it's saved then.
- The director can keep a rehearsal that hits every cue as the book, in place of any other. A rehearsal has an actor for each entrance, so its book does too.
- A run that hits every cue becomes the book as it ends, if the show has none and its scene is still that run's.
- An improvised scene brings its book when it's saved, even after a reload, and the old book then no longer counts. Cancel keeps the old one.
- Saving an edited scene keeps its book exactly when that still wins, and the editor warns before a save that would lose it.
- The green room, a rehearsal and the list of shows say "Can be won with 2 actors" or "No prompt book yet". So does a curtain call, while its scene is still the show's.

### Prompts and solutions
- While a run with a book is going, the director can prompt any cue whose beat hasn't been played, and isn't asked first. In a run without a book, they're told why they can't.
- A prompt tells the company who fills each mark in the book, which is the actor if a shadow is there too. Prompting a cue twice counts once. Prompts stay in the run's replay, and the list of runs counts them.
- Until its cue is played, a prompt's line adds "too late" once that actor's committed steps leave them no way to do just what it says, even with the stage to themselves. Each line is judged by itself, and a stopped run's stay as they were.
- A prompt's labels are on its cue's marks whenever the stage shows those, as the cue at hand or as the one after. A label takes the place of its tag's word, and on a small square the cue at hand has just the label. A shadow's label is dark, and leans.
- While a run has a prompt, a key under its stage, and under its replay's, gives an example of an actor's tag and a shadow's, and calls each an example. They use the first prompt's first actor's label and its beat, or beat 2 if that's later.
- Once a run with a book is over, even if it was stopped, the director can show its solution, and is asked first. From then on the whole company, including anyone who joins later, can replay it from the run's curtain call or its replay.

### The screen
- Each actor in a cast has a different label: their initial, or if that's taken, their first two letters or their initial and a number. So Ann, Amy and Anna are "A", "Am" and "A2". A name with no letter has "?" for its initial. My own figure has a star for its head.
- A long name wraps, apart from my own in the top bar, which is cut short. A name, title or cue's name that's written from right to left reads that way within itself, and leaves the words and numbers around it in their places. A namesake's number stays on its right.
- Where squares are small, their "beat 3" and "then 6" tags show just the number, and the words are under the stage. Once a run has a prompt, very small squares grow taller to make room.
- A window of 1280 by 800 fits a run's stage, Commit, who has stepped and any warning, though a very long name or title can push them down. It also fits the editor's "Save the scene" and the book's warning, even with eight cues. In any wide window those two stay at its foot, as does the reason that a save is refused.
