# The Late Shadow

A cooperative stage puzzle. Each actor's shadow repeats their steps two beats late, and the company has to get an actor or a shadow onto every mark of each cue, on its exact beat.

A director sets out a stage and its cues, or has the app improvise a scene that can be solved, and sends friends a code. The actors pencil routes that everyone can see, preview where the shadows will fall on any beat, whisper, and commit one step a beat. Runs are scored and can be replayed. A show's prompt book is a way to win its scene, from which the director can prompt a cue, or show the solution afterward. Anyone in the company can copy a show, to direct its scene for other friends. Anyone can rehearse alone, and /practice needs no account. NOTES.md has the rules.

    stet run --watch    # serves it at http://127.0.0.1:8081, and prints the code that it would mail you
    stet test           # runs the tests; both commands need Node 22.15 or later
    stet prove          # proves the claims

## What's proved
Of the game, in share/performance.stet, fair_play.stet and scene.stet:
- A step is accepted exactly when it's the actor's next, its beat is due, and it goes at most one square onto open floor that no other actor has claimed or still stands on. A refused step changes nothing.
- No opening, no step and no called beat puts two actors on one square, and no saved run has a collision or a leap.
- An actor who is due to step can always stand still.
- A shadow is where its actor was two beats earlier. A cue is hit exactly when its beat has been played with an actor or a shadow on every mark, and the score counts those cues.
- A saved scene has 1 to 6 entrances and 1 to 8 cues, each cue on a beat of its own, with its entrances and marks on open floor.
- Putting a scene's scenery, marks or cues in another order leaves it the same scene, and two scenes that count as the same are won by the same steps. That any other change, such as a renamed cue, makes it a different scene is only tested.

Of the preview, in share/forecast.stet and clashes.stet:
- If everyone keeps to their route and then stands still, each shadow falls where it was forecast, and a cue is hit exactly when all of its marks were forecast to be filled.
- The warning is for the first beat on which two actors need one square, or some are all waiting for each other. It picks two who need one square, if there are any, and otherwise just those who'd be stuck, in cast order.
- With no warning, someone's next pencilled step is always accepted, until the run ends.

Of the prompt book, in share/prompt_book.stet and prompt.stet:
- A book is judged to win exactly when its actors start on the first entrances, go a step at a time on open floor, never clash, and hit every cue, with no steps past the last.
- A company that follows a winning book never gets stuck, and hits every cue.
- Fitting a book to a scene drops just the steps past the last cue, and only gives a book that wins. One that wins already is left as it is. It's only tested that a book with extra steps is shortened, and not lost.
- For each of its cue's marks, a prompt picks someone who fills it in the book, and a shadow only where no actor stands. When a line is too late is only tested.

Of the page's logic, in site/src/labels.stet and scene_edits.stet:
- Each actor in a cast gets a different label. That it's short is only tested.
- With up to six entrances on the stage, shrinking it and growing it straight back gives the same scene. That the page keeps it, through other edits and reloads, is only tested.

Of every change that the server saves, including by code that's added later, in src/rules.stet and invariants.stet:
- A run opens with its show's scene and cast, with each actor on their own entrance. Actors keep the order that they joined in, and nobody joins twice.
- A show has one run going at a time, and none goes on without one of its actors.
- A committed step is final, and a run's scene and cast are fixed. A run that's over doesn't change. Runs go only when their whole show is closed, which leaves none of its runs, routes, books, whispers or code.
- Only an actor moves themselves or pencils their route. A director can only have them stand still.
- Only the director edits or closes a show, issues its code, dismisses an actor or starts a run. A run is stopped only by them, or by one of its actors leaving.
- A show's book always wins its scene as it's saved, since that's checked on every save. Only the director changes the book, except that a show with none can get one from a run that has just won its scene.
- A run that ends with steps that make a winning book for its show's scene, in whatever order that was set, never leaves the show without a book.
- A run takes its show's book as it opens, exactly when that's for as many actors as it has, and keeps it.
- Only the director prompts a cue, once, while the run is going and before the cue is played. Only they show the solution, once the run is over. Neither is taken back.
- Nobody is put in a cast by someone else, and only the company whispers, each from their own account.
- Nobody starts a show while they direct 20, no show gets a run after its 200th, and its whispers don't grow past 100. Someone else's whisper goes only with its show, or as its oldest with 100 left.

Of the requests that the server takes today, in their own files and src/privacy.stet:
- The server accepts an actor's step exactly when the game does, and saves that square for that actor. It also accepts just the valid requests to create a show, start or stop a run, call a beat, pencil, whisper or leave.
- A book is kept exactly when the director sends one that fits the saved scene, unless the request says what it may replace, and the show's book is for neither that number of actors nor the new one's. Otherwise nothing changes. That the page always says so, and asks first, is only tested. A new show gets the book that it brings.
- When a scene is revised, the show gets the new book that came with it, or else keeps its old one, and has none if that book doesn't fit. That the director's edits are what's saved is only tested.
- Only someone who is in the company now can copy a show, and they're refused just when they direct 20 already.
- A copy is a new show that they direct, with the saved scene, a code and no cast. Copying changes nothing in the original.
- The director's copy has the show's book. An actor's can only get steps that the company has played, or been shown as a solution. Whether it gets a book, and which, is only tested.
- The server accepts just the valid requests to prompt or to show a solution, and saves the prompt that the run's own book gives. Neither changes any run or route.
- A dismissal is accepted exactly when the director asks, even if that actor has already left. That actor is then out, and the rest of the cast stays. That they can't rejoin with the old code is only tested.
- Nobody joins without a code that matches the show's, and anyone with one gets in unless the cast is full. That only the right code matches is only tested.
- A pencilled route takes no step. The server's view of a run has its saved steps, and, while it's going, each route that still follows from them. That a screen is sent the right run is only tested.
- A member can get the list of runs, which has the latest 100, with the newest first.
- Anyone who isn't in a company now, including a former actor or an admin, gets the same refusal for every request that names the show by its id, whether or not the show exists. Their list of shows leaves it out.
- No two people in a show are given exactly the same name, and its director's isn't numbered. **Two names can still look the same,** through lookalike letters or invisible characters. So the director's whispers also have a mark, which is only tested.
- The server only reads a saved whisper for its show's company, and an invitation code for its director or to match it.
- It only reads a book for its director, to count its actors, to check a save, or as a solution that has been shown.

### Where the proofs stop
- They're about calls that return, and don't rule out a panic. They trust Stet's store, and its word for who is signed in.
- They end before anything is put into words or drawn. That a warning, a refusal or a prompt's line says the right thing, with the right names, is only tested. So is all that the page draws or sends.
- They say whom a whisper, a code or a book is read for, and not where it goes next. That none of them leaks is only tested.
- The proofs that a member can copy a show, or list its runs, assume that none of its runs is missing and that its book wins.
- The proof about outsiders covers the requests that privacy.stet lists, and a test fails if a new one isn't accounted for. Nothing checks how long a reply takes.
- A rule that allowed too much would be proved too, so src/state.tests breaks each one on purpose.

## What's checked at run time
- That only staff set someone else's name. This isn't proved.
- That each run that's saved is fair, each scene can be played, and each book wins.
- When a new build starts, that the rows already on the disk each belong to a show, that each show's book wins, and that only a show's latest run is going, with all of its actors. It won't start otherwise.

## What's only tested
- That a renewed code differs from the old one, which stops working, and that no actor, past or present, can learn it.
- That the other requests, such as looking up a code, tell a stranger, an admin, a visitor or a former actor nothing of a show's scene, runs, routes or whispers.
- That valid requests to revise or close a show or renew its code are accepted, that a member's list has all of their shows, and that the latest 100 whispers are shown.
- That everyone in a show has a name there, that namesakes are numbered in order, ignoring extra spaces, and that each screen gives the right person's name.
- That an actor is sent the same for two different books, beyond the prompts that they're given, even if they copy the show. An improvised scene and its book come from one 62-bit seed, which isn't sent, but the generator isn't a cryptographic one.
- That no book which could be played is judged to lose, so that a run which hits every cue does make a book, and that each query sends the right number of actors, prompts and solution. "Too late" is compared with trying every way to go on.
- That a copy's code differs from the original's, and that editing or closing one of the two leaves the other alone.
- The scores, endings and counts of prompts in the list of runs, and the limits on a stage's size and a cue's beat.
- That improvised scenes can be solved and bring their books, and the editor's warnings. That routes with a warning really can't be played is tested for casts of 1 to 6.
- Accounts, races, lost replies, screens that are behind, crashes and restarts.
- Everything that the page shows, and that it asks before a director's or a leaver's final actions other than a prompt, takes one step or makes one copy for a double press, and keeps a half-typed whisper or a half-set scene.
- That no typed character commits a step, wherever the focus is, though Space presses a focused Commit button. That saving the same scene leaves a curtain call, a rehearsal and another editor alone.
- That every screen isolates a name, a title or a cue's name that's written from right to left. Where it's then drawn is measured, in Chromium, for a show's line, those being waited for and a namesake's number.
- That a dismissal's question stays until it's answered, that a pasted link works as its code does, and that saving a scene keeps just what's on its stage.
- In Chromium, that the longest names fit, that no tag covers a figure or a square's name, that prompts and their key can be read on a phone, and that a run's controls and the editor's Save show without scrolling.

## Finding your way
- share/ has the game, which both sides use. src/ is the server: start at state.stet, rules.stet and access.stet. site/src/ is the page: start at live_run.stet.
- Anyone can create an account, with a code that's mailed to them. Staff can invite and disable members. Admins give roles, and can demote or disable each other.
- The page uses Stet's look, icons, avatar, dialog, toasts, menus, shortcuts, relative_time, drafts and data_table. It leaves out widgets/tabs, since a show's screens are links with addresses of their own, and widgets/tooltips, since the stage has to explain itself on a phone too. The stage is a game board and not a table of records, so it isn't a data_table.
- Run `stet accept` after changing a saved type.

## Putting it online
Stet's pages are experimental, and `stet doc KNOWN.pages` lists their known bugs.

**Many accounts could fill the server.** Anyone may sign up, and staff can't close their shows. The limits on shows, runs and whispers only bound each account, to about 50 MB with the largest scenes. To have staff invite everyone instead, see share/joining.stet.

For a hosting service, run `stet release --verify --target x86_64-linux-gnu` and then `stet deploy docker`, which adds a Dockerfile and out/backup. Ship everything in out/, and give it these settings. `stet doc DEPLOY BACKUPS` has the rest.
- HOST=0.0.0.0 serves other machines, and PORT is 8080 by default. HOSTS lists the names that people call it by, separated by commas, such as notes.example.com or a router's nas.lan or nas.fritz.box. The server refuses any other, apart from an address or a local name such as localhost.
- STET_BEHIND_PROXY=https says that a proxy in front of it handles TLS. With no proxy, as on a local network, set it to `none`. Passwords and cookies then travel unencrypted.
- DATA is the folder that it saves in, which has to be on a disk that lasts. After the first start, set DATA_THERE=1, so that it won't start empty if that disk is missing. Back it up with `out/backup --from FOLDER --to NEW_FOLDER`, and never with cp. Take a backup before upgrading, since an earlier build may not open what this one saves.
- ADMIN_EMAIL and ADMIN_PASSWORD add an admin. Use an address that's yours, since its mail can reset the password. If no admin can sign in, a new address adds another.
- SMTP is the mail relay's HOST:PORT, and SMTP_LOGIN is user:password@HOST if it needs a login. MAIL_FROM is the sender's address, and SITE_URL is where a mail's links lead. The built server starts without them, but nobody can create an account. To try it on your own machine, set SMTP=log, which prints the mail.
