# The Late Shadow

The Late Shadow is a cooperative stage puzzle, which friends play in their browsers. One of them directs, and sets out a small stage and its cues. A cue names some squares, called marks, and a beat. The others are actors, who each take one step a beat, and whose shadows repeat their steps two beats late. The company hits a cue if every one of its marks holds an actor or a shadow on that exact beat.

Actors pencil routes that everyone can see, preview where the shadows will fall, and whisper to each other before they commit a step. Each try at a scene is a run, which is scored and can be replayed. A show may have a prompt book, which is a way to win its scene. From that the director can prompt a cue, or show the solution afterward. Anyone in the company can rehearse alone, or copy the show to direct it for other friends. NOTES.md has the full rules.

## Starting it
You need Stet, and Node 22.15 or later. Run this in the project's folder, and open http://127.0.0.1:8081.

    stet run --watch

"Try it alone first" opens a practice scene, which needs no account.

## A short game
Dee directs, and Ann acts. To play both on one machine, use a private window for Ann.

1. Dee presses "Create an account", fills in the form and presses "Join". No mail is sent from your own machine, so her code is printed in the terminal. She enters it and presses "Join" again.
2. Under "Direct a show", she types the title "Dusk", chooses 1 actor and presses "Start the show". The app improvises a scene that can be won, but she'll set a shorter one.
3. She opens "Scene", and presses the bin beside "On beat" twice, which leaves one cue. She sets "On beat" to 2, clicks each lit square to clear it, and then clicks A1 and C1.
4. She chooses "Entrances", clicks the figure to take it off, clicks A1, and presses "Save the scene". It doesn't matter if she's warned that the prompt book won't fit.
5. She presses "Copy the link". Ann opens that link, creates an account in the same way, and presses "Join the cast".
6. Dee presses "Raise the curtain".
7. Ann clicks B1 and then C1 to pencil her route. She presses "Commit B1", and a moment later "Commit C1".

On beat 2 Ann stands on C1, and her shadow falls on A1, where she entered. The curtain call reads "A standing ovation!" and "The company hit 1 of 1 cue." src/readme.tests plays this game.

## Limits
- A stage has 3 to 8 columns and 3 to 6 rows. A scene has 1 to 6 entrances and 1 to 8 cues, each on a beat of its own from 1 to 24. A cast has up to 6 actors.
- Anyone directs up to 20 shows, and a show has up to 200 runs. The company sees the latest 100 runs, and only the latest 100 whispers are kept.

## What's proved
`stet prove` proves these for every input.
- **The game keeps its rules.** A step is accepted exactly when it's due, and goes at most one square onto open floor that no other actor has claimed or still stands on. Two actors never share a square, and one who is due can always stand still. A cue counts exactly when an actor or a shadow is on each of its marks on its beat.
- **The preview is right.** If everyone keeps to their route, the shadows fall and the cues go as it forecast. With no warning, the routes can be played to the end.
- **A prompt book wins.** A company that follows one never gets stuck, and hits every cue. A prompt picks someone who fills each mark in the book.
- **No saved change takes a step back,** even in code that's added later. Only an actor moves themselves, though the director can have them stand still, and a run that's over stays as it ended. Only the director edits or closes a show, starts a run, prompts or shows a solution.
- **Valid requests get through.** The server accepts a step exactly when the game does. It accepts just the valid requests to create a show, start or stop a run, call a beat, pencil, whisper, prompt, show a solution, leave or dismiss.
- **An outsider learns nothing from a show's id.** Anyone who isn't in the company, even an admin, gets the same refusal whether or not the show exists.
- **Secrets are read only for those who may see them.** A whisper is read for the company, and a code for the director or to match it. A book is read for the director, as a solution that's been shown, to count its actors or to check a save. An actor's copy of a show can only get steps that the company has played or been shown.
- **No two people in a show get exactly the same name.** Two names can still look the same, through lookalike letters or invisible characters, so the director's whispers also have a mark.

The proofs have limits.
- They're about calls that return, and don't rule out a panic. They trust Stet's store, and its word for who is signed in. Nothing checks how long a reply takes.
- They end before anything is put into words or drawn. They say whom a secret is read for, and not where it goes next.
- The proof about outsiders covers the requests that src/privacy.stet lists, and a test fails if a new one isn't accounted for.
- The proofs that a member can copy a show or list its runs assume that none of its runs is missing, and that its book wins.
- A rule that allowed too much would be proved too, so src/state.tests breaks each of the store's rules on purpose.

Some rules are checked as the server runs. Every save checks that a run is fair, a scene can be played, a book wins, and only staff set someone else's name. A new build won't start unless each saved row belongs to a show, each book wins, and only a show's latest run is going, with all of its actors.

## What's only tested
`stet test` runs the tests, and most of them use the real server and page.
- All that the page shows, asks and sends is only tested. That includes the wording of warnings and prompts, "too late", the director's mark, the question before a book is replaced, and that typing never commits a step. The layout is measured in Chromium alone.
- It's only tested that no whisper, code or book leaks, that only the right code matches, and that an old one stops working. An improvised scene and its book come from one 62-bit seed, which isn't sent, but the generator isn't a cryptographic one.
- It's only tested that improvised scenes can be won, that no book which could be played is judged to lose, and that routes with a warning really can't be played.
- It's only tested that the director's edits are what's saved, that a changed scene counts as a different one, and which book an actor's copy gets.
- The lists of shows and whispers, the scores and endings in the list of runs, and the order of namesakes' numbers are only tested. So are accounts, races, lost replies, crashes and restarts.

## Finding your way
- share/ has the game, which both sides use. The server is in src/, where state.stet, rules.stet and access.stet are the places to start. The page is in site/src/, starting from live_run.stet.
- Anyone can create an account. Staff can invite and disable members. Admins give roles, and can demote or disable each other.
- The page uses Stet's look, icons, avatar, dialog, toasts, menus, shortcuts, relative_time, drafts and data_table. It leaves out widgets/tabs, since a show's screens are links with addresses of their own, and widgets/tooltips, since the stage has to explain itself on a phone too. The stage is a game board and not a table of records, so it isn't a data_table.
- Run `stet accept` after changing a saved type.

## Putting it online
Stet's pages are experimental, and `stet doc KNOWN.pages` lists their known bugs.

**Many accounts could fill the server.** Anyone may sign up, and staff can't close their shows. The limits on shows, runs and whispers only bound each account. With the largest scenes, a full one takes about 70 MB of memory, and up to 111 MB of disk between compactions. To have staff invite everyone instead, see share/joining.stet.

For a hosting service, run `stet release --verify --target x86_64-linux-gnu` and then `stet deploy docker`, which adds a Dockerfile and out/backup. Ship everything in out/, and give it these settings. `stet doc DEPLOY BACKUPS` has the rest.
- HOST=0.0.0.0 serves other machines, and PORT is 8080 by default. HOSTS lists the names that people call it by, separated by commas, such as notes.example.com or a router's nas.lan or nas.fritz.box. The server refuses any other, apart from an address or a local name such as localhost.
- STET_BEHIND_PROXY=https says that a proxy in front of it handles TLS. With no proxy, as on a local network, set it to `none`. Passwords and cookies then travel unencrypted.
- DATA is the folder that it saves in, which has to be on a disk that lasts. After the first start, set DATA_THERE=1, so that it won't start empty if that disk is missing. Back it up with `out/backup --from FOLDER --to NEW_FOLDER`, and never with cp. Take a backup before upgrading, since an earlier build may not open what this one saves.
- ADMIN_EMAIL and ADMIN_PASSWORD add an admin. Use an address that's yours, since its mail can reset the password. If no admin can sign in, a new address adds another.
- SMTP is the mail relay's HOST:PORT, and SMTP_LOGIN is user:password@HOST if it needs a login. MAIL_FROM is the sender's address, and SITE_URL is where a mail's links lead. The built server starts without them, but nobody can create an account. To try it on your own machine, set SMTP=log, which prints the mail.
