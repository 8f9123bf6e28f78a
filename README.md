# The Late Shadow

A cooperative stage puzzle. Each actor's shadow repeats their steps two beats late, and the company has to get an actor or a shadow onto every mark of each cue, on its exact beat.

A director sets out a stage and its cues, or has the app improvise a scene that can be solved, and sends friends a code. The actors pencil routes that everyone can see, preview where the shadows will fall on any beat, whisper, and commit one step a beat. Runs are scored and can be replayed. Anyone can rehearse alone, and /practice needs no account. NOTES.md has the rules.

    stet run --watch    # serves it at http://127.0.0.1:8081, and prints the code that it would mail you
    stet test           # runs the tests; both commands need Node 22.15 or later
    stet prove          # proves the claims

## What's proved
Of the game, in share/performance.stet and share/fair_play.stet:
- A step is accepted exactly when it's the actor's next, its beat is due, and it goes at most one square onto open floor that no other actor has claimed or still stands on. A refused step changes nothing.
- No step and no called beat puts two actors on one square. The store also checks that whenever it saves a run.
- An actor who is due to step can always stand still.
- A shadow is where its actor was two beats earlier. A cue is hit exactly when its beat has been played with an actor or a shadow on every mark, and the score counts those cues.

Of every mutation, in src/rules.stet:
- A committed step is final, and a run's scene and cast are fixed. A run that's over doesn't change. Runs go only when their whole show is closed.
- Only an actor moves themselves or pencils their route. A director can only have them stand still.
- Only the director edits or closes a show, issues its code, dismisses an actor or starts a run. A run is stopped only by them, or by one of its actors leaving.
- Nobody is put in a cast by someone else, and only the company whispers, each in their own name.

## What's only tested
- That the server hands the game the right actor, beat and square, and that joining takes the current code.
- That outsiders learn nothing of a show. The check of who is in a company is proved, and whispers and codes are private rows, but that every query makes the check is tested.
- That improvised scenes can be solved, the forecast from pencilled routes, and the editor's warnings.
- Races, lost replies, screens that are behind, crashes and restarts.
- Everything that the page shows.

## Finding your way
- share/ has the game, which both sides use. src/ is the server: start at state.stet, rules.stet and access.stet. site/src/ is the page: start at live_run.stet.
- Anyone can create an account, with a code that's mailed to them. Staff can invite and disable members. Admins give roles, and can demote or disable each other.
- The page uses Stet's look, icons, avatar, dialog, toasts, menus, shortcuts, relative_time and data_table. It leaves out widgets/tabs, since a show's screens are links with addresses of their own, and widgets/tooltips, since the stage has to explain itself on a phone too. The stage is a game board and not a table of records, so it isn't a data_table.
- Run `stet accept` after changing a saved type.

## Putting it online
Stet's pages are experimental, and `stet doc KNOWN.pages` lists their known bugs.

For a hosting service, run `stet release --verify --target x86_64-linux-gnu` and then `stet deploy docker`, which adds a Dockerfile and out/backup. Ship everything in out/, and give it these settings. `stet doc DEPLOY BACKUPS` has the rest.
- HOST=0.0.0.0 serves other machines, and PORT is 8080 by default. HOSTS lists the names that people call it by, separated by commas, such as notes.example.com or a router's nas.lan or nas.fritz.box. The server refuses any other, apart from an address or a local name such as localhost.
- STET_BEHIND_PROXY=https says that a proxy in front of it handles TLS. With no proxy, as on a local network, set it to `none`. Passwords and cookies then travel unencrypted.
- DATA is the folder that it saves in, which has to be on a disk that lasts. After the first start, set DATA_THERE=1, so that it won't start empty if that disk is missing. Back it up with `out/backup --from FOLDER --to NEW_FOLDER`, and never with cp.
- ADMIN_EMAIL and ADMIN_PASSWORD add an admin. Use an address that's yours, since its mail can reset the password. If no admin can sign in, a new address adds another.
- SMTP is the mail relay's HOST:PORT, and SMTP_LOGIN is user:password@HOST if it needs a login. MAIL_FROM is the sender's address, and SITE_URL is where a mail's links lead. The built server starts without them, but nobody can create an account. To try it on your own machine, set SMTP=log, which prints the mail.
