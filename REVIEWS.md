# Reviews

## 2027-01-08, at cb087a9
One small bug, and nothing found in copying a show.

### What was tried
- **The built server against a separate model of the rules:** 500 random shows of 1 to 6 actors, with 1,500 runs, 59,000 legal and illegal steps, 1,200 revisions and 4,300 copies, some in mid-run. Steps, scores, prompts, solutions and each copy's scene and book all agreed.
- **Odd calls:** a stranger's and a visitor's copy, blank, 60- and 61-character titles, extreme beats and run numbers, lists of 60,000 squares, 30 copies at once for 20 places, and 130 whispers. Then `kill -9`, and an upgrade in mid-run from the build before prompt books.
- **Copying on the page:** double clicks and taps at up to 500 ms of lag, Escape while it's made, lost replies, going offline, a reload, and the original being renamed or closed under the dialog.
- **The rest of the page:** the editor in two tabs, improvised drafts through reloads and Discard, pencilling and whispering on a bad network, random presses from five screens, and a prompted run of six on all 24 shapes of stage at 1280 by 800.

### Bugs
1. **A winning run doesn't become the book if the director has taken a square off and put it back.**
   - **Input:** Dee directs Ann and Bo in a show with no book. It has 5 columns and 3 rows, scenery on C2 and A3, and entrances A1 and E1. "Meet" is on beat 2 with A1, C1 and D2, and "Bow" on beat 4 with C1, B2 and E2. During run 1, Dee opens Scene, chooses Scenery, clicks C2 off and then on again, and saves. Ann steps to B1, C1, B1, B2, and Bo to E2, D2, E2, E2.
   - **Right answer:** the curtain call reads "Can be won with 2 actors" and stays on the stage, as it does if Dee saves without those two clicks. The scene has the same stage, scenery, entrances and cues. NOTES.md says that a winning run becomes the book if "its scene is still that run's", and stays up "until the director sets a different scene".
   - **What it did:** the curtain call has "2 of 2 cues" and offers "See the next scene", though there's none. After a reload it's gone, and the show reads "No prompt book yet". So does Ann's copy. Clicking the mark A1 of "Meet" off and on does the same.

### For the owner to decide
README.md or NOTES.md names each of these, so they aren't counted as bugs. All but the last were seen.
- **An actor's copy has no book until the company has won or been shown a solution.** That includes every new show, though its improvised scene reads "Can be won". It's the open question in NOTES.md.
- **Keeping a rehearsal can cost the cast their prompts, with no question.** With two actors and three entrances, a won run gave a book for 2. "Keep as the prompt book" replaced it with one for 3. The next run couldn't be prompted, and Ann's copy had no book, though she had won that scene.
- **The prompt's key can read as a false prompt.** With one prompt, "B1: Ann" on beat 1, it also says "Prompt: A's shadow fills that mark on beat 1", when shadows are still in the wings. Nothing on the page says that it's an example.
- **A lookalike name isn't numbered.** "Dee" followed by U+2060, or with a Cyrillic "е", whispers as a second Dee, though without the director's mark. So two honest Zoës look alike too, if their keyboards encode "ë" differently.
- **An actor can stop a run by leaving, and walk straight back in** with the same code, until the director renews it.
- **Many accounts could fill the server,** since anyone may sign up and staff can't close their shows.

## 2027-01-08, second review, at 2e8a2a6
One cosmetic bug. The code hasn't changed since the review above, so its bug is still open, and this one looked elsewhere. All of it was on the built server, and the screens were in Chromium.

### What was tried
- **Accounts:** joining from an invitation link, wrong codes, mixed-case addresses, a used reset link, a reset across a restart, and a new password. Then a session that ends in mid-run or under a dialog, signing out in another tab, and an actor signing in on a device that has the director's half-set scene.
- **Staff:** inviting a taken address, inviting again or withdrawing someone of a higher rank, disabling a director in mid-run, double clicks in the list of people, and two admins disabling each other at once.
- **Running the server:** no mail settings, a relay that's busy or refuses one address, ADMIN_EMAIL set to a member's address and to a new one, DATA_THERE, two servers on one folder, and each large data file cut in half.
- **A full account:** 20 shows of 200 runs, with the largest scenes and six actors. Each call that was timed took under 20 ms, and a restart took half a second and lost nothing.
- **The editor:** 3,700 random actions, with 340 saves and 410 reloads or detours. Each save and each restored draft matched the screen, and the book was lost just when the editor warned of it.
- **The rest of the page:** the keys and the focus, a held Enter, a second press of "Start the show" at up to 1 s of lag, Undo in a rehearsal, replays, sorting 100 runs, jumping between shows by Back, Hebrew and Arabic names, and the largest scene at 320 to 900 pixels wide.

### Bugs
1. **A director's name in Arabic or Hebrew scrambles the show's line in the list of shows.**
   - **Input:** someone named "محمد" directs a show with 2 cues and 2 actors. One of the actors opens "Your shows".
   - **Right answer:** from left to right, "Directed by", the name, and then "· 2 cues · 2 actors", as for any other name. Such a name is allowed.
   - **What it did:** the number of cues is drawn before the name. From left to right it reads "Directed by 2 ·", the name, and then "cues · 2 actors". It only shows in a picture, since the page's text is in the right order.

### For the owner to decide
Both were seen.
- **A whisper that misses its box can commit a step, for good.** Ann has pencilled B1. She clicks the whispers' card 6 pixels below the box, or on its heading, and types "can we". The "c" commits B1, and nothing is typed. The same happens if she reloads and goes on typing. It isn't counted as a bug, since C is the key for Commit, and an owner may want the keys to work with nothing focused.
- **A full account takes more than README.md's "about 50 MB".** It added about 70 MB of memory. On disk it took 32 MB when compacted, but the folder reached 106 MB between compactions.
