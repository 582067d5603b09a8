# Which Sketch Is the Healer

This web app tells concept artists whether their colleagues read their characters as intended, and which ones get mistaken for each other.

Artists pin numbered sketches on the studio wall, and say in secret which role each is meant to suggest. Colleagues from other teams choose a role for every number. When the art director closes the round, everyone gets a table of intended roles against guesses. It flags the pairs that were confused both ways, and the *magnets*, which are roles that drew guesses from many others. A round can be followed by a *next pass*, in which artists mark their redraws and learn whether those read better.

## Trying a round
You need Stet, and Node 22.15 or later. Start the server from this folder:

    ADMIN_EMAIL=you@example.com ADMIN_PASSWORD=a-long-password stet run --watch

Once it prints "Open http://127.0.0.1:8081", open that address. You'll play two people. The admin is both the art director and the artist, and Di is a colleague who mixes up two sketches.

1. **Sign in** as you@example.com, with the password a-long-password. When you're asked for your team, type Characters and press "Save team".
2. **Set up the round.** Press "New round", and type Village as its title. Under "Roles to choose from", type Healer and then Mage, pressing Enter after each. Change "Mix-ups each way" from 3 to 1, since only one person will answer. Press "Create round".
3. **Pin two sketches.** Press "Pin a sketch", choose Healer under "Meant to suggest", and press "Pin it". Do that again with Mage. They're now No. 1 and No. 2, and they don't need pictures.
4. **Open the round.** Press "Open guessing" and then "Open it". Choose "Sign out" from the account menu at the top right.
5. **Join as Di.** Press "Create an account", enter di@example.com, the name Di and the password another-password, and press "Join". The terminal prints a code in place of mailing it, on the line after "Your code to join". Enter that and press "Join" again. Type Audio as her team, and press "Save team".
6. **Answer.** Open Village, and choose Mage for No. 1 and Healer for No. 2. Once the page says "All 2 answers are in", sign out.
7. **Close the round.** Sign in as you@example.com again and open Village. Press "Close and reveal" and then "Close it".

The results appear, and "Mistaken for each other" flags the pair:

    No. 1, Healer                No. 2, Mage
    Taken for Mage by 1 of 1     Taken for Healer by 1 of 1

With "Mix-ups each way" left at 3, it would take three people from other teams to flag it. In a real studio, the admin makes others art directors on the People screen. Ctrl-C stops the server, and what it saved stays in data/.

NOTES.md has the rules in full.

## When two names are the same
Names of teams and of roles are compared without regard to case, the size or kind of their spaces, characters that Unicode says don't show, or how a letter was encoded, as with a full-width one. Accents count, apart from the dot on a Turkish i. Besides that:
- The apostrophes U+0027, U+2018, U+2019 and U+02BC are one character.
- So are the double quotes U+0022, U+201C and U+201D.
- So are the hyphens and dashes U+002D and U+2010 to U+2014.
- U+2800, a blank Braille cell, is a space.

**Nothing else is merged.** "Bos team" isn't "Bo's team", and nor is one with a backtick or a prime. A minus sign isn't a hyphen, and a Cyrillic А isn't an A. Someone who types a team like that is on another team, and can answer its rounds until an art director corrects it.

## What's proved
In short, it's proved that:
- Until closing, the queries that src/secrets.stet lists show an intended role, a guess or the mark of a redraw only to its owner.
- Nobody answers a round that has their own work or their team's.
- The counts, flagged pairs, magnets and verdicts are what the saved guesses add up to, for just the people who should count.
- A comparison of two passes, and an artist's list of what to redraw, agree with those results.

The page, the pictures and the comparing of names are only tested. The rest of this section says just what `stet prove` shows for every input. All of it has these limits:
- **They're about what the server saves and sends.** The page, the printout and the download are only tested.
- **Telling whether two names of a team or a role are the same is only tested.** That's src/names.stet, and each rule about teams or roles relies on it.
- **They take the store and the sign-in on trust,** and say nothing of timing, or of a call that panics.

### Secrets
These are proved for the queries that src/secrets.stet lists by hand. That no other route gives a secret away, and that saving a secret leaves no trace of it anywhere else, are only tested.
- **Until closing, only its owner can see an intended role, a guess, or the mark that says a sketch is a redraw.** Whatever someone else's says, you get the same reply or refusal, about any round.
- **Until closing, the wall names a sketch's artist only to that artist and to art directors.** That nothing else names them is only tested. Teammates do learn that their team has work there.
- **The results don't show who made a guess or gave a reason.** If two people who were counted swapped their guesses for a sketch, nobody's results, comparison, "To redraw" or "My sketches" would change. That's no help if only one or two were counted.

### Answers
- **No guess is saved from an artist of that round,** or from someone who is then on an artist's team, or outside the guessing stage.
- **Everyone else with a team can answer.** They can give any listed role to any pinned sketch, and add a reason. Both are saved as given, and no other guess changes.
- **Another spelling of an artist's team doesn't let someone answer.** Spellings that differ in case or in the spaces around them are also saved as one name. That the others are, such as one with a doubled space, is only tested.

### Results
- **Closing counts just those who chose a role for every number,** once each, unless they're then on an artist's team or disabled. Any guesser who is on such a team or disabled is *set aside*, and isn't listed as unfinished.
- **After closing, no change to a team or an account changes who is counted.**
- **What was set aside affects nobody's results,** comparison, "To redraw" or "My sketches". The results say how many people that was, and tell each reader whether they're one.
- **Each count is right.** For every sketch and role, it's the number of people counted who saved that guess.
- **A pair is flagged exactly when** its sketches are meant as different roles, and each was given the other's at least the round's chosen number of times.
- **Magnets and verdicts follow NOTES.md's rules exactly.** So a role that was only ever chosen correctly isn't a magnet, a sketch that over a third got wrong doesn't "read clearly", and one that half got right isn't "misread".
- Tests alone cover which reasons, clues, picture and artist are shown with a sketch, the order of the findings, that none is listed twice, the art director's figures before closing, and what "My sketches" lists.

### Rounds and sketches
- **A round only moves forward, and only an art director changes it.** It keeps the numbers that they chose for flagging pairs and magnets. They can always change those, and always close an open round.
- **Once guessing has begun, the sketches, their intended roles and the list of roles are fixed,** unless the whole round is deleted.
- **No round lists a role twice.** A new or edited list doesn't have two spellings of one role either, though an old one may.
- **Anyone with a team can pin a sketch** during pinning, under a free number and with a listed role. Its role, clues and mark are saved as given, and so is an edit that's accepted. Every sketch has an intended role, which belongs to its artist.
- **Nobody pins or guesses in another's name, or changes another's sketch,** though an art director can take one down.
- **Only an art director changes a team that's been chosen.**
- It's only tested that the other valid requests are accepted, such as opening a round or editing a sketch, and that a round lists the roles that were typed. So is which picture a sketch ends up with.

### Passes and redraws
- **A round only follows one that's closed,** and goes on following it until that's deleted.
- **A redraw has the same artist and role as its original.** Only its artist marks it, and only during pinning.
- **A mark changes no count, verdict or flag.**
- **A comparison agrees with each round's own results.** It shows just the marked sketches, each beside its original, with both rounds' figures and verdicts, and the change that NOTES.md's rule gives. It also has the right number of people who had guessed in the earlier round.
- **A comparison follows up just the pairs that the earlier round flags.** Every pairing of their redraws gets a line, with its two counts and the finding that NOTES.md's rule gives. It never says that two redraws "came apart" while their own round flags them.
- **Deleting a round leaves none following it,** and removes the marks in those that did. No other round loses a sketch, an intended role or a guess.
- It's only tested that no pairing is listed twice, that a line names the right roles, and that an artist is offered the right originals.

### What's left to redraw
- **An artist's list agrees with the earlier round's results,** under its chosen number as that is now. It has just their own sketches that are misread or in a flagged pair, each with its figures and the numbers of its redraws, and just the flagged pairs that have a sketch of theirs. It's empty unless the round is in pinning and follows another.
- **A pair "will be retested" exactly when both sketches are the reader's, and both have a redraw in this round.** It's "waiting for" those of the reader's own that have none. A pair that's shared with another artist never says "will be retested", since their marks are secret.
- Tests alone cover the order of the numbers, what "Redraw" fills in, and whether this round lists a sketch's role.

## What's checked as it runs
Every change is also tested against the rules in src/state.stet, and saves nothing if it breaks one. One of those isn't proved: that only an art director sets someone else's name. A new release tests the rows that it starts with for a sketch's number and intended role, for a redraw's artist and role, for a role that's listed twice and for the spelling of teams, and won't start if they're wrong.

## What's only tested
`stet test --scripts` covers the rest, with several people in simulated tabs, lost replies and restarts. Nothing about the page is proved, including the figures on each screen.
- src/walkthrough.tests plays the round above through the page.
- src/secrets.tests changes an intended role, a mark, a guess, a sketch's artist or a reason's author, and has others call every route to look for a difference.
- src/races.tests has six races of four calls. With `--thorough`, each starts its calls in all 24 orders, with five different gaps.
- src/names.tests retypes the names of teams and roles in ways that read the same, and tries each two of the punctuation marks above and of 18 that resemble them.
- src/results.tests compares the printouts of people who guessed differently. Apart from the name at the top, they have to read the same as that of someone who didn't answer.
- share/picture_metadata.tests tries to get text through each kind of JPEG segment and 23 kinds of PNG chunk. Text among pixels that aren't fully transparent, or hidden on purpose in the numbers for colors or a JPEG's tables, would get through.
- test/pictures.py sends erased, damaged and untidy pictures through the page in Chromium, and compares what's served with how the artist's file looks. No other browser has been tried.
- test/picture_order.py chooses, replaces and removes pictures in Chromium while others are on their way, and checks that the last choice stands. That's only promised within one tab, until it's reloaded.
- test/results_table.py scrolls through the table of results on screens from 340 pixels wide, and checks that a count shows together with its role and its heading.
- test/largest_round.py runs 99 sketches through the built server, and recounts the results in Python. test/largest_passes.py does that for three passes of 99, with their comparisons, "To redraw" and "My sketches".

Only the page wipes erased pixels and refuses a picture that can't be decoded, so someone who calls the server directly gets around both. NOTES.md has the rules for pictures.

The app can't stop someone from making a second account, naming the wrong team, or writing the role on their drawing. An art director who notices one of the first two before closing can disable the account or correct the team.

## Finding your way in the code
The server is in src/, and the page is in site/src/. Start at src/state.stet for the data, and at src/rules.stet and src/access.stet for who may do what. src/turnout.stet decides who counts, and src/results.stet and src/confusion.stet work out the findings. src/redraws.stet and src/comparison.stet follow a redraw from one pass to the next, and src/reminders.stet lists what's left to redraw. Read AGENTS.md before you change anything.

The page uses the starter's look, data_table, zoomable, uploads, combobox, dialog, menus, toasts and tooltips. It leaves out tabs, since the results are one page that can be printed whole, and sortable, since the numbers on the wall set the order. The comparison and "To redraw" are cards and not a data_table, since they're built around pictures and have nothing to sort. The page also leaves out typing, whose saver needs a revision stored with each text to settle edits between people, since a reason has just one author. share/picture_metadata.stet and site/src/shrink.stet are written by hand because this copy of Stet has no extra/exif or extra/page_photo.

## Putting it online
Stet's web pages are experimental, so expect some bugs in the toolchain itself.

Run `stet release --target x86_64-linux-gnu`, which proves and tests the app and builds it in out/. Copy everything in out/ to the server, and run out/main with these settings in its environment:
- HOST=0.0.0.0 serves other machines, and PORT is 8080 by default. HOSTS lists the names that people call it by, separated by commas, such as notes.example.com or a router's nas.lan or nas.fritz.box. The server refuses any other, apart from an address or a local name such as localhost.
- STET_BEHIND_PROXY=https says that a proxy in front of it handles TLS. With no proxy, as on a local network, set it to `none`. Passwords and cookies then travel unencrypted.
- DATA is the folder that it saves in, which has to be on a disk that lasts. After the first start, set DATA_THERE=1, so that it won't start empty if that disk is missing. To back it up, stop the server and copy the whole folder. Never copy it while the server is running.
- ADMIN_EMAIL and ADMIN_PASSWORD add an admin. Use an address that's yours, since its mail can reset the password. If no admin can sign in, a new address adds another.
- SMTP is the mail relay's HOST:PORT, and SMTP_LOGIN is user:password@HOST if it needs a login. MAIL_FROM is the sender's address, and SITE_URL is where a mail's links lead.

Stet's extra tools are a separate download, which this copy doesn't have. With them, `stet release --verify` also verifies the build. `stet deploy docker` then adds a Dockerfile and out/backup, and `out/backup --from FOLDER --to NEW_FOLDER` makes a backup.

Anyone who can reach the site and confirm an email address can join, and see every round's pictures. For unannounced work, or to guard against second accounts, set `anyone_may_join` to false in share/joining.stet, and invite people from the People screen. Admins can demote or disable each other.
