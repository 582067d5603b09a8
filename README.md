# Which Sketch Is the Healer

A matching questionnaire for a studio's wall of character sketches. Artists pin numbered sketches and say in secret which role each is meant to suggest. Colleagues from other teams choose a role for every number. When the art director closes the round, everyone gets a table of intended roles against guesses, with the pairs that were confused both ways and the roles that drew guesses from many others. In the next pass, artists see what they have left to redraw and mark what they've redrawn, and its results say whether that worked.

## Starting it
    ADMIN_EMAIL=you@example.com ADMIN_PASSWORD=a-long-password stet run --watch

That needs Node 22.15 or later. Open http://127.0.0.1:8081 and sign in as that admin, who can set up rounds and make other people art directors. Everyone else creates an account, with a code that `stet run` prints in place of mailing it. To try a whole round, you need two accounts on different teams.

NOTES.md has the rules. In the code, start at src/state.stet for the data, src/rules.stet and src/access.stet for who may do what, src/turnout.stet for who counts, src/results.stet and src/confusion.stet for the findings, src/redraws.stet and src/comparison.stet for following a redraw from one pass to the next, and src/reminders.stet for what's left to redraw. The page is in site/src/.

## What's proved
`stet prove` shows these for every input. It takes the store and the sign-in on trust, and says nothing of timing, or of a call that panics.

**Secrets**
- **Intended roles, guesses and the marks that say what's a redraw are hidden until closing.** Only three functions can look inside one, and they give it to nobody but its owner until the round is closed. Before then, changing someone else's makes no difference to the reply or the refusal of any of the ten queries that read those tables, whichever round is asked about. That covers adding or removing a mark. src/secrets.stet lists them by hand. That the other routes give nothing away is only tested.
- **The wall doesn't name a sketch's artist before closing,** except to that artist or an art director. An artist's teammates do learn that their team has work there. That nothing else gives the artist away is only tested.
- **The results don't show who made a guess or gave a reason.** If two people who were counted trade their guesses for a sketch, nobody's results, comparison, "To redraw" list or "My sketches" page changes. That's no help if only one or two were counted. That the other routes don't show it is only tested.

**Answers**
- **No call saves a guess by an artist in a round that has their work,** or by someone who is on an artist's team at the time, or outside the guessing stage.
- **Everyone else with a team can answer.** Their choice of any listed role for a pinned sketch is accepted and saved as they gave it, and so is their reason. Neither changes another guess.
- **Two spellings of one team are saved as one name,** whether a member chooses it or an art director corrects it. Neither spelling can answer that team's round. What counts as the same name is up to src/names.stet, which is only tested.

**Results**
- **Closing counts exactly those who chose a role for every number, and aren't then on an artist's team or disabled,** each of them once. Every other guesser who is on such a team or disabled is set aside, and isn't also among those who didn't finish. The art director's figures before closing are only tested.
- **After closing, no change to a team or an account changes who is counted.** Who was set aside is saved with the round, and can't change. A round that was closed by an earlier release has nobody set aside.
- **Nobody's results, comparison, "To redraw" list or "My sketches" page depends on what a guess or a reason that was set aside says.** The results give the right number of those people, and tell each reader whether they're one.
- **The counts that the server sends are those of the saved guesses** of the people who count, for every sketch and every role.
- **A pair is flagged exactly when** its sketches are meant as different roles, and each was given the other's at least the number of times that's saved for that round.
- **The magnets and the verdicts are exactly those that NOTES.md's rules give,** from the same guesses. A role that was only ever chosen correctly isn't a magnet, a sketch that over a third got wrong doesn't "read clearly", and one that half got right isn't "misread".
- These stop at the reply of `results.of`. Which reasons are in it, the order of the findings, that none is listed twice, and picking out an artist's own for "My sketches" are only tested.

**Rounds and sketches**
- **A round only moves forward,** and only an art director changes it. It's saved with the numbers that they chose, and an open one can always be closed. Once guessing has begun, its sketches, their intended roles and its list of roles are fixed, unless the whole round is deleted. A change of settings that leaves the roles alone is accepted. That any other valid request to set up, change, open or delete one is accepted is only tested.
- **No round lists a role twice,** letter for letter. A list that's new or edited doesn't have two that read the same either, though an old one may.
- **Anyone with a team can pin a sketch** under a free number during pinning, with no mark or one that's allowed, and it's saved with the listed role and the mark that they gave. An edit that's accepted saves the role, the clues and the mark as they were typed. Every sketch has an intended role, which belongs to its artist.
- **Nobody pins or guesses in another's name,** or changes another's sketch, though an art director can take one down. Only an art director changes a team that's been chosen.

**Passes and redraws**
- **A round only follows one that's closed,** and goes on following it until that's deleted.
- **No call saves a redraw with another artist or another role than its original.** Which names are the same role is up to src/names.stet, which is only tested. Only its artist sets a mark, and only during pinning.
- **A mark changes no count, verdict or flag,** since the claims about the results above work those out without reading one.
- **A comparison agrees with each round's own results.** It lists just the marked sketches, each beside its original, with the figures and the verdicts of their own rounds, and the change that NOTES.md's rule gives. It lists just the pairs that are flagged in the earlier round, with a line for every pairing of their redraws. Each line has this round's two counts and the finding that's due, so it never says that a flagged pair came apart. The number who had guessed before is that of the people counted who have a guess saved in the earlier round.
- These stop at the reply of `passes.compare`. That no pairing is listed twice, the roles that a line names, the download, the originals that an artist is offered, and the earlier versions in "My sketches" are only tested.
- **Deleting a round leaves none following it,** and removes the marks of those that did. No other round loses a sketch, an intended role or a guess.

**What's left to redraw**
- **An artist's list agrees with the earlier round's results,** under its chosen number as that is now. It has just their own sketches that are misread or in a flagged pair there, each with that round's figures and the numbers of its redraws in this one, and just the flagged pairs that have a sketch of theirs. It's empty unless the round is in pinning and follows another.
- **A pair "will be retested" only if both its sketches have a redraw saved in this round,** and always does then if both are the reader's. It's "waiting for" just those of the reader's own that have none. A pair that's shared with another artist never "will be retested", since their marks are secret. NOTES.md has that as an open question.
- These stop at the reply of `reminders.mine`. The order of the numbers, what "Redraw" fills in, whether this round lists a sketch's role, and that an open page keeps up are only tested.

## What's checked as it runs
Every change is also tested against the rules in src/state.stet, and saves nothing if it breaks one. One of those isn't proved: that only an art director sets someone else's name. A new release tests the rows that it starts with for a sketch's number and intended role, for a redraw's artist and role, for a role that's listed twice and for the spelling of teams, and won't start if they're wrong.

## What's only tested
`stet test --scripts` covers the rest, with several people in simulated tabs, lost replies and restarts. Nothing about the page is proved, including the figures on each screen.
- src/secrets.tests changes an intended role, a mark, a guess, a sketch's artist or a reason's author, and has others call every route to look for a difference.
- src/races.tests has six races of four calls. With `--thorough`, each starts its calls in all 24 orders, with five different gaps.
- src/names.tests retypes the names of teams and roles in ways that read the same.
- share/picture_metadata.tests tries to get text through each kind of JPEG segment and 23 kinds of PNG chunk. Text among pixels that aren't fully transparent, or hidden on purpose in the numbers for colors or a JPEG's tables, would get through.
- test/pictures.py sends erased, damaged and untidy pictures through the page in Chromium, and compares what's served with how the artist's file looks. No other browser has been tried.
- test/largest_round.py runs 99 sketches through the built server, and recounts the results in Python. test/largest_passes.py does that for three passes of 99, with their comparisons, "To redraw" and "My sketches".

Three things hold only for pictures that are sent through the page: a fully transparent pixel keeps nothing of what was drawn there, a picture that the browser can't show is refused, and a JPEG with stray bytes between its segments is accepted. The server never decodes a picture. If it's called directly, it keeps the pixels and the palette as they came, even damaged ones, and refuses such a JPEG. Pictures that an earlier release saved stay as they are, so send one again to have it wiped.

The app can't stop someone from making a second account, naming the wrong team, or writing the role on their drawing. An art director who notices one of the first two before closing can disable the account or correct the team.

## Stet's parts
The page uses the starter's look, data_table, zoomable, uploads, combobox, dialog, menus, toasts and tooltips. It leaves out tabs, since the results are one page that can be printed whole, and sortable, since the numbers on the wall set the order. The comparison and "To redraw" are cards and not a data_table, since they're built around pictures and have nothing to sort. The page also leaves out typing, whose saver needs a revision stored with each text to settle edits between people, since a reason has just one author. share/picture_metadata.stet and site/src/shrink.stet are written by hand because this copy of Stet has no extra/exif or extra/page_photo.

## Putting it online
Stet's pages are experimental, and `stet doc KNOWN.pages` lists their known bugs.

For a hosting service, run `stet release --verify --target x86_64-linux-gnu` and then `stet deploy docker`, which adds a Dockerfile and out/backup. Ship everything in out/, and give it these settings. `stet doc DEPLOY BACKUPS` has the rest.
- HOST=0.0.0.0 serves other machines, and PORT is 8080 by default. HOSTS lists the names that people call it by, separated by commas, such as notes.example.com or a router's nas.lan or nas.fritz.box. The server refuses any other, apart from an address or a local name such as localhost.
- STET_BEHIND_PROXY=https says that a proxy in front of it handles TLS. With no proxy, as on a local network, set it to `none`. Passwords and cookies then travel unencrypted.
- DATA is the folder that it saves in, which has to be on a disk that lasts. After the first start, set DATA_THERE=1, so that it won't start empty if that disk is missing. Back it up with `out/backup --from FOLDER --to NEW_FOLDER`, and never with cp.
- ADMIN_EMAIL and ADMIN_PASSWORD add an admin. Use an address that's yours, since its mail can reset the password. If no admin can sign in, a new address adds another.
- SMTP is the mail relay's HOST:PORT, and SMTP_LOGIN is user:password@HOST if it needs a login. MAIL_FROM is the sender's address, and SITE_URL is where a mail's links lead.

Anyone who can reach the site can join and see its pictures. For unannounced work, set `anyone_may_join` to false in share/joining.stet, and invite people from the People screen. Admins can demote or disable each other.
