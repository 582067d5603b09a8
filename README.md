# Which Sketch Is the Healer

A matching questionnaire for a studio's wall of character sketches. Artists pin numbered sketches and say in secret which role each is meant to suggest. Colleagues from other teams choose a role for every number. When the art director closes the round, everyone gets a table of intended roles against guesses, with the pairs that were confused both ways and the roles that drew guesses from many others.

## Starting it
    ADMIN_EMAIL=you@example.com ADMIN_PASSWORD=a-long-password stet run --watch

That needs Node 22.15 or later. Open http://127.0.0.1:8081 and sign in as that admin, who can set up rounds and make other people art directors. Everyone else creates an account, with a code that `stet run` prints in place of mailing it. To try a whole round, you need two accounts on different teams.

NOTES.md has the rules, and the questions that the brief left open. In the code, start at src/state.stet for the data, src/rules.stet and src/access.stet for who may do what, and src/confusion.stet for the findings. The page is in site/src/.

## What's proved
`stet prove` shows these for every input. It takes the store and the sign-in on trust.

- **Intended roles and guesses are hidden until closing.** Only two functions can look inside one, and they give it to nobody but its owner until the round is closed. Before then, changing someone else's makes no difference to the wall, the answers or the results that a user is sent. That the other routes give nothing away is only tested, and that test can't make up calls to the three that upload a picture, give an account a role or reset a password.
- **No call saves a guess by an artist in a round that has their work,** or by someone on an artist's team, or outside the guessing stage. The check that decides lets everyone else with a team answer. That their guess is then saved is only tested.
- **A pair is flagged exactly when** its sketches are meant as different roles, and each was given the other's at least the chosen number of times. Gathering the guesses for that, and showing the answer, are only tested.
- **A round only moves forward,** and only an art director changes it. Once guessing has begun, its sketches, their intended roles and its list of roles are fixed, unless the whole round is deleted.
- **Nobody pins or guesses in another's name,** or changes another's sketch, though an art director can take one down. Only an art director changes a team that's been chosen.
- **A role that was only ever chosen correctly isn't a magnet,** and a sketch that over a third got wrong doesn't "read clearly". The rest of those two rules is only tested.

## What's only tested
`stet test --scripts` covers the rest, with several people in simulated tabs, races, lost replies and restarts. That includes counting only those who answered every number, hiding who drew a sketch, taking the text out of pictures, and the figures on each screen. Nothing about the page is proved. test/largest_round.py runs 99 sketches through the built server, and recounts the results in Python.

The app can't stop someone from making a second account, naming the wrong team, or writing the role on their drawing.

## Stet's parts
The page uses the starter's look, data_table, zoomable, uploads, combobox, dialog, menus, toasts and tooltips. It leaves out tabs, since the results are one page that can be printed whole, and sortable, since the numbers on the wall set the order. src/picture_metadata.stet and site/src/shrink.stet are written by hand because this copy of Stet has no extra/exif or extra/page_photo.

## Putting it online
Stet's pages are experimental, and `stet doc KNOWN.pages` lists their known bugs.

For a hosting service, run `stet release --verify --target x86_64-linux-gnu` and then `stet deploy docker`, which adds a Dockerfile and out/backup. Ship everything in out/, and give it these settings. `stet doc DEPLOY BACKUPS` has the rest.
- HOST=0.0.0.0 serves other machines, and PORT is 8080 by default. HOSTS lists the names that people call it by, separated by commas, such as notes.example.com or a router's nas.lan or nas.fritz.box. The server refuses any other, apart from an address or a local name such as localhost.
- STET_BEHIND_PROXY=https says that a proxy in front of it handles TLS. With no proxy, as on a local network, set it to `none`. Passwords and cookies then travel unencrypted.
- DATA is the folder that it saves in, which has to be on a disk that lasts. After the first start, set DATA_THERE=1, so that it won't start empty if that disk is missing. Back it up with `out/backup --from FOLDER --to NEW_FOLDER`, and never with cp.
- ADMIN_EMAIL and ADMIN_PASSWORD add an admin. Use an address that's yours, since its mail can reset the password. If no admin can sign in, a new address adds another.
- SMTP is the mail relay's HOST:PORT, and SMTP_LOGIN is user:password@HOST if it needs a login. MAIL_FROM is the sender's address, and SITE_URL is where a mail's links lead.

Anyone who can reach the site can join and see its pictures. For unannounced work, set `anyone_may_join` to false in share/joining.stet, and invite people from the People screen. Admins can demote or disable each other.
