# Reviews

## 2027-01-09, of commit 2b9b63f
I read the server and the page, and drove the built server from Python and from Chromium. I tried:
- Two passes of 99 sketches with pictures, 24 roles and 20 guessers, with the table's sorting, the download, "To redraw" and "My sketches". The results were the same after a kill, and no page took over 3 seconds.
- Guessing on a slow line, offline, from two devices, through a restart and as the round closed. Each answer was saved, or the guesser was told.
- A visitor, six people pinning one number at once, and an art director inviting or withdrawing people above their rank.
- Leaving, reloading and editing the form for a redraw, odd names for teams and roles, and pictures that were damaged, huge, replaced or removed.

I found no wrong count, flag or verdict, and no way to read someone's intended role before closing.

### Bugs, worst first
**1. A picture that the artist replaced can be the one that stays.**
- *Input:* Ann has pinned Nos. 1 to 4, and her line sends 1 Mbit/s. A few seconds apart, she chooses a photo-sized picture for No. 2, small ones for Nos. 3 and 4, and wrong.png for No. 1, which is A4 at 600 dpi (7,016 by 9,921 pixels, 1.7 MB). Five seconds later, while the list still has all four, she chooses a small right.png for No. 1.
- *Right answer:* No. 1 has right.png, which she chose last. The one that she replaced may have the role written on it, and no picture can change once guessing opens.
- *What it did:* Both left the list with no notice, and guessers were served wrong.png, in 3 tries of 3. On a fast line with nothing else to send, it sometimes happens when the two are chosen within a second.

**2. A JPEG that the browser can only show part of is accepted.**
- *Input:* Cut a 300 by 400 JPEG halfway through its scan, add its end marker (FF D9), and choose it to replace a sketch's picture.
- *Right answer:* It's refused as damaged, and the earlier picture stays. NOTES.md says that of a picture that the browser "can only show part of".
- *What it did:* It replaced the earlier picture with no warning, and its lower half is flat gray. It's the same with a twentieth of the scan left, with the rest of the scan zeroed, and for a file of over 1 MB. Without the end marker it's refused.

**3. In the Edit dialog, a redraw keeps the clues of the original that it no longer redraws.**
- *Input:* In pass 1, Ann's No. 1 is a Healer with the clues "Satchel", and her No. 2 a Mage with "Staff". In pass 2 she presses "Redraw" on No. 1, and pins it as No. 7 without touching the clues. She then edits No. 7, chooses No. 2 as its original, and saves.
- *Right answer:* Mage, with "Staff". She never typed the clues, and NOTES.md says "Choosing another replaces clues that were only filled in", as the pinning form does.
- *What it did:* It changed the role, and saved a Mage with the clues "Satchel".

**4. A character that doesn't show can still make another team.**
- *Input:* Ann is on "Bo's team", and has work in an open round. Cy chooses that name followed by U+2800, a blank Braille cell, and answers.
- *Right answer:* Cy is refused, by rule 4. NOTES.md says that names are the same if they differ only "in characters that don't show".
- *What it did:* Cy was counted, and the People screen shows the two teams exactly alike. This is unlikely to happen by accident.

### For the owner to decide
I saw each of these. NOTES.md or README.md allows it, or doesn't rule it out, but it could hurt someone.
- **Should a curly apostrophe make another team?** Someone on "Bo’s team", as a phone may type it, answered a round from "Bo's team" and was counted. The form suggests the existing team, but saves what was typed. A hyphen and a non-breaking hyphen differ too.
- **Should a pair have "come apart" when most people still swap it?** With 3 as the chosen number and three people counted, two of them swapped the redraws. The page said "came apart" just under two verdicts of "Misread".
- **Should an art director be able to change their own team?** One left the artists' team, answered, closed the round and went back. They were counted, and the results don't say so.
- **Should reasons be shown when only one person was counted?** In that same round, every member could read that person's guesses and reason, though the questionnaire says that the results won't show their name.
- **Should a nearly erased label be wiped too?** Red marks at an opacity of 1 in 255 can't be seen, and are still in the file that guessers get. A soft eraser can leave those.
- **Should anyone with an email address be able to join?** A new account gets every round's pictures at once, and can answer under any team that it makes up.
- **Should the server refuse a picture with no pixels?** Called directly, it saved a PNG that had only its signature and its end.
- **May a role have a comma?** Typing "Thief, retired" adds two roles, "Thief" and "retired", though the form says "Type any role".

## 2027-01-09, second review, of commit 5dde18e
The program is the same as above, so I looked where that review didn't, again from Python and Chromium. I tried:
- Printing, in light and dark, with 24 roles and with 40 pictures. Each main screen on a phone, and the download with odd titles and roles such as `=1+1` and `__proto__`.
- Invitations, sign-out and Back, a session that ends with a dialog open, a change of user in mid-round, the mail settings, and plain http under a local name.
- Two art directors editing one round's settings, confirmations left open while the round or the page changed, and leaving the pinning form while it waited. Reasons typed with pauses, an input method and emoji.
- Starting on data from commit aa16e2d, with a round at each stage, and following one with a next pass.
- Two passes of 99 sketches with 100 guessers, a chain of 40 passes, and 50 people guessing at once. The slowest page that I timed took under 2 seconds.

I found no wrong count, flag or verdict, and no way to read someone's intended role before closing. I couldn't try a backup, since this copy of Stet can't make out/backup.

### Bugs, worst first
All four are small.

**5. On a phone, the table "By role" can show no counts at all.**
- *Input:* Close a round with Nos. 1 to 16 meant as Healer, No. 17 as Mage and No. 18 as Guard. On a screen 390 pixels wide, press "By role", and scroll the table sideways.
- *Right answer:* The counts come into view, since this is the table that SPEC.md asks for.
- *What it did:* "Healer No. 1, 2, 3, …" filled the width and stayed there, and none of the nine counts could be seen at any position. With 14 Healers, or nine sketches of a "Traveling spice merchant", the counts pass through a gap that's too narrow for their headings. "By sketch" can still be read.

**6. No role can be added to an old round that lists two look-alike roles.**
- *Input:* With commit aa16e2d, set up a round that lists "Town guard" and "Town  guard" (two spaces), and pin a sketch. Start today's server on that data, add "Cook" in the round's settings, and save.
- *Right answer:* Cook is added. NOTES.md allows such an old round, and says "Roles can be added during pinning".
- *What it did:* It refused with "Sketches have been pinned, so roles can be added but not removed", though none was removed.

**7. Roles that begin with an accented letter aren't in alphabetical order.**
- *Input:* Set up a round with Éclaireur, Archer, Voleur, Évêque and Forgeron.
- *Right answer:* Archer, Éclaireur, Évêque, Forgeron, Voleur. NOTES.md says that a round offers its roles "in alphabetical order".
- *What it did:* It listed Archer, Forgeron, Voleur, Éclaireur, Évêque.

**8. Pinning just after choosing a damaged picture loses the good one.**
- *Input:* In the pinning form, choose a good picture, and then a 48 MB PNG that's cut short. Press "Pin it" at once, before the form has refused it.
- *Right answer:* The sketch has the good picture. NOTES.md says "Any earlier picture stays, whether it's on the wall or waiting to be pinned".
- *What it did:* The sketch was pinned with no picture, and the page said that the file was damaged. That was in 2 tries of 3 after 0.1 seconds, and 1 of 4 after 0.3, so it's unlikely by hand.

### For the owner to decide
I saw each of these, and none is ruled out.
- **Should a printout show the guesses of whoever printed it?** Its first page has their name, and each sketch has "You said Mage." Where they alone chose a role, that shows who wrote the reason above it, such as "Looks amateurish". The questionnaire says that the results won't show their name.
- **Should an artist's move take their sketches to the new team?** Ann moved from Characters to QA during guessing. All three finished answers from QA were set aside, and her old teammate Bo answered and was the only one counted. The round's panel gave the number set aside, but neither the move nor the closing confirmation warned of it.
- **Should the chosen number grow with the turnout, or come with a warning?** With the default of 3, and 100 people who were right two times in three and otherwise guessed at random, 99 sketches gave 1,342 confused pairs, though 67 of the sketches "read clearly". That next pass printed as 508 pages.
- **Should a reason stay when its guess changes?** A guesser chose Healer, wrote of a satchel, and changed to Thief. The reason stayed in its field, and was saved as their reason for Thief.
- **Should the pinning form wait for the last sketch's picture?** At 1 Mbit/s, for about four seconds after a 1 MB picture began to send, the next form had no "Redraw of" field, and "Pin it" said "This form hasn't finished loading". On a slower line, a second press waited until that picture had gone. Nothing was lost.
