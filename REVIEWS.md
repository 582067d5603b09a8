# Reviews

## 2027-01-09, of commit 2b9b63f
I read the server and the page, and drove the built server from Python and from Chromium. I tried:
- Two passes of 99 sketches with pictures, 24 roles and 20 guessers, with the table's sorting, the download, "To redraw" and "My sketches". The results were the same after a kill, and no page took over 3 seconds.
- Guessing on a slow line, offline, from two devices, through a restart and as the round closed. Each answer was saved, or the guesser was told.
- A visitor, six people pinning one number at once, and an art director inviting or withdrawing people above their rank.
- Leaving, reloading and editing the form for a redraw, odd names for teams and roles, and pictures that were damaged, huge, replaced or removed.

I found no wrong count, flag or verdict, and no way to read someone's intended role before closing.

### Bugs, worst first
**1. A picture that the artist replaced can be the one that stays.**
- *Input:* Ann has pinned Nos. 1 to 4, and her line sends 1 Mbit/s. A few seconds apart, she chooses a photo-sized picture for No. 2, small ones for Nos. 3 and 4, and wrong.png for No. 1, which is A4 at 600 dpi (7,016 by 9,921 pixels, 1.7 MB). Five seconds later, while the list still has all four, she chooses a small right.png for No. 1.
- *Right answer:* No. 1 has right.png, which she chose last. The one that she replaced may have the role written on it, and no picture can change once guessing opens.
- *What it did:* Both left the list with no notice, and guessers were served wrong.png, in 3 tries of 3. On a fast line with nothing else to send, it sometimes happens when the two are chosen within a second.

**2. A JPEG that the browser can only show part of is accepted.**
- *Input:* Cut a 300 by 400 JPEG halfway through its scan, add its end marker (FF D9), and choose it to replace a sketch's picture.
- *Right answer:* It's refused as damaged, and the earlier picture stays. NOTES.md says that of a picture that the browser "can only show part of".
- *What it did:* It replaced the earlier picture with no warning, and its lower half is flat gray. It's the same with a twentieth of the scan left, with the rest of the scan zeroed, and for a file of over 1 MB. Without the end marker it's refused.

**3. In the Edit dialog, a redraw keeps the clues of the original that it no longer redraws.**
- *Input:* In pass 1, Ann's No. 1 is a Healer with the clues "Satchel", and her No. 2 a Mage with "Staff". In pass 2 she presses "Redraw" on No. 1, and pins it as No. 7 without touching the clues. She then edits No. 7, chooses No. 2 as its original, and saves.
- *Right answer:* Mage, with "Staff". She never typed the clues, and NOTES.md says "Choosing another replaces clues that were only filled in", as the pinning form does.
- *What it did:* It changed the role, and saved a Mage with the clues "Satchel".

**4. A character that doesn't show can still make another team.**
- *Input:* Ann is on "Bo's team", and has work in an open round. Cy chooses that name followed by U+2800, a blank Braille cell, and answers.
- *Right answer:* Cy is refused, by rule 4. NOTES.md says that names are the same if they differ only "in characters that don't show".
- *What it did:* Cy was counted, and the People screen shows the two teams exactly alike. This is unlikely to happen by accident.

### For the owner to decide
I saw each of these. NOTES.md or README.md allows it, or doesn't rule it out, but it could hurt someone.
- **Should a curly apostrophe make another team?** Someone on "Bo’s team", as a phone may type it, answered a round from "Bo's team" and was counted. The form suggests the existing team, but saves what was typed. A hyphen and a non-breaking hyphen differ too.
- **Should a pair have "come apart" when most people still swap it?** With 3 as the chosen number and three people counted, two of them swapped the redraws. The page said "came apart" just under two verdicts of "Misread".
- **Should an art director be able to change their own team?** One left the artists' team, answered, closed the round and went back. They were counted, and the results don't say so.
- **Should reasons be shown when only one person was counted?** In that same round, every member could read that person's guesses and reason, though the questionnaire says that the results won't show their name.
- **Should a nearly erased label be wiped too?** Red marks at an opacity of 1 in 255 can't be seen, and are still in the file that guessers get. A soft eraser can leave those.
- **Should anyone with an email address be able to join?** A new account gets every round's pictures at once, and can answer under any team that it makes up.
- **Should the server refuse a picture with no pixels?** Called directly, it saved a PNG that had only its signature and its end.
- **May a role have a comma?** Typing "Thief, retired" adds two roles, "Thief" and "retired", though the form says "Type any role".
