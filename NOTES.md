# Notes

## Open questions about the spec
None.

## Rules that must always hold
A round goes through three stages: pinning, guessing and closed.

| Who | May see | May do |
|-|-|-|
| A visitor | Nothing | Join, or sign in |
| A member | Every round, its numbers and its pictures. Their own intended roles, marks and guesses. The results of a closed round, and its comparison with the last pass | Change their name, and choose their team once. Pin, change, mark as redraws and take down their own sketches during pinning. Answer a round during guessing |
| An art director | The same, and who drew each sketch, how many people have answered or would be set aside, and everyone's email address | The same, and set up, open, close and delete any round. Take down any sketch during pinning. Correct anyone's team, including their own, and invite or disable members |
| An admin | The same | The same, and make people art directors or admins |

1. Until a round is closed, nobody can see anyone else's intended role, guess or mark. A mark says whether a sketch is a redraw, and of what.
2. Nobody answers a round that contains their own work, or their team's.
3. A pair is flagged as confused exactly when its sketches are meant as different roles, and each was given the other's at least the chosen number of times.
4. A round counts just those who chose a role for every number, once each, apart from anyone who is on an artist's team or disabled when it closes. No later change to a team or an account changes who is counted.
5. Only an art director sets up, opens, closes or deletes a round, or changes a team that's been chosen.
6. A round only moves forward, and guesses are only made or changed while it's open for guessing.
7. Once guessing has begun, the sketches, their intended roles, their marks and the list of roles don't change. The one exception is that deleting the earlier round removes the marks.
8. Nobody pins or guesses in someone else's name, or changes someone else's intended role.
9. A round can only follow one that's closed, and follows it until that one is deleted.
10. A redraw has the same artist and the same role as its original, and its mark changes no count, verdict or flag.
11. A comparison agrees with each round's own results, and "To redraw" with the earlier round's, under their chosen numbers as those are now.
12. A pair is never said to be one that "will be retested" unless both its sketches have a redraw in this round.
13. Once a tab has finished sending, a sketch's picture is the last that its artist chose there that wasn't refused, or none if they removed it after that.
14. Printed results never show what their reader guessed.

## Other rules that people will notice

### Rounds and roles
- Artists and guessers choose from one list of roles, which the art director writes. A list made of what the artists typed would give their roles away as it grew.
- A round offers 2 to 24 roles, in alphabetical order as far as A to Z goes. An accented letter comes after Z, so Éclaireur follows Voleur. A comma ends a role as it's typed, so "Thief, retired" adds two. Roles that no sketch is meant as are decoys, and several sketches may be meant as the same role.
- Roles can be added during pinning, but none can be removed or respelled while any sketch is pinned. Refusing only the ones in use would show which those are.
- An old round may list two roles that only look alike. It keeps both, and its numbers can still be changed. But no role can be added to it while any sketch is pinned, which is refused as a removal. With none pinned, an edit of its roles keeps only the first of the two.
- A round may have a note for everyone, of up to 500 characters.
- An artist chooses their sketch's number, from 1 to 99, to match the wall. No two in a round are the same.
- A round needs two sketches before it can be opened, and only opens with the sketches that the art director has seen. It can be closed with no answers.
- Deleting a round deletes its sketches, pictures and guesses for good. The rounds that followed it then follow none, even if it followed another, and their redraws become ordinary sketches. If any round follows it, the confirmation says that the comparisons will go too.

### Teams
- Until closing, a sketch counts as the work of the team that its artist is on now, so correcting a team takes effect at once.
- An art director from another team may answer, like anyone else. One can also leave their team, answer its round and go back. Their answers count if they go back after closing.
- A team keeps its first member's spelling. To respell one with several members, an art director moves them all to another name and back.
- People whose team an earlier release saved under two spellings are teammates, though the People screen shows each spelling.

### Guessing
- Each guess is saved as it's made, and can be changed until closing. There's nothing to hand in.
- A guesser may say what made them choose a role. That's saved whenever they pause for a second, so closing a round can catch it half written. It stays if they change their guess. The results show it without their name, however few people answered, though the server does record who wrote it.
- Someone who has moved to an artist's team can't add to their guesses or change them. Moving them back before closing, or enabling a disabled account, restores their answers.
- While guessing is open, the art director's figures leave out whoever would be set aside, and give that number. Nobody can strike answers by hand.
- Someone who was set aside is told so in place of their score, and can still see their own guesses on screen. The results don't name them to anyone else.

### Results
- A role is a magnet when sketches that are meant as enough different other roles were each given it at least the chosen number of times.
- The art director chooses that number of times, and how many roles are enough. Both start at three, whatever the turnout. They can be changed even after closing, and everyone then sees the same new flags.
- A sketch "reads clearly" if at least two thirds chose its role. It's "misread" if some other role was chosen more often than its own, and otherwise "mixed".
- "My sketches" gives the count for the commonest wrong role, as in "4 of 5 got it. 1 took it for Mage." A tie names them all, as in "2 each took it for Guard, Mage and Thief."
- On screen, the table of results is no taller than the window, and scrolls under its first column and its headings. From a width of 340 pixels, any count can be seen together with its row's role and its column's heading.

### Pictures
- A picture is optional, and is a PNG or a JPEG. The server takes up to 10 MB at a time, and 2 GB from one person.
- Its file name, embedded text and color profile are dropped, since any of them might name the role. It stays the right way up. The page first converts a picture that has a profile to sRGB, so its colors outside sRGB are lost.
- The page turns a picture of over 1 MB into a JPEG of at most 2,000 pixels a side. It redraws every smaller PNG, and a smaller JPEG that has a color profile or stray bytes between its segments, within that size and in its own format, whatever the file's name says. That keeps its transparency and its colors, at 8 bits each. A PNG may grow by it, and one that would pass 10 MB is brought within 1,500 pixels a side.
- The page wipes what was drawn in a fully transparent pixel, while one that's only nearly transparent keeps its color. A picture that an earlier release saved isn't wiped until it's sent again.
- The page refuses a picture as damaged if the artist's browser can't decode it. Any earlier picture stays, whether it's on the wall, on its way or waiting to be pinned. A JPEG that's cut short or garbled but has its end marker is accepted, even if half of it shows as gray.
- The server never decodes a picture. If it's called without the page, it keeps the pixels and the palette as they came, even erased or damaged ones, and refuses a JPEG with stray bytes.
- A picture that's replaced while it's on its way is still sent, and may be on the wall until the later one arrives. It never comes back after that, even by "Try again". Canceling a picture leaves the one before it, unless that was replaced in the pinning form.
- While a picture is being sent, the next form to pin or edit a sketch can't be saved until that has gone.
- Opening a round doesn't wait for pictures. An artist can change one just before, and one that's still being sent is refused, with a notice.
- Between two tabs, the picture that arrives last stands. A tab that's been reloaded counts as another.

### From one pass to the next
- A round that's made by "Set up the next pass" follows that earlier round, and several may follow one. Any other follows none. The questionnaire doesn't mention the earlier round.
- An artist may mark a sketch as a redraw of one of their own in the earlier round, which is its original. A sketch may have several redraws. An original whose role this round doesn't list is refused, and so is another role than the original's, by README.md's rule for names.
- Choosing an original fills in its role, as this round spells it, and its clues if none are typed. Choosing another replaces clues that were only filled in. When an edit begins, clues that are word for word those of the sketch's original count as filled in, and any others that aren't blank stay. Removing the mark leaves the role and the clues.
- An artist who gives a redraw its original's number is warned, and may go ahead.
- A closed round that follows another has "Since the last pass" above its table, even if it has no redraws or counted nobody. That says how many of the people counted had made any guess in the earlier round, whether or not they were counted there.
- A redraw is "better" if the share that read it right rose by 20 percentage points or more, without rounding, "worse" if it fell by that much, and otherwise "about the same". It "can't be compared" if either round counted nobody.
- A pair that's flagged in the earlier round is "not retested" unless both sketches have a redraw. Each pairing of their redraws gets the first of these that fits: "too few answers" if fewer were counted than this round's chosen number of times, "still confused" if the two are flagged, "one way" if just one was given the other's role that often, and "came apart".
- An old round may have flagged two sketches whose roles only look alike. If the next pass lists that role once, their redraws are meant as one role, so they're never "still confused", and their two counts are of those who read them right.
- The download of a round that follows another ends with Redraw of, Right before, Counted before and Change, which are empty for a sketch that isn't a redraw.
- In "My sketches", a redraw shows all its earlier versions, oldest first. Once its round is closed, it says how it changed from its original.

### What's left to redraw
- "To redraw" is above the wall, unless it would be empty. Its sketches are in order of number, and its pairs in the order of the earlier round's results. It's only a reminder, so nothing is refused because of it.
- Each sketch is "not redrawn yet", or gives the numbers of its redraws in this round. Only a marked sketch is a redraw.
- One that isn't redrawn yet has a "Redraw" button, which opens the pinning form as if that original had just been chosen. If this round doesn't list its role, it says so instead.
- If a pair's other sketch is someone else's, its line is "waiting for" the reader's own, and then says "yours is redrawn". It adds that whether the other has been redrawn is secret until closing.
