# Reviews

## 2027-01-08, at cb16a8e

I played the built page in Chromium, by mouse, touch and keys. I tried two tabs, full storage, damaged saves, double clicks and taps, ending a round while ahead and behind, the three phone sizes in 24 states of play, and a match of 182 throws through to its picture. Off the page, I ran the rules through 600 matches to 13 (52,916 throws), and each came back from its save exactly as it was played. I found two bugs.

Both start from case 1 of TICKET.md after five throws, where the page says "You hold 1 point". That's `holding(5)` in site/src/helpers.tests.

### Bugs

**1. After a save has failed, "Carry on here" brings back the tab's own old match, and its next throw wipes out the other tab's.**

1. In tab A, fill the site's storage (`set_storage_full(true)` in a test), and press Throw. The page says that it couldn't save. Free the storage again.
2. Open tab B. Press End the round and Next round, and throw the jack and a ball. It's round 2, 1 to 0, and that's saved.
3. In tab A, press Throw, then Carry on here, then Throw.

The right answer: A stops as soon as B plays, and Carry on here brings it to round 2, 1 to 0. README.md says that the other tabs "stop, and offer to carry on from there", and that one that's behind "never saves over another's throws, placings or endings".

What it did: A didn't stop, and still offered End the round, which the ticket rules out in a tab that's behind. The first Throw brought "Play has gone on in another tab". Carry on here then showed A's own round 1, 0 to 0, and the second Throw saved over B's match. After a reload, B was at round 1, 0 to 0 too, and the page offers no way back. In the same way, a save in round 10 with 74 throws became one with 7.

**2. After a mouse click on Sound, Help or New match, Space presses that button again, and doesn't throw.**

Click Sound, line up with the arrow keys, and press Space. Or click Help and Back to the yard, or New match and Cancel, and press Space.

The right answer: a ball is thrown. README.md says "Space throws or places, unless you've tabbed to a button", and Tab was never pressed.

What it did: nothing was thrown. The sound that I'd just turned off came back on, or the dialog that I'd just closed opened again. So someone who clicks Help to learn the keys finds that Space only reopens the help. Space threw again after a click on the yard.

### For the owner to decide

- **Should End the round ask first, when it would lose the match?** In a match to 3, with "Margot holds 4 points" and a ball in my hand, one tap gave "Margot wins, 4 to 0", which can't be taken back. At 390 by 664 the button is 20 pixels above Shoot.
- **Should a second press on Carry on here do nothing?** Space twice, 0.2 s apart, caught up and then threw a ball before I'd seen the yard. A double click moved my aim from 4.3° right and 4.01 m to straight and 2.50 m. After Next round, a spare press does no harm.
- **Should the page say when it has refused a save?** One that's cut short, or that ends a round too soon, opens as a new match without a word, and the first throw replaces it.
- **Should a failed save be tried again?** Five minutes after storage had room again, a reload still took back the last throw. The page had warned that it couldn't save, and the next throw or ending does save it all.
- **Two tabs that throw in the same instant lose one throw,** as README.md says. In each of eight tries, the tab whose throw was lost stopped and offered Carry on here.
- **The jack's warning can give the wrong reason,** as README.md allows. Aimed 30° right and 7.75 m, it said "Too long", and the jack then missed as "Too short", at 3.82 m.
