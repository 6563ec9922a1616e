# Reviews

## 2027-01-08, at cb16a8e

I played the built page in Chromium, by mouse, touch and keys. I tried two tabs, full storage, damaged saves, double clicks and taps, ending a round while ahead and behind, the three phone sizes in 24 states of play, and a match of 182 throws through to its picture. Off the page, I ran the rules through 600 matches to 13 (52,916 throws), and each came back from its save exactly as it was played. I found two bugs.

Both start from case 1 of TICKET.md after five throws, where the page says "You hold 1 point". That's `holding(5)` in site/src/helpers.tests.

### Bugs

**1. After a save has failed, "Carry on here" brings back the tab's own old match, and its next throw wipes out the other tab's.**

1. In tab A, fill the site's storage (`set_storage_full(true)` in a test), and press Throw. The page says that it couldn't save. Free the storage again.
2. Open tab B. Press End the round and Next round, and throw the jack and a ball. It's round 2, 1 to 0, and that's saved.
3. In tab A, press Throw, then Carry on here, then Throw.

The right answer: A stops as soon as B plays, and Carry on here brings it to round 2, 1 to 0. README.md says that the other tabs "stop, and offer to carry on from there", and that one that's behind "never saves over another's throws, placings or endings".

What it did: A didn't stop, and still offered End the round, which the ticket rules out in a tab that's behind. The first Throw brought "Play has gone on in another tab". Carry on here then showed A's own round 1, 0 to 0, and the second Throw saved over B's match. After a reload, B was at round 1, 0 to 0 too, and the page offers no way back. In the same way, a save in round 10 with 74 throws became one with 7.

**2. After a mouse click on Sound, Help or New match, Space presses that button again, and doesn't throw.**

Click Sound, line up with the arrow keys, and press Space. Or click Help and Back to the yard, or New match and Cancel, and press Space.

The right answer: a ball is thrown. README.md says "Space throws or places, unless you've tabbed to a button", and Tab was never pressed.

What it did: nothing was thrown. The sound that I'd just turned off came back on, or the dialog that I'd just closed opened again. So someone who clicks Help to learn the keys finds that Space only reopens the help. Space threw again after a click on the yard.

### For the owner to decide

- **Should End the round ask first, when it would lose the match?** In a match to 3, with "Margot holds 4 points" and a ball in my hand, one tap gave "Margot wins, 4 to 0", which can't be taken back. At 390 by 664 the button is 20 pixels above Shoot.
- **Should a second press on Carry on here do nothing?** Space twice, 0.2 s apart, caught up and then threw a ball before I'd seen the yard. A double click moved my aim from 4.3° right and 4.01 m to straight and 2.50 m. After Next round, a spare press does no harm.
- **Should the page say when it has refused a save?** One that's cut short, or that ends a round too soon, opens as a new match without a word, and the first throw replaces it.
- **Should a failed save be tried again?** Five minutes after storage had room again, a reload still took back the last throw. The page had warned that it couldn't save, and the next throw or ending does save it all.
- **Two tabs that throw in the same instant lose one throw,** as README.md says. In each of eight tries, the tab whose throw was lost stopped and offered Carry on here.
- **The jack's warning can give the wrong reason,** as README.md allows. Aimed 30° right and 7.75 m, it said "Too long", and the jack then missed as "Too short", at 3.82 m.

## 2027-01-08, a second look, at 3f80841

I looked where the review above didn't, and didn't try its two bugs again. The code hasn't changed since. I found two more, both in what the page shows. Neither loses a match or changes a score.

In Chromium, I tried the built page with a graphics reset, a browser crash, blocked storage, a hidden tab, Back to a page that had fallen behind, dark and high-contrast themes, 12 more window sizes, keys in dialogs and on sliders, and double taps on the dialogs' buttons. I played a match against each neighbor by touch (160 throws), turning the phone and reloading at random, and checked the turns and scores against the distances that the page gave. A save of 152 throws opened in 1.3 s, or 3.2 s on a processor slowed six times, and a yard that I'd played on was the same after a reload, pixel for pixel. Off the page, I swept the aim over the yard at 32 pairs of loft and backspin, and ran 90 matches to 13, in which no ball was left moving, in the air or more than a millimeter inside another.

### Bugs

Both start from `holding(5)`, as above.

**3. After the browser's graphics restart, the yard goes black, and then comes back without its earth or its dents.**

A browser does this when a graphics driver resets, and a phone may when it's short of memory. I forced it, and haven't seen it happen by itself.

1. Start Chromium with `--enable-gpu --use-gl=angle --use-angle=swiftshader --enable-unsafe-swiftshader --enable-gpu-rasterization --ignore-gpu-blocklist`, and open the match.
2. Send the DevTools command `Browser.crashGpuProcess`. The canvas gets `contextlost`, and then `contextrestored`.
3. Wait, press the left arrow, and play on.

The right answer: the yard comes back as it was, with its five craters. SPEC.md says that dents persist for the whole match, and the player has to see them to allow for them.

What it did: the yard was still black 20 seconds later. After the arrow key, the balls and the boards stood on flat green, with no earth, dents or vines, and the next round began that way too. A throw brought back only a strip of earth along its own track. The page said nothing, though a reload mends it. The closing picture also goes blank, until the sun is moved.

**4. In a high-contrast theme, the racks and the Sound button can't be seen.**

Open the match with `forced-colors: active`, light or dark, which is what a Windows contrast theme sets, and DevTools can emulate.

The right answer: my rack shows three balls and Margot's none, and Sound stands beside Help.

What it did: both racks were blank, so nothing said how many balls I had. There was only empty space where Sound is. In the measure, the balls that say whose each length is were blank too.

### For the owner to decide

- **Should Throw fit smaller screens?** README.md says "On a phone, held either way, all that a throw needs is in view at once", but only three sizes are tested. At 375 by 553, a small phone with the browser's bars showing, Throw is wholly below the screen, and at 320 by 568 most of it is. It's also below a window of 960 by 540.
- **Should the warning of a failed save keep clear of Throw?** With the site's storage blocked, at 390 by 664 and 390 by 800, it lies over Throw, and takes the tap, until it's dismissed. After that, later throws go unsaved without another warning.
- **Should a double tap on a dialog's button reach a slider under it?** At 390 by 664, Back to the yard changed my backspin from 0% to 40%, and Cancel turned my aim from 4.3° to 6.8°. At 844 by 390, Back to the yard changed my distance from 4.01 m to 2.50 m. No double tap threw a ball.
- **Should a lob with full backspin run on from a side board?** With Lob, backspin 100% and 25° right, the ring is on the aim at 4.50 m, and 1.7 m past it at 4.55 m, where the ball touches the board. The ring does show this. A Roll, Toss or Lob with its own loft and backspin stops within 2 cm of its aim along the boards.
