# Reviews

## 2027-01-09, of commit a672009

Two small bugs, neither of which loses sand or a result, and five things for the owner to decide.

### Bugs

**1. The sand vanishes when the browser restarts its graphics.**

- *Input.* Open `?picture=7` in Chromium, and go to another tab. End the browser's GPU process, as
  a crash or a reset of the graphics driver does. I used the DevTools command
  `Browser.crashGpuProcess`. Go back to the picture.
- *Right answer.* The picture is there, as it was. The browser restores the canvas (it sends
  `contextlost` and then `contextrestored`), and a picture is meant to wait as long as it's left.
- *What it did.* The tray was bare, with the brush, its arrows and the ring still drawn, beside
  "82,705" stray grains. The sand's canvas went from 341,594 painted pixels to none, and had none 30
  seconds later. The sand came back only with a stroke, made blind, which counts in the score. A
  begun sweep vanishes too. On the pouring screen, the stream's banks and water vanish, and the
  sand runs over nothing.

**2. A copy of a tab saves, though it's merely open.**

- *Input.* On `?picture=40`, hold Space for half a second, and wait for the sand to rest. Copy the
  tab by `window.open(location.href)`, which copies its session as "Duplicate" does. Close the first
  tab, and touch nothing in the copy.
- *Right answer.* The saved sweep stays as the first tab left it. README.md says "A tab that's
  merely open writes nothing". A second tab that's opened by its address does leave it alone.
- *What it did.* The copy kept writing `glide/40`, whose step went from 423 to 605 in three seconds.
  So the sweep resumes with its brush somewhere else. I saw no grain or stroke lost this way.

### For the owner to decide

Each was seen. README.md or a ticket allows it, or doesn't say, but it could hurt a player.

1. **Should a tab that's behind warn before it replaces later work?** Open picture 7 in two tabs,
   sweep in one and close it. The other still shows 82,705 strays and 0 strokes. One click on its
   tray replaces the saved sweep, however far along, with no question. Pouring there removes that
   sweep, after a question that speaks only of the untouched picture. It's easy to get two such
   tabs, since an address that names no picture opens the last one brushed.
2. **Should "Every grain is in the heap." wait until the heap rests?** Follow the advice at once on
   picture 12. It says so after 21,425 moments. With the brush lifted, a grain slumps over the ring
   38 moments later, and there are 9 strays within a second and a half, about as long as it takes to
   reach "Pour". That happened on 22 of 24 pictures, chosen for their hearts path or their many
   grains, but on just one for a player who's three moments late. All were finished for good within
   4.3 rounds. The tests stop at the first moment with no strays, so they don't see it.
3. **Is it acceptable to lose a minute when the browser is killed?** I made 30 strokes in about a
   minute and killed Chromium. It resumed with 3, under "Carrying on where you left off."
4. **Should a double click in "My pictures" make a stroke?** The first click opens the picture, and
   the second lands on the tray, if the entry lay over it. A saved sweep went from 14 strokes to 15.
5. **Should an open sweep be saved again once storage is cleared?** With the sweep still on the tray
   and storage emptied, the page gave no warning, and a reload lost the sweep without asking.

### What else I tried, and found right

- **The built page, in Chromium:** a held key at "Pour" and "Start over", two mouse buttons, odd
  addresses, the list's field, Back, a tab opened in the background or during another's first
  stroke, 15 sweeps, storage that's full or blocked, damaged bests, plain HTTP, and the questions'
  buttons in twelve sizes of window. Sweeps saved by the build from before the rims resume.
- **The proved counts, in Chromium:** after random play on pictures 2, 7 and 99999, I decoded the
  saved sand by a script of my own. Each color's count was unchanged, no grain was off the tray, and
  the page's strays, heap and strokes were true.
- **The rims of some 39,800 pictures,** from all through the numbers: the furthest grain is 352.7 to
  355.7 spots out, and there are from 0.8% fewer to 1.5% more grains than with petals.
- **About 100 whole games,** by the bars and by the advice at four latenesses, on pictures of up to
  95,195 grains. Every one was finished.

I didn't try another browser or a real phone, and didn't listen to the sound.

## 2027-01-09, a second review, of commit 7cb3e7b

This looked where the review above didn't. It found one very small bug, which loses no sand, stroke
or result, and six things for the owner to decide. The code hasn't changed, so the findings above
still stand.

### Bugs

**1. Back can replace the saved sweep with an older one, whose brush is somewhere else.**

- *Input.* On `?picture=61` in Chromium, hold Space briefly, and wait for the sand to rest. In the
  same tab, go to the page's bare address, which resumes picture 61. Let the brush glide for ten
  seconds, and press Back.
- *Right answer.* The brush goes on from where it was last left, just past step 892. README.md says
  that opening a picture by any route resumes it "exactly as if you had lifted the brush and never
  left".
- *What it did.* It said "Carrying on where you left off.", but went on from where the first page
  was left, at about step 212. The saved step went from 892 back to 288. Strokes that were made on
  the later page were kept, when I tried that.

### For the owner to decide

Each was seen. README.md or a ticket allows it, or doesn't say, but it could hurt a player.

1. **Should the advice allow for Hurry?** In a hurry, its third of a second's warning is a twelfth,
   and nothing says so. On picture 7, hold → throughout, and follow the advice 0.2 seconds late. The
   strays stop at 8,577 in the third round, and are the same in the tenth. Pictures 1 and 12 stop at
   417 and 1,189. At 0.3 seconds late, picture 7 stops at 47,135, and none of the four figures is
   finished. The ticket's times are for the unhurried pace, but README.md offers Hurry with no
   warning, and waiting for the next arrows is just when a player would use it.
2. **Is the hearts path, which a quarter of the pictures have, meant to be this unforgiving?**
   - Follow the advice steadily 0.35 seconds late, just past the promised 0.3. Pictures 3, 6, 9, 12
     and 19 end every round from the third to the tenth with 18 to 41 strays. At 0.4 seconds,
     picture 12 still has 144 after sixteen rounds. The other three figures finish at both.
   - Begin picture 12 badly, and then follow the advice at once. After one round with the brush held
     down, it takes 7 more to finish for good. After one round of outward strokes it takes 14, or 28
     minutes. A player who's three moments late takes 2.5 rounds from either start.
3. **Should a player be able to make room without leaving the unsaved sweep?** Tap once on each of
   pictures 1 to 14, and storage is full. Picture 15 says "This sweep isn't being saved.", but not
   why. The list can't remove a sweep, and opening one to start it over means giving up picture 15.
   Doing that in a second tab works, but nothing suggests it.
4. **Should a double click on a question's answer make a stroke?** It's like item 4 above. At 1280
   by 800, a double click on "Keep sweeping" took 1 stroke to 2. One on "Start again" gave a picture
   that was already begun, with 1 stroke and 82,722 strays in place of 82,705.
5. **Is it acceptable for a slow device to drop to half speed while the brush is down?** With
   Chromium's processor slowed four times, the lifted brush had 60 frames and 59 steps a second, and
   the lowered one 10 frames and 30 steps. So its pace changes at every press and release.
6. **Should the tray keep its colors in a high-contrast theme?** With forced colors, the tray, the
   heap's bars and the bar that shows how full the brush is all vanish. In a light theme, the pale
   sand lies on white.

Two more are only variants of known limits. Ending Chromium by SIGTERM, as a shutdown may, resumed
with 5 of 13 strokes. And a best that can't be saved in full storage gets a warning, but isn't saved
once there's room again, so a reload loses it.

### What else I tried, and found right

- **About 100 more whole games, on the rules.** From a tray that had been scattered for three
  rounds, a player who's 0.3 seconds late finished on all eight paths. So did one whose lateness
  varied from 0 to 0.3 seconds, or from 0.2 to 0.4, on each of the four figures. One who goes by the
  bars 0.2 seconds late finished three figures, and was left with 2 strays on picture 7.
- **Whole games in the built page,** reading its advice, with frames supplied by a script. Picture
  12 was finished 0.3 seconds late at 30 and at 20 frames a second. For picture 7 in item 1, and
  picture 12 at 0.35 seconds, the page's strays were the rules' in every round that I compared.
- **Saving:** quitting the browser or closing its tab with the brush down, a frozen tab, Back to a
  poured picture or an open question or an unsaved sweep, two windows pouring by turns, and going
  offline.
- **Controls:** Space after each change of focus, the arrow keys and spaces in the number field, a
  press that's dragged off its button or the tray, and turning a phone's screen during a stroke.
- **The sound, by measuring its output.** It's silent when it's off, when the tab is hidden and
  during a question, and its loudest reading was under a fifth of full scale.
- **Size and looks:** a list of 3,000 bests, memory over 120 pictures and 60 pourings, the three
  rims and the last strays' circles at a phone's size, and phones on their side.

I didn't try another browser, a real phone or a screen reader, and didn't listen to the sound.
