# Reviews

## 2027-01-09, of commit a672009

Two small bugs, neither of which loses sand or a result, and five things for the owner to decide.

### Bugs

**1. The sand vanishes when the browser restarts its graphics.**

- *Input.* Open `?picture=7` in Chromium, and go to another tab. End the browser's GPU process, as
  a crash or a reset of the graphics driver does. I used the DevTools command
  `Browser.crashGpuProcess`. Go back to the picture.
- *Right answer.* The picture is there, as it was. The browser restores the canvas (it sends
  `contextlost` and then `contextrestored`), and a picture is meant to wait as long as it's left.
- *What it did.* The tray was bare, with the brush, its arrows and the ring still drawn, beside
  "82,705" stray grains. The sand's canvas went from 341,594 painted pixels to none, and had none 30
  seconds later. The sand came back only with a stroke, made blind, which counts in the score. A
  begun sweep vanishes too. On the pouring screen, the stream's banks and water vanish, and the
  sand runs over nothing.

**2. A copy of a tab saves, though it's merely open.**

- *Input.* On `?picture=40`, hold Space for half a second, and wait for the sand to rest. Copy the
  tab by `window.open(location.href)`, which copies its session as "Duplicate" does. Close the first
  tab, and touch nothing in the copy.
- *Right answer.* The saved sweep stays as the first tab left it. README.md says "A tab that's
  merely open writes nothing". A second tab that's opened by its address does leave it alone.
- *What it did.* The copy kept writing `glide/40`, whose step went from 423 to 605 in three seconds.
  So the sweep resumes with its brush somewhere else. I saw no grain or stroke lost this way.

### For the owner to decide

Each was seen. README.md or a ticket allows it, or doesn't say, but it could hurt a player.

1. **Should a tab that's behind warn before it replaces later work?** Open picture 7 in two tabs,
   sweep in one and close it. The other still shows 82,705 strays and 0 strokes. One click on its
   tray replaces the saved sweep, however far along, with no question. Pouring there removes that
   sweep, after a question that speaks only of the untouched picture. It's easy to get two such
   tabs, since an address that names no picture opens the last one brushed.
2. **Should "Every grain is in the heap." wait until the heap rests?** Follow the advice at once on
   picture 12. It says so after 21,425 moments. With the brush lifted, a grain slumps over the ring
   38 moments later, and there are 9 strays within a second and a half, about as long as it takes to
   reach "Pour". That happened on 22 of 24 pictures, chosen for their hearts path or their many
   grains, but on just one for a player who's three moments late. All were finished for good within
   4.3 rounds. The tests stop at the first moment with no strays, so they don't see it.
3. **Is it acceptable to lose a minute when the browser is killed?** I made 30 strokes in about a
   minute and killed Chromium. It resumed with 3, under "Carrying on where you left off."
4. **Should a double click in "My pictures" make a stroke?** The first click opens the picture, and
   the second lands on the tray, if the entry lay over it. A saved sweep went from 14 strokes to 15.
5. **Should an open sweep be saved again once storage is cleared?** With the sweep still on the tray
   and storage emptied, the page gave no warning, and a reload lost the sweep without asking.

### What else I tried, and found right

- **The built page, in Chromium:** a held key at "Pour" and "Start over", two mouse buttons, odd
  addresses, the list's field, Back, a tab opened in the background or during another's first
  stroke, 15 sweeps, storage that's full or blocked, damaged bests, plain HTTP, and the questions'
  buttons in twelve sizes of window. Sweeps saved by the build from before the rims resume.
- **The proved counts, in Chromium:** after random play on pictures 2, 7 and 99999, I decoded the
  saved sand by a script of my own. Each color's count was unchanged, no grain was off the tray, and
  the page's strays, heap and strokes were true.
- **The rims of some 39,800 pictures,** from all through the numbers: the furthest grain is 352.7 to
  355.7 spots out, and there are from 0.8% fewer to 1.5% more grains than with petals.
- **About 100 whole games,** by the bars and by the advice at four latenesses, on pictures of up to
  95,195 grains. Every one was finished.

I didn't try another browser or a real phone, and didn't listen to the sound.
