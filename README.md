# Sweeping the Sand Picture

A quiet game for the browser. A brush circles over a picture made of some 90,000 grains of colored
sand, and you choose when to lower it. Gather the sand into the ring at the center, leaving as few
stray grains as you can, and then pour the heap into a stream.

It borrows from the Buddhist practice of sweeping up a finished sand mandala. The patterns are
invented geometry, with no sacred figures.

## Playing

- **Hold** Space, the tray or "Hold to sweep" to lower the brush. Gold arrows show where its path
  runs inward, and each run ends in a gold bar, 18 steps before the outward turn. Let go there.
  Inward strokes gather, outward ones scatter, and a full brush spills at its edges.
  The page says when to hold and when to let go, a third of a second ahead, or 0.45 seconds at the
  center. A quick player scatters a little just before each inward turn.
- **Tap** any of those, however briefly, and the brush goes down for one moment, a sixtieth of a
  second. That's a stroke. A stroke ends only at a moment with the brush up, so taps that come
  before the same moment, or before two moments in a row, are one. A tap is dropped if a question
  opens or a picture is laid before it acts, or if it's made during a question. One that's made just
  as the tab is hidden acts at the first moment after it's shown.
- **A double click** on a button makes no stroke. For half a second after a question or the list
  closes, or a button lays a picture, a new press by mouse or finger doesn't lower the brush,
  however long it's held. Keys act at once.
- **Hold** → or "Hurry" to send the lifted brush along four times as fast. It eases off to the
  ordinary pace from 24 steps before each inward turn until 11 after, so the call to hold still
  comes a third of a second ahead.
- **Pour** whenever you like. There's no time limit, and once there are 150 strays or fewer,
  they're circled for you.

A picture's number decides its pattern, its colors and the brush's path, so an address such as
`?picture=7` shows a friend the same one. The browser keeps your best result for each picture: the
fewest strays, and then the fewest strokes.

    stet run --watch    # serves the page
    stet prove          # proves the claims
    stet test           # runs the tests, some of them in Chromium. --scripts adds one in Python
    stet release        # writes the site to site/dist

## The rims

A picture's rim is its outermost band, outside the last narrow trim. The remainder of its number,
divided by three, chooses it: pointed petals for 1, round scallops for 2 and battlements for 0. So
no picture has the same rim as the next.

- A rim has as many scallops or blocks as it would have had large petals, evenly spaced, with one
  centered at the top. Each has a pale outline and at least two other colors. They reach to between
  350 and 356 spots from the center, and bare tray shows between their tips.
- The picture has within 2% of the grains that it would have with petals, and the very same grains
  inside the rim.
- Every picture used to have petals. A sweep that was saved then resumes with its petals, and the
  picture gets its own rim once that's poured or started over. Under "Poured", its image always has
  its own rim.

## Putting a picture down

- **A sweep is saved** in the browser from its first stroke: as each stroke begins, twice a second,
  and at the very moment of a reload, a question, another picture, or hiding or closing the tab.
  Nothing asks before a saved sweep is left.
- **Opening its picture** by any route resumes it, exactly as if you had lifted the brush and never
  left. An address that names no picture opens the saved sweep that was last brushed, or else a
  random picture.
- **Back and Forward** resume the sweep as it was last saved, by whichever page. A page that was
  left with a stroke that couldn't be saved keeps it, unless the sweep has been saved or removed
  since.
- **Pouring or "Start over"** removes the picture's saved sweep, whichever tab saved it, except
  that pouring in a tab that's behind leaves it alone. Only pouring records a best.
- **Two tabs** on one picture each play their own sweep, and only the one whose brush was last down
  saves. It's still that tab after a reload. A tab that's merely open writes nothing, unless it's a
  duplicate.
- **A tab is behind** when the saved sweep was brushed in another tab since this one opened the
  picture or last saved. With no saved sweep, or a damaged one, no tab is behind. Such a tab brushes
  no sand and saves nothing. A press, or a hold that's under way, asks "Carry on from the other
  tab?", and a yes opens the picture again, with whatever is saved by then. So no tab replaces or
  removes later work, short of a yes to starting over.
- **If the browser restarts its graphics,** everything is drawn again as soon as they're back.
- **If a save fails,** the page says so, keeps trying, and asks before the sweep is left. Nothing is
  thrown out to make room.
- **A saved sweep that's damaged,** or isn't its picture's sand, is dropped when that picture is
  opened, and the page says so until the next stroke. Till then a damaged one isn't listed, and an
  address that names no picture passes it over.
- **"My pictures"** lists the sweeps that are saved as it opens, last brushed first, and then the
  poured pictures by number. It counts as a question. Its field takes a number in digits, which may
  have spaces round it, or a comma as in 99,999. Choosing the picture that's on the tray only closes
  the list, unless it's untouched and another tab has saved a sweep of it, which then opens.

## Limits

- Chromium has room for about 14 saved sweeps, however little each has been brushed. When it's full,
  the page doesn't say why it can't save, and room can be made only by pouring or starting over
  another picture, which takes a second tab if the unsaved sweep is to be kept. A best that couldn't
  be saved isn't tried again.
- A tab that's dropped without warning loses half a second, but if the whole browser is killed, as
  by a shutdown, it can lose a minute or more that it hadn't yet put on disk.
- Clearing the site's data removes the sweeps and the bests. A sweep that's open then isn't saved
  again until its next stroke, and nothing warns of that.
- A duplicated tab saves its brush's place though it's merely open, so the sweep may resume with the
  brush elsewhere. No grain or stroke is lost.
- A tab that's still running the page from before the three rims drops a saved sweep with a new rim,
  if it opens that picture.
- The browser has no lock on its storage. If two tabs brush within a few milliseconds, both strokes
  are made, and only one of them is kept.
- "Every grain is in the heap." can come while the heap is still slumping, and a few grains may then
  slide back over the ring.
- The hearts path, which a quarter of the pictures have, is unforgiving. A player who's steadily
  0.35 seconds late may never finish, and after a bad start it can take 14 rounds.
- A save takes about 5 ms, which can cost a frame on a device that's only just keeping up. On one
  that's much slower, the game can drop to half speed while the brush is down.
- A high-contrast theme hides the tray and the bars.
- It's written in Stet, whose pages are experimental. It has been tried only in Chromium.

## The rules, and how they're kept

**Proved**

The proofs are of the game's rules. What the page draws and says, and that it gives the rules the
right picture, presses and result, are only tested. So is the geometry that the rules and their
claims share: how far a spot is from the center, whether it's on the tray or in the ring, and how
far ahead of the brush or to its side it lies.

*The sand and the brush*

- A sweep starts with its picture's own grains and path. The path and the number of grains of each
  color never change, and no grain leaves the tray (`picture.stet`, `sweep.stet`, `sand.stet`,
  `grain.stet`).
- A grain moves only if the lowered brush touches it, or if it slides off a pile onto a much lower
  one close by. The brush touches nothing far from it, and while it's lifted, sand that isn't piled
  up stays where it is (`sweep.stet`, `sand.stet`, `brush.stet`).
- Whether the brush is full goes by a count of the sand under and just before it, outside the ring.
  Only a grain within four spots of that area's edge can be miscounted (`load.stet`, `sweep.stet`).
- The brush takes one step in a moment, or four in a hurry, unless it's from 24 steps before an
  inward turn to 11 after. It never skips any of the 20 steps before such a turn, where the advice
  warns of it. Each lowering is one stroke, and nothing else is (`sweep.stet`).
- A picture's number chooses its rim by the remainder, and the next picture has another, even after
  99,999 (`picture.stet`). That its grains are laid in that shape is only tested.

*Guidance*

- An inward stroke has a gold bar 18 steps before it turns outward, and arrows until then. There are
  no other bars or arrows (`marks.stet`).
- The advice is to hold from 20 steps before an inward turn until 20 steps before the outward one,
  or 27 if the brush is inside the ring, and at no other time. With no strays and the brush lifted,
  it's that every grain is in the heap (`advice.stet`). That's true of that moment only: a heap
  that's still slumping can put a few grains back over the ring.
- Once there are 150 strays or fewer, each lies within a circle, and each circle is centered on a
  stray. With more, there are no circles (`sweep.stet`, `brush_art.stet`).

*Results*

- The counts of strays, and of each color in the heap, are true (`tally.stet`, `sweep.stet`).
- The stream gets just the heap, color for color (`pouring.stet`).
- Recording a result keeps the better of it and the picture's best: the fewest strays, and then the
  fewest strokes. No other picture's best is changed or added (`scores.stet`).
- "My pictures" has every sweep that's found, last brushed first, and each picture's best, by number
  (`listing.stet`). Finding the saved sweeps and their figures is only tested.

*Saving*

That a sweep really is saved, whole and in time, is only tested. So are which tab may save, telling
that a tab is behind, what Back resumes, and noticing that a save has failed. These parts are
proved:

- Grains that are written as text read back the same (`snapshot.stet`). The rest of a saved sweep's
  text is only tested.
- Resuming keeps the grains, the brush's place, the strokes and all else that decides how the sand
  will move, with the brush lifted (`sweep.stet`). That play then goes on alike is only tested.
- A picture accepts a begun sweep just if the brush is on its path and the grains match its own in
  number and color, with its own rim or with petals (`picture.stet`). That the petals are still
  those that old sweeps have is only tested.
- Saving or removing one picture's sweep leaves the other pictures' sweeps and the bests alone.
  Saving never deletes a sweep, and pouring removes one only after finding that the tab isn't behind
  (`saving.stet`). That saving never replaces another tab's later work is only tested.

*What the page may do* (`app.stet`)

- It moves a grain only by the rules above, a moment at a time.
- Only the buttons and the number field can pour, start over or open another picture. Pouring,
  starting over and carrying on from another tab wait for a yes. So does leaving a picture, unless
  saving reports nothing to lose.
- The brush goes down only after a check has found that the tab isn't behind. That the check is made
  afresh at every moment is only tested.
- Only pouring records a best. Nothing writes to storage but saving or removing a sweep, pouring and
  the sound's switch.
- A saved sweep is removed only after a yes, or as unreadable when its picture opens. That it's the
  right picture's, and that a good sweep is never taken for unreadable, are only tested.
- Outside the code that hears presses, only a moment, a question, the list or a new picture can use
  up or drop a tap. That no tap is lost within that code (`holds.stet`) is only tested.

These six limit which code may call which, and not all that the permitted code does. They wouldn't
see a timer inside a button's code, the pour button or the sound's switch writing over a sweep or
the bests, or the whole game being swapped for an earlier copy. Only the tests look for those.

**Checked on every call, by a check that's proved**

- The brush's path is an unbroken loop that passes over every spot of the tray, and does so on an
  inward stroke wherever that's outside the ring (`path.stet`). A path is checked as each picture is
  laid. That all eight of the page's paths pass is tested.
- A grain that the brush pushes lands ahead of it, at most 80 spots across and 80 up or down from
  where it lay. An outward brush never pushes it nearer the center. An inward one with up to 3,000
  grains never pushes it further from the center or past the brush's edges, and one with more pushes
  it toward the nearer edge (`strokes.stet`). A push that would break this is dropped, and the grain
  stays.

**Only tested**

- That sand does move: inward strokes bring it home, outward ones scatter it, a full brush spills at
  both edges, and piles slump and come to rest. One whole picture is swept to no strays. So are a
  thin layer of sand, and a grain on every spot of the rim, on each of the eight paths.
- That no spot traps a stray. For every spot outside the ring, on each of the eight paths, there's a
  step at which the brush brings a lone grain nearer the center, on the four extremes of its luck.
- That a player who goes by the advice's words, steadily up to 0.3 seconds late in both pressing and
  letting go, gathers a whole picture. `stet test` plays pictures 7 and 12, at once and 0.3 seconds
  late, in three rounds, or four for picture 12 at once. slow/followers.stet, which is run by hand,
  plays one picture on each of the eight paths at every lateness, in four. On a thin layer, at three
  latenesses on each path, such a player scatters only in the 20 steps before an inward turn.
- That one who also holds Hurry throughout gathers pictures 1, 2, 7 and 12, in three rounds if 0.2
  or 0.3 seconds late, and in four at once. On all eight paths, "About to turn inward" lasts 20
  moments, however Hurry is pressed.
- That a player who holds from each inward turn until the bar gathers a whole picture in three
  rounds, on time or six moments early or late. `stet test` plays pictures 7 and 12, and 8 on
  time. slow/bars.stet, which is run by hand, plays one on each of the eight paths. These games, and
  those by the advice, stop at the first moment with no strays, before the heap has come to rest.
- That the advice's longer warning falls on just the turns at the center.
- The new rims' shapes, counts, colors, reach and grains, on one picture for each size of rim that
  any number gives. Four pictures with petals, and the insides of seven others, are compared with
  checksums from before there were three rims. Pictures 1 to 12 lie still for a minute.
- That a resumed sweep goes on grain for grain as if it had never been left, and that each way of
  leaving saves that very moment. So are full storage, damage, and room for ten.
- That no tab replaces or removes later work. Drawn runs in three tabs are compared with a model.
- That Back and Forward go on from the last save. Drawn walks through a tab's history are compared
  with one unbroken sweep.
- That every canvas is drawn again within a second of the graphics coming back, on both screens,
  under a question and in a list of 300. test/graphics_restart.py ends Chromium's graphics process.
- The list's entries, images and field, by keyboard and by touch.
- That every press lowers the brush, apart from the dropped taps and the half second for double
  clicks, and nothing else does. Drawn runs of holds, taps, questions and new pictures are compared
  with a model of those rules.
- That circles are drawn round two strays and round 150, and not round 151.
- That the page plays the rules' game: for one run of keys, its figures and its recorded best are
  exactly the rules'. In every page test that pours, the stream's sand is compared with the heap.
- That the page waits. An untouched picture, a begun one and each open question are left for ten
  minutes in sight and then a month hidden, and are as they were.
- That the browser asks before the page is left, just while a begun sweep can't be saved.
- That a key which was holding the brush doesn't answer a question as it comes up.
- The patterns, the figures on the page, the controls, saving the bests, where the sand, the brush
  and its path are drawn, and that nothing is cut off in windows from 280 pixels wide.

Speed was measured by hand, in Chromium: a sweep resumes in under a second, and a list of 14 sweeps
and 300 bests opens in 0.2 seconds. A tab that was crashed by hand resumed too.

The stream's banks and water, and that the rims are easy to tell apart, were only checked by eye.
The sound's switch is tested, and its levels were measured by hand, but nobody has listened to the
sound.

## The code

The page is all in site/src.

| | |
|-|-|
| The rules | `tray`, `grain`, `brush`, `strokes`, `load`, `piles`, `sand`, `path`, `turns`, `sweep`, `tally`, `pouring`, `scores`, `marks`, `listing` |
| A sweep as it's saved | `snapshot`, `saved_sweeps` |
| What a picture's number decides | `picture`, `pattern`, `motifs`, `palettes`, `figures` |
| The page's state | `session`, `frames`, `questions`, `offers`, `address`, `leaving`, `holds`, `saving`, `standing` |
| What's seen and heard | `app`, `readouts`, `advice`, `sound`, `stream`, and each `_view`, `_art` and `_pixels` file |
| For the tests | `follower` |

The page uses Stet's look, dialog and icons. It leaves widgets/shortcuts, which runs a command when a
key is pressed, because both of the game's keys act for as long as they're held. It leaves
extra/data_table too, since "My pictures" is a list of buttons in a fixed order, with no columns.
Sweeps aren't kept by `storage.records`, which has the browser ask while a write is unfinished.
