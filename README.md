# Sweeping the Sand Picture

This is a quiet game for the browser. A brush circles over a picture made of some 90,000 grains of
colored sand, and you choose when to lower it. You gather the sand into the ring at the center,
leaving as few stray grains as you can, and then pour the heap into a stream.

It borrows from the Buddhist practice of sweeping up a finished sand mandala. The patterns are
invented geometry, with no sacred figures.

## Your first stroke

You need Stet, and node 22.15 or later. Run this in the project's folder:

    stet run --watch

1. Open the address that it prints, with `?picture=7` on the end. The page shows 82,705 stray grains
   and 0 strokes, and the brush sets off from the center.
2. In about a second and a half, the page says "About to turn inward. Hold to gather." Hold Space.
   The brush comes down, and pushes sand along the gold arrows. If you miss them, more soon follow.
3. Let go when the brush reaches the gold bar. You now have 1 stroke, and about 3,000 fewer strays.
4. Go on like that for as long as you like, and then choose "Pour into the stream".

## Words

- The **heap** is the sand inside the ring, and a **stray** is any other grain.
- A **sweep** is one game on one picture, and a **stroke** is one lowering of the brush.
- A **spot** is the unit of length, and a place on the tray. A grain is two spots wide. The ring is
  108 spots from the center, and the tray's edge is 372.
- A **moment** is the unit of time, a sixtieth of a second.
- A **step** takes the brush to the next place on its path. The path runs inward and outward, and a
  **turn** is where it changes from one to the other.
- A **round** is once along the whole path. On picture 7 that's 4,272 steps, or 71 seconds.

## The rules

### The pictures

- A picture's number, from 1 to 99,999, decides its pattern, its colors and the brush's path. So an
  address such as `?picture=7` shows a friend the same one.
- There are eight paths, which are four figures in either direction. Each is an unbroken loop that
  passes over every spot of the tray, and does so heading inward wherever that's outside the ring.
- A picture's rim is its outermost band, outside the last narrow trim. The remainder of its number,
  divided by three, chooses pointed petals for 1, round scallops for 2 and battlements for 0. So no
  picture has the same rim as the next, even after 99,999.
- A rim has as many scallops or blocks as it would have had large petals, evenly spaced, with one
  centered at the top. Each has a pale outline and at least two other colors. They reach to between
  350 and 356 spots from the center, and bare tray shows between their tips. The picture has within
  2% of the grains that it would have with petals, and the very same grains inside the rim.

### The sand

- A sweep starts with its picture's own grains and path. The path and the number of grains of each
  color never change, and no grain leaves the tray.
- A grain moves only if the lowered brush touches it, or if it slides off a pile onto a much lower
  one close by. The brush touches nothing far from it.
- A grain that the brush pushes lands ahead of it, at most 80 spots across and 80 up or down from
  where it lay. An outward brush scatters, and never pushes a grain nearer the center. An inward one
  gathers, and never pushes a grain further from the center or past its own edges, unless it's full.
  A full one spills, and pushes each grain toward its nearer edge.
- The brush is full when more than 3,000 grains lie under it and just before it, outside the ring.
  Only a grain within four spots of that area's edge can be miscounted.

### The controls

- Holding Space, the tray or "Hold to sweep" lowers the brush. A tap, however brief, lowers it for
  one moment. A stroke ends only at a moment with the brush up, so taps that come before the same
  moment, or before two moments in a row, are one stroke.
- A tap is dropped if it's made during a question, or if a question opens or a picture is laid
  before it acts. One that's made just as the tab is hidden acts at the first moment after it's
  shown.
- A double click on a button makes no stroke. For half a second after a question closes or a button
  lays a picture, a new press by mouse or finger doesn't lower the brush, however long it's held.
  Keys act at once.
- The brush takes one step in a moment. Holding → or "Hurry" makes that four while it's lifted,
  except from 24 steps before each inward turn until 11 after. So it never skips a step of the call
  to hold.
- There's no time limit. While a question is open the brush is lifted and the game waits, and a key
  that was holding the brush doesn't answer the question as it comes up.

### The guidance

- Gold arrows show where the path runs inward. Each run of them ends in a gold bar, 18 steps before
  the outward turn, and there are no other arrows or bars.
- The page's advice is to hold from 20 steps before an inward turn until 20 steps before the outward
  one, or 27 if the brush is inside the ring, and at no other time. That gives you a third of a
  second to act, or 0.45 seconds at the center. With no strays and the brush lifted, it says "Every
  grain is in the heap." instead.
- Once there are 150 strays or fewer, each lies within a circle, and each circle is centered on a
  stray. With more, there are no circles.

### Pouring, and the list of pictures

- You may pour whenever you like, and the stream gets just the heap, color for color. Pouring and
  "Start over" each ask first.
- Only pouring records a result. The browser keeps each picture's best, which is the fewest strays,
  and then the fewest strokes.
- "My pictures" counts as a question. It lists the sweeps that are saved as it opens, last brushed
  first, and then each poured picture with its best, by number. Its field takes a number in digits,
  which may have spaces round it, or a comma as in 99,999.
- Choosing the picture that's on the tray only closes the list, unless it's untouched and another
  tab has saved a sweep of it, which then opens.

### Leaving and coming back

- A sweep is saved in the browser from its first stroke. That happens as each stroke begins, twice a
  second, and at the very moment of a reload, a question, another picture, or hiding or closing the
  tab. Nothing asks before a saved sweep is left.
- If a save fails, the page says so, keeps trying, and asks before the sweep is left. Nothing is
  thrown out to make room.
- Opening a picture by any route resumes its sweep as it was last saved, exactly as if you had
  lifted the brush and never left. An address that names no picture opens the saved sweep that was
  last brushed, or else a random picture.
- Back and Forward are such routes, whichever page did the saving. But a page that was left with a
  stroke that couldn't be saved keeps it, unless the sweep has been saved or removed since.
- Pouring or starting over removes the picture's saved sweep, whichever tab saved it. The exception
  is pouring in a tab that's behind, which the next section explains.
- A saved sweep that's damaged, or isn't its picture's sand, is dropped when that picture is opened,
  and the page says so until the next stroke. Till it's dropped, a damaged one isn't listed, and an
  address that names no picture passes it over.
- Every picture used to have petals. A sweep that was saved then resumes with its petals, and the
  picture gets its own rim once that's poured or started over. Under "Poured", its image always has
  its own rim.
- If the browser restarts its graphics, everything is drawn again as soon as they're back.

### Several tabs

- Tabs on one picture each play their own sweep, and only the one whose brush was last down saves.
  It's still that tab after a reload. A tab that's merely open writes nothing, unless it's a
  duplicate.
- A tab is **behind** when the saved sweep was brushed in another tab since this one opened the
  picture or last saved. With no saved sweep, or a damaged one, no tab is behind.
- A tab that's behind brushes no sand and saves nothing, and pouring there leaves the saved sweep
  alone. A press, or a hold that's under way, asks "Carry on from the other tab?", and a yes opens
  the picture again, with whatever is saved by then. So no tab replaces or removes later work, short
  of a yes to starting over.

## Limits

- Chromium has room for about 14 saved sweeps, however little each has been brushed. When it's full,
  the page doesn't say why it can't save, and room can be made only by pouring or starting over
  another picture, which takes a second tab if the unsaved sweep is to be kept. A best that couldn't
  be saved isn't tried again.
- A tab that's dropped without warning loses half a second, but if the whole browser is killed, as
  by a shutdown, it can lose a minute or more that it hadn't yet put on disk.
- Clearing the site's data removes the sweeps and the bests. A sweep that's open then isn't saved
  again until its next stroke, and nothing warns of that.
- A duplicated tab saves its brush's place though it's merely open, so the sweep may resume with the
  brush elsewhere. No grain or stroke is lost.
- The browser has no lock on its storage. If two tabs brush within a few milliseconds, both strokes
  are made, and only one of them is kept.
- A tab that's still running the page from before the three rims drops a saved sweep with a new rim,
  if it opens that picture.
- "Every grain is in the heap." can come while the heap is still slumping, and a few grains may then
  slide back over the ring.
- A player who's quick to follow the advice scatters a little just before each inward turn.
- The hearts figure, which a quarter of the pictures have, is unforgiving. A player who's steadily
  0.35 seconds late may never finish, and after a bad start it can take 14 rounds.
- A save takes about 5 ms, which can cost a frame on a device that's only just keeping up. On one
  that's much slower, the game can drop to half speed while the brush is down.
- A high-contrast theme hides the tray and the bars.
- The game is written in Stet, whose pages are experimental. It has been tried only in Chromium.

## What is proved

Stet's prover shows that these hold for every input. They're about what the game works out, and not
about what the page then draws or says. The names in brackets are files in site/src.

- **The sand.** A sweep starts with its own grains and path, keeps them all on the tray in their
  colors, and moves a grain only by the brush, which never acts from afar, or off a pile. Under a
  lifted brush, sand that isn't piled up stays where it is. The count that makes the brush full is
  as close as its rule says (`picture`, `sweep`, `sand`, `grain`, `brush`, `load`).
- **The brush.** It keeps the pace that its rule gives, hurried or not, and skips none of the steps
  at which the advice warns of an inward turn. Each lowering is one stroke, and nothing else is
  (`sweep`, `turns`).
- **The guidance.** The arrows, the bars, the advice to hold and the circles fall just where their
  rules say (`marks`, `advice`, `sweep`, `brush_art`).
- **The results.** The counts of strays and of each color in the heap are true, and the stream gets
  just that heap. Recording a result keeps the better of it and the picture's best, and changes or
  adds no other (`tally`, `pouring`, `scores`).
- **The list.** It has every sweep that was found and every best, each in its order (`listing`).
- **The rims.** A number chooses its kind of rim by the remainder, and the next has another
  (`picture`).
- **Resuming.** Grains that are written as text read back the same. A resumed sweep has the grains,
  the brush's place, the strokes and all else that decides how the sand will move, with the brush
  lifted. A picture accepts a begun sweep just if the brush is on its path and the grains match its
  own in number and color, with its own rim or with petals (`snapshot`, `sweep`, `picture`).
- **Saving.** Saving or removing one picture's sweep leaves the other sweeps and the bests alone.
  Saving never deletes a sweep, and pouring removes one only after finding that the tab isn't behind
  (`saving`).

Two rules are checked on every call, by a check that's proved. A path is checked for gaps and jumps
as its picture is laid (`path`). Each push of a grain is checked too, and one that would break the
rule is dropped, so that the grain stays (`strokes`).

The claims at the top of app.stet limit which code may call which, all through the page:

- Once a picture is laid, its grains move only by the rules, a moment at a time.
- Only the buttons and the number field can pour, start over or open another picture. Pouring,
  starting over and carrying on from another tab wait for a yes. So does leaving a picture, unless
  saving reports nothing to lose.
- The brush goes down only after a check has found that the tab isn't behind.
- Nothing records a best but pouring. Nothing writes to storage but that, saving or removing a
  sweep, and the sound's switch.
- A saved sweep is removed only after a yes, or as unreadable when its picture opens.
- Outside the code that hears presses, only a moment, a question or a new picture can use up or drop
  a tap.

## What is only tested

Every rule that isn't named as proved is only tested. The proofs leave these gaps in particular:

- They share some geometry with the code. That's how far a spot is from the center, whether it's on
  the tray or in the ring, and how far ahead of the brush or to its side it lies.
- They don't show that the page gives the rules the right picture, presses and result, or shows
  their answers.
- They don't show that a sweep really is saved, whole and in time, or that the rest of its text
  reads back. Nor do they cover which tab may save, telling that a tab is behind, what Back resumes,
  noticing a failed save, or finding the sweeps for the list and working out their figures.
- The claims in app.stet don't limit all that the permitted code does. They wouldn't see a timer
  inside a button's code, the pour button or the sound's switch writing over a sweep or the bests,
  or the whole game being swapped for an earlier copy. Nor do they show that being behind is checked
  afresh at every moment, that the sweep which is removed is the right picture's, that a good one is
  never taken for unreadable, or that no tap is lost within holds.stet.

This is how far the tests go:

- **The sand does move.** It's gathered, scattered and spilled at both edges, and piles slump and
  come to rest. One whole picture is swept to no strays. On each of the eight paths, which all pass
  their check, so are a thin layer and a grain on every spot of the tray's edge. Pictures 1 to 12
  lie still for a minute.
- **No spot traps a stray.** For every spot outside the ring, on each path, there's a step at which
  the brush brings a lone grain nearer the center, on the four extremes of its luck.
- **The advice is enough to finish.** A player who follows its words, on time or steadily 0.3
  seconds late, gathers pictures 7 and 12 in three rounds, or four for picture 12 on time. One who
  also holds Hurry throughout gathers pictures 1, 2, 7 and 12 in three rounds if 0.2 or 0.3 seconds
  late, and in four on time. slow/followers.stet finishes a picture on each path in four rounds, at
  every lateness up to 0.3 seconds.
- **So are the bars.** A player who holds from each inward turn until the bar, on time or six
  moments early or late, gathers pictures 7 and 12 in three rounds, and 8 on time. slow/bars.stet
  does that with a picture on each path. These games, and those by the advice, stop at the first
  moment with no strays, before the heap has come to rest.
- **The warnings come in time, on every path.** The longer one falls on just the turns at the
  center, and "About to turn inward" lasts 20 moments however Hurry is pressed. On a thin layer, at
  three latenesses, one who follows the advice scatters only in the 20 steps before an inward turn.
- **The rims have their shapes.** Their counts, colors, reach and grains are tested on one picture
  for each size of rim that any number gives. Four pictures with petals, the insides of seven others
  and two saved sweeps are compared with checksums from before there were three rims.
- **Every press counts as it should.** Drawn runs of holds, taps, questions and new pictures are
  compared with a model of the controls.
- **The page plays the rules' game.** For one run of keys, its figures and its recorded best are
  exactly the rules'. In every page test that pours, the stream's sand is compared with the heap.
- **The page waits.** An untouched picture, a begun one and the questions before pouring, leaving
  and starting over are left for ten minutes in sight and then a month hidden, and are as they were.
- **A resumed sweep goes on grain for grain.** Each way of leaving is tried, and so are full
  storage, damage, room for ten sweeps, and when the browser asks before the page is left. Drawn
  walks through a tab's history are compared with one unbroken sweep.
- **No tab loses later work.** Drawn runs in three tabs are compared with a model.
- **Every canvas is drawn again** within a second of the graphics coming back, on both screens,
  under a question and in a list of 300. test/graphics_restart.py ends Chromium's graphics process.
- **The page shows what it should.** Tests read back the patterns, the figures, the bests, and where
  the sand, the brush and its path are drawn. They see circles round two strays and round 150, and
  none round 151. They work the list by keyboard and by touch, and find nothing cut off in windows
  from 280 pixels wide.

Some things were only tried by hand. In Chromium, a sweep resumes in under a second, a list of 14
sweeps and 300 bests opens in 0.2 seconds, and a tab that was crashed resumed too. The stream's
banks and water, and that the rims are easy to tell apart, were checked by eye. The sound's switch
is tested and its levels were measured, but nobody has listened to the sound.

## Working on it

    stet prove             # proves the claims
    stet test              # runs the tests, many of them in Chromium, in about a quarter of an hour
    stet test --scripts    # also runs test/graphics_restart.py, which needs Python
    stet release           # writes the site to site/dist

The two programs in slow/ are run by hand, and each begins by saying when and how.

The page is all in site/src, where `sweep` is sweep.stet, and so on.

| Part | Files |
|-|-|
| The rules | `tray`, `grain`, `brush`, `strokes`, `luck`, `load`, `piles`, `sand`, `path`, `turns`, `sweep`, `tally`, `marks`, `advice`, `pouring`, `scores`, `listing` |
| What a picture's number decides | `picture`, `pattern`, `motifs`, `palettes`, `figures` |
| The game on the page | `session`, `frames`, `holds`, `questions`, `offers`, `address` |
| Saving | `snapshot` for a sweep's text, `saved_sweeps` for storage, `standing` for which tab may save, `saving` for this tab's part, and `leaving` |
| What's seen and heard | `app`, `readouts`, `sound`, `stream`, `pens`, and each `_view`, `_art` and `_pixels` file |
| For the tests | `follower`, and the helpers that tests share in helpers/ |

A file's tests are beside it, in a .tests file of the same name. Those of several tabs are in
two_tabs.tests.

The page uses Stet's look, dialog and icons. It leaves widgets/shortcuts, which runs a command when
a key is pressed, because both of the game's keys act for as long as they're held. It leaves
extra/data_table too, since "My pictures" is a list of buttons in a fixed order, with no columns.
Sweeps aren't kept by `storage.records`, which has the browser ask while a write is unfinished.
