# Sweeping the Sand Picture

A quiet game for the browser. A brush circles over a picture made of some 90,000 grains of colored
sand, and you choose when to lower it. Gather the sand into the ring at the center, leaving as few
stray grains as you can, and then pour the heap into a stream.

It borrows from the Buddhist practice of sweeping up a finished sand mandala. The patterns are
invented geometry, with no sacred figures.

## Playing

- **Hold** Space, the tray or "Hold to sweep" to lower the brush. Gold arrows show where its path
  runs inward. Inward strokes gather, outward ones scatter, and a full brush spills at its edges.
- **Hold** → or "Hurry" to send the lifted brush along faster.
- **Pour** whenever you like. There's no time limit, and the last few strays are circled for you.

A picture's number decides its pattern, its colors and the brush's path, so an address such as
`?picture=7` shows a friend the same one. The browser keeps your best result for each picture: the
fewest strays, and then the fewest strokes. It doesn't keep a sweep that's under way, so a reload
lays the picture afresh.

    stet run --watch    # serves the page
    stet prove          # proves the claims
    stet test           # runs the tests, some of them in Chromium
    stet release        # writes the site to site/dist

It's written in Stet, whose pages are experimental. It has been tried only in Chromium.

## The rules, and how they're kept

**Proved**

- The number of grains of each color never changes during a sweep, and no grain leaves the tray
  (`sand.stet`, `grain.stet`).
- A grain moves only if the lowered brush touches it, or if it's crowded off a pile onto a much
  lower one close by. The brush touches nothing far from it, and while it's lifted, sand that isn't
  piled up stays where it is (`sweep.stet`, `sand.stet`, `brush.stet`).
- The tally of strays, and of each color in the heap, is a true count (`tally.stet`, `sweep.stet`).
- The grains that are handed to the stream are just the heap's, color for color (`pouring.stet`).
- Recording a result never raises a picture's fewest strays, or changes another picture's best
  (`scores.stet`).

**Checked on every call, by a check that's proved**

- The brush's path is an unbroken loop that passes over every spot of the tray, and does so on an
  inward stroke wherever that's outside the ring (`path.stet`). A path is checked as each picture is
  laid. That all eight of the page's paths pass is tested.
- An inward brush that isn't full never pushes a grain further from the center or past its own
  edges, and an outward one never pushes a grain nearer (`strokes.stet`). A push that would is
  dropped, and the grain stays. Measuring how full the brush is is only tested.

**Only tested**

- That sand does move: inward strokes bring it home, outward ones scatter it, a full brush spills at
  both edges, and piles slump and come to rest. One whole picture is swept to no strays, and so is a
  thin layer of sand under each of the four figures.
- That there's no time limit. The rules have no clock, and a test lets the brush idle for three rounds.
- The patterns, the figures on the page, the controls, and where the sand, the brush and its path are
  drawn.

The circles round strays, and the stream's banks and water, were only checked by eye. The sound's
switch is tested, but nobody has listened to the sound.

## The code

It's all in site/src.

| | |
|-|-|
| The rules | `tray`, `grain`, `brush`, `strokes`, `piles`, `sand`, `path`, `sweep`, `tally`, `pouring`, `scores` |
| What a picture's number decides | `picture`, `pattern`, `motifs`, `palettes`, `figures` |
| The page's state | `session`, `holds` |
| What's seen and heard | `app`, `readouts`, `advice`, `sound`, `stream`, and each `_view`, `_art` and `_pixels` file |

The page uses Stet's look, dialog and icons. It leaves widgets/shortcuts, which runs a command when a
key is pressed, because both of the game's keys act for as long as they're held.
