// Sweeps for the tests, made by the rules alone, without a page.
import ../figures { Figure, Route }
import ../grain { Color, Grain }
import ../picture { Number, Picture }
import ../sand { Sand }
import ../snapshot { Brushing, Head }
import ../sweep { Hand, Progress, Sweep }
import ../tray { Spot }

// Keeps each hand for its number of moments.
pub fn play(edit game: Sweep, hands: [(Hand, Int)]) {
  for (hand, moments) in hands {
    for _ in 0..moments { game.advance(hand) }
  }
}

// A fresh picture after a glide of 105 moments and a hold of 90, with the brush still down. On
// picture 7, that follows the first gold arrows to step 195, and leaves 79,624 strays.
pub fn first_stroke(on: Picture = Picture(7)) -> Sweep {
  var game = on.sweep()
  play(edit game, [(:lifting, 105), (:lowering, 90)])
  game
}

// The same on a picture as it was laid before it had a rim of its own.
pub fn stroke_on_petals(number: Number) -> Sweep {
  first_stroke(on: Picture { ..Picture(number), rim: :petals })
}

// A picture's own grains at rest, with a stray on each of these spots and all the others in the
// ring. It takes the place of minutes of play.
pub fn swept_up(number: Number, strays: [Spot], strokes: Int = 1) -> Sweep {
  var grains = List<Grain>()
  for i, own in Picture(number).grains() {
    in_heap = Spot { x: i % 150 - 75, y: i / 150 % 150 - 75 }
    grains.push(Grain(own.color, strays.get(i) else in_heap))
  }

  progress = Progress { step: 0, strokes, turn: 0, calm_moments: 12 }
  Picture(number).resume(grains, progress) else panic("these are the picture's own grains")
}

// A fresh sweep of any grains, in place of a picture's.
pub fn sweep_of(grains: List<Grain>, figure: Figure = :rings, is_clockwise: Bool = true) -> Sweep {
  Sweep(Sand(grains), Route { figure, is_clockwise }.path())
}

// Grains all over the tray, right up to its rim, but few enough to be quick.
pub fn dusting() -> List<Grain> {
  var grains = List<Grain>()
  for y in -372..=372 by 12 {
    for x in -372..=372 by 12 {
      at = Spot { x, y }
      if at.is_on_tray() { grains.push(Grain(Color.all[grains.size % 6], at)) }
    }
  }

  grains
}

// A grain on every spot against the rim, where a push is likeliest to be dropped.
pub fn rim() -> List<Grain> {
  var grains = List<Grain>()
  for y in -372..=372 {
    for x in -372..=372 {
      if 371 * 371 < x * x + y * y <= 372 * 372 { grains.push(Grain(:deep, Spot { x, y })) }
    }
  }

  grains
}

// A sweep as some other tab would save it.
pub fn text_of(number: Number, game: Sweep, at_ms: Int = 1) -> Text {
  brushing = Brushing { tab: "a test's", at_ms }
  snapshot.write(Head { number, brushing, progress: game.progress() }, game.sand.grains)
}

// The sweep that a picture resumes from such a text.
pub fn sweep_in(text: Str, number: Number) -> Sweep? {
  saved = try snapshot.read(text)
  Picture(number).resume(saved.grains, saved.head.progress)
}
