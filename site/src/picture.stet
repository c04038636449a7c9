// Everything that a picture's number decides.
import random
import ./figures { Figure, Route }
import ./grain { Grain }
import ./palettes { Palette }
import ./pattern { Rim }
import ./sand { Sand }
import ./sweep { Progress, Sweep }

pub type Number = Int where 1 <= it <= 99999

pub data Picture { number: Number, palette: Palette, route: Route, rim: Rim }

// Pictures that are next to each other never share a palette, a figure or a rim.
pub fn Picture.new(number: Number) -> Picture {
  claim result.number == number
  claim (result.rim == :petals) == (number % 3 == 1)
  claim (result.rim == :scallops) == (number % 3 == 2)

  figure = Figure.all[(number + number / 4) % Figure.all.size]
  route = Route { figure, is_clockwise: number / 16 % 2 == 0 }
  Picture {
    number,
    palette: Palette.all[number % Palette.all.size],
    route,
    rim: rim_of(number % 3),
  }
}

table rim_of(remainder: Int) -> Rim {
  1    => :petals
  2    => :scallops
  else => :battlements
}

pub fn Picture.next(self) -> Picture { Picture(Number.of(@number + 1) else 1) }

pub proof fn next_has_another_rim(number: Number) {
  claim Picture(number).next().rim != Picture(number).rim
}

pub fn Picture.grains(self) -> List<Grain> {
  var rng = random.new(@number)
  pattern.lay(edit rng, @rim)
}

pub fn Picture.sketch(self, spacing: Int) -> List<Grain> {
  var rng = random.new(@number)
  pattern.sketch(edit rng, @rim, spacing)
}

pub fn Picture.sweep(self) -> Sweep {
  claim result.sand.grains == @grains() and identical(result.path, @route.path())

  Sweep(Sand(@grains()), @route.path())
}

// Every picture once had petals, and browsers still have sweeps that were begun then.
fn Picture.with_petals(self) -> Picture { Picture { ..self, rim: :petals } }

// Whether these are the picture's own grains, wherever they've been swept to.
fn Picture.is_made_of(self, grains: [Grain]) -> Bool {
  claim result
    == (grains.size == @grains().size
      and every i, own in @grains() { grains[i].color == own.color })

  own = @grains()
  grains.size == own.size and every i, grain in own { grains[i].color == grain.color }
}

// It's none unless these are the picture's own grains, or those that it had with petals.
pub fn Picture.resume(self, take grains: List<Grain>, progress: Progress) -> Sweep? {
  // A begun sweep is never refused because of its rim.
  claim if @is_made_of(old grains) or @with_petals().is_made_of(old grains) {
    (result is not none) == (0 <= progress.step < @route.path().poses.size and progress.strokes > 0)
  }

  claim if result is some(game) {
    (@is_made_of(game.sand.grains) or @with_petals().is_made_of(game.sand.grains))
      and game.sand.grains == old grains
      and identical(game.path, @route.path())
      and game.progress() == progress
      and game.hand == :lifting
  }

  if not (@is_made_of(grains) or @with_petals().is_made_of(grains)) { return none }
  Sweep.resumed(grains, @route.path(), progress)
}

expect Picture(99999).next().number == 1

test "the next picture has another palette and another figure" {
  number = each(1..40)
  expect Picture(number).palette != Picture(number).next().palette
  expect Picture(number).route.figure != Picture(number).next().route.figure
}
