// Everything that a picture's number decides.
import random
import ./figures { Figure, Route }
import ./grain { Grain }
import ./palettes { Palette }
import ./pattern
import ./sand { Sand }
import ./sweep { Progress, Sweep }

pub type Number = Int where 1 <= it <= 99999

pub data Picture { number: Number, palette: Palette, route: Route }

// Pictures that are next to each other never share a palette or a figure.
pub fn Picture.new(number: Number) -> Picture {
  figure = Figure.all[(number + number / 4) % Figure.all.size]
  route = Route { figure, is_clockwise: number / 16 % 2 == 0 }
  Picture { number, palette: Palette.all[number % Palette.all.size], route }
}

pub fn Picture.next(self) -> Picture { Picture(Number.of(@number + 1) else 1) }

pub fn Picture.grains(self) -> List<Grain> {
  var rng = random.new(@number)
  pattern.lay(edit rng, :petals)
}

pub fn Picture.sketch(self, spacing: Int) -> List<Grain> {
  var rng = random.new(@number)
  pattern.sketch(edit rng, :petals, spacing)
}

pub fn Picture.sweep(self) -> Sweep {
  claim result.sand.grains == @grains() and identical(result.path, @route.path())

  Sweep(Sand(@grains()), @route.path())
}

// It's none unless these are the picture's own grains, wherever they've been swept to.
pub fn Picture.resume(self, take grains: List<Grain>, progress: Progress) -> Sweep? {
  claim if result is some(game) {
    game.sand.grains.size == @grains().size
      and (every i, own in @grains() { game.sand.grains[i].color == own.color })
      and game.sand.grains == old grains
      and identical(game.path, @route.path())
      and game.progress() == progress
      and game.hand == :lifting
  }

  own = @grains()
  if grains.size != own.size or any i, grain in own { grains[i].color != grain.color } {
    return none
  }

  Sweep.resumed(grains, @route.path(), progress)
}

expect Picture(99999).next().number == 1

test "the next picture has another palette and another figure" {
  number = each(1..40)
  expect Picture(number).palette != Picture(number).next().palette
  expect Picture(number).route.figure != Picture(number).next().route.figure
}
