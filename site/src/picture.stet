// Everything that a picture's number decides.
import random
import ./figures { Figure, Route }
import ./grain { Grain }
import ./palettes { Palette }
import ./pattern
import ./sand { Sand }
import ./sweep { Sweep }

pub type Number = Int where 1 <= it <= 99999

pub data Picture { number: Number, palette: Palette, route: Route }

// Pictures that are next to each other never share a palette or a figure.
pub fn Picture.new(number: Number) -> Picture {
  figure = Figure.all[(number + number / 4) % Figure.all.size]
  route = Route { figure, is_clockwise: number / 16 % 2 == 0 }
  Picture { number, palette: Palette.all[number % Palette.all.size], route }
}

pub fn Picture.next(self) -> Picture { Picture(Number.of(@number + 1) else 1) }

pub fn Picture.grains(self) -> List<Grain> {
  var rng = random.new(@number)
  pattern.lay(edit rng)
}

pub fn Picture.sweep(self) -> Sweep {
  claim result.sand.grains == @grains() and identical(result.path, @route.path())

  Sweep(Sand(@grains()), @route.path())
}

expect Picture(99999).next().number == 1

test "the next picture has another palette and another figure" {
  number = each(1..40)
  expect Picture(number).palette != Picture(number).next().palette
  expect Picture(number).route.figure != Picture(number).next().route.figure
}
