import ./tray { Coordinate, Spot }

// Every picture has six colors of sand, and its palette says what they look like.
pub type Color = pale | warm | bold | cool | deep | fresh

// A grain holds its two coordinates and not a Spot, which saves a browser from following a pointer
// for each of 95,000 grains, several times a frame.
pub type Grain { pub readonly color: Color, x: Coordinate, y: Coordinate }
  // No grain is ever off the tray.
  claim Spot { x: @x, y: @y }.is_on_tray()

pub fn Grain.new(color: Color, at: Spot) -> Grain {
  require at.is_on_tray()
  claim result.color == color and result.at() == at

  Grain { color, x: at.x, y: at.y }
}

pub fn Grain.at(self) -> Spot { Spot { x: @x, y: @y } }

pub fn Grain.move_to(edit self, to: Spot) {
  proved require to.is_on_tray()
  claim @at() == to and @color == old @color

  @x = to.x
  @y = to.y
}
