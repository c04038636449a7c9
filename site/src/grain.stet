import ./tray { Spot }

// Every picture has six colors of sand, and its palette says what they look like.
pub type Color = pale | warm | bold | cool | deep | fresh

// No grain is ever off the tray.
pub data Grain { color: Color, at: Spot } where at.is_on_tray()
