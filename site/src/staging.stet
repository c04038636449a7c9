// Lets a test open the page on a few grains of its choosing, in place of minutes of play.
import ./tray { Spot }

pub port Staging {
  // Where the grains lie as the page opens. It's none for the picture's own sand.
  spots() pure -> List<Spot>?
}

// This is what a player gets.
pub data Unstaged {}

pub Unstaged is Staging {
  fn spots(self) -> List<Spot>? { none }
}
