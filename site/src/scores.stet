// The best sweep of each picture, which the browser keeps.
import json { Json }

pub data Score { strays: Size, strokes: Size }
Score is Json

// Fewer strays is better, and strokes only break a tie.
pub fn Score.beats(self, other: Score) -> Bool {
  @strays < other.strays or (@strays == other.strays and @strokes < other.strokes)
}

// How the page words a finished sweep's score, and one that's under way.
pub fn Score.as_result(self) -> Text { @worded(" in ") }
pub fn Score.so_far(self) -> Text { @worded(", ") }

fn Score.worded(self, between: Str) -> Text {
  @strays.with_noun("stray", "strays") + between + @strokes.with_noun("stroke", "strokes")
}

expect Score { strays: 79674, strokes: 1 }.as_result() == "79,674 strays in 1 stroke"
expect Score { strays: 1, strokes: 2 }.so_far() == "1 stray, 2 strokes"

pub data Bests { by_picture: Map<Int, Score> = Map() }
Bests is Json

pub fn Bests.record(edit self, picture: Int, score: Score) {
  // The picture's best is this score or the one before.
  claim @by_picture.get(picture) is some(best)
    and (best == score or (old @by_picture).get(picture) == best)

  // Of the two, it's the one with fewer strays, and on a tie the one with fewer strokes.
  claim every rival in [score, (old @by_picture).get(picture) else score] {
    @by_picture.get(picture) is some(best)
      and (best.strays, best.strokes) <= (rival.strays, rival.strokes)
  }

  // No other picture's best is changed, lost or gained.
  claim every number, before in old @by_picture {
    number == picture or @by_picture.get(number) == before
  }

  claim every number, _ in @by_picture { number == picture or (old @by_picture).has(number) }

  if @by_picture.get(picture) is some(best) and not score.beats(best) { return }
  @by_picture[picture] = score
}

test "fewer strays wins, and then fewer strokes" {
  var bests = Bests {}
  for (strays, strokes) in [(9, 2), (3, 40), (3, 30), (3, 35), (4, 1)] {
    bests.record(7, Score { strays, strokes })
  }

  expect bests.by_picture.get(7) == Score { strays: 3, strokes: 30 }
}
