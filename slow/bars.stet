// Sweeps whole pictures by the gold bars, on time and six moments early and late, one on each of
// the eight paths.
//
// It takes minutes, so the gate leaves it out. Run it after a change to the marks, the paths or the
// sand:
//
//     stet build slow/bars.stet && tmp/bars
import parallel
import ../site/src/follower { finishes_by_marks }
import ../site/src/picture { Number, Picture }

// Pictures 1, 2, 7 and 12 have the four figures, and so do 16 to 19, the other way round.
const numbers: List<Number> = [1, 2, 7, 12, 16, 17, 18, 19]

fn main() -> u8 {
  for moments_late in [-6, 0, 6] {
    finished = parallel.map(numbers, n => finishes_by_marks(Picture(n).sweep(), moments_late, 3))
    if finished.find(false) is some(i) {
      Log.line("{moments_late} moments late, picture {numbers[i]} isn't finished")
      return 1
    }

    Log.line("{moments_late} moments late, all {numbers.size} are finished in three rounds")
  }

  0
}
