// Sweeps a whole picture on each of the eight paths, by the advice, at every lateness up to 0.3
// seconds. Only a whole picture makes a heap that fills the ring, so a thin layer can't stand in.
//
// It takes ten minutes or more, so the gate leaves it out. Run it after a change to the advice, the
// paths or the sand:
//
//     stet build slow/followers.stet && tmp/followers
import parallel
import ../site/src/figures { Figure, Route }
import ../site/src/follower { Follower }
import ../site/src/picture { Picture }

fn first_picture_on(route: Route) -> Picture {
  var picture = Picture(1)
  while picture.route != route { picture = picture.next() }
  picture
}

fn is_finished(picture: Picture, moments_late: Size) -> Bool {
  var follower = Follower(moments_late)
  follower.finishes(picture.sweep(), 4)
}

fn main() -> u8 {
  pictures = Figure.all.flat_map(figure => {
    [true, false].map(is_clockwise => first_picture_on(Route { figure, is_clockwise }))
  })

  for moments_late in reverse 0..=18 {
    finished = parallel.map(pictures, picture => is_finished(picture, moments_late))
    if finished.find(false) is some(i) {
      Log.line("{moments_late} moments late, picture {pictures[i].number} isn't finished")
      return 1
    }

    Log.line("{moments_late} moments late, all {pictures.size} are finished in four rounds")
  }

  0
}
