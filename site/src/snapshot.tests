import ./helpers/sweeps { dusting, first_stroke, play, rim, sweep_in, sweep_of, text_of }
import ./picture { Picture }
import ./sweep { Hand, Sweep }

test "a sweep that's saved with the brush down ends with every grain where it would have been" {
  set_time_limit(120s)
  var kept = first_stroke()
  var resumed = sweep_in(text_of(7, kept), 7) else panic("it was just saved")
  expect (resumed.step, resumed.tally.strays, resumed.strokes) == (195, 79624, 1)
  expect resumed.hand == :lifting

  play(edit resumed, [(:lifting, 30)])
  expect resumed.tally.strays == 79674
  play(edit resumed, [(:lifting, 105), (:lowering, 90), (:lifting, 600)])
  expect (resumed.tally.strays, resumed.strokes) == (76542, 2)
  expect resumed.tally.heaped == [4797, 1095, 2412, 952, 2512, 3547]

  play(edit kept, [(:lifting, 135), (:lowering, 90), (:lifting, 600)])
  expect resumed.sand.grains == kept.sand.grains and resumed.progress() == kept.progress()
}

// The pile slumps for a while, so some sweeps are saved as it moves, some as it calms and some at
// rest.
test "saving at any moment changes nothing that follows" (
  before: List<Hand>,
  wait: u8,
  after: List<Hand>,
) {
  set_time_limit(120s)
  var kept = sweep_of(small_pile())
  for hand in before + [:lowering] { kept.advance(hand) }
  play(edit kept, [(:lifting, wait % 64)])

  saved = read(text_of(1, kept)) else panic("it was just saved")
  var resumed = Sweep.resumed(saved.grains, kept.path, saved.head.progress) else panic("it's begun")
  for hand in [Hand.lifting] + after {
    kept.advance(hand)
    resumed.advance(hand)
    expect resumed.sand.grains == kept.sand.grains and resumed.progress() == kept.progress()
    expect resumed.tally == kept.tally and resumed.sand.load == kept.sand.load
  }
}

fn small_pile() -> List<Grain> {
  List.filled_by(60, i => Grain(Color.all[i % 6], Spot { x: i % 3, y: i % 2 }))
}

fn sample() -> Text {
  head = Head {
    number: 7,
    brushing: Brushing { tab: "a", at_ms: 5 },
    progress: Progress { step: 195, strokes: 1, turn: 102, calm_moments: 3 },
  }

  write(head, [Grain(:pale, Spot { x: -372, y: 0 }), Grain(:fresh, Spot { x: 1, y: 371 })])
}

// Browsers have sweeps in this form, so it mustn't change.
expect sample().lines() == [
  "2235942701",
  `{"number":7,"brushing":{"tab":"a","at_ms":5},"progress":{"step":195,"strokes":1,"turn":102,"calm_moments":3}}`,
  "005dSe;W",
]

test "grains of every color come back from all over the tray, and from its rim" {
  grains = dusting() + rim()
  expect read(text_of(1, sweep_of(grains)))?.grains == grains
}

test "a text that's cut short anywhere, or has any one letter changed, is refused" {
  text = sample()
  expect read(text) is not none and head_of(text) == read(text)?.head
  for at in 0..text.size {
    expect read(text[..at]) is none
    for letter in ["0", "1", "A", "\n", "é"] {
      changed = text[..at] + letter + text[at + 1..]
      expect changed == text or read(changed) is none
    }
  }
}

test "a grain that's off the tray, of no color or incomplete is refused, whatever the checksum" {
  expect grains_in("Nd5d") == [Grain(:pale, Spot { x: 0, y: 0 })]
  expect ["0000", "ooo0", "/d5d", "Nd5dN"].all(letters => grains_in(letters) is none)
}

test "a picture takes up only its own sand, at a step of its own path" {
  set_time_limit(120s)
  (own, steps) = (Picture(7).grains(), Picture(7).route.path().poses.size)
  progress = Progress { step: steps - 1, strokes: 1, turn: 0, calm_moments: 0 }
  expect Picture(7).resume(own, progress) is not none
  expect Picture(7).resume(own, Progress { ..progress, step: steps }) is none
  expect Picture(7).resume(own, Progress { ..progress, strokes: 0 }) is none
  for other in [Picture(8).grains(), own[1..].list(), own + [own[0]], own.reversed()] {
    expect Picture(7).resume(other, progress) is none
  }
}
