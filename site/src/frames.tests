import test_tabs
import ./helpers/player { caption, glide_for, heaped, open_exactly, pour, score }
import ./helpers/sweeps { play }
import ./picture { Picture }
import ./sweep { Hand }

with test_tabs

test "the page's game is just the rules' game, given the same hand at each moment" {
  set_time_limit(5m)
  var rules = Picture(1).sweep()
  tab = open_exactly("/?picture=1")
  holds: [(Str, Hand, Int)] = [
    ("right", :hurrying, 10),
    ("space", :lowering, 40),
    ("shift", :lifting, 5),
    ("space", :lowering, 5),
    ("right", :hurrying, 5),
    ("space", :lowering, 20),
  ]

  for (key, hand, frames) in holds {
    tab.key_down(key)
    glide_for(3 * frames)
    tab.key_up(key)
    play(edit rules, [(hand, 3 * frames)])
    expect score(tab) == [rules.tally.strays, rules.strokes]
    expect heaped(tab) == rules.tally.heaped
  }

  pour(tab)
  expect caption(tab).ends_with("best is {rules.tally.strays.with_commas()} strays in 3 strokes.")
}
