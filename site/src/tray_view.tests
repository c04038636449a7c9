import test_tabs { BrowserTab, TestColor, css, wait }
import ./helpers/canvases { color_of, is_coral, shows_tips }
import ./helpers/player { gather, open_exactly, open_picture, open_resumed, strays }
import ./helpers/sweeps { swept_up }
import ./picture { Picture }
import ./tray { Spot }

with test_tabs

// The color over the sand, this many spots ahead of where the brush is at a step of its path.
fn overlay_at(tab: BrowserTab, step: Int, ahead: Int) -> TestColor {
  pose = Picture(1).route.path().poses[step]
  (x, y) = (pose.at.x + ahead * pose.dx / 1024, pose.at.y + ahead * pose.dy / 1024)
  color_of(tab, ".overlay", 920.0, x, y)
}

fn is_gold(color: TestColor) -> Bool { color.r > 180 and color.r > color.b + 80 and color.g > 140 }
fn is_gray(color: TestColor) -> Bool { color.r > 130 and (color.r - color.b).abs() < 20 }
fn is_wood(color: TestColor) -> Bool { color.a == 255 and color.r > 2 * color.b and color.g < 100 }

// Picture 1's first loop heads out for about 115 steps, and is back at the center by step 265.
test "the path has gray dots on the way out and gold arrows on the way in, and the ring is gold" {
  tab = open_picture(1)
  wait(200ms)
  expect is_gray(overlay_at(tab, 70, 0))
  expect is_gold(overlay_at(tab, 154, 2))
  expect any y in -110..=-108 { is_gold(color_of(tab, ".overlay", 920.0, 0, y)) }
}

// Whether there's gold this far to the right of picture 7's path, at a step.
fn is_gold_beside(tab: BrowserTab, step: Int, aside: Int) -> Bool {
  pose = Picture(7).route.path().poses[step]
  (x, y) = (pose.at.x - aside * pose.dy / 1024, pose.at.y + aside * pose.dx / 1024)
  is_gold(color_of(tab, ".overlay", 920.0, x, y))
}

test "the arrows end in a gold bar across the path, where the page says to let go" {
  set_time_limit(120s)
  tab = open_picture(7)
  (width, height) = each((1280, 800), (360, 740))
  tab.resize(width, height, pixel_ratio: 2.0)
  wait(1500ms)
  expect tab.has_text(css("main > header"), "and let go at the gold bar.")
  expect [-18, 0, 18].all(aside => is_gold_beside(tab, 207, aside))
  expect not is_gold_beside(tab, 189, 18) and any step in 186..=192 { is_gold_beside(tab, step, 0) }
  expect every step in 210..=225 { not is_gold_beside(tab, step, 0) }
}

test "on a phone, a fresh picture's ring is two pixels of gold or more, with a solid dark edge" {
  set_time_limit(120s)
  tab = open_picture(7)
  tab.resize(each(280, 390), 740, pixel_ratio: 3.0)
  wait(200ms)
  across = List.filled_by(30, i => color_of(tab, ".overlay", 920.0, -95 - i, 0))
  spot = tab.bounding_box(css(".overlay")).width / 920.0
  expect F64(across.count(is_gold)) * spot >= 2.0
  expect F64(across.count(color => color.a > 230 and color.r < 40)) * spot >= 3.0
}

test "the brush is drawn where it is, at sixty steps a second, or four times that in a hurry" {
  tab = open_picture(1)
  wait(1s)
  expect is_wood(overlay_at(tab, 60, -70)) and not is_wood(overlay_at(tab, 180, -70))

  // That's 11 hurried moments, 35 eased ones round the turn at step 127, and 11 more.
  tab.key_down("right")
  wait(950ms)
  expect is_wood(overlay_at(tab, 180, -70)) and not is_wood(overlay_at(tab, 60, -70))
}

test "the sand is painted in the picture's own palette" {
  corals = Picture(1).grains().filter(grain => grain.color == :bold)[..20].map(grain => grain.at())
  tab = open_picture(1)
  expect corals.count(at => is_coral(color_of(tab, ".sand", 768.0, at.x, at.y))) >= 10
}

test "a stroke leaves the tray bare behind it" {
  set_time_limit(120s)
  behind = Picture(1).route.path().poses[180].at
  tab = open_picture(1)
  expect count_sand(tab, behind.x, behind.y) >= 8
  gather(tab)
  expect count_sand(tab, behind.x, behind.y) <= 1
  expect count_sand(tab, -behind.x, -behind.y) >= 8
}

// How many of ten spots in a row have sand on them.
fn count_sand(tab: BrowserTab, x: Int, y: Int) -> Int {
  List
    .filled_by(10, i => color_of(tab, ".sand", 768.0, x + 3 * i - 15, y))
    .count(color => color.a > 0)
}

// On how many of a spot's four sides there's a pale line, about 14 spots away.
fn sides_circled(tab: BrowserTab, spot: Spot) -> Int {
  [(1, 0), (0, 1), (-1, 0), (0, -1)].count(((dx, dy)) => {
    [14, 13, 15].any(away => {
      color = color_of(tab, ".overlay", 920.0, spot.x + away * dx, spot.y + away * dy)
      color.a > 30 and color.b > 180
    })
  })
}

test "a circle is drawn round each of two strays, and not elsewhere" {
  set_time_limit(120s)
  tab = open_resumed(1, swept_up(1, [Spot { x: 200, y: -50 }, Spot { x: -120, y: 260 }]))
  wait(200ms)
  expect strays(tab) == 2
  expect sides_circled(tab, Spot { x: 200, y: -50 }) == 4
  expect sides_circled(tab, Spot { x: -120, y: 260 }) == 4
  expect sides_circled(tab, Spot { x: -50, y: 200 }) == 0
  expect sides_circled(tab, Spot { x: 260, y: -120 }) == 0
}

test "150 strays are all circled, and 151 aren't at all" {
  set_time_limit(5m)
  count = each(150, 151)

  // These are clear of the path. Two or three strays lie close to each, and share its circle.
  places = List.filled_by(75, i => Spot { x: i % 15 * 32 - 224, y: -130 - i / 15 * 32 })
  spots = List.filled_by(count, i => Spot { x: places[i % 75].x + i / 75, y: places[i % 75].y })
  tab = open_resumed(1, swept_up(1, spots))
  wait(200ms)
  expect strays(tab) == count
  for place in places {
    expect sides_circled(tab, place) == if count == 150 { 4 } else { 0 }
  }
}

test "new pictures from 99998 have 40 scallops, 48 blocks, and then picture 1's petals" {
  set_time_limit(5m)
  tab = open_exactly("/?picture=99998")
  expect shows_tips(tab, 40) and strays(tab) == Picture(99998).sweep().tally.strays
  tab.click("New picture")
  expect shows_tips(tab, 48) and strays(tab) == Picture(99999).sweep().tally.strays
  tab.click("New picture")
  expect tab.address() == "/?picture=1" and strays(tab) == 83687 and not shows_tips(tab, 50)
}
