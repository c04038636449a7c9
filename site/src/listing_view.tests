import json
import test_tabs { BrowserTab, TestColor, css, open_blank_tab, wait }
import ./helpers/canvases { shows_tips }
import ./helpers/player {
  advice, carrying_on, entries, exact_tab, glide_for, is_lowered, make_first_stroke, notices,
  open_exactly, pour, score, strays, strokes, tap_and_wait,
}
import ./helpers/storage { store_sweep, stored_text }
import ./helpers/sweeps { first_stroke }
import ./palettes
import ./picture { Picture }
import ./scores { Bests, Score }
import ./thumbnail_pixels { spots_in_a_pixel }
import ./tray { Spot }

with test_tabs

fn entry(part: Str, number: Int) -> Text { css(".{part} strong", text: "Picture {number}") }

fn is_open(tab: BrowserTab) -> Bool { tab.is_visible("Picture number") }

fn open_number(tab: BrowserTab, typed: Str) {
  tab.type("Picture number", typed)
  tab.click("Open")
}

// A sweep with one tap on it, as another tab would have saved it.
fn store_tapped(tab: BrowserTab, number: Number, at_ms: Int) {
  var game = Picture(number).sweep()
  game.advance(:lowering)
  store_sweep(tab, number, game, at_ms: at_ms)
}

fn store_bests(tab: BrowserTab, numbers: [Int]) {
  var bests = Bests {}
  for number in numbers {
    bests.record(number, Score { strays: number, strokes: 1000 })
  }

  tab.store(:local, "bests", json.encode(bests))
}

test "sweeps are listed last brushed first, and open by the list or by a bare address" {
  set_time_limit(5m)
  tab = make_first_stroke()
  glide_for(60)
  tab.click("New picture")
  expect score(tab) == [84558, 0]
  tap_and_wait(tab)
  eighth = "Picture 8 {strays(tab).with_commas()} strays, 1 stroke"
  tab.click("My pictures")
  expect entries(tab, "under-way") == [eighth, "Picture 7 79,674 strays, 1 stroke"]
  expect tab.texts(css("dialog h3")) == ["Under way"] and not tab.is_visible("Nothing swept yet.")

  tab.click(entry("under-way", 7))
  expect not is_open(tab) and tab.address() == "/?picture=7" and score(tab) == [79674, 1]
  expect notices(tab) == [carrying_on]

  // Looking at a sweep isn't brushing it.
  wait(1s)
  tab.visit("/")
  expect tab.address() == "/?picture=8" and strokes(tab) == 1 and tab.browser_messages() == []
}

test "a poured picture is listed with its best, and is in both parts once it's begun again" {
  set_time_limit(5m)
  tab = make_first_stroke()
  glide_for(60)
  pour(tab)
  tab.click("My pictures")
  poured: List<Text> = ["Picture 7 Best: 79,674 strays in 1 stroke"]
  expect entries(tab, "poured") == poured and tab.texts(css("dialog h3")) == ["Poured"]
  tab.click(entry("poured", 7))
  expect score(tab) == [82705, 0]

  tap_and_wait(tab)
  tab.click("My pictures")
  expect tab.texts(css("dialog h3")) == ["Under way", "Poured"]
  expect entries(tab, "poured") == poured and entries(tab, "under-way").size == 1
}

test "bests from before there was a list are in it, by number" {
  tab = open_blank_tab()
  tab.store(
    :local,
    "bests",
    `{"by_picture":[[100,{"strays":0,"strokes":40}],[9,{"strays":1,"strokes":2}]]}`,
  )
  tab.visit("/?picture=7")
  tab.click("My pictures")
  expect entries(tab, "poured")
    == ["Picture 9 Best: 1 stray in 2 strokes", "Picture 100 Best: 0 strays in 40 strokes"]
}

test "the order is the brush's, whatever the clock said, and a damaged sweep is passed over" {
  set_time_limit(5m)
  tab = open_exactly("/?picture=1")
  in_2099 = 4_070_908_800_000
  for (number, at_ms) in [(2, 5), (3, in_2099), (10, 7)] { store_tapped(tab, number, at_ms) }
  store_tapped(tab, 4, in_2099 + 1)
  tab.store(:local, "sweep/4", stored_text(tab, 4)[..1000])
  tab.store(:local, "sweep/03", tab.stored(:local, "sweep/3"))
  tab.visit("/")
  expect tab.address() == "/?picture=3"

  tab.visit("/?picture=2")
  tap_and_wait(tab)
  tab.click("My pictures")
  expect tab.texts(css("li strong")) == ["Picture 2", "Picture 3", "Picture 10"]
}

test "the field opens a picture, and refuses anything but its number" {
  set_time_limit(120s)
  tab = open_exactly("/?picture=7")
  for typed in ["0", "100000", "7.5", "sand", ""] {
    tab.click("My pictures")
    expect tab.is_visible("Nothing swept yet.") and not tab.is_visible(css("[role=alert]"))
    open_number(tab, typed)
    expect tab.is_visible("Choose a number from 1 to 99,999.") and tab.address() == "/?picture=7"
    tab.click("Close")
  }

  tab.click("My pictures")
  open_number(tab, "99999")
  expect not is_open(tab) and tab.address() == "/?picture=99999"
}

type Return = by_escape | by_close | by_entry | by_field

test "the list holds the game, lifts the brush and drops taps, however it's closed" {
  set_time_limit(5m)
  tab = open_exactly("/?picture=7")
  tap_and_wait(tab)
  tab.key_down("space")
  tab.click("My pictures")
  tab.key_up("space")
  tab.press_in("Picture number", "space")
  before = score(tab)
  wait(3s)
  match each(Return.all) {
    :by_escape => tab.press("escape")
    :by_close => tab.click("Close")
    :by_entry => tab.click(entry("under-way", 7))
    :by_field => open_number(tab, "7")
  }

  expect not is_open(tab) and not is_lowered(tab) and notices(tab) == []
  glide_for(6)
  expect score(tab) == before and advice(tab) == "Let it glide for now."
  tap_and_wait(tab)
  expect strokes(tab) == 2
}

test "choosing another picture asks first if the sweep can't be saved" {
  set_time_limit(120s)
  tab = open_exactly("/?picture=7")
  tab.set_storage_full(true)
  tap_and_wait(tab)
  for (answer, address, count) in [
    ("Keep sweeping", "/?picture=7", 1), ("Leave it", "/?picture=9", 0),
  ] {
    tab.click("My pictures")
    open_number(tab, "9")
    tab.click(answer)
    expect tab.address() == address and strokes(tab) == count
  }
}

test "an untouched picture takes up the sweep that another tab has saved, if that's chosen" {
  set_time_limit(120s)
  tab = open_exactly("/?picture=7")
  store_tapped(tab, 7, 1)
  tab.click("My pictures")
  tab.click(entry("under-way", 7))
  expect strokes(tab) == 1
}

test "the list works by the keyboard alone" {
  set_time_limit(120s)
  tab = open_exactly("/?picture=7")
  store_bests(tab, [3, 12])
  tab.press_in("My pictures", "enter")
  expect tab.is_focused("Close")
  for _ in 0..4 { tab.press("tab") }
  tab.press(each("enter", "space"))
  wait(300ms)
  expect tab.address() == "/?picture=12" and strokes(tab) == 0

  tab.press_in("My pictures", "enter")
  tab.type("Picture number", "5")
  tab.press("enter")
  expect tab.address() == "/?picture=5"
}

test "a list of 300 fits a window of 280 pixels, and works by touch" {
  set_time_limit(5m)
  tab = exact_tab()
  tab.add_touch_screen()
  tab.resize(280, 560)
  store_bests(tab, List.filled_by(300, i => 99700 + i))
  tab.visit("/?picture=7")
  tab.tap("My pictures")
  expect tab.count(css(".poured li")) == 300 and not tab.overflows_horizontally(css("dialog"))
  for box in tab.bounding_boxes(css("dialog, dialog button, dialog input")) {
    expect 0.0 <= box.x and box.x + box.width <= 280.0 and box.height >= 40.0
  }

  tab.focus(css(".poured li:last-child button"))
  expect 0.0 <= tab.bounding_box("Close").y < 100.0
  tab.tap(entry("poured", 99999))
  expect tab.address() == "/?picture=99999"
}

// An entry's image at a spot of the tray. The image is 768 spots across, in 64 pixels.
fn image_at(tab: BrowserTab, row: Str, spot: Spot) -> TestColor {
  tab.color_at(css("{row} canvas"), F64(spot.x + 384) / 12.0, F64(spot.y + 384) / 12.0)
}

test "a sweep's image has its stroke, and a poured picture's has its own whole pattern" {
  set_time_limit(5m)
  rules = first_stroke()
  tab = open_exactly("/?picture=1")
  store_sweep(tab, 7, rules)
  store_bests(tab, List.filled_by(300, i => 7 + i))
  tab.click("My pictures")
  wait(31s)
  swept = rules.path.poses[140].at
  expect image_at(tab, ".under-way", swept).a == 0
  expect image_at(tab, ".under-way", Spot { x: -swept.x, y: -swept.y }).a == 255
  expect image_at(tab, ".poured li:first-child", swept).a == 255

  for (row, number) in [("first-child", 7), ("last-child", 306)] {
    picture = Picture(Number(number))
    for grain in picture.sketch(spots_in_a_pixel).chunks(1500).map(chunk => chunk[0]) {
      color = image_at(tab, ".poured li:{row}", grain.at())
      expect color.r * 65536 + color.g * 256 + color.b
        == palettes.pigment(picture.palette, grain.color).rgb
    }
  }
}

test "picture 12 has battlements in its image once it's poured, and when it's swept again" {
  set_time_limit(5m)
  tab = open_exactly("/?picture=12")
  pour(tab)
  tab.click("My pictures")
  wait(1s)
  sketch = Picture { ..Picture(12), rim: :battlements }.sketch(spots_in_a_pixel)
  for chunk in sketch.filter(grain => grain.at().distance() > 330.0).chunks(20) {
    color = image_at(tab, ".poured", chunk[0].at())
    expect color.r * 65536 + color.g * 256 + color.b == palettes.pigment(:ember, chunk[0].color).rgb
  }

  // This is in the gap beside the top block, where there used to be a petal.
  expect image_at(tab, ".poured", Spot { x: 27, y: -333 }).a == 0
  tab.click("Close")
  tab.click("Sweep it again")
  expect shows_tips(tab, 40) and score(tab) == [83658, 0]
}
