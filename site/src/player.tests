// Steps that the page tests share.
import test_tabs { BrowserTab, TestColor, becomes_true, css, open_blank_tab, wait }
import ./snapshot { Head }

// Twenty frames a second keeps the game at its full speed, and makes a test cheaper.
pub fn open_picture(number: Int) -> BrowserTab {
  tab = open_blank_tab()
  tab.set_frame_rate(20)
  tab.visit("/?picture={number}")
  tab
}

// No sweep can be saved here, so the page asks before one is left.
pub fn open_unsaved(number: Int) -> BrowserTab {
  tab = open_picture(number)
  tab.set_storage_full(true)
  tab
}

// A frame never has more than three moments, so at this rate each has exactly three.
pub fn open_exactly(address: Str) -> BrowserTab {
  tab = open_blank_tab()
  tab.set_frame_rate(10)
  tab.visit(address)
  tab
}

// These two are for a tab from `open_exactly`.
pub fn glide_for(moments: Int) { wait(100ms * (moments / 3)) }

pub fn hold_for(tab: BrowserTab, moments: Int) {
  tab.key_down("space")
  glide_for(moments)
  tab.key_up("space")
}

// Picture 7 after one stroke, just let go at step 195 with 79,624 strays.
pub fn make_first_stroke() -> BrowserTab {
  tab = open_exactly("/?picture=7")
  glide_for(105)
  hold_for(tab, 90)
  tab
}

pub const carrying_on = "Carrying on where you left off."

pub fn tap_and_wait(tab: BrowserTab) {
  tab.press("space")
  wait(1s)
}

pub fn score(tab: BrowserTab) -> List<Int> { numbers(tab, ".strays, .strokes") }

// The head of picture 7's saved sweep, with the brush where a new page would find it.
pub fn stored_head(tab: BrowserTab) -> Head? {
  whole = try snapshot.head_of(try tab.stored(:local, "sweep/7"))
  glide = snapshot.head_of(tab.stored(:local, "glide/7") else "") else return whole
  if glide.is_glide_of(whole) { glide } else { whole }
}

pub fn entries(tab: BrowserTab, part: Str) -> List<Text> { tab.texts(css(".{part} li")) }

pub fn notices(tab: BrowserTab) -> List<Text> { tab.texts(css(".notices p")) }

pub fn is_lowered(tab: BrowserTab) -> Bool {
  tab.attribute("Hold to sweep", "aria-pressed") == "true"
}

pub fn advice(tab: BrowserTab) -> Text { tab.texts(css(".advice")).join("") }

pub fn wait_for_advice(tab: BrowserTab, words: Str) {
  expect becomes_true(8s, () => advice(tab) == words)
}

// Does what the page says, for one stroke.
pub fn gather(tab: BrowserTab) {
  wait_for_advice(tab, "Heading in. Hold to gather.")
  tab.key_down("space")
  expect becomes_true(8s, () => advice(tab).ends_with("Let go."))
  tab.key_up("space")
  wait(100ms)
}

// The numbers that the page shows in these elements, such as 1234 for "1,234".
pub fn numbers(tab: BrowserTab, selector: Str) -> List<Int> {
  tab.texts(css(selector)).map(text => {
    text.cut(' ').0.replace(",", "").to_int() else panic("{text} isn't a number")
  })
}

pub fn pour(tab: BrowserTab) {
  tab.click("Pour into the stream")
  tab.click("Pour")
}

pub fn strays(tab: BrowserTab) -> Int { numbers(tab, ".strays")[0] }

// Whether a pixel has Coral, a pigment of picture 1 that's unlike any in the other palettes.
pub fn is_coral(color: TestColor) -> Bool {
  color.r > 220 and 98 < color.g < 125 and 78 < color.b < 100
}
