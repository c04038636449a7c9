// What a player does in a test tab, and what they read there.
import test_tabs { BrowserTab, becomes_true, css, open_blank_tab, wait }
import ../picture { Number }
import ../sweep { Sweep }
import ./storage { store_sweep }

// Twenty frames a second keeps the game at its full speed, and makes a test cheaper.
pub fn open_picture(number: Int) -> BrowserTab {
  tab = open_blank_tab()
  tab.set_frame_rate(20)
  tab.visit("/?picture={number}")
  tab
}

// No sweep can be saved here, so the page asks before one is left.
pub fn open_unsaved(number: Int) -> BrowserTab {
  tab = open_picture(number)
  tab.set_storage_full(true)
  tab
}

// A blank tab in which moments can be counted, for a test that has something to set up before its
// first visit. A frame never has more than three moments, so at this rate each has exactly three.
pub fn exact_tab() -> BrowserTab {
  tab = open_blank_tab()
  tab.set_frame_rate(10)
  tab
}

pub fn open_exactly(address: Str) -> BrowserTab {
  tab = exact_tab()
  tab.visit(address)
  tab
}

// Opens a picture on a saved sweep of it.
pub fn open_resumed(number: Number, game: Sweep) -> BrowserTab {
  tab = exact_tab()
  store_sweep(tab, number, game)
  tab.visit("/?picture={number}")
  tab
}

// These two are for an exact tab, and a multiple of three moments.
pub fn glide_for(moments: Int) { wait(100ms * (moments / 3)) }

pub fn hold_for(tab: BrowserTab, moments: Int) {
  tab.key_down("space")
  glide_for(moments)
  tab.key_up("space")
}

// Plays `sweeps.first_stroke` in a new tab, and lets go at step 195 with 79,624 strays. Once that
// sand has slumped, there are 79,674.
pub fn make_first_stroke() -> BrowserTab {
  tab = open_exactly("/?picture=7")
  glide_for(105)
  hold_for(tab, 90)
  tab
}

// Makes the first stroke and closes its tab at step 795, long after the sand has come to rest.
pub fn leave_a_resting_sweep() {
  tab = make_first_stroke()
  glide_for(600)
  tab.close()
}

pub fn tap_and_wait(tab: BrowserTab) {
  tab.press("space")
  wait(1s)
}

pub fn wait_for_advice(tab: BrowserTab, words: Str) {
  expect becomes_true(8s, () => advice(tab) == words)
}

// Does what the page says, for one stroke.
pub fn gather(tab: BrowserTab) {
  wait_for_advice(tab, "Heading in. Hold to gather.")
  tab.key_down("space")
  expect becomes_true(8s, () => advice(tab).ends_with("Let go."))
  tab.key_up("space")
  wait(100ms)
}

pub fn pour(tab: BrowserTab) {
  tab.click("Pour into the stream")
  tab.click("Pour")
}

pub fn strays(tab: BrowserTab) -> Int { numbers(tab, ".strays")[0] }
pub fn strokes(tab: BrowserTab) -> Int { numbers(tab, ".strokes")[0] }

// The strays and the strokes together.
pub fn score(tab: BrowserTab) -> List<Int> { numbers(tab, ".strays, .strokes") }

// How many grains of each color are in the heap.
pub fn heaped(tab: BrowserTab) -> List<Int> { numbers(tab, ".heap .count") }

// The numbers that the page shows in these elements, such as 1234 for "1,234".
fn numbers(tab: BrowserTab, selector: Str) -> List<Int> {
  tab.texts(css(selector)).map(text => {
    text.cut(' ').0.replace(",", "").to_int() else panic("{text} isn't a number")
  })
}

pub fn is_lowered(tab: BrowserTab) -> Bool {
  tab.attribute("Hold to sweep", "aria-pressed") == "true"
}

pub fn advice(tab: BrowserTab) -> Text { tab.texts(css(".advice")).join("") }
pub fn caption(tab: BrowserTab) -> Text { tab.texts(css(".caption")).join("") }
pub fn notices(tab: BrowserTab) -> List<Text> { tab.texts(css(".notices p")) }

pub const carrying_on = "Carrying on where you left off."
pub const not_saved = "This sweep isn't being saved."

// The entries in one part of "My pictures", which is "under-way" or "poured".
pub fn entries(tab: BrowserTab, part: Str) -> List<Text> { tab.texts(css(".{part} li")) }
