// The saved sweeps in a test tab's storage. This spells out the keys for itself, so that a change
// to the page's would show.
import test_tabs { BrowserTab }
import ../picture { Number }
import ../snapshot { Snapshot }
import ../sweep { Sweep }
import ./sweeps { text_of }

// Saves a sweep as another tab would.
pub fn store_sweep(tab: BrowserTab, number: Number, game: Sweep, at_ms: Int = 1) {
  tab.store(:local, "sweep/{number}", text_of(number, game, at_ms: at_ms))
}

// The text that has a picture's sand, which is empty if nothing is saved.
pub fn stored_text(tab: BrowserTab, number: Number) -> Text {
  tab.stored(:local, "sweep/{number}") else ""
}

// A picture's saved sweep, with the brush where a new page would find it. The test fails if either
// of its two texts is damaged, or if they don't belong together.
pub fn saved_sweep(tab: BrowserTab, number: Number) -> Snapshot? {
  var saved = read_sound(try tab.stored(:local, "sweep/{number}"))
  if tab.stored(:local, "glide/{number}") is some(text) {
    place = read_sound(text).head
    expect place.is_same_but_for_step(saved.head)
    saved.head = place
  }

  saved
}

fn read_sound(text: Str) -> Snapshot { snapshot.read(text) else panic("a saved text is damaged") }

pub fn saved_strokes(tab: BrowserTab, number: Number) -> Int? {
  saved_sweep(tab, number)?.head.progress.strokes
}

// Whether what's saved for a picture is this sweep, grain for grain.
pub fn is_saved(tab: BrowserTab, number: Number, rules: Sweep) -> Bool {
  saved = saved_sweep(tab, number) else return false
  saved.grains == rules.sand.grains and saved.head.progress == rules.progress()
}

// The step at which picture 7's brush is, in the tab that saves it. Hiding that saves at once.
pub fn brush_step(tab: BrowserTab) -> Int? {
  tab.hide()
  tab.show()
  saved_sweep(tab, 7)?.head.progress.step
}
