// The sweeps that the browser keeps, and this tab's part in saving the one that's on its tray.
// They're in `:local`, since only that is written before a closing tab has gone.
import page
import ./listing { Begun }
import ./picture { Number, Picture }
import ./scores { Score }
import ./snapshot { Brushing, Head, Snapshot }
import ./sweep { Progress, Sweep }
import ./tally { Tally }

// This outlasts a reload, after which it's still the tab whose brush was last down.
var tab_name = Storage.get(:session, "tab") else page.uuid()

// The saved sweep that the one on the tray goes on from: as this tab opened it, or last saved it.
var known: Brushing? = none

// The right to save, which a tab gets by lowering its brush. It lasts while the saved sweep is
// still the known one.
var turn: Brushing? = none

// The turn that this page had as it was left, and the saved sweep as it was then.
var left: (Brushing?, Head?) = (none, none)

// The time of the latest brushing. It never goes back, even if the device's clock does.
var latest_ms = 0

// Whether the latest try at saving the sweep that's on the tray failed.
pub var has_failed = false

// What the page has to say about how its picture was opened, until the next stroke.
pub type Opening = resumed | unreadable

pub var opening: Opening? = none

fn key_of(number: Number) -> Text { "sweep/{number}" }

// While the sand rests, the brush's place is saved apart from it. Otherwise an idle tab would keep
// writing all its sand, and might do so just as another tab saved or poured.
fn glide_key_of(number: Number) -> Text { "glide/{number}" }

fn saved_head(number: Number) -> Head? { snapshot.head_of(try Storage.get(:local, key_of(number))) }

fn read(key: Str) -> Snapshot? { snapshot.read(try Storage.get(:local, key)) }

// It's none if the picture has no saved sweep, or one that's damaged or marked as another's.
pub fn load(number: Number) -> Snapshot? {
  var saved = try read(key_of(number))
  if read(glide_key_of(number)) is some(glide) and glide.head.is_glide_of(saved.head) {
    saved.head = glide.head
  }

  if saved.head.number == number { saved } else { none }
}

fn saved_numbers() -> List<Number> {
  Storage.keys(:local).filter_map(key => {
    number = try Number.of(try (try key.strip_prefix("sweep/")).to_int())
    if key == key_of(number) { number } else { none }
  })
}

pub fn under_way() -> List<Begun> {
  listing.last_brushed_first(saved_numbers().filter_map(number => {
    saved = try load(number)
    score = Score {
      strays: Tally(saved.grains).strays,
      strokes: try Size.of(saved.head.progress.strokes),
    }

    Begun { number, score, brushed_at_ms: saved.head.brushing.at_ms }
  }))
}

pub fn resumed(picture: Picture) -> Sweep? {
  Snapshot { head, grains } = take try load(picture.number)
  picture.resume(grains, head.progress)
}

// A sweep has just been laid on the tray, either resumed or, if that couldn't be done, fresh.
pub fn begin(number: Number, is_resumed: Bool) {
  forget_turn()
  @known = if is_resumed { saved_head(number)?.brushing } else { none }
  @latest_ms = saved_numbers().filter_map(other => saved_head(other)?.brushing.at_ms).max() else 0
  if is_resumed {
    @opening = :resumed
    if @known?.tab == @tab_name { @turn = @known }
  } else if Storage.get(:local, key_of(number)) is not none {
    remove(number)
    @opening = :unreadable
  }
}

fn forget_turn() { (@turn, @has_failed, @opening) = (none, false, none) }

// The page is being left, and the browser may keep it for Back. Meanwhile, a later page of this tab
// has the same turn.
pub fn leave(number: Number) { @left = (@turn.take(), load(number)?.head) }

// The page gets its turn back only if nothing has been saved since, not even the brush's place.
pub fn come_back(number: Number) {
  if load(number)?.head == @left.1 { @turn = @left.0 } else { forget_turn() }
}

// Whether another tab has brushed the saved sweep since this one opened it or last saved. A tab's
// name can't tell, since a copy of a tab has the same one. A damaged sweep counts as none.
pub fn is_behind(number: Number) -> Bool {
  found = saved_head(number) else return false
  found.brushing != @known and load(number) is not none
}

// The brush is down, in a tab that isn't behind. Returns whether it has only now taken the turn.
pub fn take_turn(number: Number) -> Bool {
  claim before Storage.set(area, _, _) { area == :session }

  found = saved_head(number)?.brushing
  is_new = @turn is none or @known != found
  @latest_ms = max(Clock.now().ms(), @latest_ms + 1)
  (@turn, @known) = (Brushing { tab: @tab_name, at_ms: @latest_ms }, found)
  @opening = none
  if is_new { _ = Storage.set(:session, "tab", @tab_name) }
  is_new
}

// Saves the sweep as it is now, if it's this tab's turn. Returns whether it can be left unasked.
// It isn't given the sweep itself, since the page would then copy all the sand at the next moment.
pub fn save(number: Number, progress: Progress, with_sand: fn(Head) -> Text) -> Bool {
  // It writes only this picture's sweep, and never removes that or anything else to make room.
  claim before Storage.set(_, key, text) {
    key == "glide/{number}" or (key == "sweep/{number}" and text is not none)
  }

  found = saved_head(number)
  if @known != found?.brushing { @turn = none }
  if @turn is some(brushing) {
    head = Head { number, brushing, progress }
    has_glided = found is some(before) and head.is_glide_of(before) and store_glide(head, before)
    @has_failed = not (has_glided or store_whole(number, with_sand(head)))
    if not @has_failed { @known = head.brushing }
  }

  not @has_failed
}

// The sweep on the tray has been poured. The saved one goes with it, unless that's later work.
pub fn finish(number: Number) {
  claim before remove(removed) { is_behind(removed) returned false }

  if is_behind(number) { forget_turn() } else { remove(number) }
}

pub fn remove(number: Number) {
  claim before Storage.set(_, key, _) { key == "sweep/{number}" or key == "glide/{number}" }

  forget_turn()
  _ = store_whole(number, none)
}

fn store_whole(number: Number, text: Str?) -> Bool {
  is_stored = Storage.set(:local, key_of(number), text)
  if is_stored { _ = Storage.set(:local, glide_key_of(number), none) }
  is_stored
}

// If the brush is where the whole sweep has it, this needs no room, so it works in a full store.
fn store_glide(head: Head, whole: Head) -> Bool {
  text: Text? = if head == whole { none } else { snapshot.write(head, []) }
  Storage.set(:local, glide_key_of(head.number), text)
}
