// This tab's part in saving the sweep that's on its tray.
import page
import ./picture { Number }
import ./saved_sweeps
import ./snapshot { Brushing, Head }
import ./sweep { Progress }

// This outlasts a reload, after which it's still the tab whose brush was last down.
var tab_name = Storage.get(:session, "tab") else page.uuid()

// The saved sweep that the one on the tray goes on from: as this tab opened it, or last saved it.
var known: Brushing? = none

// The right to save, which a tab gets by lowering its brush. It lasts while the saved sweep is
// still the known one.
var turn: Brushing? = none

// The turn that this page had as it was left, and the saved sweep as it was then.
var left: (Brushing?, Head?) = (none, none)

// The time of the latest brushing. It never goes back, even if the device's clock does.
var latest_ms = 0

// Whether the latest try at saving the sweep that's on the tray failed.
pub var has_failed = false

// What the page has to say about how its picture was opened, until the next stroke.
pub type Opening = resumed | unreadable

pub var opening: Opening? = none

// A sweep has just been laid on the tray, either resumed or, if that couldn't be done, fresh.
pub fn begin(number: Number, is_resumed: Bool) {
  forget_turn()
  @known = if is_resumed { saved_sweeps.head_of(number)?.brushing } else { none }
  @latest_ms = saved_sweeps.latest_brushing_ms()
  if is_resumed {
    @opening = :resumed
    if @known?.tab == @tab_name { @turn = @known }
  } else if saved_sweeps.has(number) {
    remove(number)
    @opening = :unreadable
  }
}

fn forget_turn() { (@turn, @has_failed, @opening) = (none, false, none) }

// The page is being left, and the browser may keep it for Back. Meanwhile, a later page of this tab
// has the same turn.
pub fn leave(number: Number) { @left = (@turn.take(), saved_sweeps.load(number)?.head) }

// The page gets its turn back only if nothing has been saved since, not even the brush's place.
pub fn come_back(number: Number) {
  if saved_sweeps.load(number)?.head == @left.1 { @turn = @left.0 } else { forget_turn() }
}

// Whether another tab has brushed the saved sweep since this one opened it or last saved. A tab's
// name can't tell, since a copy of a tab has the same one. A damaged sweep counts as none.
pub fn is_behind(number: Number) -> Bool {
  found = saved_sweeps.head_of(number) else return false
  found.brushing != @known and saved_sweeps.load(number) is not none
}

// The brush is down, in a tab that isn't behind. Returns whether it has only now taken the turn.
pub fn take_turn(number: Number) -> Bool {
  claim before Storage.set(area, _, _) { area == :session }

  found = saved_sweeps.head_of(number)?.brushing
  is_new = @turn is none or @known != found
  @latest_ms = max(Clock.now().ms(), @latest_ms + 1)
  (@turn, @known) = (Brushing { tab: @tab_name, at_ms: @latest_ms }, found)
  @opening = none
  if is_new { _ = Storage.set(:session, "tab", @tab_name) }
  is_new
}

// Saves the sweep as it is now, if it's this tab's turn. Returns whether it can be left unasked.
// It isn't given the sweep itself, since the page would then copy all the sand at the next moment.
pub fn save(number: Number, progress: Progress, with_sand: fn(Head) -> Text) -> Bool {
  // It writes only this picture's sweep, and never removes that or anything else to make room.
  claim before Storage.set(_, key, text) {
    key == "glide/{number}" or (key == "sweep/{number}" and text is not none)
  }

  found = saved_sweeps.head_of(number)
  if @known != found?.brushing { @turn = none }
  if @turn is some(brushing) {
    head = Head { number, brushing, progress }
    @has_failed = not saved_sweeps.store(head, found, with_sand)
    if not @has_failed { @known = head.brushing }
  }

  not @has_failed
}

// The sweep on the tray has been poured. The saved one goes with it, unless that's later work.
pub fn finish(number: Number) {
  claim before remove(removed) { is_behind(removed) returned false }

  if is_behind(number) { forget_turn() } else { remove(number) }
}

pub fn remove(number: Number) {
  claim before Storage.set(_, key, _) { key == "sweep/{number}" or key == "glide/{number}" }

  forget_turn()
  saved_sweeps.remove(number)
}
