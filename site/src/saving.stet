// This tab's part in saving the sweep that's on its tray.
import page
import ./picture { Number }
import ./saved_sweeps
import ./snapshot { Brushing, Head }
import ./standing { Standing }
import ./sweep { Progress }

// This outlasts a reload, after which it's still the tab whose brush was last down.
var tab_name = Storage.get(:session, "tab") else page.uuid()

var standing = Standing(none, @tab_name)

// The time of the latest brushing. It never goes back, even if the device's clock does.
var latest_ms = 0

// Whether a stroke has begun, or this tab has started saving, since it last tried to save. That
// can't wait for the regular save, since saving is what tells another tab that it's behind.
pub var is_urgent = false

// Whether the latest try at saving the sweep that's on the tray failed.
pub var has_failed = false

// What the page has to say about how its picture was opened, until the next stroke.
pub type Opening = resumed | unreadable

pub var opening: Opening? = none

fn clear_notices() { (@has_failed, @opening) = (false, none) }

// A sweep has just been laid on the tray, either resumed or, if that couldn't be done, fresh.
pub fn begin(number: Number, is_resumed: Bool) {
  clear_notices()
  resumed = if is_resumed { saved_sweeps.head_of(number)?.brushing } else { none }
  @standing = Standing(resumed, @tab_name)
  @latest_ms = saved_sweeps.latest_brushing_ms()
  if is_resumed {
    @opening = :resumed
  } else if saved_sweeps.has(number) {
    remove(number)
    @opening = :unreadable
  }
}

// Whether another tab has brushed the saved sweep since this one opened it or last saved. A tab's
// name can't tell, since a copy of a tab has the same one. A damaged sweep counts as none.
pub fn is_behind(number: Number) -> Bool {
  found = saved_sweeps.head_of(number) else return false
  not @standing.knows(found.brushing) and saved_sweeps.load(number) is not none
}

// The brush is down, in a tab that isn't behind.
pub fn note_brushing(number: Number, is_new_stroke: Bool) {
  claim before Storage.set(area, _, _) { area == :session }

  found = saved_sweeps.head_of(number)?.brushing
  @latest_ms = max(Clock.now().ms(), @latest_ms + 1)
  has_started = @standing.brush(Brushing { tab: @tab_name, at_ms: @latest_ms }, found)
  @opening = none
  if has_started { _ = Storage.set(:session, "tab", @tab_name) }
  if has_started or is_new_stroke { @is_urgent = true }
}

pub type Outcome =
  | saved
  // It isn't this tab's job to save, and none of its work is waiting to be.
  | skipped
  // The tray has work that couldn't be saved, now or at the last try, and leaving would lose it.
  | unsaved

// Saves the sweep as it is now, if that's this tab's job. It isn't given the sweep itself, since
// the page would then copy all the sand at the next moment.
pub fn save(number: Number, progress: Progress, with_sand: fn(Head) -> Text) -> Outcome {
  // It writes only this picture's sweep, and never removes that or anything else to make room.
  claim before Storage.set(_, key, text) {
    key == "glide/{number}" or (key == "sweep/{number}" and text is not none)
  }

  @is_urgent = false
  found = saved_sweeps.head_of(number)
  brushing = @standing.brushing_to_save(found?.brushing) else {
    return if @has_failed { :unsaved } else { :skipped }
  }

  @has_failed = not saved_sweeps.store(Head { number, brushing, progress }, found, with_sand)
  if @has_failed { return :unsaved }
  @standing.note_saved(brushing)
  :saved
}

// The page is being left, and the browser may keep it for Back.
pub fn leave(number: Number) { @standing.leave(saved_sweeps.load(number)?.head) }

// Work that couldn't be saved is given up if the sweep has been saved or removed meanwhile.
pub fn come_back(number: Number) {
  if not @standing.come_back(saved_sweeps.load(number)?.head) { clear_notices() }
}

// The sweep on the tray has been poured. The saved one goes with it, unless that's later work.
pub fn finish(number: Number) {
  claim before remove(removed) { is_behind(removed) returned false }

  if is_behind(number) {
    @standing.stop_saving()
    clear_notices()
  } else {
    remove(number)
  }
}

pub fn remove(number: Number) {
  claim before Storage.set(_, key, _) { key == "sweep/{number}" or key == "glide/{number}" }

  @standing.stop_saving()
  clear_notices()
  saved_sweeps.remove(number)
}
