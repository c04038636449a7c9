// Where a tab stands with the saved sweep of the picture that's on its tray. Only the tab whose
// brush was last down may save. Here, `found` is the brushing of whichever sweep is saved now.
import ./snapshot { Brushing, Head }

type Role =
  // The tab writes nothing. Lowering its brush has it start saving.
  | watching
  // Its brush was the last down, as `brushing` says. That lasts while the saved sweep is the known
  // one.
  | saving(brushing: Brushing)
  // The page has been left, and writes nothing, since a later page of the same tab may be saving.
  // `brushing` is the one that it was saving with, if any, and `saved` is how it left the sweep.
  | away(brushing: Brushing?, saved: Head?)

pub type Standing {
  role: Role = :watching,
  // The saved sweep that the one on the tray goes on from: as this tab opened it, or last saved it.
  known: Brushing? = none,
}

// A picture has just opened, on a saved sweep or fresh. A tab goes on saving what it brushed last.
pub fn Standing.new(resumed: Brushing?, tab_name: Str) -> Standing {
  known = resumed else return Standing {}
  Standing { role: if known.tab == tab_name { :saving(known) } else { :watching }, known }
}

pub fn Standing.knows(self, found: Brushing?) -> Bool { found == @known }

// The brush is down, in a tab that isn't behind. Returns whether it has only now started saving.
pub fn Standing.brush(edit self, brushing: Brushing, found: Brushing?) -> Bool {
  was_saving = @role is :saving(_) and @knows(found)
  (@role, @known) = (Role.saving(brushing), found)
  not was_saving
}

// The brushing to save with, or none if this tab may not save. It stops saving as soon as it finds
// that the saved sweep has been replaced or removed.
pub fn Standing.brushing_to_save(edit self, found: Brushing?) -> Brushing? {
  :saving(brushing) = @role else return none
  if @knows(found) { return brushing }
  @stop_saving()
  none
}

pub fn Standing.note_saved(edit self, brushing: Brushing) { @known = brushing }

pub fn Standing.stop_saving(edit self) { @role = :watching }

pub fn Standing.leave(edit self, saved: Head?) {
  @role = :away(if @role is :saving(brushing) { brushing } else { none }, saved)
}

// Returns whether the page takes up its role again. It does only if nothing has been saved since it
// was left, not even the brush's place, and otherwise it watches.
pub fn Standing.come_back(edit self, saved: Head?) -> Bool {
  if @role is :away(held, as_left) and as_left == saved {
    @role = if held is some(brushing) { :saving(brushing) } else { :watching }
    return true
  }

  @stop_saving()
  false
}
