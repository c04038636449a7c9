// What the page does as it's hidden or left, and as Back brings it out of the browser's cache.
import browser
import ./saving
import ./session

// The browser asks only if this last save fails, so that can't be settled ahead of time.
task save_on_leaving {
  window.on_beforeunload(event => if session.save() == :unsaved { event.prevent_default() })
  document.on_visibilitychange(_ => _ = session.save())
  window.on_pagehide(_ => {
    _ = session.save()
    saving.leave(session.picture.number)
  })
}

// Back can restore a page just as it was left, though its picture may have been swept further or
// poured since. It stays only if it has work that still can't be saved.
task reopen_on_return {
  window.on_pageshow(event => {
    if not event.persisted or session.pouring is not none { return }
    saving.come_back(session.picture.number)
    if session.save() != :unsaved { window.location.reload() }
  })
}
