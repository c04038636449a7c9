// How the browser keeps the sweeps. Which tab may change them is for saving.stet to say.
// They're in `:local`, since only that is written before a closing tab has gone.
import ./listing { Begun }
import ./picture { Number, Picture }
import ./scores { Score }
import ./snapshot { Head, Snapshot }
import ./sweep { Sweep }
import ./tally { Tally }

fn sweep_key(number: Number) -> Text { "sweep/{number}" }

// While the sand rests, the brush's place is saved apart from it. Otherwise an idle tab would keep
// writing all its sand, and might do so just as another tab saved or poured.
fn place_key(number: Number) -> Text { "glide/{number}" }

// Whether anything is stored for a picture, even if it can't be read.
pub fn has(number: Number) -> Bool { Storage.get(:local, sweep_key(number)) is not none }

// The head that was stored with the sand. This is quick, since it doesn't check for damage or look
// for a later place of the brush.
pub fn head_of(number: Number) -> Head? {
  snapshot.head_of(try Storage.get(:local, sweep_key(number)))
}

// It's none if the picture has no saved sweep, or one that's damaged or marked as another's.
pub fn load(number: Number) -> Snapshot? {
  var saved = try read(sweep_key(number))
  if read(place_key(number)) is some(place) and place.head.is_same_but_for_step(saved.head) {
    saved.head = place.head
  }

  if saved.head.number == number { saved } else { none }
}

fn read(key: Str) -> Snapshot? { snapshot.read(try Storage.get(:local, key)) }

pub fn resumed(picture: Picture) -> Sweep? {
  Snapshot { head, grains } = take try load(picture.number)
  picture.resume(grains, head.progress)
}

fn numbers() -> List<Number> {
  Storage.keys(:local).filter_map(key => {
    number = try Number.of(try (try key.strip_prefix("sweep/")).to_int())
    if key == sweep_key(number) { number } else { none }
  })
}

pub fn under_way() -> List<Begun> {
  listing.last_brushed_first(numbers().filter_map(number => {
    saved = try load(number)
    score = Score {
      strays: Tally(saved.grains).strays,
      strokes: try Size.of(saved.head.progress.strokes),
    }

    Begun { number, score, brushed_at_ms: saved.head.brushing.at_ms }
  }))
}

// When any of them was last brushed, or 0 if there are none.
pub fn latest_brushing_ms() -> Int {
  numbers().filter_map(number => head_of(number)?.brushing.at_ms).max() else 0
}

// Stores a sweep over the one whose head is `found`, and returns whether that worked. It calls
// `with_sand` for the sweep's whole text only if the brush's place won't do.
pub fn store(next: Head, found: Head?, with_sand: fn(Head) -> Text) -> Bool {
  if found is some(before) and next.is_same_but_for_step(before) and store_place(next, before) {
    return true
  }

  is_stored = Storage.set(:local, sweep_key(next.number), with_sand(next))
  if is_stored { remove_place(next.number) }
  is_stored
}

// If the brush is where the whole text has it, this needs no room, so it works in a full store.
fn store_place(next: Head, whole: Head) -> Bool {
  text: Text? = if next == whole { none } else { snapshot.write(next, []) }
  Storage.set(:local, place_key(next.number), text)
}

pub fn remove(number: Number) {
  if Storage.set(:local, sweep_key(number), none) { remove_place(number) }
}

fn remove_place(number: Number) { _ = Storage.set(:local, place_key(number), none) }
