// A sweep as it's saved: a line with a checksum, a line of JSON, and four letters for each grain.
// That's under 400,000 letters, of the five million or so that a browser will keep.
import crc
import json { Json }
import ./grain { Color, Grain }
import ./picture { Number }
import ./sweep { Progress }
import ./tray { Coordinate, Spot, tray_radius }

// The letter for the digit 0. The other digits follow it in ASCII.
const zero = 48

// Which tab last had the brush down on a sweep, and when.
pub data Brushing { tab: Text, at_ms: Int }
Brushing is Json

pub data Head { number: Number, brushing: Brushing, progress: Progress }
Head is Json { is_saved = true }

pub data Snapshot { head: Head, grains: List<Grain> }

// Whether this is the same sweep as another, with at most the brush in another place.
pub fn Head.is_same_but_for_step(self, other: Head) -> Bool {
  self == Head { ..other, progress: Progress { ..other.progress, step: @progress.step } }
}

pub fn write(head: Head, grains: [Grain]) -> Text {
  (line, letters) = (json.encode(head), spell(grains))
  "{checksum(line, letters)}\n{line}\n{letters.utf8() else panic("the letters are ASCII")}"
}

// It's none if the text is damaged.
pub fn read(text: Str) -> Snapshot? {
  (sum, some(body)) = text.cut('\n') else return none
  (line, some(sand)) = body.cut('\n') else return none
  letters = sand.bytes.list()
  if sum != checksum(line, letters) { return none }
  Snapshot { head: try json.try_decode<Head>(line), grains: try grains_in(letters) }
}

// This is quick, since it doesn't look at the sand or check for damage.
pub fn head_of(text: Str) -> Head? { json.try_decode<Head>((try text.cut('\n').1).cut('\n').0) }

fn checksum(line: Str, letters: [u8]) -> Text { "{crc.crc32(crc.crc32(0, line), letters)}" }

// A grain is its column and its row, in two digits of base 64 each, with its color in the first.
// This runs between two frames, and going by way of bytes and base64 takes twice as long.
fn spell(grains: [Grain]) -> List<u8> {
  claim result.size == 4 * grains.size
  claim every i, grain in grains { grain_in(result, i) == grain }

  var letters = List.filled(4 * grains.size, u8(0))
  for i, grain in grains {
    (column, row) = (grain.at().x + tray_radius, grain.at().y + tray_radius)
    letters[4 * i] = u8(zero + column / 64 * 6 + Int(grain.color))
    letters[4 * i + 1] = u8(zero + column % 64)
    letters[4 * i + 2] = u8(zero + row / 64)
    letters[4 * i + 3] = u8(zero + row % 64)
  }

  letters
}

fn grains_in(letters: [u8]) -> List<Grain>? {
  claim (result is not none)
    == (letters.size % 4 == 0
      and every i in 0..letters.size / 4 { grain_in(letters, i) is not none })
  claim if result is some(grains) {
    grains.size == letters.size / 4 and every i, grain in grains { grain_in(letters, i) == grain }
  }

  if letters.size % 4 != 0 { return none }
  var grains = List<Grain>()
  for i in 0..letters.size / 4 { grains.push(try grain_in(letters, i)) }
  grains
}

// No grain is added, lost, recolored or moved by being spelled and read back.
pub proof fn grains_come_back(grains: [Grain]) {
  claim grains_in(spell(grains)) is some(again) and again == grains
}

fn grain_in(letters: [u8], i: Int) -> Grain? {
  require 0 <= i < letters.size / 4

  first = Int(letters[4 * i]) - zero
  column = first / 6 * 64 + letters[4 * i + 1] - zero
  row = (Int(letters[4 * i + 2]) - zero) * 64 + letters[4 * i + 3] - zero
  at = Spot { x: try Coordinate.of(column - tray_radius), y: try Coordinate.of(row - tray_radius) }
  if at.is_on_tray() { Grain(try Color.all.get(first % 6), at) } else { none }
}
