// A sweep as it's saved: a line with a checksum, a line of JSON, and four letters for each grain.
// That's under 400,000 letters, of the five million or so that a browser will keep.
import codec
import crc
import json { Json }
import ./grain { Color, Grain }
import ./picture { Number }
import ./sweep { Progress }
import ./tray { Spot }

// Which tab last had the brush down on a sweep, and when.
pub data Brushing { tab: Text, at_ms: Int }
Brushing is Json

pub data Head { number: Number, brushing: Brushing, progress: Progress }
Head is Json { is_saved = true }

pub data Snapshot { head: Head, grains: List<Grain> }

pub fn write(head: Head, grains: [Grain]) -> Text {
  body = "{json.encode(head)}\n{codec.base64(pack(grains))}"
  "{checksum(body)}\n{body}"
}

// It's none if the text is damaged.
pub fn read(text: Str) -> Snapshot? {
  (sum, some(body)) = text.cut('\n') else return none
  if sum != checksum(body) { return none }
  (head, some(sand)) = body.cut('\n') else return none
  Snapshot {
    head: try json.try_decode<Head>(head),
    grains: try unpack(try codec.from_base64(sand)),
  }
}

// This is quick, since it doesn't look at the sand or check for damage.
pub fn head_of(text: Str) -> Head? { json.try_decode<Head>((try text.cut('\n').1).cut('\n').0) }

fn checksum(body: Str) -> Text { "{crc.crc32(0, body)}" }

fn pack(grains: [Grain]) -> List<u8> {
  var bytes = List.filled(3 * grains.size, u8(0))
  for i, grain in grains {
    (bytes[3 * i], bytes[3 * i + 1], bytes[3 * i + 2]) = bytes_of(grain)
  }

  bytes
}

fn unpack(bytes: [u8]) -> List<Grain>? {
  if bytes.size % 3 != 0 { return none }
  var grains = List<Grain>()
  for i in 0..bytes.size / 3 {
    grains.push(try grain_of(bytes[3 * i], bytes[3 * i + 1], bytes[3 * i + 2]))
  }

  grains
}

// Each coordinate takes ten bits. The third byte has the top two of each, and the color.
fn bytes_of(grain: Grain) -> (u8, u8, u8) {
  (x, y) = (grain.at().x + 512, grain.at().y + 512)
  (u8(x % 256), u8(y % 256), u8(x / 256 + y / 256 * 4 + Int(grain.color) * 16))
}

fn grain_of(low_x: u8, low_y: u8, rest: u8) -> Grain? {
  at = Spot { x: Int(rest) % 4 * 256 + low_x - 512, y: Int(rest) / 4 % 4 * 256 + low_y - 512 }
  if at.is_on_tray() { Grain(try Color.all.get(rest / 16), at) } else { none }
}
