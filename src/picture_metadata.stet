// Takes the text out of a picture. Drawing programs save a document's title and its layers' names
// there, which could tell a guesser the role, and a phone saves where the photo was taken.
import cursor { ByteOrder, Cursor }

must only panic explicitly

const png_signature: [u8] = [0x89, 'P', 'N', 'G', 0x0d, 0x0a, 0x1a, 0x0a]
const jpeg_signature: [u8] = [0xff, 0xd8]

// Returns none unless the file is a whole PNG or JPEG. Whatever follows its end is dropped too.
pub fn strip(file: [u8]) -> List<u8>? {
  if file.starts_with(png_signature) {
    return some(strip_png(file) catch _ { return none })
  }

  if file.starts_with(jpeg_signature) {
    return strip_jpeg(file) catch _ { none }
  }

  none
}

// ## PNG

// These hold the pixels, and say what their colors are.
const png_chunks_to_keep: [Str] = [
  "IHDR", "PLTE", "tRNS", "IDAT", "IEND", "gAMA", "cHRM", "sRGB", "iCCP",
]

fn strip_png(file: [u8]) -> List<u8> {
  var input = cursor.new(file), kept = List<u8>()
  kept.extend(input.bytes(png_signature.size))
  loop {
    size = input.be32()
    name = input.bytes(4)
    body_and_checksum = input.bytes(Int(size) + 4)
    if png_chunks_to_keep.any(wanted => wanted.bytes == name) {
      kept.put_be32(size)
      kept.extend(name)
      kept.extend(body_and_checksum)
    }

    if name == "IEND".bytes { return kept }
  }
}

// ## JPEG

const start_of_scan: u8 = 0xda
const end_of_image: u8 = 0xd9
const exif_marker: u8 = 0xe1

fn strip_jpeg(file: [u8]) -> List<u8>? {
  var input = cursor.new(file), kept = List<u8>()
  kept.extend(input.bytes(jpeg_signature.size))
  loop {
    marker = try read_marker(edit input)
    if marker == end_of_image { return concat([kept, [0xff, end_of_image]]) }

    size = input.be16()  // This counts its own two bytes.
    if size < 2 { return none }
    body = input.bytes(size - 2)
    if is_needed(marker, body) {
      kept.extend([0xff, marker])
      kept.put_be16(size)
      kept.extend(body)
    } else if marker == exif_marker and (orientation_in(body) catch _ { none }) is some(turn) {
      kept.extend(exif_with_only(turn))
    }

    if marker == start_of_scan { kept.extend(input.bytes(scan_size(input.rest))) }
  }
}

// A marker follows one or more bytes of 0xff.
fn read_marker(edit input: Cursor) -> u8? {
  if input.u8() != 0xff { return none }
  loop {
    byte = input.u8()
    if byte != 0xff { return byte }
  }
}

// Of the segments that applications add, only those about color are needed.
fn is_needed(marker: u8, body: [u8]) -> Bool {
  match marker {
    0xe0 => body.starts_with("JFIF")
    0xe2 => body.starts_with("ICC_PROFILE")
    0xee => body.starts_with("Adobe")
    0xe1 | 0xe3..=0xed | 0xef | 0xfe => false
    else => true
  }
}

// The pixels run up to the next marker, not counting an escaped 0xff or a restart.
fn scan_size(rest: [u8]) -> Size {
  for at in 1..rest.size {
    if rest[at - 1] == 0xff and rest[at] is not (0x00 | 0xd0..=0xd7) { return at - 1 }
  }

  rest.size
}

const orientation_tag: u16 = 0x0112

// A phone saves its pixels as the sensor saw them, with a note of which way up they go.
fn orientation_in(exif: [u8]) -> u8? {
  tiff = try exif.strip_prefix("Exif\0\0")
  var header = cursor.new(tiff), entries = cursor.new(tiff)
  order: ByteOrder = if header.bytes(4).starts_with("II") { :little } else { :big }
  _ = entries.bytes(Int(header.u32(order)))
  for _ in 0..Int(entries.u16(order)) {
    var entry = cursor.new(entries.bytes(12))
    if entry.u16(order) == orientation_tag {
      _ = entry.bytes(6)  // Its type and its count.
      return u8.of(entry.u16(order))
    }
  }

  none
}

// A whole segment, whose one directory has one entry.
fn exif_with_only(orientation: u8) -> List<u8> {
  concat([
    [0xff, exif_marker, 0, 34],
    "Exif\0\0MM\0*",
    [0, 0, 0, 8, 0, 1],
    [0x01, 0x12, 0, 3, 0, 0, 0, 1, 0, orientation, 0, 0],
    [0, 0, 0, 0],
  ])
}
