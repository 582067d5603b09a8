// Takes the text out of a picture. Drawing programs save a document's title and its layers' names
// there, which could tell a guesser the role, and a phone saves where the photo was taken. A
// color profile goes too, since it has a name both outside and inside it.
import crc
import cursor { ByteOrder, Cursor }

must only panic explicitly

const png_signature: [u8] = [0x89, 'P', 'N', 'G', 0x0d, 0x0a, 0x1a, 0x0a]
const jpeg_signature: [u8] = [0xff, 0xd8]

pub const damaged = "That isn't a PNG or a JPEG picture, or it's damaged."

pub fn is_png(file: [u8]) -> Bool { file.starts_with(png_signature) }
pub fn is_jpeg(file: [u8]) -> Bool { file.starts_with(jpeg_signature) }

// Returns none unless the file is a whole PNG or JPEG. Whatever follows its end is dropped too.
pub fn strip(file: [u8]) -> List<u8>? {
  if is_png(file) {
    return strip_png(file) catch _ { none }
  }

  if is_jpeg(file) {
    return strip_jpeg(file) catch _ { none }
  }

  none
}

// ## PNG

type Fate = keep | keep_color_space | keep_orientation | drop | refuse

// Only the pixels and the numbers that say how to show them stay, with no room for more.
table chunk_fate(name: Str, size: u32) -> Fate {
  "PLTE" or "tRNS" or "IDAT" | _  => :keep
  "IHDR"                     | 13 => :keep
  "IEND"                     | 0  => :keep
  "IHDR" or "IEND"           | _  => :refuse
  "gAMA"                     | 4  => :keep_color_space
  "cHRM"                     | 32 => :keep_color_space
  "sRGB"                     | 1  => :keep_color_space
  "cICP"                     | 4  => :keep_color_space
  "mDCV"                     | 24 => :keep_color_space
  "cLLI"                     | 8  => :keep_color_space
  "eXIf"                     | _  => :keep_orientation
  _                          | _  => :drop
}

fn strip_png(file: [u8]) -> List<u8>? {
  var input = cursor.new(file), kept = List<u8>()
  kept.extend(input.bytes(png_signature.size))
  loop {
    size = input.be32()
    name = input.bytes(4)
    body_and_checksum = input.bytes(Int(size) + 4)
    match chunk_fate(name.utf8() else "", size) {
      :keep | :keep_color_space => {
        kept.put_be32(size)
        kept.extend(name)
        kept.extend(body_and_checksum)
      }
      :keep_orientation => if bare_exif(body_and_checksum[..size]) is some(exif) {
        kept.put_be32(u32(exif.size))
        kept.extend(concat([name, exif]))
        kept.put_be32(crc.crc32(0, concat([name, exif])))
      }
      :drop => {}
      :refuse => return none
    }

    if name == "IEND".bytes { return kept }
  }
}

const png_header_end = 33  // The signature and IHDR, which have to come first.

// For a copy that was drawn from a PNG's unconverted pixels. It gets the original's color space, in
// place of any that the browser gave it. Returns none if either has no pixels.
pub fn with_color_space_of(original: [u8], redrawn: [u8]) -> List<u8>? {
  (color_space, _) = split_color_space(original) catch _ { return none }
  (_, bare) = split_color_space(redrawn) catch _ { return none }
  if bare.size < png_header_end { return none }
  concat([bare[..png_header_end], color_space, bare[png_header_end..]])
}

// Returns the chunks that give a PNG's color space, and the PNG without them. Any that follow its
// pixels have no effect.
fn split_color_space(png: [u8]) -> (List<u8>, List<u8>) {
  var input = cursor.new(png), color_space = List<u8>(), others = List<u8>()
  others.extend(input.bytes(png_signature.size))
  loop {
    var ahead = cursor.new(input.rest)
    size = ahead.be32()
    name = ahead.bytes(4).utf8() else ""
    if name == "IDAT" { return (color_space, concat([others, input.rest])) }
    chunk = input.bytes(Int(size) + 12)
    if chunk_fate(name, size) is :keep_color_space {
      color_space.extend(chunk)
    } else {
      others.extend(chunk)
    }
  }
}

// ## JPEG

const start_of_scan: u8 = 0xda
const end_of_image: u8 = 0xd9
const exif_label = "Exif\0\0"
const no_thumbnail: [u8] = [0, 0]  // Its width and height.

fn strip_jpeg(file: [u8]) -> List<u8>? {
  var input = cursor.new(file), kept = List<u8>()
  kept.extend(input.bytes(jpeg_signature.size))
  loop {
    marker = try read_marker(edit input)
    if marker == end_of_image { return concat([kept, [0xff, end_of_image]]) }

    // No size follows these, so a browser would go on from somewhere else than this does.
    if marker is 0x00 | 0x01 | 0xd0..=0xd8 { return none }

    size = input.be16()  // This counts its own two bytes.
    if size < 2 { return none }
    body = input.bytes(size - 2)
    kept.extend(needed_part(marker, body))
    if marker == start_of_scan { kept.extend(input.bytes(scan_size(input.rest))) }
  }
}

// A marker follows one or more bytes of 0xff.
fn read_marker(edit input: Cursor) -> u8? {
  if input.u8() != 0xff { return none }
  loop {
    byte = input.u8()
    if byte != 0xff { return byte }
  }
}

// Returns a whole segment, or nothing. Frames, tables and scans stay as they are. Of the segments
// that applications add, only the numbers that say how to show the pixels do.
fn needed_part(marker: u8, body: [u8]) -> List<u8> {
  require body.size <= 0xffff - 2

  match marker {
    0xc0..=0xc7 | 0xc9..=0xcf | 0xda..=0xdf => whole_segment(marker, body)
    0xe0 if body.starts_with("JFIF\0") and body.size >= 12 =>
      whole_segment(marker, body[..12], no_thumbnail)
    0xe1 if body.strip_prefix(exif_label) is some(tiff) and bare_exif(tiff) is some(exif) =>
      whole_segment(marker, exif_label, exif)
    0xee if body.starts_with("Adobe") and body.size >= 12 => whole_segment(marker, body[..12])
    else => []
  }
}

fn whole_segment(marker: u8, body: [u8], ending: [u8] = []) -> List<u8> {
  require body.size + ending.size <= 0xffff - 2

  var bytes: List<u8> = [0xff, marker]
  bytes.put_be16(u16(body.size + ending.size + 2))
  bytes.extend(body)
  bytes.extend(ending)
  bytes
}

// The pixels run up to the next marker, not counting an escaped 0xff or a restart.
fn scan_size(rest: [u8]) -> Size {
  for at in 1..rest.size {
    if rest[at - 1] == 0xff and rest[at] is not (0x00 | 0xd0..=0xd7) { return at - 1 }
  }

  rest.size
}

// ## Exif, which both formats use

const orientation_tag: u16 = 0x0112

// A phone saves its pixels as the sensor saw them, with a note of which way up they go. This
// returns a block whose one directory has just that entry, or none if there's no such note.
fn bare_exif(tiff: [u8]) -> [u8; 26]? {
  orientation = try (orientation_in(tiff) catch _ { none })
  [
    'M', 'M', 0, '*', 0, 0, 0, 8, 0, 1,
    0x01, 0x12, 0, 3, 0, 0, 0, 1, 0, orientation, 0, 0,
    0, 0, 0, 0,
  ]
}

fn orientation_in(tiff: [u8]) -> u8? {
  var header = cursor.new(tiff), entries = cursor.new(tiff)
  order: ByteOrder = if header.bytes(4).starts_with("II") { :little } else { :big }
  _ = entries.bytes(Int(header.u32(order)))
  for _ in 0..Int(entries.u16(order)) {
    var entry = cursor.new(entries.bytes(12))
    if entry.u16(order) == orientation_tag {
      _ = entry.bytes(6)  // Its type and its count.
      return u8.of(entry.u16(order))
    }
  }

  none
}
