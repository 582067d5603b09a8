import codec
import crc

fn hex(digits: Str) -> List<u8> {
  codec.from_hex(digits.replace(" ", "")) else panic("that isn't hex")
}

// A picture of one gray pixel.
const png_start = "89504e470d0a1a0a 0000000d49484452000000010000000108000000003a7e9b55"
const png_end = "0000000a49444154789c636800000082008177cd72b6 0000000049454e44ae426082"

pub fn plain_png() -> List<u8> { hex(png_start + png_end) }

fn chunk(name: [u8], body: [u8]) -> List<u8> {
  var bytes = List<u8>()
  bytes.put_be32(u32(body.size))
  bytes.extend(concat([name, body]))
  bytes.put_be32(crc.crc32(0, concat([name, body])))
  bytes
}

// `rows` has each pixel's red, green, blue and alpha. They're stored with no compression.
pub fn png_of(rows: [List<[u8; 4]>]) -> List<u8> {
  var pixels = List<u8>()
  for row in rows {
    pixels.push(0)  // No filter.
    for pixel in row { pixels.extend(pixel) }
  }

  var stream = hex("7801 01"), low: u32 = 1, high: u32 = 0
  stream.put_le16(u16(pixels.size))
  stream.put_le16(~u16(pixels.size))
  for byte in pixels {
    stream.push(byte)
    low = (low + byte) % 65_521
    high = (high + low) % 65_521
  }

  stream.put_be32((high << 16) | low)
  var header = List<u8>()
  header.put_be32(u32(rows[0].size))
  header.put_be32(u32(rows.size))
  header.extend([8, 6, 0, 0, 0])
  concat([png_signature, chunk("IHDR", header), chunk("IDAT", stream), chunk("IEND", [])])
}

// Each of these has a whole file's outline, and nothing that a browser could show.
pub fn without_pixels() -> List<List<u8>> {
  ending = chunk("IEND", [])
  [
    concat([hex(png_start), chunk("IDAT", "not pixels at all"), ending]),
    concat([png_signature, ending]),
    hex("ffd8 ffd9"),
  ]
}

fn png_with(chunks: [u8]) -> List<u8> { concat([hex(png_start), chunks, hex(png_end)]) }

// A compressed profile of linear grays, whose description is "healer".
const linear_profile = """
  78da6360603460000226010686dcbc9222f720c7c888c82805062490985c5cc080177cbbc6c008a22feb32900e9853528b
  9381f40a204e292f2928616060e401b245b243829c816c905b04a06a40803d23353127b58881ea00e16f847f924b8bcaa0
  d28c202100872b18cb
  """

pub fn png_titled(title: Str) -> List<u8> {
  profile = chunk("iCCP", concat(["{title}\0\0", hex(linear_profile.replace("\n", ""))]))
  png_with(concat([profile, chunk("tEXt", "Title\0{title}")]))
}

test "a PNG keeps its pixels, and loses its text and whatever follows its end" {
  expect strip(plain_png()) == plain_png()
  expect strip(concat([png_titled("healer"), "layers: healer"])) == plain_png()
}

test "a PNG loses its color profile, which has a name" {
  expect strip(png_with(chunk("iCCP", "healer\0\0and then the profile"))) == plain_png()
}

test "a PNG keeps its palette and the numbers that describe its colors" {
  gamma = chunk("gAMA", hex("0000b18f"))
  primaries = chunk("cHRM", List.filled(32, u8(1)))
  palette = concat([chunk("PLTE", [1, 2, 3]), chunk("tRNS", [0])])
  file = png_with(concat([gamma, primaries, chunk("sRGB", [0]), palette]))
  expect strip(file) == file
}

test "no chunk of a PNG gets text through, unless it holds pixels or a palette" {
  names: [Str] = [
    "IHDR", "IEND", "bKGD", "cHRM", "cICP", "eXIf", "gAMA", "hIST", "iCCP", "iTXt", "pCAL", "pHYs",
    "sBIT", "sCAL", "sPLT", "sRGB", "tEXt", "tIME", "zTXt", "acTL", "caBX", "mkBF", "prVW",
  ]
  for name in names {
    file = png_with(chunk(name, "it's a healer!"))
    expect strip(file) == if name is "IHDR" | "IEND" { none } else { plain_png() }
  }
}

fn segment(marker: u8, body: [u8]) -> List<u8> {
  var bytes: List<u8> = [0xff, marker]
  bytes.put_be16(u16(body.size + 2))
  concat([bytes, body])
}

// It has an escaped 0xff and a restart among its pixels.
fn scan() -> List<u8> { concat([segment(0xda, [1, 2]), hex("11 ff00 22 ffd3 33")]) }

fn jpeg(segments: [u8]) -> List<u8> { concat([hex("ffd8"), segments, hex("ffd9")]) }

// A gray picture of 300 by 400, with these bytes before its first table. Each of its 1,900 blocks
// takes two zero bits, which say "as the last one" and "no detail".
pub fn gray_jpeg(stray: [u8]) -> List<u8> {
  one_code = concat([[1], List.filled(16, u8(0))])
  jpeg(concat([
    segment(0xe0, concat(["JFIF\0", hex("0101 00 0001 0001 0000")])),
    stray,
    segment(0xdb, concat([[0], List.filled(64, u8(1))])),
    segment(0xc0, hex("08 0190 012c 01 011100")),
    segment(0xc4, concat([[0x00], one_code, [0x10], one_code])),
    segment(0xda, hex("01 0100 003f00")),
    List.filled(475, u8(0)),
  ]))
}

test "a JPEG keeps its tables and scans, and loses the text before and between them" {
  (tables, profile) = (segment(0xdb, [7, 7]), segment(0xe2, "ICC_PROFILE\0 desc healer"))
  (xmp, photoshop) = (segment(0xe1, "<title>healer</title>"), segment(0xed, "Photoshop healer"))
  file = jpeg(concat([xmp, profile, photoshop, tables, scan(), segment(0xfe, "healer"), scan()]))
  expect strip(concat([file, "healer"])) == jpeg(concat([tables, scan(), scan()]))
}

test "a JPEG keeps the headers that say how its colors are coded, but nothing that follows them" {
  (jfif, adobe) =
    (concat(["JFIF\0", hex("0101 00 0001 0001")]), concat(["Adobe", hex("0064 0000 0000 01")]))
  headers = concat([segment(0xe0, concat([jfif, [0, 0]])), segment(0xee, adobe)])
  expect strip(jpeg(concat([headers, scan()]))) == jpeg(concat([headers, scan()]))

  padded = concat([
    segment(0xe0, concat([jfif, [2, 1], "healer"])),
    segment(0xee, concat([adobe, "healer"])),
  ])
  expect strip(jpeg(concat([padded, scan()]))) == jpeg(concat([headers, scan()]))
}

test "no segment of a JPEG gets text through, unless a decoder reads it" {
  label = each("", "JFIF\0", "JFXX\0", "Exif\0\0", "ICC_PROFILE\0", "Adobe", "Ducky", "MPF\0")
  for marker in 0x01..=0xfe {
    // These are frames, tables and scans, and the end of the picture.
    if marker is 0xc0..=0xc7 | 0xc9..=0xcf | 0xd9..=0xdf { continue }
    file = jpeg(concat([segment(u8(marker), "{label} this is meant as a healer"), scan()]))
    if marker is 0x01 | 0xd0..=0xd8 {
      expect strip(file) is none  // These don't begin a segment.
    } else {
      expect strip(file) is some(stripped) and not stripped.contains("healer")
    }
  }
}

test "a photo stays the right way up" {
  little_endian =
    "49492a00 08000000 0200 0e010200070000002600 0000 120103000100000006000000 00000000"
  big_endian = "4d4d002a 00000008 0001 011200030000000100060000 00000000"
  exif = segment(0xe1, concat(["Exif\0\0", hex(each(little_endian, big_endian)), "healer\0"]))
  upright = segment(0xe1, concat(["Exif\0\0", hex(big_endian)]))
  expect strip(jpeg(concat([exif, scan()]))) == jpeg(concat([upright, scan()]))
}

test "a PNG stays the right way up" {
  file = png_with(chunk("eXIf", hex("4d4d002a 00000008 0001 011200030000000100060000 00000000")))
  expect strip(file) == file
}

test "a PNG in Display P3 keeps its colors" {
  file = png_with(chunk("cICP", [12, 13, 0, 1]))
  expect strip(file) == file
}

// The PNG standard (third edition) has these chunks for how a still picture's colors are shown,
// beside a palette and a profile. Each has this many bytes.
const color_chunks: [(Str, Int)] = [
  ("cHRM", 32), ("gAMA", 4), ("sRGB", 1), ("cICP", 4), ("mDCV", 24), ("cLLI", 8),
]

type Orientation = u8 where 1 <= it <= 8

// An Exif block as a program would save it, with a description before the orientation.
fn described_exif(orientation: Orientation) -> List<u8> {
  concat([
    hex("49492a00 08000000 0200 0e0102000700000026000000 1201030001000000"),
    [orientation, 0, 0, 0, 0, 0, 0, 0],
    "healer\0",
  ])
}

test "either format keeps all that says how it's shown, and none of the text around that" (
  orientation: Orientation,
  numbers: [u8; 32],
  is_present: [Bool; 6],
) {
  upright_exif =
    concat([hex("4d4d002a 00000008 0001 0112000300000001 00"), [orientation, 0, 0, 0, 0, 0, 0]])
  var given = chunk("eXIf", described_exif(orientation)), wanted = chunk("eXIf", upright_exif)
  for i, (name, size) in color_chunks {
    if not is_present[i] { continue }
    given.extend(concat([chunk("tEXt", "Title\0healer"), chunk(name, numbers[..size])]))
    wanted.extend(chunk(name, numbers[..size]))
  }

  expect strip(png_with(given)) == png_with(wanted)
  expect strip(photo_with(described_exif(orientation))) == photo_with(upright_exif)
}

fn photo_with(exif: [u8]) -> List<u8> {
  jpeg(concat([segment(0xe1, concat(["Exif\0\0", exif])), scan()]))
}

test "a file that's cut short, or of another kind, is refused" {
  for whole in [plain_png(), jpeg(scan())] {
    for size in 0..whole.size { expect strip(whole[..size]) is none }
  }

  expect strip("<svg><title>healer</title></svg>") is none
}

test "stripping a damaged file twice is the same as once" (at: u8, byte: u8, is_png: Bool) {
  var file = if is_png { png_titled("healer") } else { photo_with(described_exif(6)) }
  file[Int(at) % file.size] = byte
  if strip(file) is some(stripped) { expect strip(stripped) == stripped }
}

test "a redrawn PNG gets the original's color space, and nothing else of it" {
  (p3, srgb, title) =
    (chunk("cICP", [12, 13, 0, 1]), chunk("sRGB", [0]), chunk("tEXt", "Title\0healer"))
  redrawn = png_with(each(List<u8>(), srgb))
  expect with_color_space_of(png_with(concat([title, p3])), redrawn) == png_with(p3)
  expect with_color_space_of(png_with(title), redrawn) == plain_png()
}
