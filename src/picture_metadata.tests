import codec

fn hex(digits: Str) -> List<u8> {
  codec.from_hex(digits.replace(" ", "")) else panic("that isn't hex")
}

// A picture of one gray pixel.
const png_start = "89504e470d0a1a0a 0000000d49484452000000010000000108000000003a7e9b55"
const png_end = "0000000a49444154789c636800000082008177cd72b6 0000000049454e44ae426082"

pub fn plain_png() -> List<u8> { hex(png_start + png_end) }

pub fn png_titled(title: Str) -> List<u8> {
  var file = hex(png_start)
  file.put_be32(u32(title.size + 6))
  concat([file, "tEXtTitle\0{title}", hex("00000000"), hex(png_end)])
}

test "a PNG keeps its pixels, and loses its text and whatever follows its end" {
  expect strip(plain_png()) == plain_png()
  expect strip(concat([png_titled("healer"), "layers: healer"])) == plain_png()
}

fn segment(marker: u8, body: [u8]) -> List<u8> {
  var bytes: List<u8> = [0xff, marker]
  bytes.put_be16(u16(body.size + 2))
  concat([bytes, body])
}

// It has an escaped 0xff and a restart among its pixels.
fn scan() -> List<u8> { concat([segment(0xda, [1, 2]), hex("11 ff00 22 ffd3 33")]) }

fn jpeg(segments: [u8]) -> List<u8> { concat([hex("ffd8"), segments, hex("ffd9")]) }

test "a JPEG keeps its tables, colors and scans, and loses the text before and between them" {
  (tables, colors) = (segment(0xdb, [7, 7]), segment(0xe2, "ICC_PROFILE"))
  (xmp, photoshop) = (segment(0xe1, "<title>healer</title>"), segment(0xed, "Photoshop healer"))
  file = jpeg(concat([xmp, colors, photoshop, tables, scan(), segment(0xfe, "healer"), scan()]))
  expect strip(concat([file, "healer"])) == jpeg(concat([colors, tables, scan(), scan()]))
}

test "a photo stays the right way up" {
  little_endian =
    "49492a00 08000000 0200 0e010200070000002600 0000 120103000100000006000000 00000000"
  big_endian = "4d4d002a 00000008 0001 011200030000000100060000 00000000"
  exif = segment(0xe1, concat(["Exif\0\0", hex(each(little_endian, big_endian)), "healer\0"]))
  upright = segment(0xe1, concat(["Exif\0\0", hex(big_endian)]))
  expect strip(jpeg(concat([exif, scan()]))) == jpeg(concat([upright, scan()]))
}

test "a file that's cut short, or of another kind, is refused" {
  for whole in [plain_png(), jpeg(scan())] {
    for size in 0..whole.size { expect strip(whole[..size]) is none }
  }

  expect strip("<svg><title>healer</title></svg>") is none
}

test "stripping a damaged file twice is the same as once" (at: u8, byte: u8, is_png: Bool) {
  var file = if is_png { png_titled("healer") } else { jpeg(concat([exif_with_only(6), scan()])) }
  file[Int(at) % file.size] = byte
  if strip(file) is some(stripped) { expect strip(stripped) == stripped }
}
