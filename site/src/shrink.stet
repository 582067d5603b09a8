// The copy of a picture that the page sends. A phone's photo or a full-size export runs to many
// megabytes, and every guesser has to load a whole wall of them, so that's made smaller. A PNG is
// always redrawn, since a canvas keeps no color in a pixel that has been erased.
import browser
import ../../share/limits { max_picture_bytes }
import ../../share/picture_metadata

const small_enough_bytes = 1_000_000
const longest_side = 2_000
const side_that_always_fits = 1_500  // At four bytes a pixel, that makes 9 MB.

// Returns none if the browser can't show it. The server never looks at the pixels.
pub fn picture(file: File) -> File? {
  await copy_to_send(file) catch _ { none }
}

fn copy_to_send(file: File) -> File? {
  if Files.size(file) > small_enough_bytes { return await redrawn(file, :jpeg) }
  bytes = try await Files.read_bytes(file)
  if picture_metadata.is_png(bytes) { return await redrawn_png(file, bytes) }
  if not picture_metadata.is_jpeg(bytes) { return none }

  // A browser reads some JPEGs that the server won't. Redrawing the others would only blur them.
  if has_color_profile(bytes) or picture_metadata.strip(bytes) is none {
    return await redrawn(file, :jpeg)
  }

  _ = await window.create_image_bitmap(file)
  file
}

// The server drops a profile, since it has a name. Redrawing applies it to the pixels first.
fn has_color_profile(bytes: [u8]) -> Bool {
  bytes.contains("iCCP") or bytes.contains("ICC_PROFILE")
}

// A color space that's given by numbers can stay, and converting it would lose what's outside sRGB.
fn redrawn_png(file: File, bytes: [u8]) -> File? {
  if has_color_profile(bytes) { return await redrawn(file, :png) }
  unconverted = try await Files.read_bytes(await redrawn(file, :png, colors: :none_value))
  png = try picture_metadata.with_color_space_of(bytes, unconverted)
  Files.from_bytes("sketch", "image/png", png)
}

type Format = png | jpeg

fn redrawn(file: File, format: Format, colors: ColorSpaceConversion = :default) -> File {
  bitmap = await window.create_image_bitmap(
    file,
    color_space_conversion: colors,
    premultiply_alpha: :premultiply,
  )

  // A small PNG that's dithered can grow to over ten times its size.
  drawn = await drawn_within(longest_side, bitmap, format)
  if Files.size(drawn) <= max_picture_bytes { return drawn }
  await drawn_within(side_that_always_fits, bitmap, format)
}

fn drawn_within(side: Int, bitmap: ImageBitmap, format: Format) -> File {
  longest = max(side, max(bitmap.width, bitmap.height))
  width = (bitmap.width * side).ceil_div(longest)
  height = (bitmap.height * side).ceil_div(longest)

  canvas = OffscreenCanvas(width, height)
  pen = canvas.get_context("2d") else panic("a new canvas has a 2D context")
  if format is :jpeg {
    pen.fill_style = "white"  // A JPEG would show black where the drawing is transparent.
    pen.fill_rect(0, 0, width, height)
  }

  pen.image_smoothing_quality = :high
  pen.draw_image(bitmap, 0, 0, width, height)
  content_type = "image/{format.name}"
  blob = await canvas.convert_to_blob(type: content_type, quality: 0.88)
  File([blob], "sketch", type: content_type)
}
