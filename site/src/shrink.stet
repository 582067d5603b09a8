// A phone's photo or a full-size export runs to many megabytes, and every guesser has to load a
// whole wall of them. So the page sends a smaller copy.
import browser

const small_enough_bytes = 1_000_000
const longest_side = 2_000

// Returns the file as it is if it needs no redrawing, or if the browser can't read it. The server
// then says what's wrong with it.
pub fn picture(file: File) -> File {
  is_small = Files.size(file) <= small_enough_bytes
  if is_small and not await has_color_profile(file) { return file }
  as_png = is_small and Files.content_type(file) == "image/png"
  await redrawn(file, as_png) catch _ { file }
}

// The server drops a profile, since it has a name. Redrawing applies it to the pixels first.
fn has_color_profile(file: File) -> Bool {
  bytes = await Files.read_bytes(file) else return false
  bytes.contains("iCCP") or bytes.contains("ICC_PROFILE")
}

fn redrawn(file: File, as_png: Bool) -> File {
  bitmap = await window.create_image_bitmap(file)
  longest = max(longest_side, max(bitmap.width, bitmap.height))
  width = (bitmap.width * longest_side).ceil_div(longest)
  height = (bitmap.height * longest_side).ceil_div(longest)

  canvas = OffscreenCanvas(width, height)
  pen = canvas.get_context("2d") else panic("a new canvas has a 2D context")
  if not as_png {
    pen.fill_style = "white"  // A JPEG would show black where the drawing is transparent.
    pen.fill_rect(0, 0, width, height)
  }

  pen.image_smoothing_quality = :high
  pen.draw_image(bitmap, 0, 0, width, height)
  content_type = if as_png { "image/png" } else { "image/jpeg" }
  blob = await canvas.convert_to_blob(type: content_type, quality: 0.88)
  File([blob], "sketch", type: content_type)
}
