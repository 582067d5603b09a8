// A phone's photo or a full-size export runs to many megabytes, and every guesser has to load a
// whole wall of them. So the page sends a smaller copy.
import browser

const small_enough_bytes = 1_000_000
const longest_side = 2_000

// Returns the file as it is if it's small already, or if the browser can't read it. The server then
// says what's wrong with it.
pub fn picture(file: File) -> File {
  if Files.size(file) <= small_enough_bytes { return file }
  await smaller_copy(file) catch _ { file }
}

fn smaller_copy(file: File) -> File {
  bitmap = await window.create_image_bitmap(file)
  longest = max(longest_side, max(bitmap.width, bitmap.height))
  width = (bitmap.width * longest_side).ceil_div(longest)
  height = (bitmap.height * longest_side).ceil_div(longest)

  canvas = OffscreenCanvas(width, height)
  pen = canvas.get_context("2d") else panic("a new canvas has a 2D context")
  pen.fill_style = "white"  // A JPEG would show black where the drawing is transparent.
  pen.fill_rect(0, 0, width, height)
  pen.image_smoothing_quality = :high
  pen.draw_image(bitmap, 0, 0, width, height)
  jpeg = await canvas.convert_to_blob(type: "image/jpeg", quality: 0.88)
  File([jpeg], "sketch.jpg", type: "image/jpeg")
}
