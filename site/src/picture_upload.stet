// Choosing a sketch's picture, and sending it.
import calls
import icons { Icon }
import uploads
import ../../share/picture_metadata { damaged }
import ../../src/pictures
import ../../src/rows { Turn }
import ../../src/sketches { Pin }
import ./shrink

pub const picture_types = "image/png,image/jpeg"

var last_turn = Turn { tab_id: Random.below(2.pow(53)), number: 0 }

// Take a turn before waiting for anything, so that it's the artist's order that the server keeps.
fn next_turn() -> Turn {
  @last_turn.number += 1
  @last_turn
}

// Sends the last of these files, or the one before it if that's refused, and so on. This is at the
// top of a file so that it goes on after the dialog that began it has closed.
pub action send(pin: Pin, files: List<File>) {
  overlap if running

  var choices = List<(File, Turn)>()
  for file in files { choices.push((file, next_turn())) }
  for (file, turn) in choices.reversed() {
    var is_refused = false
    _ = await uploads.send(file, () => {
      await send_one(pin, file, turn) catch error {
        is_refused = error.kind is :invalid
        fail error
      }
    }, group: pin.round_id)

    if not is_refused { return }
  }
}

fn send_one(pin: Pin, file: File, turn: Turn) {
  picture = await shrink.picture(file) else fail calls.invalid(damaged)
  await Server.pictures.set(pin, picture, turn)
}

pub action remove(pin: Pin) {
  overlap if running

  await Server.pictures.remove(pin, next_turn())
}

// Holds the pictures that were chosen, in order, until their sketch has been pinned.
pub view PictureField(edit files: List<File>) {
  var is_refused = false

  // `send` would refuse a damaged picture too, but the form should show the one that will stay.
  action choose(chosen: File?) {
    restart if running

    @files.push(chosen else return)
    @is_refused = false
    while @files.size > 1 and await shrink.picture(@files[@files.size - 1]) is none {
      _ = @files.pop()
      @is_refused = true
    }
  }

  <uploads.DropZone class="picture-field" on.files={choose(value.first())}>
    if @files.last() is some(chosen) { <img file={chosen} alt="The picture that you chose"/> }
    <div>
      <uploads.FileButton accept={picture_types} multiple={false} on.files={choose(value.first())}>
        <Icon name={icons.image}/>
        if @files.is_empty() { "Add a picture" } else { "Choose another" }
      </uploads.FileButton>
      <small>"Optional. Drop or paste a PNG or a JPEG."</small>
      if @is_refused { <p class="danger" role="alert">{damaged}</p> }
    </div>
  </uploads.DropZone>
}
