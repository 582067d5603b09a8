// Choosing a sketch's picture, and sending it.
import calls
import icons { Icon }
import uploads
import ../../share/picture_metadata { damaged }
import ../../src/pictures
import ../../src/rows { Turn }
import ../../src/sketches { Pin }
import ./shrink

pub const picture_types = "image/png,image/jpeg"

// `replaced` has the files that were chosen before this one in the pinning form, oldest first.
pub data ChosenPicture { file: File, replaced: List<File> = [] }

fn ChosenPicture.replaced_by(self, file: File) -> ChosenPicture {
  ChosenPicture { file, replaced: @replaced + [@file] }
}

// Gives the picture that stands if this one is refused.
fn ChosenPicture.fallback(self) -> ChosenPicture? {
  var replaced = @replaced
  file = try replaced.pop()
  ChosenPicture { file, replaced }
}

var last_turn = Turn { tab_id: Random.below(2.pow(53)), number: 0 }

// Take a turn before waiting for anything, so that it's the artist's order that the server keeps.
fn next_turn() -> Turn {
  @last_turn.number += 1
  @last_turn
}

pub action send(pin: Pin, chosen: ChosenPicture) { send_in_turn(pin, chosen, next_turn()) }

// A fallback takes over the refused picture's turn, so it can't undo a later choice. This is at the
// top of a file so that it goes on after the dialog that began it has closed.
action send_in_turn(pin: Pin, chosen: ChosenPicture, turn: Turn) {
  overlap if running

  _ = await uploads.send(chosen.file, () => {
    await shrink_and_save(pin, chosen.file, turn) catch error {
      if error.kind is :invalid and chosen.fallback() is some(earlier) {
        send_in_turn(pin, earlier, turn)
      }

      fail error  // The list of uploads shows it.
    }
  }, group: pin.round_id)
}

fn shrink_and_save(pin: Pin, file: File, turn: Turn) {
  picture = await shrink.picture(file) else fail calls.invalid(damaged)
  await Server.pictures.set(pin, picture, turn)
}

pub action remove(pin: Pin) {
  overlap if running

  await Server.pictures.remove(pin, next_turn())
}

// Holds a picture until its sketch has been pinned.
pub view PictureField(edit picture: ChosenPicture?) {
  var is_refused = false

  // `send` would reach the same fallback, but the form should show the picture that will stay.
  action choose(chosen: File?) {
    restart if running

    file = chosen else return
    @picture = @picture?.replaced_by(file) else ChosenPicture { file }
    @is_refused = false
    while @picture is some(latest) and latest.fallback() is some(earlier) {
      if await shrink.picture(latest.file) is not none { return }
      @picture = earlier
      @is_refused = true
    }
  }

  <uploads.DropZone class="picture-field" on.files={choose(value.first())}>
    if @picture?.file is some(chosen) { <img file={chosen} alt="The picture that you chose"/> }
    <div>
      <uploads.FileButton accept={picture_types} multiple={false} on.files={choose(value.first())}>
        <Icon name={icons.image}/>
        if @picture is none { "Add a picture" } else { "Choose another" }
      </uploads.FileButton>
      <small>"Optional. Drop or paste a PNG or a JPEG."</small>
      if @is_refused { <p class="danger" role="alert">{damaged}</p> }
    </div>
  </uploads.DropZone>
}
