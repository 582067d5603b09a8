// Choosing a sketch's picture, and sending it.
import calls
import icons { Icon }
import uploads
import ../../share/picture_metadata { damaged }
import ../../src/pictures
import ../../src/sketches { Pin }
import ./shrink

pub const picture_types = "image/png,image/jpeg"

// This is at the top of a file so that it goes on after the dialog that began it has closed.
pub action send(pin: Pin, file: File) {
  overlap if running

  _ = await uploads.send(file, () => {
    picture = await shrink.picture(file) else fail calls.invalid(damaged)
    await Server.pictures.set(pin, picture)
  }, group: pin.round_id)
}

// Holds a picture until its sketch has been pinned.
pub view PictureField(edit file: File?) {
  var is_refused = false

  // `send` would refuse a damaged picture too, but the one that it replaced would be gone by then.
  action choose(chosen: File?) {
    queue if running

    earlier = replace(edit @file, chosen)
    @is_refused =
      earlier is not none and chosen is some(other) and await shrink.picture(other) is none
    if @is_refused { @file = earlier }
  }

  <uploads.DropZone class="picture-field" on.files={choose(value.first())}>
    if @file is some(chosen) { <img file={chosen} alt="The picture that you chose"/> }
    <div>
      <uploads.FileButton accept={picture_types} multiple={false} on.files={choose(value.first())}>
        <Icon name={icons.image}/>
        if @file is none { "Add a picture" } else { "Choose another" }
      </uploads.FileButton>
      <small>"Optional. Drop or paste a PNG or a JPEG."</small>
      if @is_refused { <p class="danger" role="alert">{damaged}</p> }
    </div>
  </uploads.DropZone>
}
