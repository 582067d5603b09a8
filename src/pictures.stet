// A sketch's picture, for those who can't get to the wall and for the record.
import calls
import server/backend { After, Request, Tx, User }
import server/backend_uploads { SavedFile }
import server/http
import ../share/limits { max_picture_bytes }
import ../share/picture_metadata
import ./access
import ./rows { Picture, Sketch, Turn }
import ./sketches { Pin }
import ./state { database, State }

pub type PictureFile = calls.Upload<max_picture_bytes>

export mutation set(
  _user: User,
  pin: Pin,
  picture: PictureFile,
  turn: Turn? = none,
) -> After<NewPicture, ()> {
  bytes = picture_metadata.strip(picture.bytes) else fail calls.invalid(picture_metadata.damaged)

  // Whoever saves the picture gets this name, so it mustn't be healer_final.png.
  extension = if bytes.starts_with([0xff]) { "jpg" } else { "png" }
  client_file_name = "sketch-{pin.number}.{extension}"
  After(NewPicture {
    pin,
    picture: calls.Upload { client_file_name, client_content_type: "", bytes },
    turn,
  })
}

data NewPicture { pin: Pin, picture: PictureFile, turn: Turn? }

NewPicture is backend_uploads.Change {
  fn save(self, _user: User, edit db: State, edit tx: Tx, file: SavedFile) {
    picture = Picture { id: tx.new_id(), file: copy file }
    replace_picture(edit db, tx.user_id, @pin, picture, @turn)
  }
}

export mutation remove(edit db: State, edit tx: Tx, pin: Pin, turn: Turn? = none) {
  replace_picture(edit db, tx.user_id, pin, none, turn)
}

// A change that has been overtaken by a later one from its tab does nothing. One with no `turn`, as
// from a page that an earlier release served, takes effect as it arrives.
fn replace_picture(edit db: State, user_id: Str, pin: Pin, picture: Picture?, turn: Turn?) {
  _ = access.round_to_pin(db, pin.round_id)
  sketch = sketches.pinned(db, pin)
  access.check_is_artist(user_id, sketch)
  if (turn, sketch.picture_turn) is (some(own), some(last))
      and own.tab_id == last.tab_id
      and own.number < last.number {
    return
  }

  db.sketches.put((pin.round_id, pin.number), Sketch { ..sketch, picture, picture_turn: turn })
}

// Every member may see every picture.
pub fn send(
  caller: http.SignedIn<Text>,
  edit out: http.Stream,
  request: Request,
  round_id: Str,
  id: Str,
) {
  folder = database.upload_folder()
  backend_uploads.send(request, caller, database.state(), folder, edit out, (db, _) => {
    sketch = db.sketches_in(round_id).first_where(it => it.picture?.id == id)
    sketch?.picture?.file else fail calls.not_found()
  })
}
