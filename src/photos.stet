// A work's photograph, which lets people see it without spending any of its light.
import calls { Seen }
import server/backend { After, Request, Tx, User }
import server/backend_uploads { SavedFile }
import server/http
import ./metadata
import ./state { database, permit, Photo, State, Viewer, Work }

// The photograph that was on the conservator's screen, if the work had one.
pub data ShownPhoto { work_id: Text, photo_id: Text? }

// The earlier photograph is gone for good, so it has to be the one that they saw.
fn replace_photo(viewer: Viewer, edit db: State, shown: ShownPhoto, take photo: Photo?) {
  work = db.work(viewer, shown.work_id)
  Seen.of(shown.photo_id).check_unchanged(work.photo?.id)
  db.save_work(viewer, shown.work_id, Work { ..work, photo })
}

data NewPhoto { shown: ShownPhoto, photo: calls.Upload<3_000_000> }

NewPhoto is backend_uploads.Change {
  fn save(self, user: User, edit db: State, edit tx: Tx, file: SavedFile) {
    viewer = permit(user, :conserve)
    photo = Photo { id: tx.new_id(), file: SavedFile { ..file, name: "photograph" } }
    replace_photo(viewer, edit db, @shown, photo)
  }
}

export mutation set(
  user: User,
  seen: Seen<ShownPhoto>,
  photo: calls.Upload<3_000_000>,
) -> After<NewPhoto, ()> {
  _ = permit(user, :conserve)  // so that nobody else's file reaches the disk
  bytes = metadata.removed_from(photo.bytes)

  // Rewritten Exif can be a few bytes longer than it was.
  if bytes.size > 3_000_000 { fail calls.invalid("Choose a picture of up to 3 MB.") }
  After(NewPhoto { shown: seen.value, photo: calls.Upload { ..photo, bytes } })
}

export mutation remove(user: User, edit db: State, seen: Seen<ShownPhoto>) {
  replace_photo(permit(user, :conserve), edit db, seen.value, none)
}

pub fn send(caller: http.SignedIn<Text>, edit out: http.Stream, request: Request, id: Str) {
  folder = database.upload_folder()
  backend_uploads.send(request, caller, database.state(), folder, edit out, (db, user) => {
    db.work(permit(user, :browse), id).photo?.file else fail calls.not_found()
  })
}
