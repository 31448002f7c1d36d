// A work's photograph, which lets people see it without spending any of its light.
import calls
import server/backend { After, Request, Tx, User }
import server/backend_uploads { SavedFile }
import server/http
import ./state { database, permit, Photo, State, Work }

data NewPhoto { work_id: Text, photo: calls.Upload<3_000_000> }

NewPhoto is backend_uploads.Change {
  fn save(self, user: User, edit db: State, edit tx: Tx, file: SavedFile) {
    viewer = permit(user, :conserve)
    if not file.is_picture() {
      fail calls.invalid("Choose a JPEG, PNG, WebP or GIF picture.")
    }

    photo = Photo { id: tx.new_id(), file: SavedFile { ..file, name: "photograph" } }
    db.save_work(viewer, @work_id, Work { ..db.work(viewer, @work_id), photo })
  }
}

export mutation set(
  user: User,
  work_id: Text,
  photo: calls.Upload<3_000_000>,
) -> After<NewPhoto, ()> {
  _ = permit(user, :conserve)  // so that nobody else's file reaches the disk
  After(NewPhoto { work_id, photo })
}

export mutation remove(user: User, edit db: State, work_id: Text) {
  viewer = permit(user, :conserve)
  db.save_work(viewer, work_id, Work { ..db.work(viewer, work_id), photo: none })
}

pub fn send(caller: http.SignedIn<Text>, edit out: http.Stream, request: Request, id: Str) {
  folder = database.upload_folder()
  backend_uploads.send(request, caller, database.state(), folder, edit out, (db, user) => {
    db.work(permit(user, :browse), id).photo?.file else fail calls.not_found()
  })
}
