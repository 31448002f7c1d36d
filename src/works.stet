// The catalogue of returned works.
import server/backend { Tx, User }
import ../share/catalogue { Details }
import ./state { permit, State, Work }

pub data ListedWork { key id: Text, details: Details }

export query list(user: User, db: State) -> List<ListedWork> {
  viewer = permit(user, :browse)
  db.work_ids(viewer).map(id => ListedWork { id, details: db.work(viewer, id).details })
}

export mutation add(user: User, edit db: State, edit tx: Tx, details: Details) -> Text {
  id = tx.new_id()
  db.save_work(permit(user, :conserve), id, Work { details })
  id
}
