// The catalogue of returned works, and their allowances.
import calls { Edit, Seen }
import server/backend { Now, Tx, User }
import ../share/catalogue { Details }
import ../share/hours
import ../share/light { Allowance, Kind, Ledger, LightYear }
import ./state { permit, State, Work }

// `ledger` and `is_closed` are this year's.
pub data ListedWork {
  key id: Text,
  details: Details,
  photo_id: Text?,
  is_resting: Bool,
  ledger: Ledger,
  is_closed: Bool,
}

// `my_kind` is the kind of viewing that the user reserves, if they may.
pub data Catalogue { year: Int, works: List<ListedWork>, my_kind: Kind?, may_conserve: Bool }

export query list(user: User, now: Now, db: State) -> Catalogue {
  (viewer, year) = (permit(user, :browse), hours.local(now).day.year)
  closed = db.closed_work_ids(viewer, year)
  works = db.work_ids(viewer).map(id => {
    Work { details, is_resting, photo, .. } = db.work(viewer, id)
    ListedWork {
      id,
      details,
      photo_id: photo?.id,
      is_resting,
      ledger: db.ledger(viewer, id, year),
      is_closed: closed.has(id),
    }
  })

  Catalogue { year, works, my_kind: viewer.kind(), may_conserve: viewer.may(:conserve) }
}

// What a change onward replaces, apart from this year's allowance.
pub data LaterAllowances { next_year: Allowance?, usual: Allowance? }

pub data ShownWork {
  id: Text,
  details: Details,
  photo_id: Text?,
  is_resting: Bool,
  later: LaterAllowances,
  this_year: Int,
  years: List<LightYear>,
  my_kind: Kind?,
  may_conserve: Bool,
}

export query one(user: User, now: Now, db: State, id: Text) -> ShownWork {
  (viewer, this_year) = (permit(user, :browse), hours.local(now).day.year)
  work = db.work(viewer, id)
  ShownWork {
    id,
    details: work.details,
    photo_id: work.photo?.id,
    is_resting: work.is_resting,
    later: LaterAllowances {
      next_year: db.ledger(viewer, id, this_year + 1).allowance,
      usual: work.allowance,
    },
    this_year,
    years: db.years(viewer, id, this_year),
    my_kind: viewer.kind(),
    may_conserve: viewer.may(:conserve),
  }
}

// A work is listed with its allowance, so that nobody can reserve it before it has one.
pub data NewWork { details: Details, allowance: Allowance? }

export mutation add(user: User, edit db: State, edit tx: Tx, work: NewWork) -> Text {
  id = tx.new_id()
  db.save_work(permit(user, :conserve), id, Work {
    details: work.details,
    allowance: work.allowance,
  })

  id
}

export mutation update(user: User, edit db: State, id: Text, change: Edit<Details>) -> Details {
  viewer = permit(user, :conserve)
  work = db.work(viewer, id)
  details = change.over(work.details)
  db.save_work(viewer, id, Work { ..work, details })
  details
}

export mutation set_resting(user: User, edit db: State, id: Text, is_resting: Bool) {
  viewer = permit(user, :conserve)
  db.save_work(viewer, id, Work { ..db.work(viewer, id), is_resting })
}

// allow(mass-assignment): what was seen is only compared, and never saved
export mutation remove(user: User, now: Now, edit db: State, seen: Seen<ShownWork>) {
  viewer = permit(user, :conserve)
  seen.check_unchanged(one(user, now, db, seen.value.id))
  db.remove_work(viewer, seen.value.id)
}

export mutation set_allowance(
  user: User,
  now: Now,
  edit db: State,
  id: Text,
  year: Int,
  later: Seen<LaterAllowances>,
  is_onward: Bool,
  change: Edit<Allowance?>,
) -> Allowance? {
  (viewer, local) = (permit(user, :conserve), hours.local(now))
  work = db.work(viewer, id)
  if not db.years(viewer, id, local.day.year).any(it => it.year == year) {
    fail calls.invalid("Choose this year, next year, or an earlier one that's on record.")
  }

  if is_onward and year < local.day.year {
    fail calls.invalid("{year} is over, so its allowance can only be changed by itself.")
  }

  allowance = change.over(db.ledger(viewer, id, year).allowance)
  if is_onward { later.check_unchanged(one(user, now, db, id).later) }
  db.set_allowance(viewer, id, year, allowance)
  if is_onward {
    // This year may have no row yet, and mustn't follow a change that begins next year.
    db.set_allowance(viewer, id, local.day.year, db.ledger(viewer, id, local.day.year).allowance)
    db.set_allowance(viewer, id, local.last_open_year(), allowance)
    db.save_work(viewer, id, Work { ..work, allowance })
  }

  allowance
}
