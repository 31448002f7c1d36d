// Reserving a viewing.
import calls
import server/backend { Now, Tx, User }
import ../share/hours { LocalTime, Slot }
import ../share/light { Kind, Lamp, LightYear }
import ../share/spell_terms { Days, SpellDays }
import ../share/wording
import ./state { permit, Request, State, Viewer, Viewing }

pub type Remark = state.Remark

// All that the page needs to preview a viewing.
pub data Plan {
  work_name: Text,
  kind: Kind,
  now: LocalTime,
  years: List<LightYear>,
  taken: List<Slot>,
  spells: List<SpellDays>,
}

export query plan(user: User, now: Now, db: State, work_id: Text) -> Plan {
  (viewer, local) = (permit(user, :reserve), hours.local(now))
  Plan {
    work_name: db.work(viewer, work_id).details.name(),
    kind: kind_to_reserve(db, viewer, work_id),
    now: local,
    years: db.years(viewer, work_id, local.day.year),
    taken: db.taken_slots(viewer, work_id).filter(slot => slot.day >= local.day),
    spells: db.spell_days(viewer, work_id).filter(spell => spell.days.last >= local.day),
  }
}

export mutation reserve(
  user: User,
  edit db: State,
  edit tx: Tx,
  work_id: Text,
  slot: Slot,
  lamp: Lamp,
  purpose: Remark,
) -> Text {
  viewer = permit(user, :reserve)
  kind = kind_to_reserve(db, viewer, work_id)
  if kind is :custodian { state.check_still_custodian(user, tx) }
  check_time(db, viewer, hours.local(tx.now), work_id, slot, db.taken_slots(viewer, work_id))
  id = tx.new_id()
  db.add_viewing(viewer, id, Viewing { work_id, slot, lux: lamp.lux, kind }, Request { purpose })
  id
}

// Refuses a time at which nobody can have the work, whatever its light.
pub fn check_time(
  db: State,
  viewer: Viewer,
  now: LocalTime,
  work_id: Str,
  slot: Slot,
  taken: [Slot],
) {
  if slot.obstacle(now, taken) is some(obstacle) { fail calls.invalid(obstacle.message) }
  if db.spell_during(viewer, work_id, Days { first: slot.day, last: slot.day }) is some(spell) {
    fail calls.invalid(wording.out_for(spell))
  }
}

// Refuses a work that's resting.
fn kind_to_reserve(db: State, viewer: Viewer, work_id: Str) -> Kind {
  if db.work(viewer, work_id).is_resting {
    fail calls.forbidden("This work is resting, so it can't be reserved for now.")
  }

  viewer.kind() else panic("everyone who may reserve has a kind")
}
