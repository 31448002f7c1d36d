// What can happen to a spell once it's booked. Each call takes the `revision` that the conservator
// saw, so that it's stopped by any change that they didn't.
import calls { Seen }
import time { Date }
import server/backend { Tx, User }
import ../share/hours
import ../share/spell_terms { Daily }
import ./amending { Remark }
import ./spells
import ./state { permit, Spell, State, Viewer }

export mutation cancel(
  user: User,
  edit db: State,
  edit tx: Tx,
  id: Text,
  revision: Seen<Int>,
  reason: Remark,
) {
  viewer = permit(user, :conserve)
  spell = to_change(db, viewer, id, revision, reason)
  if spells.stage_of(spell, hours.local(tx.now).day) is not :booked {
    fail calls.forbidden("A spell can be cancelled only before its first day.")
  }

  db.amend_spell(viewer, tx.now, id, :cancelled, reason)
}

export mutation shorten(
  user: User,
  edit db: State,
  edit tx: Tx,
  id: Text,
  revision: Seen<Int>,
  last: Date,
  reason: Remark,
) {
  (viewer, today) = (permit(user, :conserve), hours.local(tx.now).day)
  spell = to_change(db, viewer, id, revision, reason)
  if spells.stage_of(spell, today) is not :under_way {
    fail calls.forbidden("A spell's last day can be brought forward only while it runs.")
  }

  if last < today or last >= spell.terms.days.last {
    fail calls.invalid(
      "Choose an earlier day than its last, and today at the earliest.",
      field: "last",
    )
  }

  db.amend_spell(viewer, tx.now, id, :shortened(last), reason)
}

// Records the light that a finished spell really had. It has to fit, as a booking does. That ends
// any report on the spell.
export mutation correct(
  user: User,
  edit db: State,
  edit tx: Tx,
  id: Text,
  revision: Seen<Int>,
  actual: Daily,
  reason: Remark,
) {
  viewer = permit(user, :conserve)
  check_correction(to_change(db, viewer, id, revision, reason), tx.now, actual)
  db.amend_spell(viewer, tx.now, id, :corrected(actual), reason)
}

// Keeps the figures of a correction that's refused only for its light.
export mutation report(
  user: User,
  edit db: State,
  edit tx: Tx,
  id: Text,
  revision: Seen<Int>,
  figures: Daily,
  reason: Remark,
) {
  viewer = permit(user, :conserve)
  spell = to_change(db, viewer, id, revision, reason)
  check_correction(spell, tx.now, figures)
  if db.spell_report(viewer, id) is not none {
    fail calls.invalid("This spell already has an open report.")
  }

  if figures.fits(db.years_of_spell(viewer, spell)) {
    fail calls.invalid("Those figures fit, so save them as a correction.")
  }

  db.amend_spell(viewer, tx.now, id, :reported(figures), reason)
}

export mutation withdraw(
  user: User,
  edit db: State,
  edit tx: Tx,
  id: Text,
  revision: Seen<Int>,
  reason: Remark,
) {
  viewer = permit(user, :conserve)
  _ = to_change(db, viewer, id, revision, reason)
  open = db.spell_report(viewer, id) else fail calls.invalid("This spell has no open report.")
  db.amend_spell(viewer, tx.now, id, :withdrawn(open.figures), reason)
}

// Returns the spell, unless it's cancelled, the screen is outdated or there's no reason.
fn to_change(db: State, viewer: Viewer, id: Str, revision: Seen<Int>, reason: Str) -> Spell {
  (spell, record) = db.open_spell(viewer, id)
  revision.check_unchanged(record.revision())
  if spell.is_cancelled { fail calls.forbidden("This spell has been cancelled.") }
  amending.check_reason(reason)
  spell
}

// Refuses a correction for anything but its light.
fn check_correction(spell: Spell, now: Moment, actual: Daily) {
  if spells.stage_of(spell, hours.local(now).day) is not :finished {
    fail calls.forbidden("A spell can be corrected after its last day.")
  }

  if actual == spell.terms.daily { fail calls.invalid("Those figures are already on record.") }
}
