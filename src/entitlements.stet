// A server that refused everything would keep all the rules. So this says what people are entitled
// to do, as NOTES.md has it, and proves that just those calls succeed, and save what was asked for.
// The server runs none of it, and no other file uses it.
part of state

spec fn State.may_reserve(
  self,
  user: User,
  now: Moment,
  work_id: Text,
  slot: Slot,
  lux: Lux,
) -> Bool {
  kind: Kind = if user.role == Role.custodian.rank() { :custodian } else { :research }
  is_reserver(user)
    and @requests.rows_with(it => it.holder, user.id).size() < 10_000
    and @works.row(work_id)?.is_resting == false
    and not @has_open_report(work_id, slot.day.year)
    and not @is_out_on(work_id, Days { first: slot.day, last: slot.day })
    and not has_begun(slot, now)
    and is_open_for(slot, now)
    and @is_free_for(Viewing { work_id, slot, lux, kind })
    and @ledger_of(work_id, slot.day.year).fits(kind, lux * slot.minutes)
}

spec fn State.may_reschedule(self, user: User, now: Moment, id: Text, slot: Slot) -> Bool {
  (some(viewing), some(request)) = (@viewings.row(id), @requests.row(id)) else return false
  (work_id, year) = (viewing.work_id, slot.day.year)
  request.owner == user.id
    and (is_reserver(user) or user.role == Role.conservator.rank())
    and (viewing.kind is :research or user.role == Role.custodian.rank())
    and viewing.outcome is :as_reserved
    and not has_begun(viewing.slot, now)
    and inside(request) is some(it)
    and it.history.count(entry => entry.event is :rescheduled(_, _)) < 10
    and slot != viewing.slot
    and @works.row(work_id)?.is_resting == false
    and not @has_open_report(work_id, year)
    and not @is_out_on(work_id, Days { first: slot.day, last: slot.day })
    and not has_begun(slot, now)
    and is_open_for(slot, now)
    and (year == viewing.slot.day.year
      or @ledger_of(work_id, year).fits(viewing.kind, viewing.lux * slot.minutes))
    and every other_id: Text {
      if other_id != id and @viewings.row(other_id) is some(other) {
        not clash(Viewing { ..viewing, slot }, other)
      }
    }
}

spec fn State.may_cancel(self, user: User, now: Moment, id: Text) -> Bool {
  (some(viewing), some(request)) = (@viewings.row(id), @requests.row(id)) else return false
  (user.role == Role.conservator.rank() or (is_reserver(user) and request.owner == user.id))
    and viewing.outcome is not :cancelled
    and not has_begun(viewing.slot, now)
}

// Nothing has been added to the viewing's history since the screen showed it.
spec fn State.is_as_seen(self, id: Text, seen: calls.Seen<Int>) -> Bool {
  @requests.row(id) is some(row) and inside(row)?.history.size == seen.value
}

// This leaves light aside. Figures that fit can be a correction, and the others a report.
spec fn State.may_give_figures(
  self,
  user: User,
  now: Moment,
  id: Text,
  actual: Exposure,
  reason: Text,
) -> Bool {
  (some(viewing), some(_)) = (@viewings.row(id), @requests.row(id)) else return false
  user.role == Role.conservator.rank()
    and viewing.outcome is not :cancelled
    and has_ended(viewing.slot, now)
    and actual != viewing.exposure()
    and not reason.is_blank()
}

spec fn State.has_light_for(self, viewing: Viewing, actual: Exposure) -> Bool {
  ledger = @ledger_of(viewing.work_id, viewing.slot.day.year)
  ledger.fits(viewing.kind, actual.lux * actual.minutes - viewing.light())
}

spec fn is_reserver(user: User) -> Bool {
  user.role == Role.researcher.rank() or user.role == Role.custodian.rank()
}

// They were given another role while their call was under way.
spec fn has_left_custodians(user: User, tx: Tx) -> Bool {
  user.role == Role.custodian.rank()
    and tx.members.get(tx.user_id) is some(member)
    and member.role != Role.custodian.rank()
}

spec fn State.is_free_for(self, wanted: Viewing) -> Bool {
  every id: Text {
    if @viewings.row(id) is some(other) { not clash(wanted, other) }
  }
}

// ## The proofs

pub fn reserves_as_entitled(
  edit db: State,
  edit tx: Tx,
  user: User,
  work_id: Text,
  slot: Slot,
  lamp: light.Lamp,
  purpose: Remark,
) -> ProofOnly<Bool> fails nothing {
  claim result

  spec is_entitled =
    db.may_reserve(user, tx.now, work_id, slot, lamp.lux) and not has_left_custodians(user, tx)
  id = booking.reserve(user, edit db, edit tx, work_id, slot, lamp, purpose) catch _ {
    return proof_only(not is_entitled)
  }

  proof_only(
    is_entitled
      and db.viewings.row(id) is some(saved)
      and saved.work_id == work_id
      and saved.slot == slot
      and saved.lux == lamp.lux
  )
}

pub fn reschedules_as_entitled(
  edit db: State,
  edit tx: Tx,
  user: User,
  id: Text,
  seen: calls.Seen<Int>,
  date: Date,
  start: hours.Start,
) -> ProofOnly<Bool> fails nothing {
  claim result

  // The invariants rule out a year that's already past a limit.
  viewing = db.viewings.get(id) else return proof_only(true)
  if not db.ledger_of(viewing.work_id, viewing.slot.day.year).fits(viewing.kind, 0) {
    return proof_only(true)
  }

  slot = Slot { day: date, start, minutes: viewing.slot.minutes }
  spec is_entitled = db.may_reschedule(user, tx.now, id, slot) and db.is_as_seen(id, seen)
  amending.reschedule(user, edit db, edit tx, id, seen, date, start) catch _ {
    return proof_only(not is_entitled)
  }

  proof_only(is_entitled and db.viewings.row(id) == Viewing { ..viewing, slot })
}

// Whatever is asked, nobody loses a viewing by it. `watched` stands for every viewing.
pub fn rescheduling_costs_nobody_a_viewing(
  edit db: State,
  edit tx: Tx,
  user: User,
  id: Text,
  seen: calls.Seen<Int>,
  date: Date,
  start: hours.Start,
  watched: Text,
) -> ProofOnly<Bool> fails nothing {
  claim result

  spec earlier = db
  amending.reschedule(user, edit db, edit tx, id, seen, date, start) catch _ {
    return proof_only(db.has_left_alone(earlier, watched))
  }

  proof_only(
    if watched == id {
      db.viewings.row(id)?.outcome == :as_reserved and db.requests.row(id)?.owner == user.id
    } else {
      db.has_left_alone(earlier, watched)
    }
  )
}

pub fn cancels_as_entitled(
  edit db: State,
  edit tx: Tx,
  user: User,
  id: Text,
  seen: calls.Seen<Int>,
  reason: Remark,
) -> ProofOnly<Bool> fails nothing {
  claim result

  // The invariants rule out a year that's already past a limit.
  viewing = db.viewings.get(id) else return proof_only(true)
  if not db.ledger_of(viewing.work_id, viewing.slot.day.year).fits(viewing.kind, 0) {
    return proof_only(true)
  }

  spec is_entitled = db.may_cancel(user, tx.now, id) and db.is_as_seen(id, seen)
  amending.cancel(user, edit db, edit tx, id, seen, reason) catch _ {
    return proof_only(not is_entitled)
  }

  proof_only(is_entitled and db.viewings.row(id)?.outcome == :cancelled)
}

pub fn corrects_as_entitled(
  edit db: State,
  edit tx: Tx,
  user: User,
  id: Text,
  actual: Exposure,
  reason: Remark,
) -> ProofOnly<Bool> fails nothing {
  claim result

  viewing = db.viewings.get(id) else return proof_only(true)
  if viewing.slot.day.year == 9999 { return proof_only(true) }  // as in `clocks_agree`

  // The conservator's screen is up to date.
  change = calls.Edit.of(viewing.exposure(), actual)
  seen = calls.Seen.of(db.report(Viewer { id: user.id, role: :conservator }, id))
  spec is_entitled =
    db.may_give_figures(user, tx.now, id, actual, reason) and db.has_light_for(viewing, actual)
  _ = amending.correct(user, edit db, edit tx, id, seen, change, reason) catch _ {
    return proof_only(not is_entitled)
  }

  proof_only(is_entitled and db.viewings.row(id)?.outcome == :corrected(actual))
}

pub fn reports_as_entitled(
  edit db: State,
  edit tx: Tx,
  user: User,
  id: Text,
  figures: Exposure,
  reason: Remark,
) -> ProofOnly<Bool> fails nothing {
  claim result

  viewing = db.viewings.get(id) else return proof_only(true)
  if viewing.slot.day.year == 9999 { return proof_only(true) }  // as in `clocks_agree`

  // The conservator's screen is up to date.
  change = calls.Edit.of(viewing.exposure(), figures)
  spec is_entitled = db.may_give_figures(user, tx.now, id, figures, reason)
    and not db.has_light_for(viewing, figures)
    and db.reports.row(id) is none
  _ = overruns.report(user, edit db, edit tx, id, change, reason) catch _ {
    return proof_only(not is_entitled)
  }

  proof_only(is_entitled and db.reports.row(id)?.figures == figures)
}

pub fn withdraws_as_entitled(
  edit db: State,
  edit tx: Tx,
  user: User,
  id: Text,
  reason: Remark,
) -> ProofOnly<Bool> fails nothing {
  claim result

  // The report is open, and it's the one on the screen.
  open = db.report(Viewer { id: user.id, role: :conservator }, id) else return proof_only(true)
  if not db.viewings.has(id) { return proof_only(true) }

  is_entitled = user.role == Role.conservator.rank() and not reason.is_blank()
  overruns.withdraw(user, edit db, edit tx, id, calls.Seen.of(some(open)), reason) catch _ {
    return proof_only(not is_entitled)
  }

  proof_only(is_entitled and db.reports.row(id) is none)
}

// `watched` stands for every viewing.
pub fn role_cancels_just_what_it_should(
  edit db: State,
  edit tx: Tx,
  staff: Staff,
  id: Text,
  role: Role,
  agreed: calls.Seen<Int>,
  watched: Text,
) -> ProofOnly<Bool> {
  claim if succeeds { result }

  viewing = db.viewings.get(watched) else return proof_only(true)
  is_lost = role is not :custodian
    and db.requests.get(watched)?.owner == id
    and viewing.kind is :custodian
    and not has_begun(viewing.slot, tx.now)
  proof clocks_agree(viewing.slot, tx.now)
  proof unfold people.set_role
  proof unfold State.cancel_all
  people.set_role(staff, edit db, edit tx, id, role, agreed)
  proof_only(
    db.viewings.row(watched)?.outcome == if is_lost { :cancelled } else { viewing.outcome }
  )
}
