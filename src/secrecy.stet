// A proof that researchers can't see who else has asked for a work. Nothing calls it.
part of state

// Gives someone else's viewing to any other person, for any other purpose. The calendar and the
// work's list of viewings are then just as they were, for a researcher.
pub fn holder_makes_no_difference(
  edit db: State,
  user: User,
  now: Now,
  work_id: Text,
  day: Date?,
  span: viewings.Span,
  id: Text,
  other: Private<Request>,
) -> Bool fails nothing {
  claim result

  if user.role != Role.researcher.rank() { return true }
  if db.requests.get(id)?.owner == user.id or other.owner == user.id { return true }
  calendar = viewings.around(user, now, db, day, span) catch _ { return false }
  list = viewings.of_work(user, now, db, work_id) catch _ { return false }

  db.requests.put(id, other)

  new_calendar = viewings.around(user, now, db, day, span) catch _ { return false }
  new_list = viewings.of_work(user, now, db, work_id) catch _ { return false }
  new_calendar == calendar and new_list == list
}
