// A viewing's or a spell's history, as the page is given it.
import ../share/hours { LocalTime }
import ./account
import ./state { State }

// `by` is a name.
pub data ShownEntry<Event> { at: LocalTime, by: Text, event: Event, reason: Text }

pub fn shown_entry<Event>(
  db: State,
  at: Moment,
  by_id: Str,
  take event: Event,
  reason: Str,
) -> ShownEntry<Event> {
  ShownEntry { at: hours.local(at), by: account.name_of(db, by_id), event, reason }
}
