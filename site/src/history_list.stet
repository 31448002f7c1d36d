// What has happened to a viewing or a spell.
import locale
import ../../share/wording
import ../../src/history { ShownEntry }

pub view History<Event>(entries: [ShownEntry<Event>], headline: fn(Event) -> Text) {
  <h2>"History"</h2>
  <ol class="list history">
    for i, entry in entries key i {
      <li>
        <div>
          <strong>{headline(entry.event)}</strong>
          <p class="typed">{entry.reason}</p>
          <small>
            "{entry.by}, {locale.date(entry.at.day)} at {wording.clock(entry.at.minute)}"
          </small>
        </div>
      </li>
    }
  </ol>
}
