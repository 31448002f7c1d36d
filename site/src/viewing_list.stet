// Viewings in a list, as several screens show them.
import locale
import ../../share/wording
import ../../src/viewings { ShownViewing, Stage }

// What's still to come, soonest first, and then the rest, latest first.
pub view ComingAndPast(all: [ShownViewing], names_work: Bool) {
  live coming = all.filter(it => it.stage is :reserved | :under_way)
  live past = all.filter(it => it.stage is :finished | :corrected | :cancelled).reversed()

  <section class="coming">
    <h2>"Coming up"</h2>
    if @coming.is_empty() { <p class="muted">"Nothing is reserved."</p> }
    <ViewingList shown={@coming} names_work={names_work}/>
  </section>
  if not @past.is_empty() {
    <section class="past">
      <h2>"On record"</h2>
      <ViewingList shown={@past} names_work={names_work}/>
    </section>
  }
}

// Each row is headed by its work, or else by its holder.
pub view ViewingList(shown: [ShownViewing], names_work: Bool, is_one_day: Bool = false) {
  <ul class="list viewings" class.one-day={is_one_day}>
    for viewing in shown { <ViewingRow viewing={viewing} names_work={names_work}/> }
  </ul>
}

view ViewingRow(viewing: ShownViewing, names_work: Bool) {
  day = viewing.slot.day
  heading = if names_work { viewing.work_name } else { who(viewing) }

  <li class={tone(viewing)}>
    <time datetime="{day}">
      <b>"{day.day} "</b>"{locale.month_name(day.month, short: true)} {day.year}"
    </time>
    <div class="summary">
      <strong>
        if viewing.holder is none {
          {heading}
        } else {
          <a href="/viewings/{viewing.id}">{heading}</a>
        }
      </strong>
      <small>
        "{wording.clock(viewing.slot.start)} · {wording.exposure(viewing.exposure)}"
        if names_work { " · {who(viewing)}" }
      </small>
    </div>
    <span class="result">
      if viewing.stage is not :cancelled {
        <span class="number">{wording.lux_hours(viewing.exposure.light())}</span>
      }
      if viewing.stage is not :reserved { <StageBadge stage={viewing.stage}/> }
    </span>
  </li>
}

fn who(viewing: ShownViewing) -> Text {
  holder = viewing.holder else return "Someone else"
  if holder.is_me { "You" } else { "{holder.name} ({holder.kind.name})" }
}

// The class that gives a viewing its colour.
pub fn tone(viewing: ShownViewing) -> Literal {
  match viewing.holder?.kind {
    some(:custodian) => "custodian"
    some(:research) => "research"
    none => "unnamed"
  }
}

pub view StageBadge(stage: Stage) {
  <span
    class="badge"
    class.success={stage is :reserved | :under_way}
    class.warning={stage is :corrected}
  >
    {stage.label}
  </span>
}
