// A month of viewings and spells, with one day's listed beside it.
import icons { Icon }
import locale
import time { Date }
import ../../share/wording
import ../../src/spells { ShownSpell }
import ../../src/viewings { ShownViewing }
import ./layout { Shell }
import ./spell_list { SpellList }
import ./viewing_list { tone, ViewingList }
import ./work_picker { WorkPicker }
import ../../src/account

const most_in_a_cell = 3

view CalendarScreen(day: Date? = none) at "/calendar" in Shell {
  live month = await Server.viewings.around(day, :month)
  live months_spells = await Server.spells.in_month(day)
  live me = await Server.account.me()
  live standing = @month.viewings.filter(it => it.stage is not :cancelled)
  live that_day = on_day(@standing, @month.day)

  <title>"Calendar"</title>
  <header>
    <h1>{locale.date(@month.day, :month_and_year)}</h1>
    <div class="row">
      if @month.day.with_day(1).plus_months(-1) is some(earlier) {
        <a class="button icon" href="/calendar?day={earlier}" aria-label="Previous month">
          <Icon name={icons.chevron_left}/>
        </a>
      }
      <a class="button" href="/calendar">"Today"</a>
      if @month.day.with_day(1).plus_months(1) is some(later) {
        <a class="button icon" href="/calendar?day={later}" aria-label="Next month">
          <Icon name={icons.chevron_right}/>
        </a>
      }
    </div>
  </header>
  <div class="with-aside">
    <div class="stack">
      <Month chosen={@month.day} today={@month.today} standing={@standing} booked={@months_spells}/>
      <p class="legend">
        if @me.may.has(:see_holders) {
          <span class="custodian">"Custodians"</span>
          <span class="research">"Research"</span>
        } else {
          <span class="research">"Yours"</span>
          <span class="unnamed">"Someone else's"</span>
        }
        <span class="spell">"Spells"</span>
      </p>
    </div>
    <section class="stack">
      <h2>{locale.date(@month.day, :full)}</h2>
      if @that_day.is_empty() { <p class="muted">"There are no viewings on this day."</p> }
      <ViewingList shown={@that_day} names_work={true} is_one_day={true}/>
      <SpellList shown={@months_spells.filter(it => it.days.has(@month.day))} names_work={true}/>
      if @me.may.has(:reserve) and @month.day >= @month.today { <WorkPicker day={@month.day}/> }
    </section>
  </div>
}

fn on_day(all: [ShownViewing], day: Date) -> List<ShownViewing> {
  all.filter(it => it.slot.day == day)
}

view Month(chosen: Date, today: Date, standing: [ShownViewing], booked: [ShownSpell]) {
  first = chosen.with_day(1)

  <div class="month">
    for weekday in 1..=7 {
      <span class="weekday">{locale.weekday_name(weekday, short: true)}</span>
    }
    for _blank in 0..time.days_between(first.monday(), first) { <span class="blank"></span> }
    for day in first.through(chosen.year_month().last_day()) key day.day {
      <DayCell
        day={day}
        shown={on_day(standing, day)}
        running={booked.filter(it => it.days.has(day))}
        class.today={day == today}
        aria-current={if day == chosen { "date" }}
      />
    }
  </div>
}

view DayCell(day: Date, shown: [ShownViewing], running: [ShownSpell], ...a) {
  total = shown.size + running.size
  and_spells = if running.is_empty() { "" } else { ", {running.size.with_noun("spell", "spells")}" }

  <a
    href="/calendar?day={day}"
    aria-label="{locale.date(day, :month_and_day)}, {shown.size.with_noun("viewing", "viewings")}{and_spells}"
    ...
  >
    <b>"{day.day}"</b>
    for i, viewing in shown if i < most_in_a_cell {
      <span class="entry {tone(viewing)}" title="{wording.times(viewing.slot)} {viewing.work_name}">
        {viewing.work_name}
      </span>
    }

    // Spells come last, or a few long ones would hide every viewing.
    for i, spell in running key i {
      if shown.size + i >= most_in_a_cell { continue }
      <span class="entry spell" title="{spell.kind.label}: {spell.work_name}">
        {spell.work_name}
      </span>
    }
    if total > most_in_a_cell { <small>"+{total - most_in_a_cell}"</small> }
  </a>
}
