// The first screen, which has a card for each work.
import icons { Icon }
import locale
import text_search
import ../../share/catalogue { Details }
import ../../share/light { Kind }
import ../../share/wording
import ../../src/samples
import ../../src/works { ListedWork }
import ./layout { Shell }
import ./light_bar { LightBar }
import ./picture { Picture }
import ./warnings { Warnings }

view WorksScreen(edit search: Text = "") at "/" in Shell {
  live listed = await Server.works.list()
  live found = by_title(@listed.works.filter(work => matches(work.details, @search)))

  <title>"Returned works"</title>
  <header>
    <hgroup>
      <h1>"Returned works"</h1>
      <p>"Home in Benin City, with the light that each has left for {@listed.year}."</p>
    </hgroup>
    if @listed.may_conserve {
      <a class="button primary" href="/new-work"><Icon name={icons.plus}/>"List a work"</a>
    }
  </header>
  if @listed.may_conserve { <Warnings/> }
  if @listed.works.is_empty() {
    <div class="empty">
      <p>"No works have been listed yet."</p>
      if @listed.may_conserve {
        <button on.click={await Server.samples.load()}>"Load sample works"</button>
      }
    </div>
  } else {
    <div class="row">
      <input
        type="search"
        aria-label="Search"
        placeholder="Title, number, material or museum"
        value={edit @search}
      />
      <p class="legend end">
        <span class="custodian">"Custodians' portion"</span>
        <span class="research">"Open portion"</span>
        <span>"Taken"</span>
      </p>
    </div>
    if @found.is_empty() { <p class="empty">"No work matches “{@search}”."</p> }
    <ul class="works">
      for work in @found {
        <WorkCard work={work} year={@listed.year} my_kind={@listed.my_kind}/>
      }
    </ul>
  }
}

fn matches(details: Details, search: Str) -> Bool {
  Details { title, number, material, returned_from, .. } = details
  text_search.contains("{title} {number} {material.label} {returned_from}", search.trim())
}

fn by_title(take listed: List<ListedWork>) -> List<ListedWork> {
  locale.sort_by(edit listed, work => work.details.title)
  listed
}

view WorkCard(work: ListedWork, year: Int, my_kind: Kind?) {
  <li>
    <Picture work_id={work.id} details={work.details} photo_id={work.photo_id}/>
    <div class="words">
      <h2><a href="/works/{work.id}">{work.details.title}</a></h2>
      <p class="muted">
        "{work.details.material.label} · {work.details.number} "
        if work.is_resting { <span class="badge warning">"Resting"</span> }
      </p>
    </div>
    <div class="remaining">
      <LightBar ledger={work.ledger}/>
      if work.is_closed {
        <p><strong>"Closed for {year}"</strong></p>
      } else if work.ledger.left_for(my_kind else :custodian) is some(left) {
        <p><strong>{wording.lux_hours(left)}</strong>" left{whose(my_kind)}"</p>
      } else {
        <p class="muted"><Icon name={icons.sun}/>" No limit on light"</p>
      }
    </div>
  </li>
}

table whose(kind: Kind?) -> Str {
  some(:research)  => " for research"
  some(:custodian) => " for custodians"
  none             => ""
}
