// Two conservators change one work at once. Add a case to `Change` for each new way to change one.
import test_tabs { BrowserTab }
import server/scenarios { wait }
import ../share/wording
import ./main { play }
import ./scene { dark, Scene, set_scene, uploading }
import ./scene_page { choose_photograph, fill_in_spell, manage }
import ./scene_people { invited }
import ./spells
import ./works

type Change =
  | retitle
  | rest
  | allow_2027
  | allow_2028
  | allow_from_2027
  | allow_from_2028
  | replace_photo
  | remove_photo
  | book_spell
  | remove_work

type Part = title | resting | this_year | next_year | usual_allowance | photo | spell_days

table overwrites(change: Change, part: Part) -> Bool {
  :retitle                             | :title                         => true
  :rest                                | :resting                       => true
  :allow_2027 or :allow_from_2027      | :this_year                     => true
  :allow_2028                          | :next_year                     => true
  :allow_from_2027 or :allow_from_2028 | :next_year or :usual_allowance => true
  :replace_photo or :remove_photo      | :photo                         => true
  :book_spell                          | :spell_days                    => true
  :remove_work                         | _                              => true
  _                                    | _                              => false
}

// `mark` goes in what's typed, to tell one conservator's change from the other's.
fn make(tab: BrowserTab, change: Change, mark: Int) {
  match change {
    :retitle => {
      manage(tab, "Edit details")
      tab.type("Title", "Cloth {mark}")
      tab.click("Save")
    }
    :rest => manage(tab, "Rest this work")
    :allow_2027 | :allow_2028 | :allow_from_2027 | :allow_from_2028 => {
      if not overwrites(change, :this_year) { tab.click("2028") }
      tab.click("Change allowance")
      tab.type("Yearly allowance, in lux-hours", "{mark}")
      tab.type("Of that, set aside for custodians", "0")
      if overwrites(change, :usual_allowance) { tab.click("Use this for every later year too") }
      tab.click("Save")
    }
    :replace_photo => choose_photograph(tab)
    :remove_photo => {
      tab.click("Remove photograph")
      tab.click("Remove")
    }
    :book_spell => {
      fill_in_spell(tab, dark("2027-03-10", "2027-03-1{mark}"))
      tab.click("Book this spell")
    }
    :remove_work => {
      manage(tab, "Remove from the catalogue")
      tab.click("Remove")
    }
  }
}

// Returns none if the work has been removed.
fn saved(scene: Scene, part: Part) -> Text? {
  work = scene.conservator.send(Server.works.one(scene.cloth)) catch refusal {
    expect refusal.kind is :not_found
    return none
  }

  match part {
    :title => work.details.title
    :resting => "{work.is_resting}"
    :this_year => wording.allowance(work.years[0].ledger.allowance)
    :next_year => wording.allowance(work.years[1].ledger.allowance)
    :usual_allowance => wording.allowance(work.later.usual)
    :photo => work.photo_id else ""
    :spell_days => scene.conservator.send(Server.spells.of_work(scene.cloth))
      .map(it => "{it.days.last}")
      .join(" ")
  }
}

test "a change that arrives late is saved just when it undoes nothing" with scenarios, test_tabs {
  set_time_limit(5m)
  (late, prompt) = (Change.all[each(0..Change.all.size)], Change.all[each(0..Change.all.size)])
  play(() => {
    (scene, (bo, _)) = (set_scene(), invited("bo", :conservator))
    bo.send(uploading(scene.cloth))
    slow_tab = scene.conservator.open_tab("/works/{scene.cloth}")
    slow_tab.set_network(:late_request(10s))
    make(slow_tab, late, 1)
    make(bo.open_tab("/works/{scene.cloth}"), prompt, 2)

    before = Part.all.map(part => saved(scene, part))
    wait(30s)
    changed = Part.all.filter(part => saved(scene, part) != before[Int(part)])
    aimed_at = Part.all.filter(part => overwrites(late, part))
    if aimed_at.any(part => overwrites(prompt, part)) {
      expect changed.is_empty()
    } else {
      expect changed == aimed_at
    }
  })
}
