// Invented works for trying the app. A conservator can load them into an empty catalogue.
import calls
import server/backend { Tx, User }
import ../share/catalogue { Details, Material }
import ../share/light { Allowance }
import ./state { permit, State, Work }

// A total of 0 means that light doesn't harm the work.
table Sample | title: Str                    | material: Material | made: Str      | total: Int | set_aside: Int {
  cloth      | "Woven court cloth"           | :textile           | "19th century" | 1_500      | 600
  cap        | "Coral bead cap"              | :beadwork          | "18th century" | 6_000      | 4_000
  fan        | "Chief's leather fan"         | :leather           | "19th century" | 2_400      | 1_200
  armlet     | "Carved ivory armlet"         | :ivory             | "16th century" | 12_000     | 4_000
  staff      | "Ancestral rattle staff"      | :wood              | "19th century" | 9_000      | 6_000
  album      | "Album of palace photographs" | :paper             | "1890s"        | 600        | 200
  plaque     | "Plaque with two mudfish"     | :metal             | "16th century" | 0          | 0
  head       | "Head of a queen mother"      | :metal             | "16th century" | 0          | 0
}

fn Sample.work(self) -> Work {
  details = Details {
    title: @title,
    number: "SAMPLE-{Int(self) + 1}",
    material: @material,
    made: @made,
    returned_from: "An imaginary museum",
    about: "This is a sample for trying the app. Its allowance isn't conservation advice.",
  }

  Work {
    details,
    allowance: if @total > 0 { Allowance { total: @total, set_aside: @set_aside } } else { none },
  }
}

export mutation load(user: User, edit db: State, edit tx: Tx) {
  viewer = permit(user, :conserve)
  if not db.work_ids(viewer).is_empty() {
    fail calls.invalid("Samples can only be loaded into an empty catalogue.")
  }

  for sample in Sample.all { db.save_work(viewer, tx.new_id(), sample.work()) }
}
