// The ways in which the saved data changes. Each refuses, in words for the person who asked, what
// would break a rule.
part of state

// ## Works

pub fn State.save_work(edit self, _viewer: Viewer, id: Str, take work: Work) {
  same_number = @works.find(it => it.number, unicode.name_key(work.details.number))
  if same_number is some((other_id, other)) and other_id != id {
    fail calls.invalid("“{other.details.title}” already has that number.", field: "number")
  }

  @works.put(id, work)
}

pub fn State.set_allowance(
  edit self,
  _viewer: Viewer,
  work_id: Str,
  year: Int,
  allowance: Allowance?,
) {
  ledger = Ledger { ..@ledger_of(work_id, year), allowance }
  if not ledger.fits(:custodian, 0) {
    fail calls.invalid(
      "Viewings in {year} already take {wording.lux_hours(ledger.taken())}, so the allowance can't be less."
    )
  }

  if not ledger.fits(:research, 0) {
    fail calls.invalid(
      "Research in {year} already takes {wording.lux_hours(ledger.research)}, so that much has to stay outside the custodians' portion."
    )
  }

  @ledgers.put((work_id, year), ledger)
}

// ## Viewings

pub fn State.add_viewing(edit self, viewer: Viewer, id: Str, viewing: Viewing, request: Request) {
  @draw_light(viewing, viewing.exposure().light())
  @viewings.insert(id, viewing)
  @requests.insert(id, Private(viewer.id, request))
}

// Takes light from the viewing's year, if there's that much left for its kind.
fn State.draw_light(edit self, viewing: Viewing, amount: Int) {
  year = viewing.slot.day.year
  var ledger = @ledger_of(viewing.work_id, year)
  if ledger.left_for(viewing.kind) is some(left) and amount > left {
    whose = if viewing.kind is :research { "research" } else { "this work" }
    fail calls.invalid(
      "That takes {wording.lux_hours(amount - left)} more than {whose} has left for {year}."
    )
  }

  ledger.add(viewing.kind, amount)
  @ledgers.put((viewing.work_id, year), ledger)
}
