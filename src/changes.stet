// The ways in which the saved data changes. Each refuses, in words for the person who asked, what
// would break a rule.
part of state

// ## Works

pub fn State.save_work(edit self, _viewer: Viewer, id: Str, take work: Work) {
  same_number = @works.find(it => it.number, unicode.name_key(work.details.number))
  if same_number is some((other_id, other)) and other_id != id {
    fail calls.invalid("“{other.details.title}” already has that number.", field: "number")
  }

  @works.put(id, work)
}
