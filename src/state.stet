// What the server saves. The tables of works and viewings are private to this module, whose other
// parts say who may see them, how they change, and which rules every change has to keep.
part access
part changes
part rules

import calls
import unicode
import server/backend { User }
import server/members
import server/saved_state
import server/store
import ../share/catalogue { Details }
import ../share/light { Allowance, Kind, Ledger }
import ../share/wording
import ./roles { Role }

// A form shows the message that follows each `where`.
pub type UserName = Text
  where not it.is_blank() and it.char_count() <= 100, "Enter a name of up to 100 characters."

// `allowance` is the usual one, which each new year starts with.
pub data Work { details: Details, allowance: Allowance?, is_resting: Bool = false }

pub data WorkIndexes { number: store.Index<Text> }

pub WorkIndexes is store.Indexes<Text, Work> {
  fn add_keys(edit self, _id: Text, work: Work) {
    @number.add_unique(unicode.name_key(work.details.number))
  }
}

pub type State {
  // By user id. Show these to others, and not email addresses.
  pub names: store.Table<Text, UserName> = store.Table(),
  works: store.Table<Text, Work, store.InMemory, WorkIndexes> = store.Table(),  // by id

  // By work and year. Each has its own allowance, so that changing the usual one doesn't rewrite
  // the past.
  ledgers: store.Table<(Text, Int), Ledger> = store.Table(),
}

pub State is store.Tables

// A year has no row until its light is drawn on, or its allowance is set.
fn State.ledger_of(self, work_id: Str, year: Int) -> Ledger {
  @ledgers.get((work_id, year)) else Ledger { allowance: @works.get(work_id)?.allowance }
}

pub const database = saved_state.Database<State>.new()

// Users sign in with an email address that they've shown is theirs. Their session is in a cookie.
pub const store_options: saved_state.Options = saved_state.Options {
  members: members.Options {
    token_transport: :cookie,
    names: :confirmed_emails,
    top_role: Role.conservator.rank(),  // so that one who leaves can be removed by another
  },
}
