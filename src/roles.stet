// Each account has one role, which is saved as its rank. A higher rank doesn't include a lower one,
// so access.stet says what each role may do.

// Whoever joins is a newcomer until a conservator says who they are.
pub table Role | label: Str {
  newcomer     | "Newcomer"
  researcher   | "Researcher"
  custodian    | "Custodian"
  conservator  | "Conservator"
}

// The gap is for later roles, since a saved rank can't change its meaning.
pub table Role.rank(self) -> Int {
  :newcomer    => 0
  :researcher  => 1
  :custodian   => 2
  :conservator => 5
}

pub table with_rank(rank: Int) -> Role {
  1    => :researcher
  2    => :custodian
  5    => :conservator
  else => :newcomer
}

claim every role: Role { with_rank(role.rank()) == role }
