// Each account has one role, which is saved as its rank (`user.role`). A higher rank doesn't
// include the lower ones, so access.stet says what each may do. An export that takes `Staff` in
// place of `User` is for organizers only.

// Whoever joins by themselves starts as a newcomer.
pub type Role = newcomer | innkeeper | agent | organizer

// The gap is for roles that are added later, since a saved rank can't change its meaning.
pub table Role.rank(self) -> Int {
  :newcomer  => 0
  :innkeeper => 1
  :agent     => 2
  :organizer => 5
}

// A rank that no role has gets no rights.
pub table with_rank(rank: Int) -> Role {
  1    => :innkeeper
  2    => :agent
  5..  => :organizer
  else => :newcomer
}

claim every role: Role { with_rank(role.rank()) == role }
