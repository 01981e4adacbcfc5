// Each account has one role, which is saved as its rank (`user.role`). A higher role doesn't
// include a lower one, so access.stet says what each may do.

// Whoever joins by themselves starts out waiting. The owner is the person whose calendar this is.
pub type Role = waiting | interpreter | colleague | owner

// The gap is for roles that are added later, since a saved rank can't change its meaning.
pub table Role.rank(self) -> Int {
  :waiting     => 0
  :interpreter => 1
  :colleague   => 2
  :owner       => 5
}

pub table with_rank(rank: Int) -> Role {
  1    => :interpreter
  2    => :colleague
  5    => :owner
  else => :waiting
}

claim every role: Role { with_rank(role.rank()) == role }
