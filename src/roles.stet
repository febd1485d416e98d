// Each account has one role, which is saved as its rank (`user.role`).

pub type Role = outreach | officer

// The gap is for roles that are added later, since a saved rank can't change its meaning.
pub table Role.rank(self) -> Int {
  :outreach => 0
  :officer  => 5
}

pub fn with_rank(rank: Int) -> Role {
  if rank >= Role.officer.rank() { :officer } else { :outreach }
}
