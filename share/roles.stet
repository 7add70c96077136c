// Each account has one role, which is saved as its rank. The gap is for roles that are added later,
// since a saved rank can't change its meaning.
pub table Role | rank: Int | title: Str {
  candidate    | 0         | "Candidate"
  examiner     | 1         | "Examiner"
  chief        | 5         | "Chief examiner"
}

pub fn with_rank(rank: Int) -> Role {
  Role.all.filter(role => role.rank <= rank).max_by(role => role.rank) else :candidate
}
