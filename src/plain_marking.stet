// What a paper and its releases say about the key, read straight from them. The claims judge the
// marking by this, so it must never call the code that builds a key.
import ../share/answer_key { Change, KeyLine, makes }
import ../share/paper { Choice, Paper }
import ./records { Release }

// In this file, `i` is a question's position, so it's one less than its number.
pub spec fn is_published(releases: [Release], i: Size, change: Change) -> Bool {
  any release in releases { makes(release.corrections, i + 1, change) }
}

spec fn accepts(set_paper: Paper, releases: [Release], i: Size, choice: Choice) -> Bool {
  require i < set_paper.questions.size

  set_paper.questions[i].answer == choice or is_published(releases, i, :accept(choice))
}

pub spec fn is_key(key: [KeyLine], set_paper: Paper, releases: [Release]) -> Bool {
  key.size == set_paper.questions.size
    and every i, line in key {
      line.marks == set_paper.questions[i].marks
        and line.is_dropped == is_published(releases, i, :drop)
        and every choice: Choice {
          line.accepted.has(choice) == accepts(set_paper, releases, i, choice)
        }
    }
}
