// A preview's fingerprint, by which a release can tell that nothing has changed since the chief
// looked.
import codec
import json { Json }
import sha256
import ../share/grading { Scale }
import ../share/paper { Answer, Paper }
import ./access { Desk }
import ./records { Details, Exam }
import ./regrade { Regrade }
import ./state { State }

// What the next release would fix for good, whether or not it changes a figure in the preview.
// `exam` is none after the first release, and `sheets` are those that have no result.
pub data Unreleased { exam: UnreleasedExam?, sheets: List<UnreleasedSheet> }
pub data UnreleasedExam { details: Details, paper: Paper, scale: Scale }
pub data UnreleasedSheet { id: Text, answers: List<Answer> }

UnreleasedExam is Json
UnreleasedSheet is Json

pub fn unreleased(db: State, desk: Desk) -> Unreleased {
  // A new field won't compile until it's listed here.
  Exam { details, paper: set_paper, scale, releases } = desk.exam
  waiting = desk.candidates(db).filter(it => not it.sheet.is_released())
  Unreleased {
    exam: if releases.is_empty() {
      UnreleasedExam { details, paper: set_paper, scale }
    } else {
      none
    },
    sheets: waiting.map(it => UnreleasedSheet { id: it.id, answers: it.sheet.original_answers }),
  }
}

// The sheets are hashed one at a time, since their JSON is several times their size.
pub fn fingerprint_of(planned: Regrade, fixed: Unreleased) -> Text {
  digest_of((digest_of(planned), digest_of(fixed.exam), fixed.sheets.map(it => digest_of(it))))
}

fn digest_of<T: Json>(value: T) -> Text { codec.hex(sha256.sha256(json.encode(value))) }
