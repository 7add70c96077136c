// Who may see and do what. Queries and mutations get their rows from these functions, and don't
// test the caller themselves.
import calls
import server/backend { Staff }
import ../share/roles { Role }
import ./records { Exam }
import ./state { State }

pub fn check_gives_roles(staff: Staff) {
  if staff.role < Role.chief.rank {
    fail calls.forbidden("Only a chief examiner can give roles.")
  }
}

// An examiner at work on one exam. Only this module can make one.
pub check Desk { pub readonly exam_id: Text, pub readonly exam: Exam }

pub fn exam_ids(db: State, _staff: Staff) -> List<Text> { db.exams.all().keys() }

pub fn desk(db: State, _staff: Staff, exam_id: Str) -> Desk {
  exam =
    db.exams.get(exam_id) else fail calls.not_found("That exam has been deleted, or never existed.")
  Desk { exam_id, exam }
}
