// Setting up an exam.
import server/backend { Staff }
import ./access { Desk }
import ./records { Details }
import ./state { State }

pub data Overview { key id: Text, details: Details }

fn Overview.new(desk: Desk) -> Overview {
  Overview { id: desk.exam_id, details: desk.exam.details }
}

// The exam that was sat last comes first.
export query list(staff: Staff, db: State) -> List<Overview> {
  overviews = access.exam_ids(db, staff).map(id => Overview(access.desk(db, staff, id)))
  overviews.sorted_by(exam => exam.details.sat_on).reversed()
}
