// The rows that the server saves about exams.
import time
import ../share/grading { Scale }
import ../share/paper { Paper }

pub type Title = Text
  where not it.is_blank() and it.char_count() <= 120, "Enter a title of up to 120 characters."

pub data Details { title: Title, sat_on: time.Date }

pub data Exam { details: Details, paper: Paper, scale: Scale }
