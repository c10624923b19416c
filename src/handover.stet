// A household that phoned first and joined later has two homes, until its approval makes them one.
import time { Date }
import unicode
import ./model { Answer, Home, Note }

// The household keeps its place in line, and its latest answer about each date stands, whichever
// home that was given for. So it keeps its booking too, unless it has withdrawn that date.
pub fn merged(listed: Home, registered: Home, today: Date) -> Home {
  // A date is ticked if either home ticked it, and each withdrawal of it was followed by a tick.
  claim every date: Date {
    result.dates.has(date)
      == ((listed.dates.has(date) or registered.dates.has(date))
        and every answer in result.answers {
          answer.date != date or answer.is_ticked or any later in result.answers {
            later.date == date and later.is_ticked and later.number > answer.number
          }
        })
  }

  claim every answer: Answer {
    result.answers.has(answer)
      == (answer.date >= today and (listed.answers.has(answer) or registered.answers.has(answer)))
  }

  // A hold and the history stay, and no day on hold is given back.
  claim result.misses == listed.misses and result.absences == listed.absences
  claim result.was_held == listed.was_held
  claim if listed.status is :held(_) { result.status == listed.status }
  claim if listed.was_held { result.waiting_since == listed.waiting_since }

  answers = (listed.answers + registered.answers).filter(it => it.date >= today)
  ticked = listed.dates + registered.dates.filter(date => not listed.dates.has(date))
  dates = ticked.filter(date => {
    latest = answers.filter(it => it.date == date).max_by(it => (it.number, not it.is_ticked))
    latest?.is_ticked else true
  })

  is_booking_withdrawn = listed.status is :booked(date) and not dates.has(date)

  // The registration's wait has run on through any hold, so it would give those days back.
  waiting_since = if listed.was_held or listed.status is :held(_) {
    listed.waiting_since
  } else {
    min(listed.waiting_since, registered.waiting_since)
  }

  Home {
    ..listed,
    resident_id: registered.resident_id,
    waiting_since,
    status: if is_booking_withdrawn { :waiting } else { listed.status },
    dates,
    answers,
  }
}

// Returns none if the two are too long for one note.
pub fn joined_notes(listed: Note, registered: Note) -> Note? {
  (first, second) = (unicode.trim(listed), unicode.trim(registered))
  if first.is_empty() { return registered }
  if second.is_empty() or second == first { return listed }
  Note.of("{listed} / {registered}")
}
