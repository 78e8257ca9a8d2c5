import ../fixtures { monday, waiting_at }

test "a lesson isn't taken back if another tab has put something else in its place" {
  var pupil = Pupil { id: 1, name: "Ana", born: 2019, history: waiting_at(:borrowing) }
  pupil.teach(:borrowing, monday)
  before = copy pupil
  pupil.take_back_lesson(each(0, 4, 6), Lesson { day: monday, skill: :borrowing })
  pupil.take_back_lesson(5, Lesson { day: monday, skill: :carrying })
  expect pupil == before and pupil.history.size == 6
}
