// A pupil's lessons: what each is needed for, giving one, and taking one back.
part of pupils

pub fn Pupil.last_bad_slip(self, skill: Skill) -> Slip? {
  spec last = @counted().last_where(entry => falls_short(entry, skill))
  claim if result is some(slip) { last == Entry.slip(slip) } else { last is none }

  slip_in(
    try @counted().last_where(
      entry => entry is :slip(slip)
        and slip.code.skill == skill
        and slip.outcome is :marked(missed)
        and verdict(missed.size, skill.questions) != :good
    )
  )
}

// Records a lesson, after all of the marks that led to it. Another tab may have ended the wait, and
// then nothing happens.
pub fn Pupil.teach(edit self, skill: Skill, today: time.Date) {
  claim (@id, @name, @born) == old (@id, @name, @born)
  claim if is_in_order(old @history) { is_in_order(@history) }
  claim if (old self).standing() returns before {
    if before.is_waiting(skill) {
      is_added(old @history, @history, :lesson(Lesson { day: (old self).lesson_day(today), skill }))
    } else {
      @history == old @history
    }
  }

  if not @standing().is_waiting(skill) { return }
  lesson = Lesson { day: @lesson_day(today), skill }
  add_by_day(edit @history, :lesson(lesson))
}

// It's today, or the day of the latest marked slip if that's later.
fn Pupil.lesson_day(self, today: time.Date) -> time.Date {
  claim result >= today
  claim every entry in @history {
    if entry is :slip(slip) and slip.outcome is :marked(_) { slip.day <= result }
  }

  claim result == today
    or @history.any(it => it is :slip(slip) and slip.outcome is :marked(_) and slip.day == result)

  var day = today
  for entry in @history {
    if entry is :slip(slip) and slip.outcome is :marked(_) and slip.day > day { day = slip.day }
  }

  day
}

// Two lessons can have the same day and skill, so this goes by its place in the history too. If
// another tab has changed what's there, nothing happens.
pub fn Pupil.take_back_lesson(edit self, position: Size, lesson: Lesson) {
  claim (@id, @name, @born) == old (@id, @name, @born)
  claim if is_in_order(old @history) { is_in_order(@history) }
  claim if position < old @history.size and (old @history)[position] == :lesson(lesson) {
    @history == (old @history)[..position] + (old @history)[position + 1..]
  } else {
    @history == old @history
  }

  if @history.get(position) == Entry.lesson(lesson) { _ = @history.remove(position) }
}
