// The class and the teacher's settings, which are saved in the browser. Other files can read them,
// and can change them only by calling the functions here.
import locale
import storage
import time
import ./rules/pupils { Name, Year }
import ./rules/school { School }
import ./rules/skills { Skill }

// `:unsent` keeps the latest change even if the laptop's battery dies just after it.
live saved = storage.slot("school", School(), area: :unsent, shows_notice: false)

pub live school = @saved.value
pub live has_save_failed = @saved.has_failed
pub live is_unreadable = @saved.is_unreadable

pub var today = date_now()

fn date_now() -> time.Date { locale.local_date(Clock.now()) else time.date(Clock.now()) }

// The laptop may be left open overnight.
task follow_the_date {
  loop {
    await sleep(1m)
    @today = date_now()
  }
}

pub fn enroll(name: Name, born: Year, start: Skill) {
  _ = @saved.change(school => school.enroll(name, born, start))
}
