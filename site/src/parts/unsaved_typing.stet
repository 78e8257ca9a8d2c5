// Warns of typing that couldn't be saved, once it's gone from its field.
import locale
import messages
import ../rules/pupils { Identity }
import ../rules/school { Handout }
import ../rules/slips { Slip }
import ../store

table Say                     | text: Literal? {
  warning                     | `This typing wasn't saved, so these slips need marking again.`
  slip(name: Text, day: Text) | `{name}, {day}`
  typed(text: Text)           | `“{text}”`
  dismiss                     | `Dismiss`
}

Say is translated

// `slip` has the marks that stood when the typing was dropped.
data Dropped { who: Identity, slip: Slip, typed: Text }

var dropped = List<Dropped>()

// Another tab can mark a slip or take it away, too.
task forget_slips_that_change {
  restart on store.school

  @dropped.retain(it => name_for(it) is not none)
}

// It's none if the slip has other marks now, or is gone.
fn name_for(it: Dropped) -> Text? {
  pupil = try store.school.pupil(it.who.id)
  if pupil.identity() == it.who and pupil.history.has(:slip(it.slip)) { pupil.name } else { none }
}

pub fn warn(handout: Handout, typed: Str) {
  forget(handout)
  pupil = store.school.pupil(handout.pupil_id) else return
  slip = pupil.latest(handout.slip) else return
  @dropped.push(Dropped { who: pupil.identity(), slip, typed })
}

pub fn forget(handout: Handout) {
  @dropped.retain(it => not (it.who.id == handout.pupil_id and it.slip.is_same_as(handout.slip)))
}

// It's at the foot of the window, where the Mark screen's rows don't move as it comes and goes.
pub view UnsavedTyping() {
  if @dropped.is_empty() { return }
  <div class="alert warning unsaved" role="alert">
    <div>
      <p>{say(:warning)}</p>
      <ul>
        for i, it in @dropped key i {
          name = name_for(it) else continue
          <li>
            <a href="#mark/{it.slip.day}">{say(:slip(name, locale.date(it.slip.day, :long)))}</a>
            ": {say(:typed(it.typed))}"
          </li>
        }
      </ul>
    </div>
    <button class="small" on.click={@dropped = []}>{say(:dismiss)}</button>
  </div>
}
