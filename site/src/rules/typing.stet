// When typing on the Mark screen is saved, refused or warned of. Each slip's row has a Field. It
// tells that what has happened, and takes the steps that it's given.
import ./slips { Outcome, Slip, Typo }

// A save is due from when the focus leaves new typing until any click that took it has landed.
// Saving can move the rows, and a browser drops a click whose control moves.
pub data Field { text: Text, refusal: Typo? = none, is_save_due: Bool = false }

pub type Event =
  // The slip has other marks now, from this row or from another tab.
  | marks_changed
  | focus_left
  | click_landed
  | enter
  // "None missed", "Absent" or "Clear the marks" was pressed.
  | button(Outcome)
  | tile(number: Int)
  // The page is being closed or reloaded, so a warning wouldn't be seen.
  | page_hidden
  // The teacher has gone to another screen or day.
  | row_gone

pub type Step = mark(Outcome) | toggle(number: Int) | warn(typed: Text) | end_warning

pub fn Field.handle(edit self, event: Event, slip: Slip) -> List<Step> {
  spec typed = old @text
  spec is_edited = typed != slip.outcome.typed()
  spec is_saved = result.any(step => step is :mark(_))

  // Only a button's marks, or those that the typing stands for, are ever saved.
  claim every step in result {
    if step is :mark(outcome) {
      event == :button(outcome) or Outcome.parse(typed, slip.code.skill.questions) == outcome
    }
  }

  // Typing that's entered or left is saved, or else it stays in the field with a refusal.
  claim if event == :focus_left { @is_save_due and @text == typed }
  claim if event is :enter | :click_landed { is_saved or (@refusal is not none and @text == typed) }

  // Typing that's about to go, before a refusal could be seen, is saved or warned of.
  claim if (event == :row_gone and is_edited) or (event is :tile(_) and old @is_save_due) {
    is_saved != result.has(:warn(typed))
  }

  match event {
    :marks_changed => (@text, @refusal) = (slip.outcome.typed(), none)
    :focus_left => @is_save_due = true
    :enter | :click_landed => return @save(slip)
    :button(outcome) => return @mark(outcome)
    :tile(number) if @is_save_due => return @save(slip) + [Step.toggle(number)] + @warning()
    :tile(number) => return [:toggle(number)]
    :page_hidden => return @save_if_edited(slip)
    :row_gone => return @save_if_edited(slip) + @warning()
  }

  []
}

fn Field.save(edit self, slip: Slip) -> List<Step> {
  outcome = Outcome.parse(@text, slip.code.skill.questions) catch typo {
    (@refusal, @is_save_due) = (typo, false)
    return []
  }

  @mark(outcome)
}

// A field that goes away while it has the focus never says that the focus left.
fn Field.save_if_edited(edit self, slip: Slip) -> List<Step> {
  if @text != slip.outcome.typed() { return @save(slip) }
  @refusal = none
  []
}

fn Field.mark(edit self, outcome: Outcome) -> List<Step> {
  self = Field { text: outcome.typed() }

  // Passing an unmarked slip by doesn't mark it again.
  if outcome == :unmarked { [:mark(outcome)] } else { [:mark(outcome), :end_warning] }
}

fn Field.warning(self) -> List<Step> {
  if @refusal is none { [] } else { [:warn(@text)] }
}
