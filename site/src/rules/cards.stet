// What goes on a slip and on its key, and how tall each is. Every length is in millimetres. The
// page draws from these same numbers, so what's packed is what's printed.
import ./lettering { Lettering, Style, most_lines }
import ./names { longest_name }
import ./plan { Assignment, Choices, have_own_ids, plan_day }
import ./progress { leads_to_mastery }
import ./pupils { Pupil }
import ./sheets { Paper }
import ./skills { Skill }
import ./slips { Slip }

part proofs/cards

// Questions are set in rows, which are as tall as their working needs.
pub table Grid | across: Int | row_height: Int {
  ten_frames   | 2           | 13
  short        | 3           | 11
  wide         | 2           | 10
  fractions    | 2           | 13
  stacked      | 4           | 23
  long_stacked | 3           | 34
  long         | 3           | 34
}

pub table grid_of(skill: Skill) -> Grid {
  :counting                                         => :ten_frames
  :add_to_10 or :subtract_to_10 or :missing_numbers => :short
  :add_to_20 or :subtract_to_20 or :division_facts  => :short
  :easy_tables or :middle_tables or :hard_tables    => :short
  :remainders                                       => :wide
  :fractions_of or :add_fractions                   => :fractions
  :add_to_100 or :subtract_to_100 or :carrying or :borrowing => :stacked
  :add_to_1000 or :subtract_to_1000 or :short_multiplying => :stacked
  :add_decimals or :subtract_decimals               => :stacked
  :long_multiplying                                 => :long_stacked
  :long_division                                    => :long
}

// These cover the margins, and a slip's title.
const slip_frame = 11
const note_frame = 1
const key_frame = 2

const key_row_height = 4

pub const answers_across = 6

// What a slip says. `helper` is who its pupil can ask, and `helps` is who may ask them. Only its
// key says what they need a lesson on.
pub data Card {
  name: Text,
  slip: Slip,
  helper: Text? = none,
  helps: List<Text> = [],
  needs_lesson: Skill? = none,
}

// A card as it's printed, with its names put into sentences and broken into lines.
pub data TypesetCard {
  slip: Slip,
  name: Lettering,
  ask_note: Lettering?,
  helps_note: Lettering?,
  key_heading: Lettering,
  lesson_note: Lettering?,
}

// A card's sentences, in the page's language.
pub data Wording { ask: Text?, helps: Text?, key_heading: Text, lesson: Text? }

// How many letters a sentence may have besides its names, for its slip to be sure to fit a column.
pub const longest_wording = 29

pub fn Card.typeset_with(self, wording: Wording) -> TypesetCard {
  claim result.slip == @slip

  // Whatever the letters of its names are, a slip fits a column of either paper, as does its key.
  claim if @name.char_count() <= longest_name and is_brief(wording) {
    every paper: Paper {
      result.height() <= paper.room() and result.key_height() <= paper.room()
    }
  }

  TypesetCard {
    slip: @slip,
    name: lettered(@name, :name),
    ask_note: wording.ask.map(ask => lettered(ask, :note)),
    helps_note: wording.helps.map(helps => lettered(helps, :note)),
    key_heading: lettered(wording.key_heading, :key_heading),
    lesson_note: wording.lesson.map(lesson => lettered(lesson, :note)),
  }
}

spec fn is_brief(wording: Wording) -> Bool {
  (wording.ask?.char_count() else 0) <= longest_name + longest_wording
    and (wording.helps?.char_count() else 0) <= 2 * longest_name + longest_wording
    and wording.key_heading.char_count() <= 2 * longest_name + longest_wording
    and (wording.lesson?.char_count() else 0) <= longest_name + longest_wording
}

fn lettered(text: Str, style: Style) -> Lettering {
  claim result.style == style and result.lines.size <= most_lines(text.char_count(), style)

  Lettering(text.chars.list(), style)
}

pub fn TypesetCard.height(self) -> Int {
  skill = @slip.code.skill
  grid = grid_of(skill)
  questions = skill.questions.ceil_div(grid.across) * grid.row_height
  slip_frame + @name.height() + questions + note_height(@ask_note) + note_height(@helps_note)
}

fn note_height(note: Lettering?) -> Int { note.map(it => note_frame + it.height()) else 0 }

pub fn TypesetCard.key_height(self) -> Int {
  rows = @slip.code.skill.questions.ceil_div(answers_across)
  key_frame + @key_heading.height() + rows * key_row_height + note_height(@lesson_note)
}

pub fn cards_for(plan: [Assignment]) -> List<Card> {
  // Each slip that's to be printed gets one card.
  claim result.map(card => card.slip) == plan.flat_map(it => it.slips_to_print())
  claim every card in result { plan.any(it => is_card_for(card, it, plan)) }

  plan.flat_map(
    assignment => assignment.slips_to_print().map(slip => card_for(slip, assignment, plan))
  )
}

// A card has its own pupil's name, the helper who was chosen for that very slip, and just the
// children whom its pupil was chosen to help. A check's card asks for no lesson.
spec fn is_card_for(card: Card, own: Assignment, plan: [Assignment]) -> Bool {
  if card.name != own.name { return false }
  if card.slip != own.slip {
    return own.check == card.slip
      and card.helper is none
      and card.helps.is_empty()
      and card.needs_lesson is none
  }

  card.helper == own.helper?.name
    and card.needs_lesson == own.needs_lesson
    and card.helps == plan.filter(it => it.helper?.id == own.pupil_id).map(it => it.name)
}

// The helper was chosen for the skill of the pupil's main slip, so a check names nobody.
fn card_for(slip: Slip, assignment: Assignment, plan: [Assignment]) -> Card {
  if slip != assignment.slip { return Card { name: assignment.name, slip } }
  Card {
    name: assignment.name,
    slip,
    helper: assignment.helper?.name,
    helps: helped_by(assignment.pupil_id, plan),
    needs_lesson: assignment.needs_lesson,
  }
}

pub fn helped_by(pupil_id: Int, plan: [Assignment]) -> List<Text> {
  plan.filter(other => other.helper?.id == pupil_id).map(other => other.name)
}
