// The fields that describe a pupil, for adding one or changing one.
import messages
import unicode
import ../rules/names { Name, as_read, longest_name }
import ../rules/pupils { Year }
import ../rules/skills { Skill }
import ../store
import ./titles { title }

table Say                        | text: Literal? {
  name                           | `Name`
  age                            | `Age this year`
  skill                          | `Working on`
  no_name                        | `Type the pupil's name.`
  long_name(most: Int)           | `A name has to fit on a slip, so keep it to {most} letters.`
  taken_name(name: Text)         | `There's already a pupil called {name}. Add an initial to tell their slips apart.`
  bad_age(least: Int, most: Int) | `The age has to be a whole number from {least} to {most}.`
}

Say is translated

const youngest = 4
const oldest = 99

// What's in the fields. The skill follows the age until the teacher chooses one.
pub data Draft { name: Text = "", age: Text = "", skill: Skill? = none }

pub data Details { name: Name, born: Year, skill: Skill }

// These are a little below what's usual at each age, so that a pupil's first slip goes well.
table usual_start(age: Int) -> Skill {
  7       => :add_to_20
  8       => :carrying
  9       => :hard_tables
  10      => :short_multiplying
  11..=99 => :fractions_of
  else    => :counting
}

fn Draft.shown_skill(self) -> Skill {
  @skill else @age.trim().to_int().map(usual_start) else :counting
}

// `pupil_id` is the pupil who's being changed, if any. The children are the form's buttons.
pub view PupilForm(edit draft: Draft, pupil_id: Int? = none, on.save: Details, children: view()) {
  var problem: Text? = none

  fn submit() {
    typed = unicode.trim(@draft.name)
    if as_read(typed).is_empty() { return refuse(:no_name) }
    name = Name.of(typed) else return refuse(:long_name(longest_name))
    if store.school.is_name_taken(name, except: pupil_id) { return refuse(:taken_name(name)) }
    age = @draft.age.trim().to_int() else return refuse(:bad_age(youngest, oldest))
    if not youngest <= age <= oldest { return refuse(:bad_age(youngest, oldest)) }
    @problem = none
    on.save(Details { name, born: store.today.year - age, skill: @draft.shown_skill() })
  }

  fn refuse(why: Say) { @problem = say(why) }

  <form class="pupil-form" on.submit={submit()}>
    <label>{say(:name)} <input id="pupil-name" autocomplete="off" value={edit @draft.name}/></label>
    <label>
      {say(:age)} <input inputmode="numeric" autocomplete="off" value={edit @draft.age}/>
    </label>
    <label>
      {say(:skill)}
      <select value={@draft.shown_skill()} on.change={@draft.skill = value}>
        for skill in Skill.all { <option value={skill.name}>{title(skill)}</option> }
      </select>
    </label>
    if @problem is some(problem) { <p class="alert danger" role="alert">{problem}</p> }
    <footer>children()</footer>
  </form>
}
