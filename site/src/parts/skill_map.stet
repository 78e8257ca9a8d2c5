// The map of skills, drawn as trails up a terraced mountainside.
import browser
import icons { Icon }
import messages
import ../rules/helpers { need_for }
import ../rules/progress { Level }
import ../rules/pupils { Pupil }
import ../rules/skills { Skill, skill_count }
import ./map_layout { MapLayout }
import ./skill_dialog { SkillDialog }
import ./titles { title }

table Say          | text: Literal? {
  label            | `Map of skills`
  mastered         | `Mastered on paper`
  assumed          | `Placed beyond it`
  to_learn         | `Still to learn`
  waits            | `Waits for a lesson`
  more(count: Int) | `+{count}`
}

Say is translated

// A pupil, at the skill of their next slip.
pub data Climber { key id: Int, name: Text, skill: Skill, is_in_difficulty: Bool }

pub fn climber_for(pupil: Pupil) -> Climber {
  standing = pupil.standing()
  Climber {
    id: pupil.id,
    name: pupil.name,
    skill: standing.next_skill(),
    is_in_difficulty: need_for(standing.reason()) == :urgent,
  }
}

const labels_at_a_stop = 4

// With `levels`, which has one for each skill, the map is colored for a single pupil. `waiting` has
// those of their skills that wait for a lesson.
pub view SkillMap(climbers: List<Climber>, levels: List<Level>? = none, waiting: List<Skill> = []) {
  var opened: Skill? = none
  var names_heights = List.filled(skill_count, 0)
  live layout = MapLayout(@names_heights)

  <div class="scroller" role="group" aria-label={say(:label)}>
    <div class="map" style.aspect-ratio="{map_layout.width} / {@layout.height()}">
      <svg viewBox="0 0 {map_layout.width} {@layout.height()}" aria-hidden="true">
        <Landscape layout={@layout}/>
        <Trails layout={@layout}/>
      </svg>
      if levels is not none { <Legend has_waits={not waiting.is_empty()}/> }
      for skill in Skill.all {
        <Stop
          skill={skill}
          layout={@layout}
          level={levels.map(all => all[Int(skill)])}
          is_waiting={waiting.has(skill)}
          climbers={climbers.filter(climber => climber.skill == skill)}
          on.open={@opened = skill}
          on.names_height={@names_heights[Int(skill)] = value}
        />
      }
    </div>
  </div>
  if @opened is some(skill) { <SkillDialog skill={skill} on.close={@opened = none}/> }
}

// The slopes run on below the map, however tall it grows.
view Landscape(layout: MapLayout) {
  <circle class="sun" cx="470" cy="92" r="38"/>
  <path
    class="far"
    d="M0 330 110 236 170 282 290 160 400 262 470 214 540 250 690 70 790 160 1200 200V9999H0Z"
  />
  <path
    class="snow"
    d="M290 160 246 205 276 197 292 216 308 196 338 204ZM690 70 640 130 674 120 692 146 712 118 754 128Z"
  />
  <path class="terrace-4" d="M760 9999V240L862 92Q900 44 960 34L1090 12 1200 40V9999Z"/>
  <path
    class="terrace-3"
    transform="translate(0 {layout.drop(3)})"
    d="M640 9999V300L716 178Q730 154 770 152Q980 142 1200 150V9999Z"
  />
  <path
    class="terrace-2"
    transform="translate(0 {layout.drop(2)})"
    d="M340 9999V400L420 282Q436 260 480 258Q840 246 1200 256V9999Z"
  />
  <path
    class="terrace-1"
    transform="translate(0 {layout.drop(1)})"
    d="M0 9999V370Q300 352 600 360T1200 362V9999Z"
  />
  <path
    class="terrace-0"
    transform="translate(0 {layout.drop(0)})"
    d="M0 9999V472Q300 460 600 467T1200 468V9999Z"
  />
}

view Trails(layout: MapLayout) {
  <marker
    id="arrow"
    viewBox="0 0 10 10"
    refX="9"
    refY="5"
    markerWidth="4.5"
    markerHeight="4.5"
    orient="auto"
  >
    <path class="arrow" d="M0 0 10 5 0 10Z"/>
  </marker>
  for skill in Skill.all {
    for earlier in skill.prerequisites() {
      <path class="trail" d={layout.trail(earlier, skill)} marker-end="url(#arrow)"/>
    }
  }
}

fn percent(part: Int, whole: Int) -> F64 { 100.0 * F64(part) / F64(whole) }

// `on.names_height` is in the map's own units.
view Stop(
  skill: Skill,
  layout: MapLayout,
  level: Level?,
  is_waiting: Bool,
  climbers: List<Climber>,
  on.open,
  on.names_height: Int,
) {
  // Only the browser knows how many lines the names take in this machine's font.
  fn measure(names: HTMLElement) {
    ResizeObserver(_ => {
      box = names.get_bounding_client_rect()
      on.names_height((box.height / box.width * F64(map_layout.stop_width)).to_int() else return)
    }).observe(names)
  }

  (x, y) = layout.center_of(skill)
  shown =
    climbers[..if climbers.size > labels_at_a_stop { labels_at_a_stop - 1 } else { climbers.size }]

  <div
    class="stop"
    class.is-occupied={not climbers.is_empty()}
    class.is-waiting={is_waiting}
    data-level={level}
    style.left="{percent(x, map_layout.width)}%"
    style.top="{percent(y, layout.height())}%"
    style.width="{percent(map_layout.stop_width, map_layout.width)}%"
    style.height="{percent(map_layout.stop_height, layout.height())}%"
  >
    <button
      class="plain"
      aria-description={if is_waiting { say(:waits) } else { level.map(describe) }}
      on.click={on.open()}
    >
      if is_waiting {
        <span class="hourglass"><Icon name={icons.hourglass}/></span>
      }
      <span class="order" aria-hidden="true">"{Int(skill) + 1}"</span>
      " "
      <span>{title(skill)}</span>
    </button>
    <div class="climbers" on.mount={measure(element)}>
      for climber in shown {
        <a
          class="climber"
          class.in-difficulty={climber.is_in_difficulty}
          href="#pupil/{climber.id}"
        >
          {climber.name}
        </a>
      }
      if climbers.size > shown.size {
        <span class="climber">{say(:more(climbers.size - shown.size))}</span>
      }
    </div>
  </div>
}

fn describe(level: Level) -> Text {
  match level {
    :mastered => say(:mastered)
    :assumed => say(:assumed)
    :to_learn => say(:to_learn)
  }
}

view Legend(has_waits: Bool) {
  <ul class="legend">
    for level in reverse Level.all { <li data-level={level}>{describe(level)}</li> }
    if has_waits { <li class="is-waiting">{say(:waits)}</li> }
  </ul>
}
