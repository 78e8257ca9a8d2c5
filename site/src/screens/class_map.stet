// The whole class on the map of skills.
import messages
import ../parts/skill_map { SkillMap, climber_for }
import ../store

table Say | text: Literal? {
  heading | `The map of skills`
  intro   | `Pupils take the skills in the order of their numbers. Two good slips in a row move them on, and misses that persist send them back along an arrow. A red name is in difficulty.`
}

Say is translated

pub view ClassMap() {
  <header><hgroup><h1>{say(:heading)}</h1><p>{say(:intro)}</p></hgroup></header>
  <SkillMap climbers={store.school.by_age().map(climber_for)}/>
}
