// A slip by itself, with its key below it, as wide as the space that it's given.
import ../rules/cards { Card }
import ../rules/codes { Code }
import ../rules/skills { Skill }
import ../rules/slips { Slip }
import ../store
import ./slip { PaperKey, PaperSlip, typeset }

pub view SlipPreview(card: Card, has_key: Bool = true) {
  printed = typeset(card)

  <div class="slip-preview">
    <div>
      <PaperSlip card={printed}/>
      if has_key { <div class="cut"><PaperKey card={printed}/></div> }
    </div>
  </div>
}

// An example of a skill's slips, which is nobody's and has no key.
pub view SampleSlip(name: Str, skill: Skill, helper: Text? = none) {
  slip = Slip { day: store.today, code: Code.for_new_slip(skill, 123_456) }

  <SlipPreview card={Card { name, helper, slip }} has_key={false}/>
}
