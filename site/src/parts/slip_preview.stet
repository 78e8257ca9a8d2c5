// A slip by itself, with its key below it, as wide as the space that it's given.
import ../rules/cards { Card }
import ./slip { PaperKey, PaperSlip, typeset }

pub view SlipPreview(card: Card, has_key: Bool = true) {
  printed = typeset(card)

  <div class="slip-preview">
    <div>
      <PaperSlip card={printed}/>
      if has_key { <div class="cut"><PaperKey card={printed}/></div> }
    </div>
  </div>
}
