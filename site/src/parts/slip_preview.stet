// A slip by itself, with its key below it, as wide as the space that it's given.
import ../rules/cards { Card }
import ./slip { PaperKey, PaperSlip }

pub view SlipPreview(card: Card, has_key: Bool = true) {
  <div class="slip-preview">
    <div>
      <PaperSlip card={card}/>
      if has_key { <div class="cut"><PaperKey card={card}/></div> }
    </div>
  </div>
}
