// A sheet of paper, which is both the preview and what the printer is given.
import ../rules/sheets { Block, Paper, Sheet }
import ./slip { PaperKey, PaperSlip }

pub view PaperSheet(sheet: Sheet, paper: Paper) {
  <div
    class="sheet {paper.name}"
    style.--paper-width="{paper.width}"
    style.--paper-height="{paper.height}"
  >
    <div class="printed-area">
      for i, blocks in sheet.columns key i {
        <div class="column">
          for j, block in blocks key j { <Cutout block={block}/> }
        </div>
      }
    </div>
  </div>
}

view Cutout(block: Block) {
  match block {
    :slip(card) => <div class="cutout"><PaperSlip card={card}/></div>
    :keys(cards) => <div class="keys">
      for i, card in cards key i { <PaperKey card={card}/> }
    </div>
  }
}
