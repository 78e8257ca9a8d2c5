// Draws one question, with room for its answer.
import messages
import ../rules/cards { Grid }
import ../rules/questions { Question, Written }

table Say          | text: Literal? {
  of               | `of`
  dots(count: Int) | `{count, plural, one {# dot} other {# dots}}`
}

Say is translated

pub view Problem(question: Question, grid: Grid) {
  match question {
    :dots(count) => <span class="in-line"><TenFrame count={count}/><Blank/></span>
    :missing(known, total) => <span class="in-line">"{known} + "<Blank/>" = {total}"</span>
    else => if question.written(say(:of)) is some(written) {
      if grid is :stacked | :long_stacked {
        <Stacked written={written}/>
      } else {
        <InLine written={written} grid={grid}/>
      }
    }
  }
}

view Blank() { <span class="blank"></span> }

view InLine(written: Written, grid: Grid) {
  <span class="in-line">
    <Term text={written.left}/>" {written.sign} "<Term text={written.right}/>" = "
    // Long division is worked out in the space below, and its answer may need more than a box.
    if grid != :long { <Blank/> }
    if grid == :wide { " r "<Blank/> }
  </span>
}

view Term(text: Str) {
  if text.cut('/') is (numerator, some(denominator)) {
    <span class="fraction">
      <span>{numerator}</span><span class="sr-only">"/"</span><span>{denominator}</span>
    </span>
  } else {
    {text}
  }
}

view Stacked(written: Written) {
  <span class="stacked">
    <span class="top">{written.left}</span>" "
    <span>{written.sign}</span>" "
    <span>{written.right}</span>
  </span>
}

// Two rows of five, so that a child comes to see 7 as five and two.
view TenFrame(count: Int) {
  <svg class="ten-frame" viewBox="-1 -1 52 22" role="img" aria-label={say(:dots(count))}>
    <path d="M0 0H50V20H0Z M0 10H50 M10 0V20 M20 0V20 M30 0V20 M40 0V20"/>
    for i in 0..count { <circle cx="{i % 5 * 10 + 5}" cy="{i / 5 * 10 + 5}" r="3"/> }
  </svg>
}

// A question as plain text, for the teacher's screen.
pub fn in_words(question: Question) -> Text {
  written = question.written(say(:of)) else return "● ● ●"
  "{written.left} {written.sign} {written.right}"
}

// The same with its answer. A missing number's question has an equals sign already.
pub fn with_answer(question: Question) -> Text {
  lead = if question is :missing(_, _) { ", □" } else { "" }
  "{in_words(question)}{lead} = {question.answer().written()}"
}
