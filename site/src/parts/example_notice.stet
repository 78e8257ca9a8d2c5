// Says that the class is made up, and offers a way out of it.
import messages
import widgets/dialog
import ../store

table Say  | text: Literal? {
  notice   | `This is an example class, so try anything.`
  leave    | `Start my own class`
  question | `Clear the example class?`
  detail   | `Any pupils and marks that you've added to it go too.`
  clear    | `Clear it`
}

Say is translated

action leave() {
  skip if running

  if await dialog.confirm(
    say(:question),
    detail: say(:detail),
    accept: say(:clear),
    is_destructive: true,
  ) {
    store.clear_example()
  }
}

pub view ExampleNotice() {
  <p class="example-notice screen-only">
    {say(:notice)}
    " "
    <button class="link" on.click={leave()}>{say(:leave)}</button>
  </p>
}
