// Whether a click is under way. A browser drops one if its control moves before the button is let
// go.

pub var is_clicking = false

task follow_the_button {
  loop {
    await Window.wait_for(["mousedown"])
    @is_clicking = true

    // Not every press ends in a click.
    await Window.wait_for(["click", "auxclick", "contextmenu", "dragend", "keydown"])
    @is_clicking = false
  }
}
