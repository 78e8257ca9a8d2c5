// Tomorrow's Paper Drills: the frame of the page, and which screen is in it.
import icons { Icon }
import messages
import site
import ./screens/roster { Roster }
import ./store

// The page works from any folder, and opens without a network once it has been visited.
const config = site.Config { base: "./", offline: site.Offline {} }

table Say    | text: Literal? {
  brand      | `Tomorrow's Paper Drills`
  not_saved  | `This browser couldn't save your last change. Download a backup from the Class screen before you close the page.`
  unreadable | `The class that's saved in this browser can't be read. Restore a backup from the Class screen, or start again.`
}

Say is translated

view Page() {
  <div class="shell">
    <header>
      <a class="brand" href="#print"><Icon name={icons.mountain_snow}/>{say(:brand)}</a>
    </header>
    <main class="flow">
      if store.has_save_failed { <p class="alert danger" role="alert">{say(:not_saved)}</p> }
      if store.is_unreadable {
        <p class="alert danger" role="alert">{say(:unreadable)}</p>
      }
      <Roster/>
    </main>
  </div>
}
