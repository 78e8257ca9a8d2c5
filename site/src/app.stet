// Tomorrow's Paper Drills: the frame of the page, and which screen is in it.
import icons { Icon }
import locale
import messages
import router
import site
import widgets/dialog
import widgets/toasts
import ./address { screen_at }
import ./parts/example_notice { ExampleNotice }
import ./parts/unsaved_typing { UnsavedTyping }
import ./screens/class_map { ClassMap }
import ./screens/lookup { Lookup }
import ./screens/marking { Marking }
import ./screens/printing { Printing }
import ./screens/pupil_page { PupilPage }
import ./screens/roster { Roster }
import ./screens/welcome { Welcome }
import ./store

// The page works from any folder, and opens without a network once it has been visited.
const config = site.Config { base: "./", offline: site.Offline {} }

// Nothing that erases a teacher's records happens without her yes.
claim before store.remove(_, _) { dialog.confirm returned true }
claim before store.restore(_) { dialog.confirm returned true }
claim before store.forget_unmarked(_) { dialog.confirm returned true }
claim before store.take_back_lesson(_, _, _) { dialog.confirm returned true }
claim before store.clear_example() { dialog.confirm returned true }

table Say    | text: Literal? {
  brand      | `Tomorrow's Paper Drills`
  printing   | `Print`
  marking    | `Mark`
  map        | `Map`
  roster     | `Class`
  lookup     | `Find a slip`
  not_saved  | `This browser couldn't save your last change. Download a backup from the Class screen before you close the page.`
  unreadable | `The class that's saved in this browser can't be read. Restore a backup from the Class screen, or start again.`
}

Say is translated

live screen = screen_at(router.fragment())

task start_each_screen_at_its_top {
  restart on @screen

  Window.scroll("html", 0, 0)
}

view Page() {
  <div class="shell">
    <header>
      <a class="brand" href="#print"><Icon name={icons.mountain_snow}/>{say(:brand)}</a>
      <Navigation/>
      <OtherLanguage/>
    </header>
    <main class="flow">
      if store.school.is_example { <ExampleNotice/> }
      if store.has_save_failed { <p class="alert danger" role="alert">{say(:not_saved)}</p> }
      if store.is_unreadable {
        <p class="alert danger" role="alert">{say(:unreadable)}</p>
      }
      match @screen {
        :printing if store.school.pupils.is_empty() => <Welcome/>
        :printing => <Printing/>
        :marking(day) => <Marking day={day}/>
        :map => <ClassMap/>
        :pupil(id) => <PupilPage id={id}/>
        :roster => <Roster/>
        :lookup(code) => <Lookup key={code} start={code}/>
      }
      <UnsavedTyping/>
    </main>
    <dialog.ConfirmDialog/>
    <toasts.ToastList/>
  </div>
}

view Navigation() {
  <nav>
    <a href="#print" aria-current={if @screen is :printing { "page" }}>
      <Icon name={icons.printer}/>{say(:printing)}
    </a>
    <a href="#mark" aria-current={if @screen is :marking(_) { "page" }}>
      <Icon name={icons.list_checks}/>{say(:marking)}
    </a>
    <a href="#map" aria-current={if @screen is :map { "page" }}>
      <Icon name={icons.map}/>{say(:map)}
    </a>
    <a href="#class" aria-current={if @screen is :roster | :pupil(_) { "page" }}>
      <Icon name={icons.users}/>{say(:roster)}
    </a>
    <a href="#code" aria-current={if @screen is :lookup(_) { "page" }}>
      <Icon name={icons.search}/>{say(:lookup)}
    </a>
  </nav>
}

// With no server to choose between them, each language has a document of its own. The copy that's
// kept for use without a network goes by `lang`.
view OtherLanguage() {
  if locale.language() == "es" {
    <a class="button ghost" lang="en" href="./index.html?lang=en#{router.fragment()}">
      <Icon name={icons.languages}/>"English"
    </a>
  } else {
    <a class="button ghost" lang="es" href="./index.es.html?lang=es#{router.fragment()}">
      <Icon name={icons.languages}/>"Español"
    </a>
  }
}
