// Saves the class to a file, and brings it back from one.
import browser
import icons { Icon }
import json
import messages
import uploads
import widgets/dialog
import widgets/toasts
import ../rules/school { School }
import ../store

table Say               | text: Literal? {
  download              | `Download a backup`
  restore               | `Restore a backup`
  not_a_backup          | `That file isn't a backup of a class, so nothing has changed.`
  question(pupils: Int) | `Restore this class of {pupils, plural, one {# pupil} other {# pupils}}?`
  detail                | `It replaces the class that's in this browser, with all of its marks.`
  yes                   | `Restore`
  restored              | `The class has been restored.`
}

Say is translated

fn download() {
  Files.download(File([json.encode(store.school)], "paper-drills-{store.today}.json"))
}

action restore(file: File) {
  queue if running

  text = await Files.read_text(file) else ""

  // Almost any JSON object reads as a class with nobody in it.
  school = json.try_decode<School>(text) else School()
  if school.pupils.is_empty() { return toasts.show(say(:not_a_backup), kind: :error) }

  question = say(:question(school.pupils.size))
  if await dialog.confirm(question, detail: say(:detail), accept: say(:yes), is_destructive: true) {
    store.restore(school)
    if not store.has_save_failed { toasts.show(say(:restored), kind: :success) }
  }
}

pub view BackupButtons() {
  <div class="row">
    <button disabled={store.school.pupils.is_empty()} on.click={download()}>
      <Icon name={icons.download}/>
      {say(:download)}
    </button>
    <uploads.FileButton
      class="ghost"
      accept=".json"
      multiple={false}
      on.files={for file in value { restore(file) }}
    >
      <Icon name={icons.upload}/>
      {say(:restore)}
    </uploads.FileButton>
  </div>
}
