import browser
import site
import widgets/dialog
import widgets/shortcuts
import widgets/toasts
import widgets/tooltips
import ./desk
import ./views/action_dialog { ActionDialog }
import ./views/article { Article }
import ./views/builder { Builder }
import ./views/form_dialog
import ./views/masthead { Masthead }
import ./views/measures { MeasureDialog }
import ./views/meters { Meters }
import ./views/one_more { OneMore }
import ./views/records { Records }
import ./views/state_dialog { StateDialog }
import ./views/verdict { Verdict }

const config = site.Config { base: "./" }

type Shortcut = undo | redo

const commands = [
  shortcuts.Command { id: Shortcut.undo, label: "Undo", keys: "mod+z" },
  shortcuts.Command { id: Shortcut.redo, label: "Redo", keys: "mod+shift+z" },
]

view Page() {
  var listener = shortcuts.Listener()

  fn press(key: KeyEvent) {
    match @listener.press(key, commands) else return {
      :undo => desk.undo_change()
      :redo => desk.redo_change()
    }
  }

  <div class="page" on.keydown={press(event)}>
    <Masthead/>
    if desk.is_unreadable { <UnreadableSave/> }
    <main class="desk">
      <div class="drafting"><Builder/><Article/></div>
      <div class="findings">
        <Verdict/>
        <div class="pair"><Meters/><OneMore/></div>
        <Records/>
      </div>
    </main>
    if form_dialog.opened is some(form) {
      match form {
        :action => <ActionDialog/>
        :state => <StateDialog/>
        :measure => <MeasureDialog/>
      }
    }
    <dialog.ConfirmDialog/>
    <toasts.ToastList/>
    <tooltips.Tooltips/>
  </div>
}

view UnreadableSave() {
  fn download() {
    text = desk.saved_text() else return
    Files.download(File([text], "Unreadable treaty.json"))
  }

  <p class="alert warning" role="alert">
    "The treaty that was saved in this browser can’t be read, so an example is shown. "
    "Your next change will replace it. "
    <button class="link" on.click={download()}>"Download what was saved"</button>
  </p>
}
