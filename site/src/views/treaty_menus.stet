// Starting another treaty, and keeping one in a file.
import browser
import icons { Icon }
import uploads
import widgets/dialog
import widgets/menus { Menu, MenuItem }
import widgets/toasts
import ../desk
import ../examples/amber_sea
import ../examples/ombry_straits
import ../examples/skarn_plateau
import ../examples/verdane_river
import ../rules/treaty { Treaty }
import ../rules/treaty_file { Flaw }

fn has_own_work() -> Bool {
  ready_made = [
    Treaty.blank(), amber_sea.treaty(), verdane_river.treaty(), skarn_plateau.treaty(),
    ombry_straits.treaty(),
  ]
  not ready_made.has(desk.treaty)
}

action switch_to(treaty: Treaty) {
  skip if running

  if has_own_work() {
    detail = "Undo can bring it back until you leave this page. To keep it, download it first."
    if not await dialog.confirm("Replace your treaty?", detail: detail, accept: "Replace") {
      return
    }
  }

  desk.change(it => it = copy treaty)
  desk.look_at(none)
}

fn describe(flaw: Flaw) -> Text {
  match flaw {
    :malformed(detail) => "({detail})"
    :state_twice(name) => "It lists {name} twice."
    :group_twice(one, other) => "It spells a group both as “{one}” and as “{other}”."
    :measure_twice(name) => "It has the measure “{name}” twice."
    :unlisted_state => "Its clause names a State that isn’t listed."
    :unlisted_measure(name) => "It uses the measure “{name}”, which isn’t listed."
    :id_too_large => "One of its ids is too large."
  }
}

action open_file(file: File) {
  queue if running

  refusal = "That file isn’t a treaty that this page can read."
  text = await Files.read_text(file) else return toasts.show(refusal, kind: :error)
  treaty = treaty_file.parse(text) catch flaw {
    toasts.show("{refusal} {describe(flaw)}", kind: :error)
    return
  }

  switch_to(treaty)
}

fn save_file() {
  name = if desk.treaty.title.is_blank() { "Treaty" } else { desk.treaty.title.trim() }
  Files.download(File([treaty_file.text_of(desk.treaty)], "{name}.json"))
}

pub view TreatyMenus() {
  <Menu class="ghost">
    view label() { <Icon name={icons.file_plus}/>"New" }
    <MenuItem on.click={switch_to(Treaty.blank())}>"A blank treaty"</MenuItem>
    <MenuItem on.click={switch_to(amber_sea.treaty())}>
      "Example: a sea convention in force"
    </MenuItem>
    <MenuItem on.click={switch_to(verdane_river.treaty())}>
      "Example: one ratification short"
    </MenuItem>
    <MenuItem on.click={switch_to(skarn_plateau.treaty())}>
      "Example: a wait that starts again"
    </MenuItem>
    <MenuItem on.click={switch_to(ombry_straits.treaty())}>
      "Example: a fallback route, by share of trade"
    </MenuItem>
  </Menu>
  <uploads.FileButton
    class="ghost"
    accept=".json"
    multiple={false}
    on.files={for file in value { open_file(file) }}
  >
    <Icon name={icons.folder_open}/>"Open"
  </uploads.FileButton>
  <button class="ghost" on.click={save_file()}><Icon name={icons.download}/>"Download"</button>
}
