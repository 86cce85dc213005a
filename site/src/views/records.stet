// The register, and the other ways to look at it.
import icons { Icon }
import widgets/tabs
import ./action_dialog
import ./dates_table { DatesTable }
import ./register_table { RegisterTable }

table Sheet | label: Str {
  dates     | "Dates by State"
  register  | "Register"
}

var sheet = Sheet.register

pub view Records() {
  <section class="panel" aria-label="Records">
    <header>
      <tabs.Tabs
        id="records"
        aria-label="Records"
        items={Sheet.all}
        selected={@sheet}
        on.select={@sheet = value}
      >
        view label(item) { {item.label} }
      </tabs.Tabs>
      <button class="primary" on.click={action_dialog.open_new()}>
        <Icon name={icons.stamp}/>"Record an action"
      </button>
    </header>
    <tabs.Panel id="records">
      match @sheet {
        :dates => <DatesTable/>
        :register => <RegisterTable/>
      }
    </tabs.Panel>
  </section>
}
