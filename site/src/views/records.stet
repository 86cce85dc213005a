// The register, and the other ways to look at it.
import icons { Icon }
import widgets/tabs
import ./action_dialog
import ./dates_table { DatesTable }
import ./register_table { RegisterTable }
import ./state_dialog
import ./states_table { StatesTable }
import ./timeline { Timeline }
import ../desk

table Sheet | label: Str {
  timeline  | "Timeline"
  dates     | "Dates by State"
  register  | "Register"
  states    | "States"
}

var sheet = Sheet.timeline

pub view Records() {
  <section class="panel" aria-label="Records">
    <header>
      <tabs.Tabs
        id="records"
        aria-label="Records"
        items={Sheet.all}
        selected={@sheet}
        on.select={@sheet = value}
      >
        view label(item) { {item.label} }
      </tabs.Tabs>
      <div class="row">
        <button on.click={state_dialog.open_new()}><Icon name={icons.flag}/>"Add a State"</button>
        <button
          class="primary"
          disabled={desk.register.states.is_empty()}
          on.click={action_dialog.open_new()}
        >
          <Icon name={icons.stamp}/>"Record an action"
        </button>
      </div>
    </header>
    <tabs.Panel id="records">
      match @sheet {
        :timeline => <Timeline/>
        :dates => <DatesTable/>
        :register => <RegisterTable/>
        :states => <StatesTable/>
      }
    </tabs.Panel>
  </section>
}
