// What the three forms share: which of them is open, the dialog and its buttons, and what happens
// when another tab changes the treaty. Each form's own file has its fields, and saves them.
import widgets/dialog { AlertDialog }
import widgets/toasts
import ../desk

// A form either adds something or amends it. `called` is what a notice calls the amending one.
pub table Form | adding: Str        | amending: Str       | called: Str           | offers_another: Bool {
  action       | "Record an action" | "Correct an action" | "this correction"     | true
  state        | "Add a State"      | "Change a State"    | "this State’s form"   | true
  measure      | "Add a measure"    | "Change a measure"  | "this measure’s form" | false
}

// The dialog is modal, so there's never more than one.
pub var opened: Form? = none

pub fn open(form: Form) { @opened = form }

pub fn close() { @opened = none }

pub fn press_save() { Window.click_match("dialog .primary", 0) }

// `on.outside_change` lets a form that's adding something catch up with another tab's change. One
// that's amending is closed instead, since what it amends may have gone.
pub view FormDialog(
  form: Form,
  is_amending: Bool,
  problem: Text? = none,
  can_save: Bool = true,
  can_save_another: Bool = true,
  on.save,
  on.save_another,
  on.delete,
  on.outside_change,
  children: view(),
) {
  live title = if is_amending { form.amending } else { form.adding }
  var changes_before_opening = desk.outside_changes

  task follow_other_tabs {
    restart on desk.outside_changes

    if desk.outside_changes == @changes_before_opening { return }
    if is_amending {
      close()
      toasts.show("Another tab changed the treaty, so {form.called} was closed.", kind: :warning)
    } else {
      on.outside_change()
    }
  }

  // A plain Dialog would close at a click outside, and lose the entries.
  <AlertDialog aria-label={@title} on.close={close()}>
    <h2>{@title}</h2>
    <form on.submit={on.save()}>
      children()
      if problem is some(message) { <p class="alert danger" role="alert">{message}</p> }
      <footer>
        if is_amending {
          <button type="button" class="danger" on.click={on.delete()}>"Delete"</button>
        } else if form.offers_another {
          <button type="button" disabled={not can_save_another} on.click={on.save_another()}>
            "Save and add another"
          </button>
        }
        <button type="button" class="ghost end" on.click={close()}>"Cancel"</button>
        <button class="primary" disabled={not can_save}>"Save"</button>
      </footer>
    </form>
  </AlertDialog>
}
