// The field for the day that a ratification names.
//
// The browser gives a date that's unfinished or impossible as a blank, and keeps what was typed in
// the field. A named day may well be blank, so only the field can tell a mistake from no day at
// all. That's why it's asked directly, and why it has to stay on the page for as long as it holds
// one.
import editing
import ../rules/calendar { Day }
import ./form_dialog

// A field that's tied to an `editing.Draft` keeps an entry that doesn't read, where any other is
// emptied by the next click.
pub data NamedDayDraft {
  day: editing.Draft<Day?> = editing.Draft<Day?>.blank(),
  keeps_field: Bool = false,
}

// A field that isn't asked for is disabled, and so is never invalid.
fn is_mistyped() -> Bool { not Window.find("#named-day:invalid", "id").is_empty() }

// Returns false if the day is mistyped, and has the browser refuse it. That only marks the field
// and says what's wrong when the form is submitted, which "Save and add another" doesn't do by
// itself.
pub fn check_typing() -> Bool {
  if not is_mistyped() { return true }
  form_dialog.press_save()
  false
}

// Call this before the field stops being asked for, so that it's hidden and not removed if it holds
// a mistake.
pub fn NamedDayDraft.keep_any_mistake(edit self) {
  if is_mistyped() { @keeps_field = true }
}

pub view NamedDayField(edit draft: NamedDayDraft, is_asked_for: Bool) {
  if is_asked_for or @draft.keeps_field {
    <div class="stack naming" hidden={not is_asked_for}>
      <label for="named-day">"Named day"</label>
      <input
        id="named-day"
        type="date"
        min={calendar.first_day}
        max={calendar.last_day}
        disabled={not is_asked_for}
        value={edit @draft.day}
      />
      <small class="muted">
        "Optional. The day from which the State says that it will be bound."
      </small>
    </div>
  }
}
