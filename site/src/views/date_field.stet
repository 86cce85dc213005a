// A field for a date that takes effect with no form around it.
import browser
import time { Date }
import widgets/toasts
import ../rules/calendar { Day }

// The browser reports each date that the keys pass through, such as 3 September on the way to 31
// September. So a typed date only goes to `on.change` at Enter or on leaving the field or the page,
// though one from the calendar goes at once. Meanwhile `on.typing` has it, and gets none when it's
// no day or the typing is over.
//
// A period can lead outside the years of a Day, so the field shows any date but only takes those.
pub view DateField(
  label: Str,
  date: Date?,
  if_emptied: Date? = none,
  on.change: Day?,
  on.typing: Day?,
) {
  var is_typing = false

  // The notice stays until it's answered, or until the next entry.
  action refuse(reason: Text) {
    restart if running

    _ = await toasts.show_with_button(reason, "OK", kind: :error, duration: 0s)
  }

  fn finish(field: HTMLInputElement) {
    @is_typing = false
    on.typing(none)
    if field.value == text_of(date) and not field.validity.bad_input { return }
    if refusal(field, label) is some(reason) {
      field.value = text_of(date)
      refuse(reason)
    } else {
      refuse.stop()
      on.change(day_in(field))
      if field.value.is_empty() { field.value = text_of(if_emptied) }
    }
  }

  // After an `on.change` in the markup, Stet would put `date` back in the middle of the typing.
  fn listen(field: HTMLInputElement) {
    field.on_pointerdown(_ => @is_typing = false)
    field.on_keydown(pressed => {
      if pressed.key == "Enter" {
        finish(field)
      } else {
        @is_typing = not opens_calendar(pressed.key)
      }
    })

    field.on_change(_ => if @is_typing { on.typing(day_in(field)) } else { finish(field) })
    field.on_blur(_ => finish(field))
    window.on_pagehide(_ => finish(field))
  }

  <input
    type="date"
    min={calendar.first_day}
    max={calendar.last_day}
    aria-label={label}
    value={date}
    on.mount={listen(element)}
  />
}

// The space bar opens the browser's calendar, so the next date is picked there, and not typed.
fn opens_calendar(key: Str) -> Bool { key == " " }

// The browser takes a year that's typed as 27 for the year 27, and writes it as 0027.
fn has_short_year(field: HTMLInputElement) -> Bool { field.value.starts_with("0") }

fn text_of(date: Date?) -> Text { date.map(it => "{it}") else "" }

fn day_in(field: HTMLInputElement) -> Day? { Day.of(try Date.parse(field.value)) }

// An empty field isn't refused, but one that's partly filled is.
fn refusal(field: HTMLInputElement, label: Str) -> Text? {
  if field.validity.bad_input { return "{label}: {field.validation_message}" }
  if field.value.is_empty() or day_in(field) is not none { return none }
  if has_short_year(field) { return "{label}: Enter the year in full." }
  "Enter a year {calendar.years}."
}
