// The treaty that's open, and all that the page works out from it.
import locale
import storage
import time { Date }
import extra/undo
import ./examples/amber_sea
import ./rules/effects
import ./rules/position { Position }
import ./rules/treaty { Treaty }

const storage_key = "treaty"

// Only `:unsent` outlasts a crash of the browser. Earlier versions of the page saved in `:local`,
// so that's read until there has been a change.
live legacy = storage.slot(storage_key, amber_sea.treaty(), on.outside_change: hear_of_other_tab())

live saved =
  storage.slot(storage_key, @legacy.value, area: :unsent, on.outside_change: hear_of_other_tab())

var steps = undo.History<Treaty>.new(max_steps: 200)
var opened_on = today()

pub fn today() -> Date { locale.local_date(Clock.now()) else time.date(Clock.now()) }

pub live is_unreadable = @saved.is_unreadable or (@saved.found is none and @legacy.is_unreadable)
pub live treaty = @saved.value
pub live clause = @treaty.clause
pub live register = @treaty.register
pub live lines = effects.annotate(@clause, @register)

// The register's dates are invented, so its latest entry stands for the present.
pub live latest = Position(@clause, @register, @register.days().last() else @opened_on)

// Like the register, this looks ahead to any routes that open after that.
pub live outlook = if @clause.openings().map(it => it.day).max() is some(last)
    and last > @latest.day {
  Position(@clause, @register, last)
} else {
  @latest
}

pub live milestones = @outlook.milestones(@clause)

pub var chosen_day: Date? = none

// A day that's still being typed is shown, but isn't yet the chosen one.
var glanced_day: Date? = none

pub live position = if (@glanced_day else @chosen_day) is some(day) {
  Position(@clause, @register, day)
} else {
  @latest
}

// Returns what's saved as it is, for when that can't be read as a treaty.
pub fn saved_text() -> Text? {
  Storage.get(if @saved.is_unreadable { :unsent } else { :local }, storage_key)
}

// With none, the page follows the register's latest entry.
pub fn look_at(day: Date?) { (@chosen_day, @glanced_day) = (day, none) }

pub fn glance_at(day: Date?) { @glanced_day = day }

pub live can_undo = @steps.can_undo()
pub live can_redo = @steps.can_redo()

// This counts the changes that other tabs have made, after which an id may mean something else.
pub var outside_changes = 0

// Whether the latest step of Undo is a title that's still being typed.
var is_retitling = false

fn hear_of_other_tab() {
  @steps.clear()
  @is_retitling = false
  @outside_changes += 1
}

fn save(edited: Treaty) {
  @saved.set(edited)
  @is_retitling = false
}

// Every edit but the title's comes through here, so that it's saved and can be undone.
pub fn change<E>(make_change: fn(edit Treaty) fails E) fails E {
  var edited = copy @treaty
  @steps.change(edit edited, make_change)
  save(edited)
}

// A title is saved at each key, but all the typing up to `finish_title` is one step of Undo.
pub fn retitle(title: Str) {
  if not @is_retitling { @steps.record(copy @treaty) }
  save(Treaty { ..@treaty, title })
  @is_retitling = true
}

pub fn finish_title() { @is_retitling = false }

pub fn undo_change() {
  var earlier = copy @treaty
  if @steps.undo(edit earlier) { save(earlier) }
}

pub fn redo_change() {
  var later = copy @treaty
  if @steps.redo(edit later) { save(later) }
}
