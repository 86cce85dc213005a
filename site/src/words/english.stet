// Numbers, dates and lists as a treaty writes them. Its text is in English, whatever the browser's
// language is.
import time { Date }

const small_numbers = "zero one two three four five six seven eight nine ten eleven twelve"

pub fn number(value: Int) -> Text {
  small_numbers.words().list().get(value) else value.with_commas()
}

// Gives "three months" or "one State".
pub fn count(value: Int, noun: Str) -> Text { "{number(value)} {plural(value, noun)}" }

pub fn plural(value: Int, noun: Str) -> Text {
  if value == 1 { noun } else { "{noun}s" }
}

pub fn capitalized(word: Str) -> Text {
  first = word.first_bytes(1)
  first.upper_ascii() + (word.strip_prefix(first) else word)
}

// This rounds down, so that a share that's just short of half is never shown as 50.0%.
pub fn percentage(part: Int, total: Int) -> Text {
  tenths = if total == 0 { 0 } else { part * 1000 / total }
  "{tenths / 10}.{tenths % 10}%"
}

pub fn date(day: Date) -> Text { "{day.day} {time.month_names[day.month - 1]} {day.year}" }

pub fn short_date(day: Date) -> Text { "{day.day} {short_month(day)} {day.year}" }

pub fn short_month(day: Date) -> Text { time.month_names[day.month - 1].first_bytes(3) }

pub fn list(items: [Text], conjunction: Str = "and") -> Text {
  if items.size < 2 { return items.join("") }
  "{items[..items.size - 1].join(", ")} {conjunction} {items[items.size - 1]}"
}

expect count(1, "State") == "one State" and count(12, "day") == "twelve days"
expect count(13, "day") == "13 days"
expect list([]) == "" and list(["A"]) == "A" and list(["A", "B", "C"], "or") == "A, B or C"
expect percentage(49_999, 100_000) == "49.9%"
