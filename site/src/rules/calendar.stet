// The days that a register can hold, and the periods that a clause counts from them.
import json { Json }
import time { Date }

// The limits catch a mistyped year, and leave room for the longest period to be added.
pub type Day = Date where 1800 <= it.year <= 2999, "Enter a year from 1800 to 2999."

// The fields and messages take a Day's limits from here. Its `where` can't, since that has to have
// its message written out.
pub const first_day = day_of("1800-01-01")
pub const last_day = day_of("2999-12-31")
pub const years: Text = "from {first_day.year} to {last_day.year}"

pub type Length = Int where 1 <= it <= 999, "Enter a number from 1 to 999."

pub type Reckoning = same_day | days | months | month_start
pub Reckoning is Json

// A period of `:same_day` ignores its length, but keeps it in case the drafter changes back.
pub data Period is Json { reckoning: Reckoning, length: Length = 1 }

// Returns the day on which something takes effect, if its period runs from `day`.
pub fn Period.after(self, day: Day) -> Date {
  claim if @reckoning == :same_day { result == day } else { result > day }
  claim if @reckoning == :days { time.epoch_day(result) == time.epoch_day(day) + @length }

  // A month that's too short ends on its last day.
  claim if @reckoning == :months {
    months_apart(day, result) == @length
      and result.day == min(day.day, time.month_length(result.year, result.month))
  }

  claim if @reckoning == :month_start {
    months_apart(day, result) == @length + 1 and result.day == 1
  }

  end = match @reckoning {
    :same_day => some(day)
    :days => day.plus_days(@length)
    :months => day.plus_months(@length)
    :month_start => day.with_day(1).plus_months(@length + 1)
  }

  end else panic("a Day leaves room for any period")
}

pub spec fn months_apart(from: Date, to: Date) -> Int {
  (to.year - from.year) * 12 + to.month - from.month
}

// The day before, for any day but the first that a Date can hold.
pub spec fn eve_of(day: Date) -> Date {
  opaque

  claim if day.year > 0 {
    every other: Date { (other < day) == (other <= result) }
  }

  day.plus_days(-1) else day
}

// Acting later never gets a state an earlier date.
pub proof fn periods_keep_order(period: Period, earlier: Day, later: Day) {
  require earlier <= later

  claim period.after(earlier) <= period.after(later)
}

// The days from `from` up to the day before `until`, or for ever if there's no such day.
pub data Span { from: Date, until: Date? = none }

pub fn Span.covers(self, day: Date) -> Bool {
  @from <= day and not (@until is some(end) and end <= day)
}

// Each span has a day in it, and a gap before the next.
pub spec fn are_apart(spans: [Span]) -> Bool {
  every at, span in spans {
    span.covers(span.from)
      and every earlier in 0..at { spans[earlier].until is some(end) and end < span.from }
  }
}

// Reads a day that's written in the source, such as "2026-03-09".
pub fn day_of(text: Str) -> Day {
  date = Date.parse(text) else panic("not a date")
  Day.of(date) else panic("not a year that a register can hold")
}
