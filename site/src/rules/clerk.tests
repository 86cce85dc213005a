// A slow model of the rules: a clerk who goes through the calendar a day at a time, and who shares
// no code with them. Days are numbered from 0, and the four states are those of the fixtures.
import ./calendar { Day, Period, Reckoning, day_of }
import ./clause { Clause }
import ./condition { Comparison, Condition, Fraction, Portion, Share }
import ./fixtures { register_of }
import ./history { Kind }
import ./register { Register, StateId }
import ./route { Route }
import ./treaty { Treaty }

pub type Few = Int where 0 <= it <= 3

// Actions fall on just 13 days, so that they often share one, or land on a date that's due.
pub type Slot = Int where 0 <= it <= 12

// A named day is as long after its ratification as one of the first 12 of them is after day 0.
pub type Lead = Int where 0 <= it <= 11

pub data Step { slot: Slot, state: Few, kind: Kind, lead: Lead? }

// Those days run on from each other, or else lie around the ends of months.
pub type Pace = daily | month_ends

// 30 Nov; 1, 29, 30 and 31 Dec; 1, 2, 30 and 31 Jan; 1 and 29 Feb; 1 and 31 Mar.
const month_ends = [0, 1, 29, 30, 31, 32, 33, 61, 62, 63, 91, 92, 122]

pub type Group = coastal | island | arctic
pub type Measure = people | tonnage
pub type Tenths = Int where 1 <= it <= 10

pub type Demand =
  | over_count(Few)
  | over_coastal(Few)
  | whole_group(Group)
  | named(Few)
  | fraction(Comparison, Fraction)
  | tenths(Comparison, Tenths)  // Some states always have exactly this share between them.
  | just_under(Comparison, Tenths)
  | portion(Comparison, Fraction, Measure, Group?)

pub type Demands = List<Demand> where it.size <= 3
pub type Short = Int where 1 <= it <= 3
pub data Delay { reckoning: Reckoning, length: Short }

pub data Way { opens: Slot?, demands: Demands }
pub type Ways = List<Way> where it.size <= 3

pub data Rules {
  pace: Pace,
  demands: Demands,
  other_ways: Ways,
  wait: Delay,
  late: Delay,
  notice: Delay,
  floor: Slot?,
  restarts: Bool,
  may_name: Bool,
}

// The clerk's calendar starts on 30 November 2023, and outlasts every period.
pub const horizon = 220

data Page { year: Int, month: Int, day: Int }

const pages: List<Page> = turn_pages()

fn turn_pages() -> List<Page> {
  month_lengths = [31, 29, 31, 30, 31, 30, 31, 31, 30, 31, 30, 31]
  var year = 2023, month = 11, day = 30, turned = List<Page>()
  for _ in 0..horizon {
    turned.push(Page { year, month, day })
    day += 1
    if day > month_lengths[month - 1] { (month, day) = (month + 1, 1) }
    if month > 12 { (year, month) = (year + 1, 1) }
  }

  turned
}

pub fn Rules.day(self, slot: Slot) -> Int {
  if @pace == :daily { slot } else { month_ends[slot] }
}

pub fn Rules.day_named(self, step: Step) -> Int? {
  if step.kind == :ratification { @day(step.slot) + @day(try step.lead) } else { none }
}

// Few drawn cases have a withdrawal during the wait. With an easier clause and a longer wait, most
// do.
pub fn Rules.eventful(self) -> Rules {
  Rules {
    ..self,
    demands: @demands[..min(@demands.size, 1)].map(it => it),
    other_ways: @other_ways[..min(@other_ways.size, 1)].map(it => it),
    wait: Delay { ..@wait, reckoning: :months },
  }
}

fn Delay.end(self, from: Int) -> Int {
  if @reckoning == :same_day { return from }
  if @reckoning == :days { return from + @length }
  var day = from
  while (pages[day].month - pages[from].month + 12) % 12 < @length { day += 1 }
  while pages[day].day < pages[from].day and pages[day + 1].day > 1 { day += 1 }
  if @reckoning == :months { return day }
  while pages[day + 1].day > 1 { day += 1 }
  day + 1
}

table members(group: Group) -> List<Int> {
  :coastal => [1, 2, 3]
  :island  => [3]
  :arctic  => []
}

table figures(measure: Measure) -> List<Int> {
  :people  => [40, 30, 20, 10]
  :tonnage => [20, 10, 30, 0]
}

table twelfths(fraction: Fraction) -> Int {
  :quarter        => 3
  :third          => 4
  :half           => 6
  :two_thirds     => 8
  :three_quarters => 9
}

fn reaches(have: Int, comparison: Comparison, mark: Int) -> Bool {
  have > mark or (have == mark and comparison == :at_least)
}

pub fn Demand.is_met_by(self, inside: [Int]) -> Bool {
  percent = inside.sum(state => 40 - 10 * state)
  match self {
    :over_count(count) => inside.size > count
    :over_coastal(count) => members(:coastal).count(state => inside.has(state)) > count
    :whole_group(group) => group != :arctic and members(group).all(state => inside.has(state))
    :named(state) => inside.has(state)
    :fraction(comparison, fraction) => reaches(percent * 12, comparison, twelfths(fraction) * 100)
    :tenths(comparison, tenths) => reaches(percent, comparison, tenths * 10)
    :just_under(comparison, tenths) => reaches(percent, comparison, tenths * 10 - 1)
    :portion(comparison, fraction, measure, group) => {
      among = group.map(members) else [0, 1, 2, 3]
      total = among.sum(state => figures(measure)[state])
      have = among.filter(state => inside.has(state)).sum(state => figures(measure)[state])
      total > 0 and reaches(have * 12, comparison, twelfths(fraction) * total)
    }
  }
}

pub fn Way.is_met_by(self, inside: [Int]) -> Bool {
  inside.size > 0 and @demands.all(demand => demand.is_met_by(inside))
}

pub fn Rules.ways(self) -> List<Way> {
  var ways: List<Way> = [Way { opens: none, demands: @demands }]
  ways.extend(@other_ways)
  ways
}

pub fn Rules.is_open(self, way: Way, day: Int) -> Bool {
  way.opens is none or day >= @day(way.opens else 0)
}

// The first way that's open that day, and that these states meet.
pub fn Rules.way_met_by(self, inside: [Int], day: Int) -> Int? {
  try @ways().find_where(way => @is_open(way, day) and way.is_met_by(inside))
}

// Lists the states that count at the close of each day, in the order that they came to.
pub fn Rules.rolls(self, steps: [Step]) -> List<List<Int>> {
  var roll = List<Int>(), rolls = List<List<Int>>()
  for day in 0..horizon {
    for step in steps.filter(it => @day(it.slot) == day) {
      if step.kind == :ratification and not roll.has(step.state) { roll.push(step.state) }
      if step.kind == :withdrawal { roll.retain(state => state != step.state) }
    }

    rolls.push(roll)
  }

  rolls
}

// With no trigger, it's the way's opening.
pub data Finding { met: Int, way: Int, trigger: Int?, start: Int }

// A day after `today` fixes nothing.
pub fn Rules.finding(self, steps: [Step], today: Int = horizon) -> Finding? {
  rolls = @rolls(steps)
  held = List.filled_by(horizon, day => @way_met_by(rolls[day], day) is not none)
  for met in 0..=min(@day(12), today) {
    start = max(@wait.end(met), @day(@floor else 0))
    if not held[met] or (@restarts and held[met..start].has(false)) { continue }
    leavers =
      steps.filter(it => @day(it.slot) == met and it.kind == :withdrawal).map(it => it.state)
    var inside = if met == 0 {
      List<Int>()
    } else {
      rolls[met - 1].filter(it => not leavers.has(it))
    }

    if @way_met_by(inside, met) is some(way) { return Finding { met, way, trigger: none, start } }
    for trigger in rolls[met] {
      if inside.has(trigger) { continue }
      inside.push(trigger)
      if @way_met_by(inside, met) is some(way) { return Finding { met, way, trigger, start } }
    }
  }

  none
}

// The start date that the clerk would have given at the close of the day.
pub fn Rules.start_known_on(self, steps: [Step], today: Int) -> Int? {
  @finding(steps.filter(step => @day(step.slot) <= today), today)?.start
}

// Lists each day that has no start date though the day before had one, with that date. Only a day
// with an action or an opening can differ from the day before.
pub fn Rules.losses(self, steps: [Step]) -> List<(Int, Int)> {
  var losses = List<(Int, Int)>()
  for slot in 0..=12 {
    day = @day(slot)
    if @start_known_on(steps, day - 1) is some(start) and @start_known_on(steps, day) is none {
      losses.push((day, start))
    }
  }

  losses
}

// Says for each day whether the state is bound.
pub fn Rules.diary(self, steps: [Step], state: Int, today: Int = horizon) -> List<Bool> {
  Finding { met, start, .. } = @finding(steps, today) else return List.filled(horizon, false)
  var due: Int? = none, is_member = false, released = 0, diary = List<Bool>()
  for day in 0..horizon {
    if due == day and day > met { is_member = true }
    for step in steps.filter(it => it.state == state and @day(it.slot) == day) {
      if step.kind == :ratification and due is none {
        due = if day <= met { start } else { max(start, @late.end(day)) }
        if @may_name and @day_named(step) is some(named) { due = max(start, named) }
      } else if step.kind == :withdrawal {
        if is_member { released = @notice.end(day) }
        is_member = false
        due = none
      }
    }

    if due == day { is_member = true }
    diary.push(is_member or day < released)
  }

  diary
}

// The rest puts the clerk's case in the terms of the real rules.

pub const dates: List<Day> =
  pages.map(it => day_of("{it.year}-{it.month.zero_pad(2)}-{it.day.zero_pad(2)}"))

pub fn id_at(state: Int) -> StateId { StateId(state + 1) }

fn Delay.period(self) -> Period { Period { reckoning: @reckoning, length: @length } }

fn Demand.condition(self) -> Condition {
  match self {
    :over_count(count) => :states(count + 1)
    :over_coastal(count) => :some_of_group(count + 1, "coastal")
    :whole_group(group) => :all_of_group(group.name)
    :named(state) => :named_state(id_at(state))
    :fraction(comparison, fraction) => :population(comparison, Share.fraction(fraction))
    :tenths(comparison, tenths) => :population(comparison, Share.percent(tenths * 10))
    :just_under(comparison, tenths) => :population(comparison, Share.percent(tenths * 10 - 1))
    :portion(comparison, fraction, measure, group) => :portion(Portion {
      comparison,
      share: Share.fraction(fraction),
      measure: if measure == :tonnage { "tonnage" } else { none },
      group: if group is some(one) { one.name } else { none },
    })
  }
}

pub fn Rules.clause(self) -> Clause {
  Clause {
    conditions: @demands.map(demand => demand.condition()),
    fallbacks: @other_ways.map(way => Route {
      opens: way.opens.map(slot => dates[@day(slot)]),
      conditions: way.demands.map(demand => demand.condition()),
    }),
    wait: @wait.period(),
    not_before: @floor.map(slot => dates[@day(slot)]),
    on_lapse: if @restarts { :wait_restarts } else { :date_stands },
    latecomer_wait: @late.period(),
    withdrawal_notice: @notice.period(),
    allows_named_days: @may_name,
  }
}

pub fn Rules.register(self, steps: [Step]) -> Register {
  var register = register_of([])
  for step in steps {
    named_day = @day_named(step).map(day => dates[day])
    register.record(id_at(step.state), step.kind, dates[@day(step.slot)], named_day: named_day)
  }

  register
}

pub fn Rules.treaty(self, steps: [Step]) -> Treaty {
  Treaty { title: "Draft", measures: ["tonnage"], clause: @clause(), register: @register(steps) }
}
