// Rule 8 in NOTES.md: a check gives verdicts on just the slots that are named.

import structure_guard { Problem, Refused, Report, Slot }
import ./reports { example_calls }
import ./sql { escape }

fn check(slots: [Slot], only: [Text]?, build: fn([Text]) -> Text fails Refused) -> Report {
  structure_guard.check(slots, sql.symbols, build, sql.tokenize, sql.decode, only: only)
}

fn address(zip: Slot = Slot("zip")) -> List<Slot> { [Slot("name"), Slot("city"), zip] }
fn query(a: Str, b: Str, c: Str) -> Text { "a = '{a}' AND b = '{b}' AND c = '{c}'" }

fn careful(values: [Text]) -> Text {
  query(escape(values[0]), escape(values[1]), escape(values[2]))
}

fn forgets_city(values: [Text]) -> Text { query(escape(values[0]), values[1], escape(values[2])) }
fn names(report: Report) -> List<Text> { report.slots.map(slot => slot.name) }

test "a named slot passes beside a faulty one that isn't named" {
  report = check(address(), ["name"], forgets_city)
  report.require_passed()
  printed = "{report}"
  lines = printed.lines()
  expect lines.size == 2 and lines[0].starts_with("name: passed (")
  expect lines[1] == "not checked: city, zip"
  expect report.not_checked() == ["city", "zip"]
}

test "a named slot's example gives a value for every slot" {
  report = check(address(), ["city"], forgets_city)
  expect not report.passed() and names(report) == ["city"]
  expect report.slots[0].examples.map(each => (each.kind, each.output, report.values_of(each)))
    == [(:missing_escape, "a = 'zq0x' AND b = ''' AND c = 'zq2x'", ["zq0x", "'", "zq2x"])]

  expect "{report}".lines()[1..] == [
    `  missing escape with city = "'"`,
    `    the output was "a = 'zq0x' AND b = ''' AND c = 'zq2x'"`,
    "    the tokenizer rejected it",
    "not checked: name, zip",
  ]
}

test "the named slots are listed once each, in the order that they were described" {
  report = check(address(), ["zip", "name", "zip"], forgets_city)
  expect report.passed() and names(report) == ["name", "zip"]
  expect "{report}".lines()[2..] == ["not checked: city"]
}

test "naming every slot is the same as having no list" {
  report = check(address(), ["zip", "city", "name"], forgets_city)
  expect report
    == structure_guard.check(address(), sql.symbols, forgets_city, sql.tokenize, sql.decode)
  expect report.slots.map(slot => slot.passed()) == [true, false, true]
  expect report.not_checked() == [] and not "{report}".contains("not checked")
}

test "a slot's required values and length are only tried if it's named" {
  slots = address(Slot("zip", required: ["O'Brien"], length: 4096))
  var given = Set<Text>()
  expect check(slots, ["name"], values => {
    given.extend(values)
    refuses_quotes_in_zip(values)
  }).passed()

  expect not given.has("O'Brien") and given.all(value => value.char_count() < 100)
  report = check(slots, ["zip"], refuses_quotes_in_zip)
  expect not report.passed()
  expect example_calls(report, 0) == [(:refused_value, ["zq0x", "zq1x", "O'Brien"])]
}

fn refuses_quotes_in_zip(values: [Text]) -> Text {
  if values[2].has('\'') { fail Refused {} }
  careful(values)
}

fn calls_for_twenty_slots(only: [Text]?) -> Int {
  var calls = 0
  check(List.filled_by(20, at => Slot("s{at}")), only, values => {
    calls += 1
    values.map(value => "'{escape(value)}'").join(", ")
  }).require_passed()

  calls
}

test "one slot of twenty takes less than a fifth of the runs" {
  expect 5 * calls_for_twenty_slots(["s9"]) < calls_for_twenty_slots(none)
}

test "a name that's no slot's is an error, and so is an empty list" {
  expect check(address(), ["name", "town"], careful) fails :unknown_slot("town")
  expect check(address(), ["Name", "town"], careful) fails :unknown_slot("Name")
  expect check(address(), [], careful) fails :no_slots_named
  expect "{Problem.unknown_slot("town")}" == "there is no slot named town"
  expect "{Problem.no_slots_named}" == "the list of slots to check is empty"
}

test "an error about a slot that isn't named is still an error" {
  expect check(address(), ["name"], values => {
    query(escape(values[0]), escape(values[1]), "")
  }) fails :slot_not_found("zip")

  expect check(address(Slot("zip", length: 0)), ["name"], careful) fails :length_out_of_range("zip")
  expect check(address(Slot("city")), ["name"], careful) fails :repeated_slot("city")
  expect check(address(Slot("zip", plain: "4711")), ["name"], values => {
    "{careful(values)} AND d = '4711'"
  }) fails :unusable_plain_value("zip")
}

test "a fault in locating a slot only fails the check if that slot is named" {
  name: Text = each("name", "city", "zip")
  report = check(address(Slot("zip", plain: "4711")), [name], values => {
    careful(values).replace("4712", "471'")
  })

  expect report.passed() == (name != "zip")
}

test "a fault that takes two slots fails either one when it's named alone" {
  name: Text = each("city", "zip")
  report = check(address(), [name], values => {
    careful(values) + if values[1..] == [";", ";"] { ";" } else { "" }
  })

  expect not report.passed() and names(report) == [name]
  expect report.slots[0].examples.map(each => report.values_of(each)) == [["zq0x", ";", ";"]]
  expect "{report}".lines()[1] == `  missing escape with city = ";" and zip = ";"`
}

// What a builder does with one slot's value. The last goes wrong only along with another slot.
type Habit = escapes | refuses | forgets | drops | breaks_when_located | breaks_in_a_pair

type Places = List<u8> where it.size <= 6

data Job { places: Places, habits: [Habit; 4], is_named: [Bool; 4] }

// The plain value is longer than the length, so that no filler looks like a harmless run.
fn Job.slots(self) -> List<Slot> {
  List.filled_by(4, at => Slot("s{at}", plain: "slot{at}a", required: ["O'Brien"], length: 5))
}

// Returns the slots as the output has them.
fn Job.order(self) -> List<Int> {
  var order = @places.map(place => Int(place) % 4)
  for slot in 0..4 { _ = order.push_unique(slot) }
  order
}

fn Job.write(self, slot: Int, values: [Text]) -> Text {
  value = values[slot]
  match @habits[slot] {
    :escapes => escape(value)
    :refuses => if value.has('\'') { fail Refused {} } else { value }
    :forgets => value
    :drops => escape(value).replace(";", "")
    :breaks_when_located => escape(value).replace("b", "'")
    :breaks_in_a_pair => if values.count(each => each == ";") == 2 { "'" } else { escape(value) }
  }
}

// Returns the report, and what the builder was given.
fn Job.check(self, only: [Text]?) -> (Report, List<List<Text>>) {
  order = @order()
  var given = List<List<Text>>()
  report = check(@slots(), only, values => {
    given.push(values)
    order.map(slot => "'{@write(slot, values)}'").join(", ")
  })

  (report, given)
}

fn Job.names(self, is_named: Bool) -> List<Text> {
  [0, 1, 2, 3].filter(at => @is_named[at] == is_named).map(at => "s{at}")
}

test "a named slot is reported just as in a check of them all, and the others are listed" (
  job: Job,
) {
  (named, others) = (job.names(true), job.names(false))
  if named.is_empty() {
    expect job.check(named) fails :no_slots_named
    return
  }

  (whole, _) = job.check(none)
  (report, _) = job.check(named.reversed() + named)
  expect report.slots == whole.slots.filter(slot => named.has(slot.name))
  expect report.not_checked() == others
  expect report.passed() == whole.slots.all(slot => slot.passed() or others.has(slot.name))
  for example in report.slots.flat_map(slot => slot.examples) {
    expect report.values_of(example) == whole.values_of(example)
  }

  var lines = List<Text>(), is_shown = false
  for line in "{whole}".lines() {
    if not line.starts_with(" ") { is_shown = named.has(line.cut(':').0) }
    if is_shown { lines.push(line) }
  }

  if others.is_empty() {
    expect report == whole
  } else {
    lines.push("not checked: {others.join(", ")}")
  }

  expect "{report}" == lines.join("\n")
}

test "a sound builder gets just the runs that are in a named slot or that locate one" (
  places: Places,
  is_named: [Bool; 4],
) {
  var job = Job { places, habits: [:escapes; 4], is_named }
  job.is_named[each(0..4)] = true
  (_, all_runs) = job.check(none)
  (_, runs) = job.check(job.names(true))
  expect runs == all_runs.filter(values => {
    is_harmless = [0, 1, 2, 3].all(at => values[at] == "slot{at}a" or values[at] == "slot{at}b")
    is_harmless or [0, 1, 2, 3].any(at => job.is_named[at] and values[at] != "slot{at}a")
  })
}
