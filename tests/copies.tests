// A slot never passes if one of its values was written as it is and read as something else, even in
// a place where that spoils the plain value too.

import structure_guard { Problem, Refused, Report, Slot, Token }
import ./form
import ./markup

fn is_phone(value: Str) -> Bool {
  digits = value.strip_prefix("+") else return false
  7 <= digits.size <= 15 and digits.bytes.all(byte => byte.is_digit())
}

fn check_phone(required: [Text], write: fn(Str) -> Text) -> Report {
  slot = Slot("phone", plain: "+15550100", required: required)
  structure_guard.check([slot], form.symbols, values => {
    if not is_phone(values[0]) { fail Refused {} }
    write(values[0])
  }, form.tokenize, form.decode)
}

const london: List<Text> = ["+442079460000"]

test "a phone number that's escaped once and then written as it is lacks an escape" {
  required = each<List<Text>>(london, [])
  report = check_phone(required, phone => "to={phone.percent_encode()}&notify={phone}")
  expect not report.passed() and report.slots[0].intact == 0
  for example in report.slots[0].examples {
    phone = example.fills[0].value
    expect example.kind == :missing_escape and is_phone(phone)
    expect example.symptom == :wrong_value(phone, phone.replace("+", " "))
  }
}

test "it passes if its second copy is escaped too, or is only its digits" {
  (template, refused) = each(("to=$p&notify=$p", 895), ("to=$p&digits=$d", 645))
  report = check_phone(london, phone => {
    template.replace("$p", phone.percent_encode()).replace("$d", phone[1..])
  })

  expect "{report}" == "phone: passed (1 intact, {refused} refused, 0 faulty)"
}

test "it's an error if the only copy is the one that's written as it is" {
  expect check_phone(london, phone => "notify={phone}") fails :slot_not_found("phone")
}

// A page has two fields, $1 and $2. Each of the `marks` is read as something else unless it's
// escaped. In the last two notations, that can end the field.
table Notation | page: Str          | marks: List<Text> {
  form         | "a=$1&b=$2"        | ["+", "%41", "&c="]
  html         | `<a b="$1">$2</a>` | ["&lt;", "&amp;", "<i>"]
  quoted       | "$1,$2,end"        | [",", "\\\\", "\\,"]
  commented    | "$1\n$2\nend"      | ["#", "\n", "%23"]
}

fn Notation.escape(self, value: Str) -> Text {
  match self {
    :form => form.escape(value)
    :html => markup.escape(value)
    :quoted => value.replace("\\", "\\\\").replace(",", "\\,")
    :commented => value.percent_encode()
  }
}

fn Notation.tokenize(self, text: Str) -> List<Token>? {
  match self {
    :form => form.tokenize(text)
    :html => markup.tokenize(text)
    :quoted => unquoted_fields(text)
    :commented => text.split('\n').map(line => Token { kind: "line", text: line.cut('#').0 })
  }
}

// This tokenizer takes the backslashes out as it goes, so its tokens aren't as they were written.
fn unquoted_fields(line: Str) -> List<Token>? {
  var fields: List<Text> = [""], rest = line
  while rest.next_char() is some(char) {
    if char == ',' {
      fields.push("")
    } else {
      fields[fields.size - 1].push_char(if char == '\\' { try rest.next_char() } else { char })
    }
  }

  fields.map(text => Token { kind: "field", text })
}

fn Notation.decode(self, token: Token) -> Text? {
  match self {
    :form => form.decode(token)
    :html => markup.decode(token)
    :quoted => token.text
    :commented => token.text.percent_decode()
  }
}

// `write` returns the two fields.
fn Notation.check(self, slot: Slot, write: fn(Str) -> (Text, Text) fails Refused) -> Report {
  structure_guard.check(
    [slot],
    ["|"],
    values => {
      (first, second) = write(values[0])
      @page.replace("$1", first).replace("$2", second)
    },
    text => @tokenize(text),
    token => @decode(token),
    2,
  )
}

// Where the value is escaped, at $e, and where it's written as it is, at $v. $n is its size.
table Layout | first: Str | second: Str {
  apart      | "$e"       | "$v"
  in_text    | "$e"       | "to$vnow"
  with_size  | "$e"       | "$n.$v.$n"
  twice      | "$e"       | "$v.$v"
  one_token  | "it"       | "$e.$v"
  touching   | "it"       | "$e$v"
}

fn Notation.fields(self, layout: Layout, value: Str, bare: Str) -> (Text, Text) {
  fields = [layout.first, layout.second].map(field => {
    field.replace("$e", @escape(value)).replace("$v", bare).replace("$n", "{value.size}")
  })

  (fields[0], fields[1])
}

test "a bare copy lacks an escape wherever it is, and however few values the builder takes" {
  notation = each(Notation.all)
  layout = each(Layout.all)
  plain = each("p$q", "$q", "7$").replace("$", each(notation.marks))
  takes_others = each(true, false)
  report = notation.check(Slot("s", plain), value => {
    if value != plain and (not takes_others or value.size != plain.size) { fail Refused {} }
    notation.fields(layout, value, value)
  })

  expect report.slots[0].examples.any(example => example.kind == :missing_escape)
}

test "so does one that's only bare for one value, whichever value that is" {
  notation = each(Notation.all)
  mark = each(notation.marks)
  slot = Slot("s", plain: "p{mark}q", required: ["r{mark}s"])
  unlucky = each("p{mark}q", "p{mark}r", "r{mark}s")
  layout = each(Layout.apart, Layout.in_text, Layout.with_size)
  report = notation.check(slot, value => {
    if value.size != unlucky.size { fail Refused {} }
    notation.fields(layout, value, if value == unlucky { value } else { "other" })
  })

  expect report.slots[0].examples.any(example => example.kind == :missing_escape)
}

test "so does a copy in a comment, but only if it breaks out" {
  (plain, breaks_out) = each(("p\nq", true), ("p#q", false), ("p%41q", false))
  report = Notation.commented.check(Slot("s", plain), value => {
    if value.size != plain.size { fail Refused {} }
    (Notation.commented.escape(value), "it # {value}")
  })

  expect report.passed() != breaks_out
  expect report.slots[0].examples.all(example => example.kind == :missing_escape)
}

// Values are made of what escapes are made of, so that they often turn up in the output by chance.
const scraps: List<Text> = ["%", "2", "0", "5", "+", " ", "&", "amp", ";", "a", "<", "\\", ",", "#"]

type Picks = List<u8> where 1 <= it.size <= 3

fn spell(picks: Picks) -> Text {
  picks.map(pick => Text(scraps[Int(pick) % scraps.size])).join("")
}

test "a builder that escapes all that it writes isn't blamed, whatever its escapes spell" (
  plain: Picks,
  required: Picks,
  fixed: Picks,
) {
  expect_no_blame(each(Notation.all), spell(plain), spell(required), spell(fixed))
}

test "nor is one whose template has a value in its syntax or its escapes" {
  expect_no_blame(:html, "<", "%", "%")
  expect_no_blame(:form, "%%", "+", "%")
  expect_no_blame(:quoted, "%%", "\\", ",")
  expect_no_blame(:form, "26", "25", "a")
}

test "a builder that takes just one mark is only blamed for a copy that's in data" {
  (notation, plain) = each((Notation.html, "<"), (:html, ">"), (:quoted, ","), (:form, "+"))
  is_bare = notation == :form
  report = notation.check(Slot("s", plain), value => {
    if value != plain { fail Refused {} }
    notation.fields(:in_text, value, if is_bare { value } else { notation.escape(value) })
  })

  expect report.passed() != is_bare
}

fn expect_no_blame(notation: Notation, plain: Text, required: Text, fixed: Str) {
  report = notation.check(Slot("s", plain, required: [required]), value => {
    if value.has('|') { fail Refused {} }
    (notation.escape(value), notation.escape("{fixed}{"x".repeat(value.size)} & 5%"))
  }) catch Problem(problem) {
    expect problem is :unusable_plain_value(_)
    return
  }

  report.require_passed()
}
