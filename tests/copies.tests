// A slot never passes if one of its values was written as it is and read as something else, even in
// a place where that spoils the plain value too.

import structure_guard { FaultKind, Refused, Report, Slot, Token }
import ./form

fn is_phone(value: Str) -> Bool {
  digits = value.strip_prefix("+") else return false
  7 <= digits.size <= 15 and digits.bytes.all(byte => byte.is_digit())
}

fn check_phone(required: [Text], write: fn(Str) -> Text) -> Report {
  slot = Slot("phone", plain: "+15550100", required: required)
  structure_guard.check([slot], form.symbols, values => {
    if not is_phone(values[0]) { fail Refused {} }
    write(values[0])
  }, form.tokenize, form.decode)
}

const london: List<Text> = ["+442079460000"]

test "a phone number that's escaped once and then written as it is lacks an escape" {
  required = each<List<Text>>(london, [])
  report = check_phone(required, phone => "to={phone.percent_encode()}&notify={phone}")
  expect not report.passed() and report.slots[0].intact == 0
  for example in report.slots[0].examples {
    phone = example.fills[0].value
    expect example.kind == :missing_escape and is_phone(phone)
    expect example.symptom == :wrong_value(phone, phone.replace("+", " "))
  }
}

test "it passes if its second copy is escaped too, or is only its digits" {
  (template, refused) = each(("to=$p&notify=$p", 895), ("to=$p&digits=$d", 645))
  report = check_phone(london, phone => {
    template.replace("$p", phone.percent_encode()).replace("$d", phone[1..])
  })

  expect "{report}" == "phone: passed (1 intact, {refused} refused, 0 faulty)"
}

test "it's an error if the only copy is the one that's written as it is" {
  expect check_phone(london, phone => "notify={phone}") fails :slot_not_found("phone")
}
