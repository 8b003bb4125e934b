// The numbers that show a reader each message's place in a series.

part proofs/numbering

import ./record { Part }

pub fn number(place: Size, count: Size) -> Text {
  claim result.bytes == written_number(place, count)
  claim result.char_count() == number_length(place, count)

  proof number_is_counted(place, count)
  "({place}/{count}) "
}

pub fn with_number(take record: Part, place: Size, count: Size) -> Part {
  claim is_prefixed(result, written_number(place, count), old record)

  Part { ..record, text: number(place, count) + record.text }
}

// What the claims mean by a number.

pub spec fn written_number(place: Int, count: Int) -> List<u8> {
  ['('] + signed_decimal(place) + ['/'] + signed_decimal(count) + [')', ' ']
}

pub spec fn number_length(place: Int, count: Int) -> Int {
  digit_count(place) + digit_count(count) + 4
}

pub spec fn digit_count(figure: Int) -> Int {
  decreases figure
  claim result >= 1

  if figure < 10 { 1 } else { 1 + digit_count(figure / 10) }
}

// `sent` is the record with this at the very start of its own text, and with no other change.
pub spec fn is_prefixed(sent: Part, prefix: [u8], record: Part) -> Bool {
  sent.text.bytes == prefix + record.text.bytes
    and sent.kind == record.kind
    and sent.children == record.children
    and sent.is_essential == record.is_essential
}
