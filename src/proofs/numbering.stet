// How much room a number takes, and that it changes nothing else about a message.

part of numbering

import ../essentials { is_subsequence, protected_text, subsequences_join }
import ../meaning { tree_of }
import ../receiver { Receiver }

proof fn digits_are_counted(figure: Int) {
  require figure >= 0
  decreases figure
  claim signed_decimal(figure).char_count() == digit_count(figure)

  if figure >= 10 { digits_are_counted(figure / 10) }
}

pub proof fn number_is_counted(place: Int, count: Int) {
  require place >= 0, count >= 0
  claim written_number(place, count).char_count() == number_length(place, count)
  claim is_utf8(written_number(place, count))

  // The rest is the two brackets, the slash and the space.
  digits_are_counted(place)
  digits_are_counted(count)
}

pub proof fn digits_rise(small: Int, large: Int) {
  decreases max(large, 0)
  claim if small <= large { digit_count(small) <= digit_count(large) }

  if large >= 10 { digits_rise(small / 10, large / 10) }
}

// The room that's reserved for a prefix is just what it takes for the receiver to support it.
pub proof fn room_is_exact(receiver: Receiver, sent: Part, prefix: [u8], record: Part) {
  require is_prefixed(sent, prefix, record)
  claim receiver.accepts(sent)
    == (receiver.accepts(record) and receiver.leaves_room(record, prefix.char_count()))
}

pub proof fn prefix_keeps_text(said: [Int], sent: Part, prefix: [u8], record: Part) {
  require is_prefixed(sent, prefix, record), is_utf8(prefix)
  require is_subsequence(said, protected_text(tree_of(record, false)))
  claim is_subsequence(said, protected_text(tree_of(sent, false)))

  subsequences_join([], utf8_chars(prefix), said, protected_text(tree_of(record, false)))
}
