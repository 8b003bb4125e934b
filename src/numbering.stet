// The numbers that show a reader each message's place in a series.

import ./record { Part }

pub fn number(place: Size, count: Size) -> Text { "({place}/{count}) " }

pub fn with_number(take record: Part, place: Size, count: Size) -> Part {
  Part { ..record, text: number(place, count) + record.text }
}
