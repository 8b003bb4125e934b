// Records of many lines that have to share limited room. They're too large for the model, but
// simple enough that a table of every count and length gives the lowest cost.

import fallbacks { Part, Receiver, Substitute, Support }
import random

const kind_count = 10
const shortened_chars = 6

pub data Knapsack { lines: List<Line>, max_lines: Size, max_chars: Size, prices: List<Prices> }

pub data Line { kind: Size, chars: Size, is_essential: Bool }
pub data Prices { shorten: u32, drop: u32 }

pub fn Knapsack.new(seed: Int, size: Size, max_lines: Size, max_chars: Size) -> Knapsack {
  var rng = random.new(seed)
  prices = List.filled_by(kind_count, _ => {
    Prices { shorten: u32(rng.below(20)), drop: u32(rng.below(60)) }
  })

  lines = List.filled_by(size, _ => {
    Line { kind: rng.below(kind_count), chars: rng.below(30), is_essential: rng.chance(0.02) }
  })

  Knapsack { lines, max_lines, max_chars, prices }
}

// The lines come in sections, which cost nothing to unwrap.
pub fn Knapsack.record(self) -> Part {
  parts = @lines.map(line => {
    Part { kind: "{line.kind}", text: "x".repeat(line.chars), is_essential: line.is_essential }
  })

  Part.of("message", parts.chunks(@lines.size.isqrt()).map(chunk => Part.of("section", chunk)))
}

pub fn Knapsack.receiver(self) -> Receiver {
  holds = List.filled_by(kind_count, kind => "{kind}")
  var kinds = Map.of(holds, kind => (copy kind, Support {}))
  kinds["message"] = Support { holds, max_children: @max_lines }
  Receiver { roots: ["message"], kinds, max_total_chars: @max_chars }
}

pub fn Knapsack.substitutes(self) -> List<Substitute> {
  var substitutes: List<Substitute> = [Substitute.unwrap("section", cost: 0)]
  for kind, prices in @prices {
    substitutes.push(Substitute.shorten("{kind}", keep: shortened_chars - 1, cost: prices.shorten))
    substitutes.push(Substitute.drop("{kind}", cost: prices.drop))
  }

  substitutes
}

pub fn Knapsack.lowest_cost(self) -> Int? {
  // best[count][chars] is the lowest cost of the lines so far, given that much room.
  var best = List.filled(@max_lines + 1, List<Int?>.filled(@max_chars + 1, 0))
  for line in @lines {
    choices = @choices(line)
    best = List.filled_by(@max_lines + 1, count => List.filled_by(@max_chars + 1, chars => {
      var lowest: Int? = none
      for (lines_used, chars_used, cost) in choices {
        if lines_used > count or chars_used > chars { continue }
        total = cost + (best[count - lines_used][chars - chars_used] else continue)
        lowest = min(total, lowest else total)
      }

      lowest
    }))
  }

  best[@max_lines][@max_chars]
}

// Each choice is how many lines and characters are left, and what that costs.
fn Knapsack.choices(self, line: Line) -> List<(Int, Int, Int)> {
  var choices: List<(Int, Int, Int)> = [(1, line.chars, 0)]
  if line.is_essential { return choices }

  choices.push((0, 0, @prices[line.kind].drop))
  if line.chars > shortened_chars {
    choices.push((1, shortened_chars, @prices[line.kind].shorten))
  }

  choices
}
