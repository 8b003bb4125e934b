// Sends series for the tests and the scripts, and reads what comes back.

import fallbacks { CutCosts, MessageCount, Part, Receiver, Series, Substitute, adapt_series }

// What a user declares once for every series. No field has a default, so that each file of tests
// shows all that it sends with.
pub data Sender { substitutes: List<Substitute>, cut_costs: CutCosts, is_numbered: Bool }

// Uses these substitutes and costs of cutting, on top of the sender's own.
pub fn Sender.send(
  self,
  record: Part,
  receiver: Receiver,
  most: MessageCount = 5,
  more: [Substitute] = [],
  cutting: [(Text, u32)] = [],
) -> Series {
  var costs = copy @cut_costs
  for (kind, cost) in cutting { costs[kind] = cost }
  adapt_series(record, receiver, @substitutes + more, costs, most, @is_numbered)
}

// Each message's own text, and the total cost.
pub fn said(series: Series) -> (List<Text>, Int) {
  (series.messages.map(it => it.record.text), series.cost())
}

pub fn printed_cuts(series: Series) -> List<Text> { series.cuts.map(cut => "{cut}") }
