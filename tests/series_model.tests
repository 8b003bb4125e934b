// A slow model of sending several messages, which tries every set of cuts. Where the package finds
// a stretch by the paths of its cuts, this numbers the record's words and takes a range of them.

import fallbacks { Cut, CutCosts, Loss, NoFit, Part }
import ./model { part_at }
import ./table_model { InSeries, Price, free, patient_chain, plus }
import ./worlds { World }

// A word with the spaces after it, or an innermost part that has no words.
data Word { path: List<Size>, text: Text, chars_before: Size }

fn words_in(part: Part, path: [Size]) -> List<Word> {
  var words = List<Word>()
  for position, child in part.children { words.append(words_in(child, path + [position])) }
  if part.children.size > 0 { return words }

  var word = Word { path, text: "", chars_before: 0 }
  for at, char in part.text.char_list() {
    so_far = spaced(word.text)
    if so_far.ends_with(" ") and so_far.replace(" ", "") != "" and spaced("{char}") != " " {
      words.push(word)
      word = Word { path, text: "", chars_before: at }
    }

    word.text.push_char(char)
  }

  words + [word]
}

fn spaced(text: Str) -> Text {
  text.replace("\n", " ").replace("\r", " ").replace("\t", " ")
}

// Returns the cut between two neighboring words, if it's allowed.
fn cut_between(record: Part, costs: CutCosts, earlier: Word, later: Word) -> Cut? {
  var path = List<Size>(), cost = Int(try costs.get(record.kind))
  for level, position in later.path {
    kind = part_at(record, path).kind
    if earlier.path[level] != position {
      return Cut { path, kind, offset: position, unit: :children, cost }
    }

    path.push(position)
    cost += try costs.get(part_at(record, path).kind)
  }

  Cut {
    path,
    kind: part_at(record, path).kind,
    offset: later.chars_before,
    unit: :characters,
    cost,
  }
}

// What a stretch has of the original part at `path`.
pub data Share { own: Part, path: List<Size>, is_cut: Bool, children: List<Share> }

fn share_of(part: Part, path: [Size], words: [Word], from: Size, to: Size) -> Share? {
  held = words[from..to].filter(word => is_under(word, path))
  if held.is_empty() { return none }

  is_first = not words[..from].any(word => is_under(word, path))
  var text = if is_first { copy part.text } else { "" }, children = List<Share>()
  if part.children.is_empty() { text = held.map(word => word.text).join("") }
  for position, child in part.children {
    if share_of(child, path + [position], words, from, to) is some(share) { children.push(share) }
  }

  is_cut = held.size < words.count(word => is_under(word, path))
  Share { own: Part { ..part, text, children: [] }, path, is_cut, children }
}

fn is_under(word: Word, path: [Size]) -> Bool { word.path.first_items(path.size) == path }

fn Share.record(self) -> Part {
  Part { ..@own, children: @children.map(child => child.record()) }
}

fn Share.cut_paths(self, path: [Size]) -> List<List<Size>> {
  var paths = List<List<Size>>()
  if @is_cut { paths.push(path) }
  for position, child in @children { paths.append(child.cut_paths(path + [position])) }
  paths
}

// Returns what the losses make of this share, going by their original paths, and prices those used.
pub fn Share.after(self, losses: [Loss], is_in_essential: Bool, edit paid: Price) -> List<Part> {
  is_covered = is_in_essential or @own.is_essential
  children = @children.flat_map(child => child.after(losses, is_covered, edit paid))
  var parts: List<Part> = [Part { ..@own, children }]
  for loss in losses.filter(it => it.path == @path) {
    expect not (@is_cut and loss.substitute.change is :drop)
    parts =
      model.change(parts[0], is_in_essential, loss.substitute) else panic("a loss can't be used")
    paid = plus(paid, (loss.substitute.cost, 1, Int(parts.is_empty())))
  }

  parts
}

// One set of cuts, with the stretches between them.
pub data Choice {
  cuts: List<Cut> = [],
  stretches: List<Share> = [],
  ends: List<Int> = [],
  price: Price = free,
}

// The lowest wins. The parts of a rank after the cost settle ties.
pub fn Choice.rank(self) -> (Int, Int, Int, Int, List<Int>) {
  (@price.0, @stretches.size, @price.1, @price.2, @ends.map(end => -end))
}

fn Share.world(self, whole: World) -> World { World { ..whole, record: @record() } }

fn Share.in_series(self, number: Str) -> InSeries { InSeries { cut_paths: @cut_paths([]), number } }

pub fn number_of(place: Int, count: Int) -> Text {
  if count == 1 { "" } else { "({place}/{count}) " }
}

// Returns every set of cuts that makes the record fit, in any number of messages.
pub fn choices(world: World, costs: CutCosts, is_numbered: Bool) -> List<Choice> fails NoFit {
  var trial = Trial { world, costs, words: words_in(world.record, []) }
  end = trial.words.size

  // With numbers, each count is guessed in turn, and kept for the choices that bear it out.
  var found = List<Choice>()
  for count in 1..=if is_numbered { end } else { 1 } {
    found.append(trial.reaching(count)[end].filter(it => not is_numbered or it.ends.size == count))
  }

  if found.is_empty() {
    named = if is_numbered { trial.fault(2) else trial.fault(10) } else { trial.fault(1) }
    fail named else panic("these records have fewer than 100 words")
  }

  found
}

type Trial {
  world: World,
  costs: CutCosts,
  words: List<Word>,
  // Each stretch's lowest price, by its two ends and the length of its number.
  prices: Map<(Size, Size, Size), Price?> = Map(),
}

// Returns the choices that end before each word and after the last, if the numbers show this count.
fn Trial.reaching(edit self, count: Int) -> List<List<Choice>> {
  var reaching = List.filled(@words.size + 1, List<Choice>())
  reaching[0].push(Choice {})
  for to in 1..=@words.size {
    var cuts = List<Cut>()
    if to < @words.size { cuts.push(@cut_before(to) else continue) }

    for from in 0..to {
      stretch = stretch_of(@world.record, @words, from, to)
      for it in copy reaching[from] {
        price = @price(from, to, number_of(it.ends.size + 1, count)) else continue
        reaching[to].push(Choice {
          cuts: it.cuts + cuts,
          stretches: it.stretches + [stretch],
          ends: it.ends + [to],
          price: plus(plus(it.price, price), (cuts.sum(cut => cut.cost), 0, 0)),
        })
      }
    }
  }

  reaching
}

fn Trial.cut_before(self, word: Size) -> Cut? {
  cut_between(@world.record, @costs, @words[word - 1], @words[word])
}

fn Trial.price(edit self, from: Size, to: Size, number: Str) -> Price? {
  @prices.get_or_insert_by((from, to, number.size), () => {
    stretch = stretch_of(@world.record, @words, from, to)
    table_model.lowest_price(stretch.world(@world), patient_chain, stretch.in_series(number))
  })
}

fn stretch_of(record: Part, words: [Word], from: Size, to: Size) -> Share {
  share_of(record, [], words, from, to) else panic("a stretch has at least one word")
}

// Returns none if the whole record can be sent with numbers that show this count.
fn Trial.fault(edit self, count: Int) -> NoFit? {
  reaching = @reaching(count)
  sent = reaching.find_last_where(it => not it.is_empty()) else 0
  if sent == @words.size { return none }

  best = reaching[sent].min_by(it => it.rank()) else panic("this word was reached")
  can_cut = List.filled_by(@words.size - 1, at => @cut_before(at + 1)).any(it => it is not none)
  number = if can_cut { number_of(best.ends.size + 1, count) } else { "" }
  rest = stretch_of(@world.record, @words, sent, @words.size)
  var named = copy rest
  for position in table_model.fault(rest.world(@world), rest.in_series(number)) {
    named = copy named.children[position]
  }

  NoFit { path: named.path, kind: named.own.kind }
}
