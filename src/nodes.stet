// The record as the search sees it, and what the search remembers about each of its parts.

part of search

// A part, with what the search needs to know about it.
type Node {
  id: Size,
  kind: Str,
  chars: Amount,
  children: List<Node>,
  // It's essential, or inside a part that is.
  is_protected: Bool,
  // It's protected, or something inside it is.
  has_protected: Bool,
  // It's marked essential itself, and has no text and no children.
  is_wordless: Bool = false,
  // It's a piece of a part that was cut.
  is_cut: Bool,
  // The part that this stands for.
  tree: ProofOnly<Tree>,
}
  claim @kind == @tree.kind and @chars == @tree.text.size
  claim @children.size == @tree.children.size
  claim every at, child in @children { child.tree == @tree.children[at] }
  claim @is_protected == @tree.is_protected and @has_protected == has_protected(@tree)
  claim @is_cut == @tree.is_cut
  claim passes_protection_on(@tree)
  claim if @is_wordless {
    @tree.wordless_kind == @tree.kind and @children.size == 0
  } else {
    @tree.wordless_kind is none
  }

// What has been worked out so far, by each node's id.
type Memo {
  forms: Map<Size, Frozen<List<Form>>> = Map(),
  children: Map<(Size, Slot), Frozen<Frontier>> = Map(),
  // The part that each id stands for.
  trees: ProofOnly<List<Tree>> = proof_only([]),
}

// Returns the node for a whole record, and an empty memo that goes with its ids.
fn root_and_memo(record: Part, cuts: CutDepths) -> (Node, Memo) {
  claim result.0.tree == cut_tree(record, false, cuts) and is_listed(result.0, result.1.trees)
  claim result.1.forms.is_empty() and result.1.children.is_empty()

  var memo = Memo {}, next_id: Size = 0
  root = Node.new(record, false, cuts, edit next_id, edit memo.trees)
  (root, memo)
}

fn Node.new(
  part: Part,
  is_covered: Bool,
  cuts: CutDepths,
  edit next_id: Size,
  edit trees: ProofOnly<List<Tree>>,
) -> Node {
  proved require trees.size == next_id
  claim trees.size == next_id and (old trees).is_prefix_of(trees)
  claim result.tree == cut_tree(part, is_covered, cuts) and is_listed(result, trees)

  is_protected = is_covered or part.is_essential
  var children = List<Node>()
  for at, child in part.children {
    invariant trees.size == next_id and (old trees).is_prefix_of(trees) and children.size == at

    spec before = trees
    inner = cuts.in_child(at, part.children.size)
    node = Node.new(child, is_protected, inner, edit next_id, edit trees)
    prove every it in children { is_listed(it, trees) } by { stays_listed(it, before, trees) }
    children.push(node)
  }

  id = next_id
  next_id += 1
  tree: ProofOnly<Tree> = proof_only(cut_tree(part, is_covered, cuts))

  trees = proof_only(trees + [tree])
  has_protected = is_protected or children.any(child => child.has_protected)
  Node {
    id,
    kind: part.kind,
    chars: part.text.char_count(),
    children,
    is_protected,
    has_protected,
    is_wordless: part.is_essential and part.text.is_empty() and part.children.is_empty(),
    is_cut: cuts.is_cut(),
    tree,
  }
}
