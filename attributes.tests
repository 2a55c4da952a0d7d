type Measure = size | height | careless | persistent | hen | egg | omelette

fn measure(edit at: Context<Text, Measure, Int>, attribute: Measure) -> Int {
  children = at.tree.children(at.node)
  match attribute {
    :size => 1 + at.get_all(children.map(node => Slot { node, attribute })).sum()
    :height => 1 + (children.map(child => at.get(child, :height)).max() else 0)
    :careless => at.get(at.node, :size) catch _ {
      at.get(at.node, :height) catch _ { -1 }
    }
    :persistent => at.own(:size) catch _ {
      others = [Measure.height, :hen].map(other => Slot { node: at.node, attribute: other })
      at.get_all(others).sum() catch _ { -1 }
    }
    :hen | :omelette => at.get(at.node, :egg)
    :egg => at.get(at.node, :hen)
  }
}

const book = Node(0)
const chapter = Node(1)
const section = Node(2)
const appendix = Node(3)

fn outline() -> Tree<Text> {
  var pages = Tree<Text>.new()
  _ = pages.add("book")
  _ = pages.add_child(book, "chapter")
  _ = pages.add_child(chapter, "section")
  _ = pages.add_child(book, "appendix")
  pages
}

test "an attribute is computed from those that it asks for" {
  var facts = Evaluator.new(outline(), measure)
  expect facts.get(book, :size) == 4 and facts.get(book, :height) == 3
}

test "only what's needed is computed, and it's remembered" {
  var facts = Evaluator.new(outline(), measure)
  expect facts.peek(chapter, :size) is none
  expect facts.get(chapter, :size) == 2
  expect facts.peek(chapter, :size) == 2 and facts.peek(section, :size) == 1
  expect facts.peek(appendix, :size) is none and facts.peek(chapter, :height) is none
}

test "a rule that catches Waiting still gets the real answer, and computes nothing extra" {
  var facts = Evaluator.new(outline(), measure)
  expect facts.get(book, :careless) == 4 and facts.peek(book, :height) is none
}

test "a batch that's asked for after catching Waiting isn't computed, and can't fail the rule" {
  var facts = Evaluator.new(outline(), measure)
  expect facts.get(book, :persistent) == 4 and facts.peek(book, :height) is none
}

fn hen_and_egg() -> Problem<Measure> {
  :cycle(Frozen.of([Slot { node: book, attribute: :hen }, Slot { node: book, attribute: :egg }]))
}

test "a cycle is reported alike wherever it's entered, without the slots that only lead to it" {
  var facts = Evaluator.new(outline(), measure)
  for _ in 0..2 {
    expect facts.get(book, each(:hen, :egg, :omelette)) fails problem and problem == hen_and_egg()
  }

  expect facts.peek(book, :hen) is none and facts.get(book, :size) == 4
}

expect "{hen_and_egg()}" == "undeclared cycle: hen at node 0 -> egg at node 0 -> hen at node 0"
