// The kinds of item, attribute and value that a user may bring.
import attributes { Chain, Context, Evaluator, Node, Ranked, Tree }
import attributes/editor { Editor }

type Markup = text(Text) | group(List<Markup>)

// A record with private fields has to lend them.
type Separator { text: Text }
Separator is Ranked { may read }

type Price = Decimal(2)
type View = joined(Separator) | priced(Price, Char)

fn split(markup: read Markup) -> (read Markup, List<read Markup>) {
  var parts = List<read Markup>()
  if markup is :group(children) {
    for child in children { parts.push(child) }
  }

  (markup, parts)
}

fn view(edit at: Context<read Markup, View, Frozen<Text>>, attribute: View) -> Frozen<Text> {
  match attribute {
    :joined(separator) => match at.item() {
      :text(text) => Frozen.of(text)
      :group(_) => Frozen.of(at.children(attribute).map(part => part.value).join(separator.text))
    }
    :priced(price, sign) => at.own(:priced(-price, sign))
  }
}

fn attributes_on(chain: Chain<View>) -> List<View> { chain.value.map(slot => slot.attribute) }

test "a tree can borrow its items, and an attribute can hold a user's own types" {
  page = Markup.group([:text("a"), :group([:text("b"), :text("c")])])
  tree = Tree<read Markup>.unfold<read Markup>(page, (take markup) => split(markup))
  var views = Evaluator.new(tree, view)
  expect views.get(Node(0), :joined(Separator { text: "-" })).value == "a-b-c"
  expect views.get(Node(0), :priced(1.50, '$')) fails :cycle(chain)
    and attributes_on(chain) == [:priced(-1.50, '$'), :priced(1.50, '$')]
}

test "an Editor can be given borrowed items too" {
  page = Markup.group([:text("a"), :text("b")])
  other = Markup.text("c")
  tree = Tree<read Markup>.unfold<read Markup>(page, (take markup) => split(markup))
  var views = Editor.new(tree, view)
  joined = View.joined(Separator { text: "-" })
  expect views.get(Node(0), joined).value == "a-b"
  views.replace(Node(2), other)
  expect views.get(Node(0), joined).value == "a-c"
}
