#!/bin/sh
# Releases and runs a program outside the package, for several types of attribute.
#
# A proof's search may fail on a type that nobody has tried. So a program that claims nothing
# mustn't have to prove any of the package's claims, whatever its types are. With --claim, it has a
# claim that rests on the package's, so that those are proved again for each type.
set -eu

claim=
if [ "${1-}" = --claim ]; then claim='prove sizes.peek(root, :size) == size'; fi

package=$(pwd)
work=$(mktemp -d)
trap 'rm -rf "$work"' EXIT
stet new "$work/app" tool > /dev/null
cd "$work/app"
rm src/*
stet add "$package" me/attributes > /dev/null

# Takes the program's attributes apart from `size`, and Evaluator or Editor.
release() {
  echo "$2: $1"
  cat > src/main.stet <<END
import me/attributes { Context, Tree }
import me/attributes$([ "$2" = Editor ] && echo /editor) as facts { $2 }

pub data Name { module: Text, name: Text }
pub type Scope = global | named(Text)
pub type Price = Decimal(2)
type Attribute = $1 | size

fn rule(edit _at: Context<Text, Attribute, Int>, _attribute: Attribute) -> Int { 1 }

fn main() {
  var tree = Tree<Text>.new()
  root = tree.add("")
  var sizes = $2.new(tree, rule)
  $([ "$2" = Editor ] && echo 'sizes.replace(root, "edited")')
  size = sizes.get(root, :size)
  $claim
  Console.print("{size}")
}
END
  stet release > "$work/log" 2>&1 || { cat "$work/log"; exit 1; }
  [ "$(out/main)" = 1 ]
  [ -n "$claim" ] || grep -q '^claims: [0-9]*, not proved here' out/main.report || {
    echo "the release proved the package's claims again"
    exit 1
  }
}

for attributes in \
  'width' \
  'type_of(Text) | value_of(Text)' \
  'width(Text, Int)' \
  'width(Name)' \
  'width(Scope)' \
  'width(Int?)' \
  'width(Text?)' \
  'width(attributes.Node?)' \
  'call(Text, List<Text>) | field(Name, Int?)' \
  'price(Price, Char) | flag(Bool, u8) | path(List<Scope>, List<List<Name>>)'
do
  release "$attributes" Evaluator
  release "$attributes" Editor
done
