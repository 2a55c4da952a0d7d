#!/bin/sh
# Releases and runs a program outside the package, for several types of attribute.
set -eu

package=$(pwd)
work=$(mktemp -d)
trap 'rm -rf "$work"' EXIT
stet new "$work/app" tool > /dev/null
cd "$work/app"
rm src/*
stet add "$package" me/attributes > /dev/null

# Takes the program's attributes apart from `size`, and Evaluator or Editor.
release() {
  echo "$2: $1"
  cat > src/main.stet <<END
import me/attributes { Context, Tree }
import me/attributes$([ "$2" = Editor ] && echo /editor) as facts { $2 }

pub data Name { module: Text, name: Text }
pub type Scope = global | named(Text)
type Attribute = $1 | size

fn rule(edit _at: Context<Text, Attribute, Int>, _attribute: Attribute) -> Int { 1 }

fn main() {
  var tree = Tree<Text>.new()
  root = tree.add("")
  var sizes = $2.new(tree, rule)
  $([ "$2" = Editor ] && echo 'sizes.replace(root, "edited")')
  Console.print("{sizes.get(root, :size)}")
}
END
  stet release > "$work/log" 2>&1 || { cat "$work/log"; exit 1; }
  [ "$(out/main)" = 1 ]
}

for attributes in \
  'type_of(Text) | value_of(Text)' \
  'width(Text, Int)' \
  'width(Name)' \
  'width(Scope)' \
  'width(Int?)' \
  'width(Text?)' \
  'width(attributes.Node?)' \
  'call(Text, List<Text>) | field(Name, Int?)'
do
  release "$attributes" Evaluator
  release "$attributes" Editor
done
