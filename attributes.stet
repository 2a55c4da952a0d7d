// Computes the attributes of a tree's nodes on demand.

pub module

import ./tree

pub type Node = tree.Node
pub type Tree<Item> = tree.Tree<Item>
