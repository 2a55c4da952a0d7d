// README.md's first rule and its tree.
import attributes { Context, Tree }
import ./trees { with_children }

pub type Count = words | word_offset

pub fn count(edit at: Context<Text, Count, Int>, attribute: Count) -> Int {
  match attribute {
    :words => at.item().words().count() + at.children(:words).sum()
    :word_offset => {
      before = at.previous(:word_offset) else return at.parent(:word_offset) else 0
      before + (at.previous(:words) else 0)
    }
  }
}

pub fn story() -> Tree<Text> { with_children<Text>("", ["It was a dark night", "The end"]) }
