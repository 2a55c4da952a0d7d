// Puts attributes in a fixed order, which `<` doesn't do for a variant.
//
// A cycle has no natural start, and the slot where a request happens to enter it mustn't matter. So
// it starts at whichever of its slots comes first in this order.

// Cases go in the order that they're declared, and then by their values, from first to last. A
// variant or a `data` record needs no line. If you write `precedes` yourself, then of any two
// different values, exactly one has to come first, and a value that precedes another has to precede
// all that the other does. Otherwise the order of requests can change a cycle's chain and values.
pub trait Ranked: Key + Copy + Owned reads { precedes(self, other: Self) -> Bool }

every Index is Ranked {
  fn precedes(self, other: Self) -> Bool { Int(self) < Int(other) }
}

every Decimal is Ranked {
  fn precedes(self, other: Self) -> Bool { @units < other.units }
}

every variant of Ranked is Ranked {
  fn precedes(self, other: Self) -> Bool {
    other_index = match other {
      for case(_) => case.index
    }

    match self {
      for case(values) => {
        case(other_values) = other else return case.index < other_index
        for part in case {
          if values[part] != other_values[part] { return values[part].precedes(other_values[part]) }
        }

        false
      }
    }
  }
}

every record of Ranked is Ranked {
  fn precedes(self, other: Self) -> Bool {
    for part in Self {
      if self[part] != other[part] { return self[part].precedes(other[part]) }
    }

    false
  }
}

every wrapper of Ranked is Ranked {
  fn precedes(self, other: Self) -> Bool {
    for part in Self {
      if self[part] != other[part] { return self[part].precedes(other[part]) }
    }

    false
  }
}

List<T: Ranked> is Ranked {
  fn precedes(self, other: Self) -> Bool {
    for index, item in self {
      other_item = other.get(index) else return false
      if item != other_item { return item.precedes(other_item) }
    }

    @size < other.size
  }
}

Text is Ranked {
  fn precedes(self, other: Self) -> Bool { self < other }
}

Char is Ranked {
  fn precedes(self, other: Self) -> Bool { self < other }
}

Bool is Ranked {
  fn precedes(self, other: Self) -> Bool { self < other }
}

Int is Ranked {
  fn precedes(self, other: Self) -> Bool { self < other }
}

i8 is Ranked {
  fn precedes(self, other: Self) -> Bool { self < other }
}

i16 is Ranked {
  fn precedes(self, other: Self) -> Bool { self < other }
}

i32 is Ranked {
  fn precedes(self, other: Self) -> Bool { self < other }
}

i128 is Ranked {
  fn precedes(self, other: Self) -> Bool { self < other }
}

u8 is Ranked {
  fn precedes(self, other: Self) -> Bool { self < other }
}

u16 is Ranked {
  fn precedes(self, other: Self) -> Bool { self < other }
}

u32 is Ranked {
  fn precedes(self, other: Self) -> Bool { self < other }
}

u64 is Ranked {
  fn precedes(self, other: Self) -> Bool { self < other }
}
