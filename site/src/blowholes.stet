// What tells one blowhole from another. They take these in order, from the left.

pub table Badge | letter: Str | color: Literal {
  amber         | "A"         | "#ffc857"
  pink          | "B"         | "#ff9cc2"
  mint          | "C"         | "#74e6b4"
  violet        | "D"         | "#bfa6ff"
  lime          | "E"         | "#d6ef6e"
}

pub fn badge(blowhole: Int) -> Badge { Badge.all[blowhole] }
