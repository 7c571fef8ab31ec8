// Puts lists into words, for any answer that needs one.
import ./cast
import ./round { Singer }

// Joins items as in "A, B and C".
pub fn in_words(items: [Text]) -> Text {
  require not items.is_empty()

  last = items.size - 1
  if last == 0 { items[0] } else { "{items[..last].join(", ")} and {items[last]}" }
}

// As in "Ada, Ben and Cleo".
pub fn names(singers: [Singer]) -> Text {
  require not singers.is_empty()

  in_words(singers.map(singer => copy cast.singer_name(singer)))
}
