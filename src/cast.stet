// The names of the singers and the listeners, who are the same on every lake.
import ./round { Singer }

const singers = ["Ada", "Ben", "Cleo", "Dev", "Eli"]
const listeners = ["Miller", "Angler", "Shepherd", "Hermit", "Heron"]

pub fn singer_name(singer: Singer) -> Str { singers[singer] }

// The initial that stands for a singer on the map.
pub fn letter(singer: Singer) -> Str { singers[singer][..1] }

// Finds a singer by their name or their initial.
pub fn singer_called(word: Str) -> Singer? {
  try singers.find_where(name => {
    word.equals_no_case_ascii(name) or word.equals_no_case_ascii(name[..1])
  })
}

// Listeners are counted from 0 here, and from 1 on the map.
pub fn listener_name(index: Size) -> Str {
  require index < listeners.size

  listeners[index]
}

expect singer_called(each("c", "C", "cleo", "Cleo")) == 2
expect singer_called(each("", "cl", "f")) is none
