// Reads the lines that the player types.
import ./cast
import ./lake { Spot }
import ./round { Singer }

// The numbers are as they were typed. Their ranges depend on the game.
pub type Command =
  | moor(Singer, Spot, Int?)
  | beat(Singer, Int)
  | lift(Singer)
  | mend(Singer)
  | hint
  | clear
  | undo
  | look
  | lakes
  | lake(Int)
  | next
  | help
  | quit

pub table Verb | usage: Str                  | purpose: Str {
  moor         | "moor SINGER SQUARE [BEAT]" | "moor or move a boat, as in: moor a c2 0"
  beat         | "beat SINGER BEAT"          | "change a starting beat, as in: beat a 3"
  lift         | "lift SINGER"               | "bring a singer ashore"
  mend         | "mend SINGER"               | "shade the moorings that could mend a voice"
  hint         | "hint"                      | "get a hint, and again for more of it"
  clear        | "clear"                     | "bring everyone ashore"
  undo         | "undo"                      | "take back the last change on this lake"
  look         | "look"                      | "show this lake again"
  lakes        | "lakes"                     | "list the lakes"
  lake         | "lake NUMBER"               | "go to any lake"
  next         | "next"                      | "go on to the next lake"
  help         | "help"                      | "show the rules and these commands"
  quit         | "quit"                      | "leave the game"
}

pub type Misread = unknown_verb | unknown_singer | misused(Verb)

// As much as a Linux terminal lets anyone type on one line.
pub const max_line_bytes = 4096

// Returns none for a blank line.
pub fn parse(line: [u8]) -> Command? {
  proved require line.size <= max_line_bytes  // Its words take many times its size in memory.

  lowered = line.utf8_lossy().lower_ascii()
  words = lowered.words().list()
  verb = Verb.from_name(try words.first()) else fail Misread.unknown_verb
  with_operands(verb, words[1..]) else fail Misread.misused(verb)
}

fn with_operands(verb: Verb, operands: [Str]) -> Command? {
  match (verb, operands) {
    (:moor, [who, at]) => :moor(singer(who), try Spot.from_name(at), none)
    (:moor, [who, at, start]) => :moor(singer(who), try Spot.from_name(at), try start.to_int())
    (:beat, [who, start]) => :beat(singer(who), try start.to_int())
    (:lift, [who]) => :lift(singer(who))
    (:mend, [who]) => :mend(singer(who))
    (:hint, []) => :hint
    (:clear, []) => :clear
    (:undo, []) => :undo
    (:look, []) => :look
    (:lakes, []) => :lakes
    (:lake, [number]) => :lake(try number.to_int())
    (:next, []) => :next
    (:help, []) => :help
    (:quit, []) => :quit
    else => none
  }
}

fn singer(word: Str) -> Singer { cast.singer_called(word) else fail Misread.unknown_singer }
