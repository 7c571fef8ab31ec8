// Why a line was refused. Each mistake is answered in one line.
import ../cast
import ../command { Misread }
import ../game { Game, Objection }
import ../round { Refusal, Round }

pub const line_too_long = "That isn't a command. The line is too long."

pub fn misread_message(misread: Misread) -> Text {
  match misread {
    :unknown_verb => "That isn't a command. Type `help` for the list."
    :unknown_singer => "Name a singer by their initial or their name, such as a or Ada."
    :misused(verb) => "Type `{verb.usage}` to {verb.purpose}."
  }
}

pub fn objection_message(game: Game, objection: Objection) -> Text {
  match objection {
    :not_singing => "Only A to {cast.letter(game.round().boats.size - 1)} sing on this lake."
    :ashore(singer) => "{cast.singer_name(singer)} is ashore."
    :no_such_lake => "The lakes are numbered 1 to {game.puzzles.size}."
    :no_next_lake => "This is the last lake. Type `lakes` to see the others."
    :nothing_to_undo => "There's nothing to undo on this lake."
  }
}

pub fn refusal_message(round: Round, refusal: Refusal) -> Text {
  match refusal {
    :off_the_map => "That square is off the map."
    :on_land => "That square is dry land."
    :in_reeds => "No boat can moor in the reeds."
    :taken_by(singer) => "{cast.singer_name(singer)} is already moored there."
    :no_such_beat => "This tune's beats are 0 to {round.lake.tune.beats() - 1}."
  }
}
