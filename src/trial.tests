// The game and the model side by side, for tests that draw their sittings.
import random
import ./game { Game }
import ./model { Advice, Request, Sitting }
import ./play { said }

pub data Trial { game: Game, sitting: Sitting }

pub fn Trial.new() -> Trial { Trial { game: Game(), sitting: Sitting() } }

// Gives a request to both, and returns the game's answer without judging it.
pub fn Trial.answer(edit self, request: Request) -> List<Text> {
  if @sitting.objections(request).is_empty() { @sitting.carry_out(request) }
  said(edit @game, request.line())
}

// Boats that are moored at random seldom agree, so this draws a move that joins some of the other
// voices, if there's room. It ignores about one in `ignore_one_in` of them.
pub fn Trial.joining_move(self, edit rng: random.Rng, singer: Size, ignore_one_in: Int) -> Request {
  model = @sitting.here()
  group = model.other_singers(singer).filter(_ => rng.below(ignore_one_in) > 0)
  var places = model.places(Advice { singer, group })
  if places.is_empty() { places = model.places(Advice { singer, group: [] }) }
  place = places[rng.below(places.size)]
  :moor(singer, place.column, place.row, place.start)
}
