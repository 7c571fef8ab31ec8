// The game's lakes, from the easiest to the hardest.
import ./lake { Lake }
import ./tune { Tune }

pub const all: List<Lake> = [
  Lake(
    "The Millpond",
    "With one listener, any mooring will do. It's all in the starting beat.",
    Tune { phrases: 2, phrase_beats: 4 },
    """
      #######
      ##...##
      1.....#
      ##...##
      #######
      """,
  ),
  Lake(
    "Two Banks",
    "A step toward one bank is a step away from the other.",
    Tune { phrases: 2, phrase_beats: 3 },
    """
      #########
      ###...###
      1.......#
      ##......2
      ####..###
      #########
      """,
  ),
  Lake(
    "Evening Water",
    "The listeners needn't hear the voices in the same order.",
    Tune { phrases: 3, phrase_beats: 4 },
    """
      ##########
      ###....1##
      #........#
      #........#
      #2......##
      ####...###
      ##########
      """,
  ),
  Lake(
    "The Island",
    "Two boats can agree and still leave no room for the third.",
    Tune { phrases: 3, phrase_beats: 3 },
    """
      ##1########
      ##....#####
      #.......###
      #...##....#
      2..#####..3
      ##.......##
      ####....###
      ###########
      """,
  ),
  Lake(
    "The Horseshoe",
    "If a voice has nowhere to go, lift another and try it elsewhere.",
    Tune { phrases: 4, phrase_beats: 3 },
    """
      ##########1##
      ##...###...##
      #....2##....#
      3....###....#
      #.....#.....4
      ##.........##
      ###.......###
      #############
      """,
  ),
  Lake(
    "The Reed Beds",
    "Long phrases are hard to match. Look for a first mooring with many partners.",
    Tune { phrases: 3, phrase_beats: 5 },
    """
      ##############
      #1#..,,,...###
      #......,.....2
      #,...........#
      #,,...,,,,...#
      #......,,...##
      ##..........3#
      ####..,...####
      ##############
      """,
  ),
  Lake(
    "Five Lanterns",
    "No huddle of boats will please them all. Spread out.",
    Tune { phrases: 4, phrase_beats: 4 },
    """
      ##############
      ###....,,1####
      #.......,...##
      #..##........#
      #..2#...,....#
      #.......#3...4
      ##,,....##..##
      ####,......###
      ######5#######
      """,
  ),
  Lake(
    "The Great Mere",
    "Five voices, five listeners, and very few ways to please them.",
    Tune { phrases: 5, phrase_beats: 3 },
    """
      ######1########
      ###2.....,,####
      ##.........,,##
      #....3........#
      #...###...,...4
      #,...#....,,..#
      #,,...........#
      ##.....##....##
      ####...##..####
      ##########5####
      """,
  ),
]
