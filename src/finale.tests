import ./helpers { arranged, boat, small_lake }

// The miller hears Ben begin a phrase before Ada, and the angler hears Cleo do so.
test "each shore hears its own order of voices" {
  round = arranged(small_lake(), [boat("b2", 0), boat("c2", 3), boat("d2", 0)])
  expect song(round).join("\n") == """
                                Miller    Angler
      Lamplight on the water    Ada       Ada
      Oars are lying still      Ben       Cleo
      Sing, and let it travel   Cleo      Ben
    """
}
