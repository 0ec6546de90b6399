import ./listing { kinds, ranked_echoes }
import ./whole { Manuscript }

test "deliberate repetition is recognized" {
  expect kinds("It was deep, deep water.") == [:doubling]
  expect kinds("The horror—the horror, the horror of it") == [:doubling]
  expect kinds("Wave upon wave upon wave came.") == [:pairing]
  expect kinds("The bell tolled on. We ran. The bell tolled on.") == [:refrain]
  expect kinds("The bell tolled. We ran. The bells toll.") == [:refrain]
  expect kinds("“Run! Run!”") == [:refrain]
}

test "slips that resemble it aren't spared" {
  text = each(
    "She lit the lantern lantern.",
    "She lit the lantern. The lantern swung.",
    "It glimmered, glimmering there.",
    "She fed the moth. And moth was all she had.",
    "Then the bell tolled. We ran. The bell tolled.",
  )

  expect kinds(text) == [:accidental]
}

test "a deliberate pair doesn't excuse a third use, or make it seem closer" {
  text = each("Wave upon wave, and then a wave", "A wave, and then came wave upon wave")
  expect ranked_echoes(Manuscript(text), 100)
      .map(ranked => (ranked.echo.kind, ranked.echo.distance))
    == [(:accidental, 4)]
}
