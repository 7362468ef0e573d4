import ./stories

test "every invented story can be read" (seed: Int) {
  regions = each(1, 2, 9)
  expect stories.parse(story(regions, each(1, 13), 60, seed)).regions.size == regions
}

test "the seed decides the story" {
  expect story(3, 2, 50, 1) == story(3, 2, 50, 1) and story(3, 2, 50, 1) != story(3, 2, 50, 2)
}
