import ./stories

test "every invented story can be read" (seed: Int) {
  regions = each(1, 2, 9)
  has_warehouse = each(false, true)
  parsed = stories.parse(story(regions, each(1, 13), 60, seed, has_warehouse))
  expect parsed.regions.size == regions and (parsed.warehouse is not none) == has_warehouse
}

test "the seed decides the story" {
  expect story(3, 2, 50, 1) == story(3, 2, 50, 1) and story(3, 2, 50, 1) != story(3, 2, 50, 2)
}
