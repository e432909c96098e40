import ./helpers { SkipCase, skip_case, valid_threshold }
import ./model
import ./survey
import ./zones

fn verdict(map: Str, direction: Direction, written: Str) -> Text {
  odds = of(survey.parse(map), direction, valid_threshold(written))
  "{odds.as_clustered}/{odds.total} {odds.is_clustered}"
}

test "a stripe is clustered in its own direction only" {
  expect verdict("####\n....\n....", :along, "0.05") == "3/495 true"
  expect verdict("####\n....\n....", :across, "0.05") == "495/495 false"
}

test "a chance that equals the threshold meets it" {
  expect verdict("###\n...", :along, "0.1") == "2/20 true"
  expect verdict("###\n...", :along, "0.09999999999999999999") == "2/20 false"
}

test "unobserved plots aren't evidence, as healthy ones would be" {
  expect verdict("####\n????\n????", :along, "0.05") == "1/1 false"
}

test "a field with nothing to go on isn't clustered at any threshold" {
  map = each("?", ".", "#", "..\n..", "##\n##", "??\n??")
  expect verdict(map, each(Direction.all), "0.999999") == "1/1 false"
}

type Percent = Int where 1 <= it <= 99

test "the odds and the verdict agree with trying every placement" (
  small: model.SmallField,
  direction: Direction,
  percent: Percent,
) {
  surveyed = small.field()
  pairs = model.pairs_among(model.positions(surveyed, plot => plot == :stressed), direction)
  tried = model.pairs_of_each_placement(surveyed, direction)
  as_clustered = tried.count(made => made >= pairs)

  odds = of(surveyed, direction, valid_threshold("{percent}/100"))
  expect odds.pairs == pairs
  expect "{odds.as_clustered}/{odds.total}" == "{as_clustered}/{tried.size}"
  expect odds.is_clustered == (100 * as_clustered <= percent * tried.size)
}

test "zones never change the pairs found, and a single one doesn't change the odds" (
  small: model.SmallField,
  drawn: model.SmallZones,
  direction: Direction,
) {
  surveyed = small.field()
  plain = of(surveyed, direction, valid_threshold("0.3"))
  expect of(zones.add(surveyed, drawn.map_for(surveyed)), direction, valid_threshold("0.3")).pairs
    == plain.pairs

  single = model.SmallZones { ..drawn, variety: 0 }.map_for(surveyed)
  expect of(zones.add(surveyed, single), direction, valid_threshold("0.3")) == plain
}

test "zones that are drawn around the stressed plots explain any patch away" {
  zoned = zones.add(survey.parse("####\n....\n...."), "AAAA\nBBBB\nBBBB")
  odds = of(zoned, :along, valid_threshold("0.999999"))
  expect "{odds.pairs}: {odds.as_clustered}/{odds.total} {odds.is_clustered}" == "3: 1/1 false"
}

test "with rows skipped, the counts agree with trying every placement on the other rows" (
  small: model.SmallField,
  drawn: model.SmallZones?,
  skips: model.SmallSkips,
  direction: Direction,
) {
  SkipCase { whole, rest, .. } = skip_case(small, drawn, skips) else return
  blanked = skips.blanked(whole)
  tried = model.pairs_of_each_placement(blanked, direction)

  odds = of(rest, direction, valid_threshold("0.3"))
  expect odds.pairs
    == model.pairs_among(model.positions(blanked, plot => plot == :stressed), direction)
  expect "{odds.total}" == "{tried.size}"
  for pairs, count in odds.counts { expect "{count}" == "{tried.count(made => made == pairs)}" }
}
