import ./helpers

test "at teatime, the banner says where my boat lies" {
  var race = Race.new(helpers.street_with([]))
  _ = race.play([:dam, :puff, :dam, :dam])
  while not race.is_over() { _ = race.play([:dam; 4]) }
  expect result_of(race) == "Teatime! Your boat lies 2nd."
}
