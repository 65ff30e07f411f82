// The peaks that the jitter gives are at 500, so a sample above 1,000 is a sound.
fn Survey.add_samples(edit self, count: Int, level: Level) {
  for _ in 0..count { @add_sample(level, 500, 500) }
}

test "there's no ceiling until four samples have neighbors on both sides" {
  var survey = Survey.new(1, 0)
  survey.add_samples(5, 100)
  expect survey.ceiling.level is none
  survey.add_samples(1, 900)
  expect survey.ceiling.level == 370
}

test "one high sample suggests a long tail, and two that are alike don't" {
  (count, level) = each((1, 1370), (2, 870))
  var survey = Survey.new(1, 0)
  survey.add_samples(5, 100)
  survey.add_samples(count, 600)
  survey.add_samples(1, 100)
  expect survey.ceiling.level == level
}

test "a sound doesn't raise the ceiling, and nor do its edges" {
  (sound, level) = each((1001, 370), (1000, 1370))
  var survey = Survey.new(1, 0)
  for sample in [100, 100, 100, 900, sound, 900, 100, 100, 100] { survey.add_samples(1, sample) }
  expect survey.ceiling.level == level
}

test "the ceiling moves once most of the last seven batches have" {
  level = each(-800, 800)
  var survey = Survey.new(1, 0)
  survey.add_samples(1 + 10 * 16, 0)
  survey.add_samples(4 * 16, level)
  expect survey.ceiling.level == 270
  survey.add_samples(1, level)
  expect survey.ceiling.level == level + 270
}
