import ../rules/samples { sample_cave }

fn after_a_second(rise: F64) -> Spray {
  var spray = Spray()
  for _ in 0..60 {
    spray.blow(sample_cave(), rise, 3.0, 1.0 / 60.0)
    spray.advance(1.0 / 60.0)
  }

  spray
}

test "a rising sea throws drops, which stay within the sky, and a falling one only sighs" {
  drops = after_a_second(2.0).specks.filter(speck => not speck.is_mist)
  expect drops.any(drop => drop.at.y < -2.0) and drops.all(drop => drop.at.y > -3.5)
  sigh = after_a_second(-2.0).specks
  expect not sigh.is_empty() and sigh.all(speck => speck.is_mist)
}

test "the spray clears by itself" {
  var spray = after_a_second(2.0)
  for _ in 0..40 { spray.advance(0.1) }
  expect spray.specks.is_empty()
}
