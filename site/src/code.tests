import ./sample

test "a design reads back from its line of text, whichever of its vines are bare" (
  is_bare: [Bool; 18],
) {
  var design = sample.arjun.design
  for vine in 0..18 {
    if is_bare[vine] { design.clear(vine) }
  }

  expect decode(encode(design)) == design
}

test "a design's line that breaks a rule is refused" {
  line = encode(sample.arjun.design)
  expect decode("") is none
  expect decode(line + "-ROSE") is none
  expect decode(line.replace("ARJUN", "arjun")) is none
  expect decode(line.replace("DEAR", "XXXX")) is none
  expect decode(line.replace("DEAR", "HEART")) is none
  expect decode(line.replace("DEAR", "AURA")) is none
}
