import ./samples { strip_a, strip_b, strip_c, strip_of }

fn count_on(codes: [Str]) -> Int { clippings_from(codes.map(code => strip_of(code))).size }

test "a scene counts once, whichever issues and however many strips have it" {
  expect count_on([]) == 0
  expect count_on([strip_a]) == 16
  expect count_on([strip_b, strip_a]) == 29
  expect count_on([strip_c, strip_b, strip_a]) == 42
  expect count_on(["1-401237bfedc8956a", strip_c, strip_b, strip_a]) == 42
}

test "a scene is cut from the oldest strip that has it" {
  (a, b) = (strip_of(strip_a), strip_of(strip_b))
  expect a.panels()[6] != b.panels()[9]
  expect clippings_from([b, a]).get(:staying_dry) == Clipping { strip: a, panel: a.panels()[6] }
  expect clippings_from([a, b]).get(:staying_dry) == Clipping { strip: b, panel: b.panels()[9] }
  expect clippings_from([b]).get(:kiss_for_dog) is none
}
