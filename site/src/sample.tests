import ./rules/guide { Guide }

test "just two numbers in the sample's manuals have no answer" {
  sample = catalog()
  var stranded = List<Text>()
  for code, model in sample.models {
    guide = Guide(sample, code)
    stranded += model.manual.filter(it => not guide.has_answer(it)).map(it => "{code} {it}")
  }

  expect stranded == ["RM-30 52-7740", "RT-5 33-1050"]
}
