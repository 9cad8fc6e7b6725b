test "a matter counts once for a keyword, however many ways it has it" {
  var state = State {}
  state.matters.put("M", Matter {
    client: "C",
    name: "M",
    keywords: ["lease", "Lease", "1-2", "12"],
  })

  for word in ["lease", "1-2", "12"] { expect state.matters.count_by(it => it.keyword, word) == 1 }
}
