import ./gathering { changes_in }

fn Changes.of(self, id: Str) -> Change? { @find(id, names.hash(id)).map(number => @get(number)) }

test "sales and revisions are found by id" {
  changes = changes_in("sell,A,,,,,,,,0\nrevise,\"B\",,,,,36,,,\nrevise,A,,,,,6,,,")
  expect changes.of("A") is some(Change { new_life: some(6), proceeds: some(0), .. })
  expect changes.of("B") is some(Change { new_life: some(36), proceeds: none, .. })
  expect changes.of("C") is none
  expect changes.check_applied([true, false], []) fails Refusal { line: 3, .. }
}
