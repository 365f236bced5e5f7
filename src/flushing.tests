import file_trees
import system { FakeDisk }

with Fs, Disk, FileInfo, FileControl = FakeDisk.new(), Process = unix.FakeProcess.new()

// Adds ten bytes to a file, and then takes a while.
fn save_slowly(step: Size) {
  file_trees.save_tree_with("out", system.TreeOptions { max_total_bytes: 100 }, (edit folder) => {
    while_filling("out", step, () => {
      add_file(edit folder, "ten", 4, add => add("0123456789"))
      expect unfinished_files("out").map(file => file.name) == ["ten"]
      _ = tasks.sleep(1s)
    })
  })
}

test "a file that has grown by a step is synced once more than one that hasn't" {
  save_slowly(11)
  usual = Disk.sync_yielding.calls.size
  io.remove_tree("out")
  before = Disk.sync_yielding.calls.size
  save_slowly(10)
  expect Disk.sync_yielding.calls.size - before == usual + 1
  expect io.read_text("out/ten") == "0123456789"
}

test "an early sync that fails saves nothing, and says why" {
  options = system.TreeOptions { max_total_bytes: 100 }
  expect file_trees.save_tree_with("out", options, (edit folder) => {
    while_filling("out", 1, () => {
      add_file(edit folder, "ten", 4, add => add("0123456789"))
      Disk.sync_yielding.answer_next(:failed(:full))
      _ = tasks.sleep(1s)
    })
  }) fails error.Error { cause: :full, .. }

  expect not io.exists("out")
}

test "bytes are passed on in whole blocks, and then the rest" (parts: List<List<u8>>) {
  var blocks = List<List<u8>>()
  in_blocks(
    5,
    block => blocks.push(block),
    add => {
      for part in parts { add(part) }
    },
  )

  expect blocks.flatten() == parts.flatten()
  expect blocks[..blocks.size - 1].all(block => block.size == 5)
}
