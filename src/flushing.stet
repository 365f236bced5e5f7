// Keeps the disk busy while a folder is being saved. Left alone, the system would hold a gigabyte
// of results in memory, and only start to write them at the sync that ends the save.
import error
import file_trees { TreeWriter }
import io
import system
import tasks
import unix
import ./outlet { Outlet }

const pause = 2ms

// Calls `fill`, which adds files to the unfinished folder `out`, and meanwhile syncs each of them
// whenever it has grown by `step` bytes. The save still syncs them all at its end, so nothing is
// lost if they can't be found. But a sync that fails has to fail the save, since the system may
// report a lost write only once.
pub fn while_filling<E>(out: Path, step: Size, fill: fn() fails E | error.Error) {
  (_, failure) = tasks.all(
    () => {
      fill()
      tasks.cancel_siblings()
    },
    () => sync_until_canceled(out, step),
  )

  if failure is some(e) { fail e.error() }
}

fn sync_until_canceled(out: Path, step: Size) -> io.Error? {
  var synced = Map<Text, Int>()
  while tasks.sleep(pause) is :woke {
    for file in unfinished_files(out) {
      size = file.size() catch _ { continue }
      if size - (synced.get(file.name) else 0) < step { continue }
      synced[file.name] = size
      tasks.uncanceled(forever, () => file.sync()) catch e { return e }
    }
  }

  none
}

// They're in a subfolder of a private folder beside `out`, as `file_trees.save_tree_with` says.
fn unfinished_files(out: Path) -> List<io.File> {
  name = out.name() else return []
  :ok(parent) = FileInfo.open_parent(out, :read) else return []
  private_name = concat([".partial-tree-of-", name.bytes])
  :ok(private) = Disk.open(parent.below(private_name), :read, :default) else return []

  var files = List<io.File>()
  for tree in open_entries(private, :folder) { files.append(open_entries(tree.handle, :file)) }
  files
}

fn open_entries(folder: system.OpenFile, kind: system.FileKind) -> List<io.File> {
  :ok(entries) = FileInfo.read_folder(folder) else return []
  var opened = List<io.File>()
  for entry in entries {
    if entry.kind != kind { continue }
    :ok(handle) = Disk.open(folder.below(entry.name), :read, :default) else continue
    opened.push(io.File.of(handle, entry.text()))
  }

  opened
}

// Adds a file with the bytes that `fill` adds. The system takes less time over a file that's
// written in large blocks, each of which starts at a multiple of its size.
pub fn add_file<E>(
  edit folder: TreeWriter,
  name: Str,
  block_bytes: Size,
  fill: fn(fn([u8]) fails error.Error) fails E | error.Error,
) {
  folder.add_file(name, add => in_blocks(block_bytes, add, fill))
}

fn in_blocks<E>(
  block_bytes: Size,
  add: fn([u8]) fails error.Error,
  fill: fn(fn([u8]) fails error.Error) fails E | error.Error,
) {
  require block_bytes > 0

  var block = List<u8>(), file = Outlet()
  fill(bytes => pass_whole_blocks(bytes, block_bytes, edit block, edit file, add))
  file.pass(block, add)
}

// `block` holds the bytes that don't yet fill one.
fn pass_whole_blocks(
  bytes: [u8],
  block_bytes: Size,
  edit block: List<u8>,
  edit file: Outlet,
  add: fn([u8]) fails error.Error,
) {
  // Each byte is passed on once and in order, or is still waiting.
  claim if succeeds { file.passed + block == old file.passed + old block + bytes }

  var at: Size = 0
  while at < bytes.size {
    end = min(at + block_bytes - block.size, bytes.size)
    block.extend(bytes[at..end])
    at = end
    if block.size < block_bytes { break }
    file.pass(block, add)
    block.clear()

    // This lets `while_filling` start its next sync.
    _ = tasks.yield_now()
  }
}
