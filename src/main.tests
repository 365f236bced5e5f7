// Starts the command on a simulated machine, for the tests in src/end_to_end. That folder has a
// file for each group of rules, and their other helpers.
import server/scenarios
import ./end_to_end/helpers { december }

// Starts a simulated machine that has the real main, and `december` as in.csv.
pub fn with_tool(scene: fn()) {
  scenarios.run(main, autostart: false, files: [("in.csv", december)], scene)
}

// The same, but the command reads pieces of this size, so that workers share even a short file.
pub fn with_pieces(piece_bytes: Size, workers: Size = 2, scene: fn()) {
  files = [("in.csv", december.bytes)]
  scenarios.run(() => command(piece_bytes, workers), autostart: false, files: files, scene)
}

// The size of the pieces that main reads.
pub const usual_size = usual_piece_bytes

test "a failed save isn't blamed on the register, even if it's no file error" {
  failure = error.with_subject(error.other("it timed out"), "register.csv")
  expect why_unsaved(failure).unquoted() == "it timed out"
}
