// A claim can't name the calls of a callback, so this remembers what a writer has been given. It
// takes no memory.
pub type Outlet { pub readonly passed: ProofOnly<List<u8>> = proof_only([]) }

pub fn Outlet.new() -> Outlet { Outlet {} }

pub inline fn Outlet.pass<E>(edit self, bytes: [u8], add: fn([u8]) fails E) {
  claim @passed == if succeeds { old @passed + bytes } else { old @passed }

  add(bytes)
  @passed = proof_only(@passed + bytes)
}

// This is here for its claim: a writer gets just the bytes that count as passed.
pub fn Outlet.received(edit self, bytes: [u8]) -> List<u8> {
  claim @passed == old @passed + result

  var received = List<u8>()
  @pass(bytes, given => received.extend(given))
  received
}
