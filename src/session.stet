// What one connection holds, and the rules for changing it. Nothing here waits.
import ./design { Design }
import ./protocol { Refusal }

pub const max_designs = 256

pub type Session {
  pub readonly designs: Map<Int, Design> = Map(),
  pub readonly last_handle: Size = 0,
}
  claim @designs.size <= max_designs
  claim every handle, _ in @designs { handle <= @last_handle }

pub fn Session.new() -> Session { Session {} }

// Returns the design's handle, which is higher than any that came before it.
pub fn Session.create(edit self, take design: Design) -> Int fails Refusal {
  claim fails == ((old @designs).size == max_designs)
  claim if fails { identical(self, old self) }
  claim if succeeds { result > old @last_handle and result == @last_handle }
  claim if succeeds { identical(@designs.get(result), design) }
  claim every other, held in old @designs { identical(@designs.get(other), held) }

  if @designs.size >= max_designs {
    fail Refusal { code: :too_many_designs, message: "a connection can hold {max_designs} designs" }
  }

  @last_handle += 1
  @designs[@last_handle] = design
  @last_handle
}

pub fn Session.design(self, handle: Int) -> read Design fails Refusal {
  claim succeeds == @designs.has(handle)
  claim if succeeds { identical(@designs.get(handle), result) }

  @designs.get(handle) else fail no_such_design(handle)
}

pub fn Session.release(edit self, handle: Int) fails Refusal {
  claim succeeds == (old @designs).has(handle)
  claim not @designs.has(handle) and @last_handle == old @last_handle
  claim every other: Int {
    other == handle or identical(@designs.get(other), (old @designs).get(other))
  }

  if @designs.swap_remove(handle) is none { fail no_such_design(handle) }
}

fn no_such_design(handle: Int) -> Refusal {
  Refusal { code: :no_such_design, message: "this connection holds no design {handle}" }
}
