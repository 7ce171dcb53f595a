// Arithmetic on the sizes and scores of a design. A design that fits in memory is far too small to
// overflow them, but a proof can't know that, so the assumption is made here and nowhere else.

pub inline fn add(a: Int, b: Int) -> Int { a.checked_add(b) else too_large() }

pub inline fn subtract(a: Int, b: Int) -> Int { a.checked_sub(b) else too_large() }

pub inline fn multiply(a: Int, b: Int) -> Int { a.checked_mul(b) else too_large() }

pub inline fn increment(edit count: Int) { count = add(count, 1) }

pub inline fn decrement(edit count: Int) { count = subtract(count, 1) }

pub fn too_large() -> never { panic("a design's sizes and scores fit in 64 bits") }
