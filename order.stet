// What a caller's comparison says about the order of a list. `before` may be written with `<` or
// with `<=`, so a tie is false both ways or true both ways.

// Whether a has to come before b.
pub inline fn precedes<T>(a: T, b: T, before: fn(T, T) -> Bool) -> Bool {
  before(a, b) and not before(b, a)
}

pub inline fn tie<T>(a: T, b: T, before: fn(T, T) -> Bool) -> Bool { before(a, b) == before(b, a) }
