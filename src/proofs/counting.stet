// Lemmas that compare counts over two lists with an item for each acceptor.

pub proof fn at_most<T: Exact, U: Exact>(xs: [T], f: fn(T) -> Bool, ys: [U], g: fn(U) -> Bool) {
  require xs.size == ys.size
  require every i in 0..xs.size {
    if f(xs[i]) { g(ys[i]) }
  }

  decreases xs.size
  claim xs.count(f) <= ys.count(g)

  if xs.size > 0 { at_most(xs[..xs.size - 1], f, ys[..ys.size - 1], g) }
}

// Two large groups have many members in common.
pub proof fn overlap<T: Exact, U: Exact>(
  xs: [T],
  f: fn(T) -> Bool,
  ys: [U],
  g: fn(U) -> Bool,
  both: fn(T) -> Bool,
) {
  require xs.size == ys.size
  require every i in 0..xs.size {
    if f(xs[i]) and g(ys[i]) { both(xs[i]) }
  }

  decreases xs.size
  claim xs.count(f) + ys.count(g) <= xs.size + xs.count(both)

  if xs.size > 0 { overlap(xs[..xs.size - 1], f, ys[..ys.size - 1], g, both) }
}

// Two groups that have no member in common fit together in any group that holds both.
pub proof fn apart<T: Exact>(xs: [T], f: fn(T) -> Bool, g: fn(T) -> Bool, either: fn(T) -> Bool) {
  require every x in xs {
    not (f(x) and g(x)) and if f(x) or g(x) { either(x) }
  }

  decreases xs.size
  claim xs.count(f) + xs.count(g) <= xs.count(either)

  if xs.size > 0 { apart(xs[..xs.size - 1], f, g, either) }
}
