// One step's losses, and a mean that doesn't depend on the order in which they came.
must only panic explicitly  // The owner runs this, and a panic there would end the server.

// Each loss is kept as its `ordered_bits`. Unlike floats, those have a total order, even with NaN.
pub type Losses { by_worker: Map<Text, u64> = Map() }

pub fn Losses.new() -> Losses {
  claim result.count() == 0 and every name: Text { not result.has(name) }

  Losses {}
}

pub fn Losses.count(self) -> Size { @by_worker.size }

pub fn Losses.has(self, name: Str) -> Bool { @by_worker.has(name) }

// A worker's first loss stands, so a report that's sent again isn't counted twice.
pub fn Losses.add(edit self, name: Str, loss: F64) {
  claim if (old self).has(name) {
    identical(self, old self)
  } else {
    @by_worker.get(name) == loss.ordered_bits() and @count() == (old self).count() + 1
  }

  claim every other: Text {
    other == name or @by_worker.get(other) == (old @by_worker).get(other)
  }

  if not @has(name) { @by_worker[name] = loss.ordered_bits() }
}

// A sum of floats is rounded differently in each order, and the last bit can decide a cut. So the
// losses are always added from the lowest up.
pub fn Losses.mean(self) -> F64 { mean_in_order(@by_worker.values().sorted()) }

fn mean_in_order(losses: [u64]) -> F64 {
  losses.sum(bits => F64.from_ordered_bits(bits)) / F64(losses.size)
}

// Maps are equal if they have the same entries, in whatever order those were added.
pub proof fn mean_ignores_order(a: Losses, b: Losses) {
  require a.by_worker == b.by_worker

  claim identical(a.mean(), b.mean())

  permutation_of_equal_maps(a.by_worker, b.by_worker)
  prove is_permutation(a.by_worker.values(), b.by_worker.values())
  prove identical(a.by_worker.values().sorted(), b.by_worker.values().sorted())
}
