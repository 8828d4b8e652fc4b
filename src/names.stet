// A set of workers' names that's kept in order, so that listing the first few is cheap.
must only panic explicitly  // The owner runs this, and a panic there would end the server.

import sorted

pub type Names { in_order: sorted.SortedMap<Text, ()> }
  claim @in_order.is_valid()

pub fn Names.new() -> Names {
  claim every name: Text { not result.has(name) }

  Names { in_order: sorted.SortedMap.new() }
}

pub fn Names.of(names: [Text]) -> Names {
  claim every name: Text { result.has(name) == names.has(name) }

  var all = Names.new()
  for name in names { all.add(name) }

  all
}

pub fn Names.count(self) -> Size { @in_order.size }

pub fn Names.is_empty(self) -> Bool {
  claim result == every name: Text { not @has(name) }

  prove if @in_order.entries().first() is some(entry) { @has(entry.key) }
  @in_order.is_empty()
}

pub fn Names.has(self, name: Text) -> Bool { @in_order.has(name) }

pub fn Names.add(edit self, name: Text) {
  claim every other: Text { @has(other) == (other == name or (old self).has(other)) }

  _ = @in_order.put(name, ())
}

pub fn Names.remove(edit self, name: Text) {
  claim every other: Text { @has(other) == (other != name and (old self).has(other)) }

  _ = @in_order.remove(name)
}

pub fn Names.first(self, limit: Size) -> List<Text> {
  var names = List<Text>()
  for entry in @in_order.iter() {
    if names.size == limit { break }
    names.push(entry.key)
  }

  names
}
