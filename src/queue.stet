// The paths that are due for a visit, but can wait their turn.

// `order` may also have names that have been removed.
pub type Queue { names: Set<Text> = Set(), order: Deque<Text> = Deque() }
  claim every name in @names { @order.has(name) }

pub fn Queue.new() -> Queue { Queue {} }

pub fn Queue.has(self, name: Str) -> Bool { @names.has(name) }

pub fn Queue.is_empty(self) -> Bool { @names.is_empty() }

// A name that's already waiting keeps its place.
pub fn Queue.add(edit self, name: Str) {
  claim every other: Text { @has(other) == (other == name or (old self).has(other)) }

  if @names.add(name) { @order.push_back(name) }
}

pub fn Queue.remove(edit self, name: Str) {
  claim every other: Text { @has(other) == (other != name and (old self).has(other)) }

  @names.swap_remove(name)
}

// Removes and returns the name that has waited longest.
pub fn Queue.take_next(edit self) -> Text? {
  claim if result is some(name) { (old self).has(name) } else { (old self).is_empty() }
  claim every other: Text { @has(other) == (result != other and (old self).has(other)) }

  while @order.pop_front() is some(name) {
    invariant identical(@names, old @names) and every other in @names { @order.has(other) }

    if @names.swap_remove(name) { return name }
  }

  none
}
