// Puts together the items that have equal keys. Groups and items keep the order they were met in.
pub fn grouped<T: Copy + Equal, K: Copy + Equal>(
  items: [T],
  key_of: pure fn(T) -> K,
) -> List<List<T>> {
  claim every group in result {
    not group.is_empty() and every item in group { items.has(item) }
  }

  claim every item in items {
    any group in result { group.has(item) }
  }

  var keys = List<K>(), groups = List<List<T>>()
  for item in items {
    key = key_of(item)
    if keys.find(key) is some(position) {
      groups[position].push(item)
    } else {
      keys.push(key)
      groups.push([item])
    }
  }

  groups
}

expect grouped([3, 4, 5, 6, 7], n => n % 3) == [[3, 6], [4, 7], [5]]
