// Puts together the items that have equal keys. Groups and items keep the order they were met in.
pub fn grouped<T: Copy + Equal, K: Copy + Equal>(
  items: [T],
  key_of: pure fn(T) -> K,
) -> List<List<T>> {
  claim every group in result {
    not group.is_empty() and every item in group { items.has(item) }
  }

  claim every item in items {
    any group in result { group.has(item) }
  }

  // The items of a group have one key, and no other group has that key.
  claim every group in result {
    every item in group { key_of(item) == key_of(group[0]) }
  }

  claim result.all_distinct(group => key_of(group[0]))
  claim every group in result { result.size == 1 or group.size < items.size }

  var keys = List<K>(), groups = List<List<T>>()
  for at, item in items {
    invariant keys.size == groups.size and keys.all_distinct(key => key)
    invariant every i, group in groups {
      not group.is_empty() and every member in group { key_of(member) == keys[i] }
    }

    invariant groups.size <= at and every group in groups { group.size + groups.size <= at + 1 }

    key = key_of(item)
    if keys.find(key) is some(position) {
      groups[position].push(item)
    } else {
      keys.push(key)
      groups.push([item])
    }
  }

  groups
}

expect grouped([3, 4, 5, 6, 7], n => n % 3) == [[3, 6], [4, 7], [5]]
