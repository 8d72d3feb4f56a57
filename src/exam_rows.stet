// Reads one exam's rows from a table whose keys begin with the exam's id.
import server/store

// The exam's rows, each with its key, in the order of their keys.
pub spec fn all<K: store.SavedKey + Ordered, V: Copy + Owned, In: store.Place<V>>(
  table: store.Table<(Text, K), V, In>,
  exam_id: Str,
) -> [((Text, K), V)] {
  table.entries().filter(row => row.0.0 == exam_id)
}

pub fn list<K: store.SavedKey + Ordered, V: Copy + Owned, In: store.Place<V>>(
  table: store.Table<(Text, K), V, In>,
  exam_id: Str,
) -> List<((Text, K), V)> {
  claim identical(result, all(table, exam_id))

  rows = table.all().under(exam_id).to_list()
  proof walk_gives_all(table, exam_id, rows)
  rows
}

// Calls `f` on each row. It holds just one at a time, and doesn't decode their keys.
pub inline fn map<K: store.SavedKey + Ordered, V: Copy + Owned, In: store.Place<V>, T: Owned>(
  table: store.Table<(Text, K), V, In>,
  exam_id: Str,
  f: fn(V) -> T,
) -> List<T> {
  claim result.size == all(table, exam_id).size
  claim every index, row in all(table, exam_id) { identical(result[index], f(row.1)) }

  var found = List<T>()
  spec var seen: List<((Text, K), V)> = []
  for row in table.all().under(exam_id) {
    invariant every key: (Text, K) {
      if key.0 == exam_id and table.row(key) is not none {
        _rest.rows_left().has(key) or any it in seen { it.0 == key }
      }
    }

    invariant is_in_key_order(seen)
    invariant every it in seen { it.0.0 == exam_id and identical(table.row(it.0), some(it.1)) }
    invariant every key: (Text, K) {
      if _rest.rows_left().has(key) {
        every it in seen { it.0 < key }
      }
    }

    invariant found.size == seen.size
    invariant every index, it in seen { identical(found[index], f(it.1)) }

    value = row.value()
    found.push(f(value))
    spec seen = seen + [(row.key(), value)]
  }

  proof walk_gives_all(table, exam_id, seen)
  found
}

spec fn is_in_key_order<K: store.SavedKey + Ordered, V>(rows: [((Text, K), V)]) -> Bool {
  every j in 0..rows.size {
    every i in 0..j { rows[i].0 < rows[j].0 }
  }
}

spec fn are_all<K: store.SavedKey + Ordered, V: Copy + Owned, In: store.Place<V>>(
  table: store.Table<(Text, K), V, In>,
  exam_id: Str,
  rows: [((Text, K), V)],
) -> Bool {
  is_in_key_order(rows)
    and (every row in rows {
      row.0.0 == exam_id and identical(table.row(row.0), some(row.1))
    })
    and every key: (Text, K) {
      if key.0 == exam_id and table.row(key) is not none {
        any row in rows { row.0 == key }
      }
    }
}

proof fn walk_gives_all<K: store.SavedKey + Ordered, V: Copy + Owned, In: store.Place<V>>(
  table: store.Table<(Text, K), V, In>,
  exam_id: Str,
  seen: [((Text, K), V)],
) {
  require are_all(table, exam_id, seen)
  claim identical(seen, all(table, exam_id))

  stored = all(table, exam_id)
  prove are_all(table, exam_id, stored)
  (a, b) = (seen.map(row => row.0), stored.map(row => row.0))
  same_members_sorted(a, b, (x, y) => x < y)
}

// Other exams' rows make no difference.
pub proof fn same_rows<K: store.SavedKey + Ordered, V: Copy + Owned, In: store.Place<V>>(
  table: store.Table<(Text, K), V, In>,
  other: store.Table<(Text, K), V, In>,
  exam_id: Str,
) {
  require every key: (Text, K) {
    key.0 != exam_id or identical(table.row(key), other.row(key))
  }

  claim identical(all(table, exam_id), all(other, exam_id))

  walk_gives_all(other, exam_id, all(table, exam_id))
}
