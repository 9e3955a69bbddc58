// A lemma for claims about the item at some rank of a sorted list.

// At least as many items pass a test as there are in a run that passes it.
pub proof fn run_is_counted<T: Exact>(items: [T], from: Int, to: Int, passes: fn(T) -> Bool) {
  require 0 <= from <= to <= items.size, every i in from..to { passes(items[i]) }
  claim items.count(passes) >= to - from

  prove items[from..to].count(passes) == to - from

  count_join(items[..from], items[from..to], passes)
  count_join(items[..to], items[to..], passes)
}
