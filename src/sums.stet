// Lemmas about adding up.

// If each item is in just one part, the parts' subtotals add up to the total.
pub proof fn sum_by_parts<T: Exact, P: Exact>(
  items: [T],
  parts: [P],
  is_in: fn(T, P) -> Bool,
  amount: fn(T) -> Int,
  subtotal: fn(P) -> Int,
) {
  require every item in items {
    any part in parts { is_in(item, part) }
  }

  require every item in items {
    every i in 0..parts.size {
      every j in 0..i { not (is_in(item, parts[i]) and is_in(item, parts[j])) }
    }
  }

  require every part in parts {
    subtotal(part) == items.sum(item => if is_in(item, part) { amount(item) } else { 0 })
  }

  claim parts.sum(subtotal) == items.sum(amount)

  sum_by_rows_or_columns(
    parts,
    items,
    (part, item) => if is_in(item, part) { amount(item) } else { 0 },
    subtotal,
    amount,
  )
}
