// The lemmas for store.stet, and the words that only its helpers' claims use.
part of store

// Only where the columns are kept has changed.
spec fn Store.is_rearranged(self, before: Store) -> Bool {
  @has_same_columns(before)
    and @line_size == before.line_size
    and identical(@outlines, before.outlines)
}

proof fn only_line_changed(before: [u8], after: [u8], line_size: Int, position: Int) {
  spec start = position * line_size

  require is_line_size(line_size) and after.size == before.size
  require 0 <= start < start + line_size <= after.size
  require every at in 0..after.size { start <= at < start + line_size or after[at] == before[at] }

  claim form_in(after, line_size, position) == form_of(after[start..start + line_size])
  claim every other: Int {
    other == position or form_in(after, line_size, other) == form_in(before, line_size, other)
  }
}

proof fn one_column_changed(before: Store, after: Store, position: Int, count: Int) {
  require every other in 0..count { other == position or after.runs(other) == before.runs(other) }
  claim every account: u8? {
    after.stock(account, count) - before.stock(account, count)
      == if 0 <= position < count {
        ledger.stock(after.runs(position), account) - ledger.stock(before.runs(position), account)
      } else {
        0
      }
  }

  decreases count

  if count > 0 { one_column_changed(before, after, position, count - 1) }
}

pub proof fn same_stock(before: Store, after: Store, from: Int, to: Int) {
  require 0 <= from <= to
    and every position in from..to { after.runs(position) == before.runs(position) }
  claim every account: u8? {
    after.stock(account, to) - after.stock(account, from)
      == before.stock(account, to) - before.stock(account, from)
  }

  decreases to

  if to > from { same_stock(before, after, from, to - 1) }
}
