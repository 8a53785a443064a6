// What the album holds, and its orders.
import ./painting { Painting }

pub data Entry { key id: Text, made: Painting, kept_at: Moment, is_from_friend: Bool }

pub table Order | label: Str {
  newest        | "Newest first"
  longest       | "Longest first"
}

pub fn arranged(entries: [Entry], order: Order) -> List<Entry> {
  claim is_permutation(result, entries)
  claim every i in 1..result.size { may_precede(result[i - 1], result[i], order) }

  entries.sorted_by(entry => {
    length = if order == :longest { entry.made.strokes.size } else { 0 }
    (-length, -entry.kept_at.ms())
  })
}

spec fn may_precede(first: Entry, second: Entry, order: Order) -> Bool {
  if order == :longest and first.made.strokes.size != second.made.strokes.size {
    return first.made.strokes.size > second.made.strokes.size
  }

  first.kept_at.ms() >= second.kept_at.ms()
}
