// The step that an add and a join share.

import ../change { Change, agree_on }
import ../layout { Layout }
import ../lemmas/sound { only_adds_blanks }
import ../meaning { is_held, is_vacant }
import ../outcomes { is_span }
import ../span_set { Extent, SpanId }

// Makes a blank span for each stretch from `start` up to `end` that the tier doesn't cover.
pub fn fill_gaps(layout: Layout, tier: Size, start: Size, end: Size, edit change: Change) {
  spec earlier = old change

  proved require change.next_id >= layout.next_id
  claim change.next_id >= earlier.next_id
  claim only_adds_blanks(layout, earlier, change, tier, start, end)
  claim every part: Extent {
    if is_vacant(it => earlier.has(layout.spans, it), tier, start, end, part) {
      is_held(it => change.has(layout.spans, it), tier, part)
    }
  }

  gaps = change.gaps(layout.spans, tier, start, end)
  for at, gap in gaps {
    invariant change.next_id == earlier.next_id + at
    invariant every id: SpanId {
      if earlier.next_id <= Int(id) < change.next_id {
        filled = gaps[Int(id) - earlier.next_id]
        change.touched.has(id)
          and is_span(change.written.by_id.get(id), tier, filled.start, filled.end, "")
      } else {
        agree_on(earlier, change, id)
      }
    }

    _ = change.create(tier, gap.start, gap.end, "")
  }
}
