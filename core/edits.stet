// Plans the edits that reach several tiers. A plan may break a rule, and is then refused by the
// layout, so nothing here has to look out for spans that are in the way.

import ./change { Change }
import ./layout { Layout }
import ./queries
import ./rules
import ./span_set { Extent }
import ./tier { descendants }

// Removes a span, and all the spans under it that are left with no parent.
pub fn remove_with_children(layout: Layout, span: Extent, edit change: Change) {
  change.remove(span.id)
  for (index, parent) in descendants(layout.tiers, span.tier) {
    for child in queries.inside(layout.spans, index, span) {
      if not rules.has_parent(child, parent, layout.spans, change) { change.remove(child.id) }
    }
  }
}
