// A sequence of tokens that carries named tiers of labeled spans, such as turns, words and
// syllables. Each tier has a rule, and an edit that would break one is refused and changes nothing.
//
// A position is a place between tokens, from 0 to the number of tokens. A span covers one or more
// tokens, from its start up to but not including its end.

pub module

import ./core/change { Change }
import ./core/edits/add { plan_add }
import ./core/edits/declare { fill_new_tier }
import ./core/edits/join { plan_join }
import ./core/edits/move_boundary { plan_boundary_move }
import ./core/edits/move_edge { plan_edge_move }
import ./core/edits/remove { plan_remove }
import ./core/edits/split { plan_split }
import ./core/layout { Layout }
import ./core/lemmas/bounds {
  add_is_in_bounds, all_end_by, join_is_in_bounds, splice_is_in_bounds, split_is_in_bounds,
}
import ./core/lemmas/moving_boundary { boundary_move_is_judged }
import ./core/lemmas/moving_edge { edge_can_stay, edge_move_is_judged }
import ./core/lemmas/sound { relabel_keeps_rules }
import ./core/meaning { is_child }
import ./core/outcomes {
  EdgeMove, collapses_with_boundary, ends_by, follows_boundary, has_fresh_ids, is_added,
  is_declared, is_joined, is_relabeled, is_removed, is_spliced, is_split, uses_boundary,
}
import ./core/queries
import ./core/refusals {
  blocks_add, blocks_edge_move, blocks_join, blocks_removal, blocks_splice, can_move_boundary,
  can_move_edge, is_boundary_move_refusal,
}
import ./core/report { are_lost, is_answer, is_answer_up_to, is_refusal_of, is_shown }
import ./core/span_set { Extent, Labeled, Place }
import ./core/splice { Splice }
import ./core/tier { Tier }

pub type Edge = span_set.Edge
pub type Obstacle = report.Obstacle
pub type Refusal = report.Refusal
pub type Rule = tier.Rule
pub type Side = splice.Side
pub type Span = report.Span

// An id means something only in its own sequence. In another, it may name an unrelated span.
pub type SpanId = span_set.SpanId

// A token can be anything, such as a character, a word or a frame of a recording.
pub type Sequence<Token: Owned> { pub readonly tokens: List<Token>, layout: Layout }
  // A refused edit changes nothing.
  claim every pub method {
    if fails { identical(self, old self) }
  }
  // No span runs past the last token, and only the token edits change the tokens.
  claim ends_by(@layout, @tokens.size)
  claim every pub method except [insert_tokens, replace_tokens, delete_tokens] {
    identical(@tokens, old @tokens)
  }
  // A tier never goes or changes, and an id is never used again.
  claim every pub method { (old @layout).tiers.is_prefix_of(@layout.tiers) }
  claim every pub method { has_fresh_ids(old @layout, @layout) }

pub fn Sequence.new(take tokens: List<Token>) -> Sequence<Token> {
  claim identical(result.tokens, old tokens)
  claim result.layout.tiers.is_empty() and result.layout.spans.by_id.is_empty()

  Sequence { tokens, layout: Layout.new() }
}

// Adds a tier. Its parent, if it has one, has to be declared first. A dividing tier starts out with
// blank spans that cover the parent tier.
pub fn Sequence.declare(edit self, name: Str, take rule: Rule) fails Refusal {
  claim if (old @layout).tier_named(name) is not none {
    fails :tier_exists(taken) and taken == name
  } else if (old rule).parent() is some(parent) and (old @layout).tier_named(parent) is none {
    fails :unknown_tier(unknown) and unknown == parent
  } else {
    succeeds and is_declared(old @layout, @layout, name, old rule)
  }

  if @layout.tiers.any(it => it.name == name) { fail :tier_exists(name) }
  parent: Size? = if rule.parent() is some(parent_name) { @find_tier(parent_name) } else { none }
  var change = @layout.new_change()
  if rule.is_dividing() and parent is some(index) { fill_new_tier(@layout, index, edit change) }

  // allow(slow-guard): The loop is over the change, which is gone through anyway.
  if @layout.declare(Tier { name, rule, parent }, change) is not none {
    panic("a new tier's blank spans obey its rule")
  }
}

// Returns each tier's name and rule, in the order that they were declared.
pub fn Sequence.tiers(self) -> List<(Text, Rule)> {
  claim result.size == @layout.tiers.size
  claim every at, tier in @layout.tiers { result[at].0 == tier.name and result[at].1 == tier.rule }

  @layout.tiers.map(it => (it.name, it.rule))
}

// Adds a span, and returns its id. On a dividing tier, it takes the place of what's blank there.
// The tiers that divide it get blank spans wherever they have none.
pub fn Sequence.add(edit self, tier_name: Str, start: Int, end: Int, label: Str) -> SpanId
    fails Refusal {
  spec before = old @layout

  claim if before.tier_named(tier_name) is some(tier) {
    if not 0 <= start < end <= @tokens.size {
      fails :bad_range(first, last) and first == start and last == end
    } else if fails refusal {
      blocks_add(before, Place { tier, start, end }, refusal)
    } else {
      succeeds and is_added(before, @layout.spans, Place { tier, start, end }, label, result)
    }
  } else {
    fails :unknown_tier(name) and name == tier_name
  }

  index = @find_tier(tier_name)
  @check_range(start, end)
  var change = @layout.new_change()
  id = plan_add(@layout, Place { tier: index, start, end }, label, edit change)
  commit(edit @layout, change)
  proof add_is_in_bounds(
    before,
    @layout,
    @tokens.size,
    Place { tier: index, start, end },
    label,
    id,
  )
  id
}

pub fn Sequence.relabel(edit self, id: SpanId, label: Str) fails Refusal {
  claim if (old @layout).spans.by_id.get(id) is some(span) {
    succeeds and is_relabeled(old @layout, @layout.spans, span.extent, label)
  } else {
    fails :unknown_span(unknown) and unknown == id
  }

  var change = @layout.new_change()
  change.put(@find_span(id).extent, label)
  proof relabel_keeps_rules(@layout, change)
  commit(edit @layout, change)
}

// Removes a span and the blank spans that divide it, unless that would leave another child with no
// parent, or its own parent with a gap. To clear a span of a dividing tier, relabel it as "".
pub fn Sequence.remove(edit self, id: SpanId) fails Refusal {
  claim if (old @layout).spans.by_id.get(id) is some(span) {
    if fails refusal {
      blocks_removal(old @layout, span.extent, with_children: false, refusal)
    } else {
      is_removed(old @layout, @layout.spans, span.extent, with_children: false)
    }
  } else {
    fails :unknown_span(unknown) and unknown == id
  }

  var change = @layout.new_change()
  plan_remove(@layout, @find_span(id).extent, with_children: false, edit change)
  commit(edit @layout, change)
}

// Removes a span, and with it every span on the tiers below that would be left with no parent.
pub fn Sequence.remove_with_children(edit self, id: SpanId) fails Refusal {
  claim if (old @layout).spans.by_id.get(id) is some(span) {
    if fails refusal {
      blocks_removal(old @layout, span.extent, with_children: true, refusal)
    } else {
      is_removed(old @layout, @layout.spans, span.extent, with_children: true)
    }
  } else {
    fails :unknown_span(unknown) and unknown == id
  }

  var change = @layout.new_change()
  plan_remove(@layout, @find_span(id).extent, with_children: true, edit change)
  commit(edit @layout, change)
}

// Splits a span in two at a position inside it, and with it every span under it that straddles the
// position. Both parts keep the label. The first keeps the id, and the second's is returned.
pub fn Sequence.split(edit self, id: SpanId, position: Int) -> SpanId fails Refusal {
  spec before = old @layout

  // No rule can be in the way of a split.
  claim if before.spans.by_id.get(id) is some(span) {
    if span.extent.start < position < span.extent.end {
      succeeds and is_split(before, @layout.spans, span.extent, position, result)
    } else {
      fails :bad_cut(named, cut) and named.id == id and is_shown(before, named) and cut == position
    }
  } else {
    fails :unknown_span(unknown) and unknown == id
  }

  extent = @find_span(id).extent
  if not extent.start < position < extent.end {
    fail :bad_cut(report.describe(@layout, id), position)
  }

  var change = @layout.new_change()
  second = plan_split(@layout, extent, position, edit change)
  commit(edit @layout, change)
  proof split_is_in_bounds(before, @layout, @tokens.size, extent, position, second)
  second
}

// Joins two spans of a tier into one that has the first's id, and that also covers any tokens
// between them. Their children become its children, and aren't joined.
pub fn Sequence.join(edit self, first: SpanId, second: SpanId, label: Str) fails Refusal {
  spec before = old @layout

  claim if before.spans.by_id.get(first) is some(a) and before.spans.by_id.get(second) is some(b) {
    if first == second or a.extent.tier != b.extent.tier {
      fails :bad_join(one, two)
        and one.id == first
        and two.id == second
        and is_shown(before, one)
        and is_shown(before, two)
    } else if fails refusal {
      blocks_join(before, a.extent, b.extent, refusal)
    } else {
      is_joined(before, @layout.spans, a.extent, b.extent, label)
    }
  } else {
    fails :unknown_span(unknown)
      and (unknown == first or unknown == second)
      and not before.spans.by_id.has(unknown)
  }

  kept = @find_span(first).extent
  other = @find_span(second).extent
  if first == second or kept.tier != other.tier {
    fail :bad_join(report.describe(@layout, first), report.describe(@layout, second))
  }

  var change = @layout.new_change()
  plan_join(@layout, kept, other, label, edit change)
  commit(edit @layout, change)
  proof join_is_in_bounds(before, @layout, @tokens.size, kept, other, label)
}

// Moves the boundary at `origin` to `target`, for every span on every tier that starts or ends
// there. If there's a boundary at `target` already, the two become one.
pub fn Sequence.move_boundary(edit self, origin: Int, target: Int) fails Refusal {
  spec before = old @layout

  claim succeeds
    == (0 <= origin <= @tokens.size
      and 0 <= target <= @tokens.size
      and uses_boundary(before.spans, origin)
      and (every _, span in before.spans.by_id {
        not collapses_with_boundary(span.extent, origin, target)
      })
      and can_move_boundary(before, origin, target))
  claim if fails refusal {
    is_boundary_move_refusal(before, @tokens.size, origin, target, refusal)
  }

  claim if succeeds {
    every id: SpanId {
      follows_boundary(before.spans.by_id.get(id), @layout.spans.by_id.get(id), origin, target)
    }
  }

  if not 0 <= origin <= @tokens.size { fail :bad_position(origin) }
  if not 0 <= target <= @tokens.size { fail :bad_position(target) }
  var change = @layout.new_change()
  if plan_boundary_move(@layout, origin, target, edit change) is some(collapsed) {
    fail :blocked(:collapse, report.describe(@layout, collapsed.id))
  }

  if change.touched.is_empty() { fail :no_boundary(origin) }
  proof boundary_move_is_judged(@layout, change, origin, target)
  commit(edit @layout, change)
}

// Moves a span's start or end, and with it the same edge of each of its children, and theirs, that
// has it at the same position, unless the child also shares it with a parent that stays. Every
// other span stays where it is. So a span of a dividing tier can't move by itself, since it would
// leave a gap or run into another.
pub fn Sequence.move_edge(edit self, id: SpanId, edge: Edge, position: Int) fails Refusal {
  spec before = old @layout

  claim if before.spans.by_id.get(id) is some(span) {
    if 0 <= position <= @tokens.size {
      move = EdgeMove { span: span.extent, edge, target: position }
      if can_move_edge(before, move) {
        succeeds and move.makes(before, it => @layout.spans.by_id.get(it))
      } else {
        fails refusal and blocks_edge_move(before, move, refusal)
      }
    } else {
      fails :bad_position(named) and named == position
    }
  } else {
    fails :unknown_span(unknown) and unknown == id
  }

  // An edge can always stay where it is.
  claim if before.spans.by_id.get(id)?.extent.position_of(edge) == position { succeeds }

  // No span under it leaves the edge of a parent that stays.
  claim every child: Extent, parent: Extent {
    if before.spans.has(child)
        and before.spans.has(parent)
        and child.id != id
        and is_child(before.tiers, child, parent)
        and child.position_of(edge) == parent.position_of(edge)
        and @layout.spans.has(parent) {
      @layout.spans.has(child)
    }
  }

  extent = @find_span(id).extent
  proof all_end_by(@layout, @tokens.size)
  if not 0 <= position <= @tokens.size { fail :bad_position(position) }
  spec move = EdgeMove { span: extent, edge, target: position }
  proof edge_can_stay(@layout, move)
  var change = @layout.new_change()
  if plan_edge_move(@layout, extent, edge, position, edit change) is some(collapsed) {
    fail :blocked(:collapse, report.describe(@layout, collapsed.id))
  }

  proof edge_move_is_judged(@layout, change, move)
  commit(edit @layout, change)
}

// Puts new tokens at a position. Later boundaries shift, so a span that straddles it grows, and
// `side` says which of those with an edge right there do. Where that leaves the new tokens inside a
// parent but uncovered on a tier that divides it, they get a blank span.
pub fn Sequence.insert_tokens(
  edit self,
  position: Int,
  take tokens: List<Token>,
  side: Side = :neither,
) fails Refusal {
  spec before = old @layout

  // No span can be in the way of an insertion.
  claim if 0 <= position <= old @tokens.size {
    succeeds
      and identical(@tokens, (old @tokens)[..position] + old tokens + (old @tokens)[position..])
      and is_spliced(before, @layout.spans, Splice {
        start: position,
        end: position,
        count: old tokens.size,
        side,
      })
  } else {
    fails :bad_position(named) and named == position
  }

  if not 0 <= position <= @tokens.size { fail :bad_position(position) }
  splice = Splice { start: position, end: position, count: tokens.size, side }
  @layout.follow(splice)
  proof splice_is_in_bounds(before, @layout, @tokens.size, splice)
  @tokens.replace_range(position, position, tokens)
}

// Puts new tokens in place of those from `start` up to `end`. Later boundaries shift, and one
// inside the range stays where it is, but no later than the end of the new tokens.
//
// A blank span that's left with no tokens just goes. Any other blocks the edit, unless
// `remove_emptied` is true. Then those go too, and are returned as they were, by tier and then as a
// query would order them.
pub fn Sequence.replace_tokens(
  edit self,
  start: Int,
  end: Int,
  take tokens: List<Token>,
  remove_emptied: Bool = false,
) -> ignorable List<Span> fails Refusal {
  spec before = old @layout

  claim if not 0 <= start < end <= old @tokens.size {
    fails :bad_range(first, last) and first == start and last == end
  } else if fails refusal {
    not remove_emptied
      and blocks_splice(before, Splice { start, end, count: old tokens.size }, refusal)
  } else {
    succeeds
      and identical(@tokens, (old @tokens)[..start] + old tokens + (old @tokens)[end..])
      and is_spliced(before, @layout.spans, Splice { start, end, count: old tokens.size })
      and are_lost(before, Splice { start, end, count: old tokens.size }, result)
      and (remove_emptied or result.is_empty())
  }

  @check_range(start, end)
  splice = Splice { start, end, count: tokens.size }
  emptied = report.describe_emptied(@layout, splice)
  if not remove_emptied and emptied.first() is some(span) { fail :blocked(:collapse, span) }

  @layout.follow(splice)
  proof splice_is_in_bounds(before, @layout, @tokens.size, splice)
  @tokens.replace_range(start, end, tokens)
  emptied
}

// Replaces the tokens from `start` up to `end` by none.
pub fn Sequence.delete_tokens(
  edit self,
  start: Int,
  end: Int,
  remove_emptied: Bool = false,
) -> ignorable List<Span> fails Refusal {
  spec before = old @layout

  claim if not 0 <= start < end <= old @tokens.size {
    fails :bad_range(first, last) and first == start and last == end
  } else if fails refusal {
    not remove_emptied and blocks_splice(before, Splice { start, end, count: 0 }, refusal)
  } else {
    succeeds
      and identical(@tokens, (old @tokens)[..start] + (old @tokens)[end..])
      and is_spliced(before, @layout.spans, Splice { start, end, count: 0 })
      and are_lost(before, Splice { start, end, count: 0 }, result)
      and (remove_emptied or result.is_empty())
  }

  @replace_tokens(start, end, [], remove_emptied)
}

// Returns the span as it is now, or none if it's gone.
pub fn Sequence.get(self, id: SpanId) -> Span? {
  claim (result is not none) == @layout.spans.by_id.has(id)
  claim if result is some(span) { span.id == id and is_shown(@layout, span) }

  if @layout.spans.by_id.has(id) { report.describe(@layout, id) } else { none }
}

// Returns the tokens that a span covers.
pub fn Sequence.tokens_of(self, id: SpanId) -> [Token] fails Refusal {
  claim if @layout.spans.by_id.get(id) is some(span) {
    succeeds
      and span.extent.end <= @tokens.size
      and identical(result, @tokens[span.extent.start..span.extent.end])
  } else {
    fails :unknown_span(unknown) and unknown == id
  }

  extent = @find_span(id).extent
  proof all_end_by(@layout, @tokens.size)
  @tokens[extent.start..extent.end]
}

// Returns all of a tier's spans. Like every query, it orders them by start, then end, then age.
pub fn Sequence.spans(self, tier_name: Str) -> List<Span> fails Refusal {
  claim succeeds == @has_tier(tier_name)
  claim if fails refusal { refusal is :unknown_tier(name) and name == tier_name }
  claim if succeeds { is_answer(@layout, result, it => it.tier == tier_name) }

  proof all_end_by(@layout, @tokens.size)
  report.describe_all(@layout, @layout.spans.overlapping(@find_tier(tier_name), 0, @tokens.size))
}

// Returns the tier's spans that cover any of the tokens from `start` up to `end`.
pub fn Sequence.spans_in(self, tier_name: Str, start: Int, end: Int) -> List<Span> fails Refusal {
  claim succeeds == (@has_tier(tier_name) and 0 <= start < end <= @tokens.size)
  claim if fails refusal {
    if @has_tier(tier_name) {
      refusal is :bad_range(first, last) and first == start and last == end
    } else {
      refusal is :unknown_tier(name) and name == tier_name
    }
  }

  claim if succeeds {
    is_answer(
      @layout,
      result,
      it => it.tier == tier_name and max(it.start, start) < min(it.end, end),
    )
  }

  index = @find_tier(tier_name)
  @check_range(start, end)
  report.describe_all(@layout, @layout.spans.overlapping(index, start, end))
}

// Returns the tier's spans that cover all of a span's tokens. In this query and the next three, the
// span can be on any tier, and is never in its own result.
pub fn Sequence.containing(self, tier_name: Str, id: SpanId) -> List<Span> fails Refusal {
  claim succeeds == (@has_tier(tier_name) and @layout.spans.by_id.has(id))
  claim if fails refusal { @names_what_is_unknown(refusal, tier_name, id) }
  claim if succeeds and @layout.spans.by_id.get(id)?.extent is some(span) {
    is_answer(
      @layout,
      result,
      it => it.tier == tier_name and it.id != id and it.start <= span.start and span.end <= it.end,
    )
  }

  report.describe_all(
    @layout,
    queries.containing(@layout.spans, @find_tier(tier_name), @find_span(id).extent),
  )
}

// Returns the tier's spans that cover only tokens of a span.
pub fn Sequence.inside(self, tier_name: Str, id: SpanId) -> List<Span> fails Refusal {
  claim succeeds == (@has_tier(tier_name) and @layout.spans.by_id.has(id))
  claim if fails refusal { @names_what_is_unknown(refusal, tier_name, id) }
  claim if succeeds and @layout.spans.by_id.get(id)?.extent is some(span) {
    is_answer(
      @layout,
      result,
      it => it.tier == tier_name and it.id != id and span.start <= it.start and it.end <= span.end,
    )
  }

  report.describe_all(
    @layout,
    queries.inside(@layout.spans, @find_tier(tier_name), @find_span(id).extent),
  )
}

// Returns the tier's spans that share a token with a span.
pub fn Sequence.overlapping(self, tier_name: Str, id: SpanId) -> List<Span> fails Refusal {
  claim succeeds == (@has_tier(tier_name) and @layout.spans.by_id.has(id))
  claim if fails refusal { @names_what_is_unknown(refusal, tier_name, id) }
  claim if succeeds and @layout.spans.by_id.get(id)?.extent is some(span) {
    is_answer(
      @layout,
      result,
      it => it.tier == tier_name
        and it.id != id
        and max(it.start, span.start) < min(it.end, span.end),
    )
  }

  report.describe_all(
    @layout,
    queries.overlapping(@layout.spans, @find_tier(tier_name), @find_span(id).extent),
  )
}

// Returns the tier's spans that start at or after a span's end, or just the first `limit` of them.
pub fn Sequence.following(self, tier_name: Str, id: SpanId, limit: Size? = none) -> List<Span>
    fails Refusal {
  claim succeeds == (@has_tier(tier_name) and @layout.spans.by_id.has(id))
  claim if fails refusal { @names_what_is_unknown(refusal, tier_name, id) }
  claim if succeeds and @layout.spans.by_id.get(id)?.extent is some(span) {
    is_answer_up_to(@layout, result, limit, it => it.tier == tier_name and it.start >= span.end)
  }

  index = @find_tier(tier_name)
  report.describe_all(
    @layout,
    queries.following(@layout.spans, index, @find_span(id).extent, limit),
  )
}

spec fn Sequence.has_tier(self, name: Str) -> Bool { @layout.tiers.any(it => it.name == name) }

spec fn Sequence.names_what_is_unknown(self, refusal: Refusal, tier_name: Str, id: SpanId) -> Bool {
  match refusal {
    :unknown_tier(name) => name == tier_name and not @has_tier(name)
    :unknown_span(unknown) => unknown == id and not @layout.spans.by_id.has(id)
    else => false
  }
}

fn Sequence.find_tier(self, name: Str) -> Size fails Refusal {
  @layout.tiers.find_where(it => it.name == name) else fail :unknown_tier(name)
}

fn Sequence.find_span(self, id: SpanId) -> read Labeled fails Refusal {
  @layout.spans.by_id.get(id) else fail :unknown_span(id)
}

fn Sequence.check_range(self, start: Int, end: Int) fails Refusal {
  claim succeeds == (0 <= start < end <= @tokens.size)

  if not 0 <= start < end <= @tokens.size { fail :bad_range(start, end) }
}

fn commit(edit layout: Layout, change: Change) fails Refusal {
  spec before = old layout

  claim succeeds == before.accepts(change)
  claim if fails refusal {
    is_refusal_of(before, change, refusal) and identical(layout, before)
  }

  claim if succeeds {
    change.makes(before.spans, layout.spans) and layout.tiers == before.tiers
  }

  claim layout.next_id >= before.next_id

  // allow(slow-guard): The loop is over the change, which is gone through anyway.
  if layout.apply(change) is some(violation) { fail report.explain(layout, violation) }
}
