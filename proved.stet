// This file is only here for its proofs. They say what a user can count on in any sequence, in
// terms of tokens and of the public calls, as a check on the way that core/meaning.stet,
// core/outcomes.stet and core/refusals.stet word the rules.

import json
import ./core/layout { Layout }
import ./core/report { Span }
import ./core/span_set { Extent, SpanId }
import ./tiers { Edge, Sequence, Side }

spec fn is_at(layout: Layout, tier: Int, token: Int, span: Extent) -> Bool {
  layout.spans.has(span) and span.tier == tier and span.start <= token < span.end
}

pub proof fn no_token_is_marked_twice(
  layout: Layout,
  tier: Size,
  token: Size,
  a: Extent,
  b: Extent,
) {
  require tier < layout.tiers.size
    and layout.tiers[tier].rule is not :overlapping | :overlapping_within(_)
  claim if is_at(layout, tier, token, a) and is_at(layout, tier, token, b) { a == b }
}

// Reading a parent's dividing children skips none of its tokens, and strays into no others.
pub proof fn no_token_is_skipped(layout: Layout, tier: Size, parent: Extent, token: Size) {
  require tier < layout.tiers.size and layout.tiers[tier].rule is :divides(_)
  require layout.tiers[tier].parent == parent.tier and is_at(layout, parent.tier, token, parent)
  claim any child: Extent {
    is_at(layout, tier, token, child) and parent.start <= child.start and child.end <= parent.end
  }
}

pub fn every_span_can_be_read(text: Sequence<Char>, id: SpanId) -> Bool {
  claim succeeds and result

  span = text.get(id) else return true
  tokens = text.tokens_of(id)
  0 <= span.start < span.end <= text.tokens.size and tokens.size == span.end - span.start
}

// Each of the next four makes an edit, and returns whether a user's work came through it.
pub fn adding_loses_no_label(
  edit text: Sequence<Char>,
  other: SpanId,
  tier: Str,
  start: Int,
  end: Int,
) -> Bool {
  claim result

  span = text.get(other) else return true
  _ = text.add(tier, start, end, "new") catch _ {}
  span.label == "" or text.get(other) == span
}

pub fn removing_loses_no_other_label(edit text: Sequence<Char>, other: SpanId, id: SpanId) -> Bool {
  claim result

  span = text.get(other) else return true
  text.remove(id) catch _ {}
  other == id or span.label == "" or text.get(other) == span
}

pub fn joining_loses_no_third_span(
  edit text: Sequence<Char>,
  other: SpanId,
  first: SpanId,
  second: SpanId,
) -> Bool {
  claim result

  span = text.get(other) else return true
  text.join(first, second, "joined") catch _ {}
  other == first or other == second or text.get(other) == span
}

pub fn splitting_loses_no_label(
  edit text: Sequence<Char>,
  other: SpanId,
  id: SpanId,
  position: Int,
) -> Bool {
  claim result

  span = text.get(other) else return true
  _ = text.split(id, position) catch _ {}
  text.get(other) is some(part) and (part == span or part == Span { ..span, end: position })
}

// An id that a user kept, even a blank span's, doesn't come to mean some other span.
pub fn adding_gives_no_id_away(
  edit text: Sequence<Char>,
  other: SpanId,
  tier: Str,
  start: Int,
  end: Int,
) -> Bool {
  claim result

  was = text.get(other) else return true
  _ = text.add(tier, start, end, "new") catch _ {}
  now = text.get(other) else return true
  now.tier == was.tier and was.start <= now.start and now.end <= was.end
}

// The span that's in the way of a move is never just the one that the user was moving.
pub fn a_move_is_blocked_by_a_span_that_stays(
  edit text: Sequence<Char>,
  origin: Int,
  target: Int,
) -> Bool {
  claim result

  text.move_boundary(origin, target) catch refusal {
    :blocked(obstacle, span) = refusal else return true
    return obstacle == :collapse or (span.start != origin and span.end != origin)
  }

  true
}

pub fn an_edge_goes_where_it_is_sent(
  edit text: Sequence<Char>,
  id: SpanId,
  edge: Edge,
  position: Int,
) -> Bool {
  claim result

  was = text.get(id) else return true
  text.move_edge(id, edge, position) catch _ { return text.get(id) == was }
  text.get(id) == with_edge(was, edge, position)
}

// No neighbor is dragged along, nor any span that reaches outside the one that the user is moving.
pub fn moving_an_edge_drags_nothing_else(
  edit text: Sequence<Char>,
  other: SpanId,
  id: SpanId,
  edge: Edge,
  position: Int,
) -> Bool {
  claim result

  span = text.get(id) else return true
  was = text.get(other) else return true
  text.move_edge(id, edge, position) catch _ {}
  may_follow = was.tier != span.tier
    and span.start <= was.start
    and was.end <= span.end
    and (if edge == :start { was.start == span.start } else { was.end == span.end })
  other == id
    or text.get(other) == was
    or (may_follow and text.get(other) == with_edge(was, edge, position))
}

// Correcting one speaker's turn doesn't pull a word off the edge of another's.
pub fn no_child_leaves_the_edge_of_a_parent_that_stays(
  edit text: Sequence<Char>,
  child_id: SpanId,
  parent_id: SpanId,
  id: SpanId,
  edge: Edge,
  position: Int,
) -> Bool {
  claim result

  child = text.get(child_id) else return true
  parent = text.get(parent_id) else return true
  is_on_edge = text.tiers().any(it => it.0 == child.tier and it.1.parent() == parent.tier)
    and parent.start <= child.start
    and child.end <= parent.end
    and (if edge == :start { child.start == parent.start } else { child.end == parent.end })
  if child_id == id or not is_on_edge { return true }
  text.move_edge(id, edge, position) catch _ {}
  text.get(parent_id) != parent or text.get(child_id) == child
}

pub fn an_edge_may_stay_where_it_is(
  edit text: Sequence<Char>,
  other: SpanId,
  id: SpanId,
  edge: Edge,
) -> Bool {
  claim result

  span = text.get(id) else return true
  was = text.get(other)
  text.move_edge(id, edge, if edge == :start { span.start } else { span.end }) catch _ {
    return false
  }

  text.get(other) == was
}

fn with_edge(span: Span, edge: Edge, position: Int) -> Span {
  if edge == :start { Span { ..span, start: position } } else { Span { ..span, end: position } }
}

// A token that isn't edited is in just the spans that it was in. A span that's gone has none.
pub fn inserting_keeps_each_token_in_its_spans(
  edit text: Sequence<Char>,
  id: SpanId,
  token: Size,
  position: Int,
  tokens: List<Char>,
  side: Side,
) -> Bool {
  claim result

  was = text.get(id) else return true
  letter = text.tokens.get(token) else return true
  text.insert_tokens(position, tokens, side) catch _ { return true }
  now = text.get(id) else return false
  moved = if token < position { token } else { token + tokens.size }
  text.tokens[moved] == letter
    and (now.start <= moved < now.end) == (was.start <= token < was.end)
    and now.tier == was.tier
    and now.label == was.label
}

pub fn replacing_keeps_each_token_in_its_spans(
  edit text: Sequence<Char>,
  id: SpanId,
  token: Size,
  start: Int,
  end: Int,
  tokens: List<Char>,
  remove_emptied: Bool,
) -> Bool {
  claim result

  was = text.get(id) else return true
  letter = text.tokens.get(token) else return true
  if start <= token < end { return true }
  text.replace_tokens(start, end, tokens, remove_emptied) catch _ { return true }
  moved = if token < start { token } else { token - (end - start) + tokens.size }
  text.tokens[moved] == letter
    and (text.get(id) is some(now) and now.start <= moved < now.end)
      == (was.start <= token < was.end)
}

// A labeled span only goes if that was asked for, and is then handed back as it was.
pub fn replacing_loses_no_label_silently(
  edit text: Sequence<Char>,
  id: SpanId,
  start: Int,
  end: Int,
  tokens: List<Char>,
  remove_emptied: Bool,
) -> Bool {
  claim result

  was = text.get(id) else return true
  lost = text.replace_tokens(start, end, tokens, remove_emptied) catch _ {
    return text.get(id) == was
  }

  match text.get(id) {
    some(now) => now.tier == was.tier and now.label == was.label and not lost.has(was)
    none => was.label == "" or (remove_emptied and lost.has(was))
  }
}

pub fn correcting_a_typo_moves_nothing(
  edit text: Sequence<Char>,
  id: SpanId,
  start: Size,
  tokens: List<Char>,
) -> Bool {
  claim result

  if tokens.is_empty() or start + tokens.size > text.tokens.size { return true }
  was = text.get(id)
  text.replace_tokens(start, start + tokens.size, tokens) catch _ { return false }
  text.get(id) == was
}

pub fn a_span_is_read_back_from_json(span: Span) -> Bool {
  claim result

  json.try_decode<Span>(json.encode(span)) == span
}
