// A slow, plain version of the edits and the rules, which shares no code with the package. An edit
// is made without looking, and the rules are then checked on every span and token.

import tiers { Edge, Obstacle, Rule, Side, Span, SpanId }

// Stands for the id of any span that an edit creates.
pub const new_id = SpanId(0)

pub data Model { rules: Map<Text, Rule>, spans: List<Span> }

pub fn holds(outer: Span, inner: Span) -> Bool {
  outer.start <= inner.start and inner.end <= outer.end
}

pub fn share_a_token(a: Span, b: Span) -> Bool { max(a.start, b.start) < min(a.end, b.end) }

fn share_edge(a: Span, b: Span, edge: Edge) -> Bool {
  if edge == :start { a.start == b.start } else { a.end == b.end }
}

pub fn Model.on(self, tier: Str) -> List<Span> { @spans.filter(it => it.tier == tier) }

fn Model.parent_of(self, tier: Str) -> Text? {
  match @rules[tier] {
    :within(parent) | :overlapping_within(parent) | :divides(parent) => parent
    :overlapping | :disjoint => none
  }
}

fn Model.is_blank(self, span: Span) -> Bool {
  span.label == "" and @rules[span.tier] is :divides(_)
}

fn Model.is_orphan(self, span: Span) -> Bool {
  @parent_of(span.tier) is some(parent) and not @on(parent).any(it => holds(it, span))
}

fn Model.is_overlapped(self, span: Span) -> Bool {
  if @rules[span.tier] is :overlapping | :overlapping_within(_) { return false }
  @on(span.tier).count(it => share_a_token(it, span)) > 1
}

fn Model.has_gap(self, parent: Span) -> Bool { @rules.any((tier, _) => @has_gap_on(tier, parent)) }

fn Model.has_gap_on(self, tier: Str, parent: Span) -> Bool {
  if @rules[tier] != :divides(parent.tier) { return false }
  children = @on(tier).filter(it => holds(parent, it))
  for token in parent.start..parent.end {
    if not children.any(it => it.start <= token < it.end) { return true }
  }

  false
}

pub fn Model.obeys_rules(self) -> Bool {
  @spans.all(it => it.start < it.end and not (@is_orphan(it) or @is_overlapped(it) or @has_gap(it)))
}

// Whether the span with this id has a part in breaking a rule, in the way that the obstacle says.
pub fn Model.is_to_blame(self, id: SpanId, obstacle: Obstacle) -> Bool {
  span = @spans.first_where(it => it.id == id) else return false
  match obstacle {
    :overlap => @is_overlapped(span)
    :collapse => span.start >= span.end
    :gap => @has_gap(span)
    :child => @is_orphan(span) or @spans.any(parent => @breaks_out(span, parent))
    :parent => @spans.any(child => @breaks_out(child, span))
  }
}

// Whether a refusal is over a collapse, if there is one, or else over the rule of the earliest tier
// whose rule is broken.
pub fn Model.comes_first(self, span: Span, obstacle: Obstacle) -> Bool {
  if @spans.any(it => it.start >= it.end) { return obstacle == :collapse }
  tier = @rules.keys().first_where(it => @is_broken(it)) else return false
  match obstacle {
    :overlap | :child => span.tier == tier
    :parent | :gap => span.tier == @parent_of(tier)
    :collapse => false
  }
}

fn Model.is_broken(self, tier: Str) -> Bool {
  @on(tier).any(it => @is_orphan(it) or @is_overlapped(it))
    or @spans.any(parent => @has_gap_on(tier, parent))
}

fn Model.breaks_out(self, child: Span, parent: Span) -> Bool {
  @parent_of(child.tier) == parent.tier
    and share_a_token(child, parent)
    and not holds(parent, child)
    and (@is_orphan(child) or @rules[child.tier] is :divides(_))
}

// Cuts the spans that straddle the position and pass the test.
fn Model.cut(edit self, position: Int, is_cut: fn(Span) -> Bool) {
  for i in 0..@spans.size {
    span = @spans[i]
    if span.start < position < span.end and is_cut(span) {
      @spans.push(Span { ..span, id: new_id, start: position })
      @spans[i].end = position
    }
  }
}

// Gives each token that a dividing tier lacks a blank span, which runs on until a parent's edge.
fn Model.fill(edit self, size: Int) {
  for tier, rule in copy @rules {
    :divides(parent_tier) = rule else continue
    parents = @on(parent_tier)
    children = @on(tier)
    var is_running = false
    for token in 0..size {
      is_lacking = parents.any(it => it.start <= token < it.end)
        and not children.any(it => it.start <= token < it.end)
      if is_lacking and is_running and not parents.any(it => it.start == token or it.end == token) {
        @spans[@spans.size - 1].end += 1
      } else if is_lacking {
        @spans.push(Span { id: new_id, tier, start: token, end: token + 1, label: "" })
      }

      is_running = is_lacking
    }
  }
}

pub fn Model.declare(edit self, name: Str, rule: Rule, size: Int) {
  @rules[name] = rule
  @fill(size)
}

pub fn Model.add(edit self, span: Span, size: Int) {
  var affected = Set.of([span.tier])
  for tier, rule in @rules {
    if rule is :divides(parent) and affected.has(parent) { affected.add(tier) }
  }

  before = copy self
  for edge in [span.start, span.end] {
    @cut(edge, it => affected.has(it.tier) and before.is_blank(it))
  }

  @spans.retain(it => not (it.tier == span.tier and before.is_blank(it) and holds(span, it)))
  @spans.push(span)
  @fill(size)
}

pub fn Model.remove(edit self, id: SpanId, with_children: Bool) {
  @spans.retain(it => it.id != id)
  while @spans.find_where(it => @is_orphan(it) and (with_children or @is_blank(it))) is some(i) {
    _ = @spans.remove(i)
  }
}

pub fn Model.split(edit self, span: Span, position: Int) {
  var cut: List<Span> = [span]
  for tier, _ in @rules {
    for child in @on(tier) {
      is_child = cut.any(it => @parent_of(tier) == it.tier and holds(it, child))
      if is_child and child.start < position < child.end { cut.push(child) }
    }
  }

  @cut(position, it => cut.has(it))
}

pub fn Model.join(edit self, first: Span, second: Span, label: Str, size: Int) {
  @spans.retain(it => it != first and it != second)
  start = min(first.start, second.start)
  @spans.push(Span { ..first, start, end: max(first.end, second.end), label })
  @fill(size)
}

pub fn Model.move_boundary(edit self, origin: Int, target: Int) {
  for edit span in @spans {
    if span.start == origin { span.start = target }
    if span.end == origin { span.end = target }
  }
}

pub fn Model.move_edge(edit self, span: Span, edge: Edge, position: Int) {
  var moved: List<Span> = [span]
  for tier, _ in @rules {
    for child in @on(tier) {
      parents = @spans.filter(it => @parent_of(tier) == it.tier and holds(it, child))
      goes_along = share_edge(child, span, edge) and parents.any(it => moved.has(it))
      is_held_back = parents.any(it => share_edge(child, it, edge) and not moved.has(it))
      if goes_along and not is_held_back { moved.push(child) }
    }
  }

  for edit other in @spans {
    if not moved.has(other) { continue }
    if edge == :start { other.start = position } else { other.end = position }
  }
}

// `size` is the number of tokens afterward.
pub fn Model.insert_tokens(edit self, position: Int, count: Int, side: Side, size: Int) {
  for edit span in @spans {
    if span.start > position or (span.start == position and side != :after) { span.start += count }
    if span.end > position or (span.end == position and side == :before) { span.end += count }
  }

  if side == :neither { @fill(size) }
}

// Removes the spans that are left with no tokens, and returns those that aren't blank.
pub fn Model.replace_tokens(edit self, start: Int, end: Int, count: Int) -> List<Span> {
  var kept = List<Span>(), lost = List<Span>()
  for span in @spans {
    moved = Span {
      ..span,
      start: replaced_edge(span.start, start, end, count),
      end: replaced_edge(span.end, start, end, count),
    }

    if moved.start < moved.end { kept.push(moved) } else if not @is_blank(span) { lost.push(span) }
  }

  @spans = kept
  lost.sort_by(it => (it.start, it.end, Int(it.id)))
  @rules.keys().flat_map(tier => lost.filter(it => it.tier == tier))
}

fn replaced_edge(edge: Int, start: Int, end: Int, count: Int) -> Int {
  if edge <= start { return edge }
  if edge >= end { return edge + count - (end - start) }
  if edge > start + count { start + count } else { edge }
}
