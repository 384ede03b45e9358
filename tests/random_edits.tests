// Makes random edits under random tiers, and holds each outcome and each query to the model.

import json { Json }
import random { Rng }
import tiers { Edge, Refusal, Rule, Sequence, Side, Span, SpanId }
import ./model { Model, holds, new_id, share_a_token }

// The model goes through its tokens one by one, so it only has a few.
const first_size = 24

// Each of the model's tokens stands for a run of the sequence's, which may be very long. `marks`
// holds the sequence's position for each of the model's.
data Recording { text: Sequence<()>, marks: List<Int> }

fn Recording.new(edit rng: Rng, scale: Int) -> Recording {
  var marks: List<Int> = [0]
  for at in 0..first_size { marks.push(marks[at] + random_run(edit rng, scale)) }
  Recording { text: Sequence.new(List.filled(marks[first_size], ())), marks }
}

// A run is at most about 16 to the power `scale` tokens long. Most are within two tokens of a power
// of 16, which is where a span moves to another band of the index.
fn random_run(edit rng: Rng, scale: Int) -> Int {
  power = 1 << (4 * rng.below(scale + 1))
  length = pick(edit rng, [1, power - 2, power - 1, power, power + 1, rng.below(power)])
  if scale == 0 { 1 } else { max(length, 1) }
}

// Returns the number of the model's tokens.
fn Recording.size(self) -> Int { @marks.size - 1 }

fn Recording.in_model(self, span: Span) -> Span {
  start = @marks.find(span.start) else panic("no edit put an edge at {span.start}")
  end = @marks.find(span.end) else panic("no edit put an edge at {span.end}")
  Span { ..span, start, end }
}

fn Recording.all_in_model(self, spans: [Span]) -> List<Span> { spans.map(it => @in_model(it)) }

fn Recording.get(self, id: SpanId) -> Span? { @in_model(try @text.get(id)) }

type Edit =
  | declare(Text, Rule)
  | add(Span)
  | relabel(Span, Text)
  | remove(Span, with_children: Bool)
  | split(Span, Int)
  | join(Span, Span)
  | move_boundary(Int, Int)
  | move_edge(Span, Edge, Int)

fn pick<T: Copy + Owned>(edit rng: Rng, items: [T]) -> T { items[rng.below(items.size)] }

fn random_edit(edit rng: Rng, model: Model, size: Int) -> Edit {
  names = model.rules.keys()
  if names.is_empty() {
    return :declare("t0", pick(edit rng, [Rule.disjoint, :overlapping]))
  }

  if names.size < 6 and rng.below(6) == 0 {
    parent = pick(edit rng, names)
    rules: List<Rule> = [
      :disjoint,
      :overlapping,
      :within(parent),
      :overlapping_within(parent),
      :divides(parent),
      :divides(parent),
    ]
    return :declare("t{names.size}", pick(edit rng, rules))
  }

  label: Text = if rng.below(4) == 0 { "" } else { "s{rng.below(100)}" }
  if model.spans.is_empty() or rng.below(3) == 0 {
    start = rng.below(size)
    end = start + 1 + rng.below(min(size - start, pick(edit rng, [3, 8, size])))
    return :add(Span { id: new_id, tier: pick(edit rng, names), start, end, label })
  }

  span = pick(edit rng, model.spans)
  other = pick(edit rng, model.on(span.tier))
  (edge, origin) = pick(edit rng, [(Edge.start, span.start), (Edge.end, span.end)])
  target = (origin + rng.below(9) - 4).clamp(0, size)
  match rng.below(14) {
    0..=1 => :remove(span, with_children: rng.below(2) == 0)
    2..=3 if span.end - span.start > 1 =>
      :split(span, span.start + 1 + rng.below(span.end - span.start - 1))
    4..=5 if other != span => :join(span, other)
    6..=8 => :move_boundary(origin, target)
    9..=11 => :move_edge(span, edge, target)
    12 => :move_edge(span, edge, rng.below(size + 1))
    else => :relabel(span, label)
  }
}

// Returns the id that `add` or `split` returns.
fn Recording.perform(edit self, step: Edit) -> SpanId? {
  match step {
    :declare(name, rule) => @text.declare(name, rule)
    :add(span) => return @text.add(span.tier, @marks[span.start], @marks[span.end], span.label)
    :relabel(span, label) => @text.relabel(span.id, label)
    :remove(span, false) => @text.remove(span.id)
    :remove(span, true) => @text.remove_with_children(span.id)
    :split(span, position) => return @text.split(span.id, @marks[position])
    :join(first, second) => @text.join(first.id, second.id, "joined")
    :move_boundary(origin, target) => @text.move_boundary(@marks[origin], @marks[target])
    :move_edge(span, edge, position) => @text.move_edge(span.id, edge, @marks[position])
  }

  none
}

fn predict(edit model: Model, step: Edit, size: Int) {
  match step {
    :declare(name, rule) => model.declare(name, rule, size)
    :add(span) => model.add(span, size)
    :relabel(span, label) => for edit other in model.spans {
      if other == span { other.label = label }
    }
    :remove(span, with_children) => model.remove(span.id, with_children)
    :split(span, position) => model.split(span, position)
    :join(first, second) => model.join(first, second, "joined", size)
    :move_boundary(origin, target) => model.move_boundary(origin, target)
    :move_edge(span, edge, position) => model.move_edge(span, edge, position)
  }
}

fn Recording.snapshot(self) -> Model {
  spans = @text.tiers().flat_map(it => @text.spans(it.0))
  Model { rules: Map.of_pairs(@text.tiers()), spans: @all_in_model(spans) }
}

// Hides the ids that are new, and the order, which the model doesn't predict.
fn comparable(spans: [Span], used_ids: Set<SpanId>) -> List<Span> {
  masked = spans.map(it => Span { ..it, id: if used_ids.has(it.id) { it.id } else { new_id } })
  masked.sorted_by(it => (it.tier[..], it.start, it.end, it.label[..], Int(it.id)))
}

fn Recording.check_ids(self, step: Edit, returned: SpanId?, used_ids: Set<SpanId>) {
  if returned is some(id) {
    expect used_ids.all(it => Int(it) < Int(id))
    match step {
      :add(span) => expect @get(id) == Span { ..span, id }
      :split(span, position) => expect @get(id) == Span { ..span, id, start: position }
      else => panic("no other edit returns an id")
    }
  }

  // No two spans have the same id, and one that's gone can't be read.
  spans = @snapshot().spans
  expect spans.all(it => @get(it.id) == it)
  expect used_ids.all(id => @get(id) == spans.first_where(it => it.id == id))
}

fn Recording.check_queries(self, model: Model, span: Span, tier: Str, limit: Size) {
  all = model.on(tier)
  expect all == all.sorted_by(it => (it.start, it.end, Int(it.id)))
  expect @get(span.id) == span
  expect @text.tokens_of(span.id).size == @marks[span.end] - @marks[span.start]
  expect @all_in_model(@text.spans_in(tier, @marks[span.start], @marks[span.end]))
    == all.filter(it => share_a_token(it, span))

  others = all.filter(it => it != span)
  expect @all_in_model(@text.containing(tier, span.id)) == others.filter(it => holds(it, span))
  expect @all_in_model(@text.inside(tier, span.id)) == others.filter(it => holds(span, it))
  expect @all_in_model(@text.overlapping(tier, span.id))
    == others.filter(it => share_a_token(it, span))

  later = others.filter(it => it.start >= span.end)
  expect @all_in_model(@text.following(tier, span.id)) == later
  expect @all_in_model(@text.following(tier, span.id, limit)) == later.first_items(limit)
}

// Returns the marks for `count` runs in place of those from `start` up to `end`. The first ones are
// as long as those that they replace, so that a boundary that stays is still on its mark.
fn Recording.spliced_marks(
  self,
  edit rng: Rng,
  scale: Int,
  start: Int,
  end: Int,
  count: Int,
) -> List<Int> {
  var marks = copy @marks[..start + 1]
  for at in start..start + count {
    marks.push(if at < end { @marks[at + 1] } else { marks[at] + random_run(edit rng, scale) })
  }

  growth = marks[start + count] - @marks[end]
  marks + @marks[end + 1..].map(it => it + growth)
}

fn Recording.insert_at_random(edit self, edit rng: Rng, scale: Int, edit model: Model) {
  position = rng.below(@size() + 1)
  count = rng.below(if @size() < first_size { 8 } else { 3 })
  side = pick(edit rng, Side.all)
  marks = @spliced_marks(edit rng, scale, position, position, count)
  tokens = List.filled(marks[position + count] - marks[position], ())
  @text.insert_tokens(marks[position], tokens, side)
  @marks = marks
  model.insert_tokens(position, count, side, @size())
}

fn Recording.replace_at_random(edit self, edit rng: Rng, scale: Int, edit model: Model) {
  start = rng.below(@size())
  end = start + 1 + rng.below(min(@size() - start, pick(edit rng, [3, 8, @size()])))
  (count, remove_emptied) = (rng.below(5), rng.below(2) == 0)
  marks = @spliced_marks(edit rng, scale, start, end, count)
  tokens = List.filled(marks[start + count] - marks[start], ())
  var expected = copy model
  lost = expected.replace_tokens(start, end, count)

  returned = (if count == 0 {
    @text.delete_tokens(@marks[start], @marks[end], remove_emptied)
  } else {
    @text.replace_tokens(@marks[start], @marks[end], tokens, remove_emptied)
  }) catch refusal {
    expect not remove_emptied
    expect refusal is :blocked(:collapse, named) and lost.first() == @in_model(named)
    return
  }

  expect remove_emptied or lost.is_empty()
  expect @all_in_model(returned) == lost
  @marks = marks
  model = expected
}

// Inserts, replaces or deletes some tokens, and holds the outcome to the model.
fn Recording.edit_tokens(edit self, edit rng: Rng, scale: Int, edit used_ids: Set<SpanId>) {
  var expected = @snapshot()
  used_ids.extend(expected.spans.map(it => it.id))
  if @size() == 0 or rng.below(2) == 0 {
    @insert_at_random(edit rng, scale, edit expected)
  } else {
    @replace_at_random(edit rng, scale, edit expected)
  }

  after = @snapshot()
  expect @text.tokens.size == @marks[@size()]
  expect after.rules == expected.rules and after.obeys_rules()
  expect comparable(after.spans, used_ids) == comparable(expected.spans, used_ids)
  expect used_ids.all(id => @get(id) == after.spans.first_where(it => it.id == id))
}

// Returns the recording, and adds to `seen` the kinds of refusal that it met.
fn run(seed: Int, scale: Int, edit seen: Set<Text>) -> Recording {
  var rng = random.new(u64(seed)), used_ids = Set<SpanId>()
  var recording = Recording.new(edit rng, scale)
  for _ in 0..125 {
    // The other edits need at least one token.
    while rng.below(5) == 0 or recording.size() == 0 {
      recording.edit_tokens(edit rng, scale, edit used_ids)
    }

    before = recording.snapshot()
    used_ids.extend(before.spans.map(it => it.id))
    step = random_edit(edit rng, before, recording.size())
    var expected = copy before, refusal: Refusal? = none
    predict(edit expected, step, recording.size())
    returned = recording.perform(step) catch e {
      refusal = e
      none
    }

    recording.check_ids(step, returned, used_ids)
    after = recording.snapshot()
    expect (refusal is none) == expected.obeys_rules()
    match refusal {
      none => expect comparable(after.spans, used_ids) == comparable(expected.spans, used_ids)
      some(:blocked(obstacle, named)) => {
        span = recording.in_model(named)
        expect after == before and before.spans.has(span)
        expect expected.is_to_blame(span.id, obstacle)
        expect expected.comes_first(span, obstacle)

        // The span in the way isn't one that the edit itself changes, unless it would collapse, or
        // a move of an edge would leave it with a gap.
        is_edge_gap = obstacle == :gap and step is :move_edge(_, _, _)
        expect obstacle == :collapse or is_edge_gap or expected.spans.has(span)
        seen.add(obstacle.name)
        if step is :move_edge(_, _, _) { seen.add("{obstacle.name} of an edge") }
      }
      some(other) => {
        expect after == before
        expect other is :no_parent(tier)
          and step is :add(span)
          and not before.on(tier).any(it => share_a_token(it, span))
        seen.add("no_parent")
      }
    }

    if rng.choice(after.spans) is some(span) {
      recording.check_queries(after, span, pick(edit rng, after.rules.keys()), rng.below(4))
    }
  }

  recording
}

test "edits, refusals and queries agree with the model" (seed: u32) {
  var seen = Set<Text>()
  _ = run(seed, 0, edit seen)
}

// A token takes a byte. At the largest scale, a span can last for hours at a token a millisecond.
type Scale = Int where 1 <= it <= 6

test "they agree on the long spans of a recording too" (seed: u32, scale: Scale) {
  var seen = Set<Text>()
  _ = run(seed, scale, edit seen)
}

test "random edits meet every kind of obstacle" {
  var seen = Set<Text>()
  for seed in 0..300 { _ = run(seed, 0, edit seen) }
  expect seen.keys().sorted() == [
    "child",
    "child of an edge",
    "collapse",
    "collapse of an edge",
    "gap",
    "gap of an edge",
    "no_parent",
    "overlap",
    "overlap of an edge",
    "parent",
    "parent of an edge",
  ]
}

test "a sequence can be rebuilt from its tiers and spans" (seed: u32) {
  var seen = Set<Text>()
  recording = run(seed, each(0, 4), edit seen)
  var text = Sequence.new(recording.text.tokens)

  // The tiers can all be declared first, or each just before its spans.
  declares_first = each(true, false)
  if declares_first {
    for (name, rule) in recording.text.tiers() { text.declare(name, rule) }
  }

  for (name, rule) in recording.text.tiers() {
    if not declares_first { text.declare(name, rule) }
    for span in recording.text.spans(name) { _ = text.add(name, span.start, span.end, span.label) }
  }

  rebuilt = Recording { ..recording, text }
  expect comparable(rebuilt.snapshot().spans, Set())
    == comparable(recording.snapshot().spans, Set())
}

// All that README.md says to write out.
data Saved is Json { tokens: List<Text>, tiers: List<(Text, Rule)>, spans: List<Span> }

test "all that a sequence is rebuilt from can be saved as JSON" (seed: u32, label: Text) {
  var seen = Set<Text>()
  var text = run(seed, 0, edit seen).text
  for span in text.spans("t0") { text.relabel(span.id, label) }
  saved = Saved {
    tokens: text.tokens.map(_ => label),
    tiers: text.tiers(),
    spans: text.tiers().flat_map(it => text.spans(it.0)),
  }

  expect json.decode<Saved>(json.encode(saved)) == saved
}
