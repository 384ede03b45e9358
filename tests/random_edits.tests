// Makes random edits under random tiers, and holds each outcome and each query to the model.

import random { Rng }
import tiers { Refusal, Rule, Sequence, Span, SpanId }
import ./helpers { letters }
import ./model { Model, holds, new_id, share_a_token }

// This is long enough for spans to fall in two bands of the index.
const size = 24

type Edit =
  | declare(Text, Rule)
  | add(Span)
  | relabel(Span, Text)
  | remove(Span, with_children: Bool)
  | split(Span, Int)
  | join(Span, Span)
  | move_boundary(Int, Int)

fn pick<T: Copy + Owned>(edit rng: Rng, items: [T]) -> T { items[rng.below(items.size)] }

fn random_edit(edit rng: Rng, model: Model) -> Edit {
  names = model.rules.keys()
  if names.is_empty() {
    return :declare("t0", pick(edit rng, [Rule.disjoint, :overlapping]))
  }

  if names.size < 6 and rng.below(6) == 0 {
    parent = pick(edit rng, names)
    rules: List<Rule> = [
      :disjoint,
      :overlapping,
      :within(parent),
      :overlapping_within(parent),
      :divides(parent),
      :divides(parent),
    ]
    return :declare("t{names.size}", pick(edit rng, rules))
  }

  label: Text = if rng.below(4) == 0 { "" } else { "s{rng.below(100)}" }
  if model.spans.is_empty() or rng.below(3) == 0 {
    start = rng.below(size)
    end = start + 1 + rng.below(min(size - start, pick(edit rng, [3, 8, size])))
    return :add(Span { id: new_id, tier: pick(edit rng, names), start, end, label })
  }

  span = pick(edit rng, model.spans)
  other = pick(edit rng, model.on(span.tier))
  edge = pick(edit rng, [span.start, span.end])
  match rng.below(10) {
    0..=1 => :remove(span, with_children: rng.below(2) == 0)
    2..=3 if span.end - span.start > 1 =>
      :split(span, span.start + 1 + rng.below(span.end - span.start - 1))
    4..=5 if other != span => :join(span, other)
    6..=8 => :move_boundary(edge, (edge + rng.below(9) - 4).clamp(0, size))
    else => :relabel(span, label)
  }
}

fn perform(edit text: Sequence<Char>, step: Edit) {
  match step {
    :declare(name, rule) => text.declare(name, rule)
    :add(span) => _ = text.add(span.tier, span.start, span.end, span.label)
    :relabel(span, label) => text.relabel(span.id, label)
    :remove(span, false) => text.remove(span.id)
    :remove(span, true) => text.remove_with_children(span.id)
    :split(span, position) => _ = text.split(span.id, position)
    :join(first, second) => text.join(first.id, second.id, "joined")
    :move_boundary(origin, target) => text.move_boundary(origin, target)
  }
}

fn predict(edit model: Model, step: Edit) {
  match step {
    :declare(name, rule) => model.declare(name, rule, size)
    :add(span) => model.add(span, size)
    :relabel(span, label) => for edit other in model.spans {
      if other == span { other.label = label }
    }
    :remove(span, with_children) => model.remove(span.id, with_children)
    :split(span, position) => model.split(span, position)
    :join(first, second) => model.join(first, second, "joined", size)
    :move_boundary(origin, target) => model.move_boundary(origin, target)
  }
}

fn snapshot(text: Sequence<Char>) -> Model {
  Model { rules: Map.of_pairs(text.tiers()), spans: text.tiers().flat_map(it => text.spans(it.0)) }
}

// Hides the ids that are new, and the order, which the model doesn't predict.
fn comparable(spans: [Span], used_ids: Set<SpanId>) -> List<Span> {
  masked = spans.map(it => Span { ..it, id: if used_ids.has(it.id) { it.id } else { new_id } })
  masked.sorted_by(it => (it.tier[..], it.start, it.end, it.label[..], Int(it.id)))
}

fn check_queries(text: Sequence<Char>, model: Model, span: Span, tier: Str, limit: Size) {
  all = model.on(tier)
  expect all == all.sorted_by(it => (it.start, it.end, Int(it.id)))
  expect text.get(span.id) == span
  expect text.spans_in(tier, span.start, span.end) == all.filter(it => share_a_token(it, span))

  others = all.filter(it => it != span)
  expect text.containing(tier, span.id) == others.filter(it => holds(it, span))
  expect text.inside(tier, span.id) == others.filter(it => holds(span, it))
  expect text.overlapping(tier, span.id) == others.filter(it => share_a_token(it, span))

  later = others.filter(it => it.start >= span.end)
  expect text.following(tier, span.id) == later
  expect text.following(tier, span.id, limit) == later.first_items(limit)
}

// Returns the sequence, and adds to `seen` the kinds of refusal that it met.
fn run(seed: Int, edit seen: Set<Text>) -> Sequence<Char> {
  var rng = random.new(u64(seed)), text = letters("x".repeat(size)), used_ids = Set<SpanId>()
  for _ in 0..100 {
    before = snapshot(text)
    used_ids.extend(before.spans.map(it => it.id))
    step = random_edit(edit rng, before)
    var expected = copy before, refusal: Refusal? = none
    predict(edit expected, step)
    perform(edit text, step) catch e { refusal = e }

    after = snapshot(text)
    expect (refusal is none) == expected.obeys_rules()
    match refusal {
      none => expect comparable(after.spans, used_ids) == comparable(expected.spans, used_ids)
      some(:blocked(obstacle, span)) => {
        expect after == before and before.spans.has(span)
        expect expected.is_to_blame(span.id, obstacle)
        seen.add(obstacle.name)
      }
      some(other) => {
        expect after == before
        expect other is :no_parent(tier)
          and step is :add(span)
          and not before.on(tier).any(it => share_a_token(it, span))
        seen.add("no_parent")
      }
    }

    if rng.choice(after.spans) is some(span) {
      check_queries(text, after, span, pick(edit rng, after.rules.keys()), rng.below(4))
    }
  }

  text
}

test "edits, refusals and queries agree with the model" (seed: u32) {
  var seen = Set<Text>()
  _ = run(seed, edit seen)
}

test "random edits meet every kind of obstacle" {
  var seen = Set<Text>()
  for seed in 0..300 { _ = run(seed, edit seen) }
  expect seen.keys().sorted() == ["child", "collapse", "gap", "no_parent", "overlap", "parent"]
}

test "a sequence can be rebuilt from its tiers and spans" (seed: u32) {
  var seen = Set<Text>(), rebuilt = letters("x".repeat(size))
  text = run(seed, edit seen)
  for (name, rule) in text.tiers() {
    rebuilt.declare(name, rule)
    for span in text.spans(name) { _ = rebuilt.add(name, span.start, span.end, span.label) }
  }

  expect comparable(snapshot(rebuilt).spans, Set()) == comparable(snapshot(text).spans, Set())
}
