// Makes random edits under random tiers, and holds each outcome and each query to the model.

import random { Rng }
import tiers { Edge, Obstacle, Refusal, Rule, Sequence, Side, Span, SpanId }
import ./helpers { all_spans }
import ./model { Model, holds, new_id, share_a_token }

// The model goes through its tokens one by one, so it only has a few.
const first_size = 24

// Each of the model's tokens stands for a run of the sequence's, which may be very long. `marks`
// holds the sequence's position for each of the model's.
data Recording { text: Sequence<()>, marks: List<Int>, scale: Int }

fn Recording.new(edit rng: Rng, scale: Int) -> Recording {
  var marks: List<Int> = [0]
  for at in 0..first_size { marks.push(marks[at] + random_run(edit rng, scale)) }
  Recording { text: Sequence.new(List.filled(marks[first_size], ())), marks, scale }
}

// A run is at most about 16 to the power `scale` tokens long. Most are within two tokens of a power
// of 16, which is where a span moves to another band of the index.
fn random_run(edit rng: Rng, scale: Int) -> Int {
  power = 1 << (4 * rng.below(scale + 1))
  length = pick(edit rng, [1, power - 2, power - 1, power, power + 1, rng.below(power)])
  if scale == 0 { 1 } else { max(length, 1) }
}

// Returns the number of the model's tokens.
fn Recording.size(self) -> Int { @marks.size - 1 }

fn Recording.in_model(self, span: Span) -> Span {
  start = @marks.find(span.start) else panic("no edit put an edge at {span.start}")
  end = @marks.find(span.end) else panic("no edit put an edge at {span.end}")
  Span { ..span, start, end }
}

fn Recording.all_in_model(self, spans: [Span]) -> List<Span> { spans.map(it => @in_model(it)) }

fn Recording.get(self, id: SpanId) -> Span? { @in_model(try @text.get(id)) }

type Edit =
  | declare(Text, Rule)
  | add(Span)
  | relabel(Span, Text)
  | remove(Span, with_children: Bool)
  | split(Span, Int)
  | join(Span, Span)
  | move_boundary(Int, Int)
  | move_edge(Span, Edge, Int)
  | insert_tokens(position: Int, runs: List<Int>, side: Side)  // `runs` has the new runs' lengths.
  | replace_tokens(start: Int, end: Int, runs: List<Int>, remove_emptied: Bool)

fn pick<T: Copy + Owned>(edit rng: Rng, items: [T]) -> T { items[rng.below(items.size)] }

fn Recording.random_edit(self, edit rng: Rng, model: Model) -> Edit {
  // The edits to the spans need at least one token.
  if @size() == 0 or rng.below(5) == 0 {
    @random_token_edit(edit rng)
  } else {
    random_span_edit(edit rng, model, @size())
  }
}

fn Recording.random_token_edit(self, edit rng: Rng) -> Edit {
  if @size() == 0 or rng.below(2) == 0 {
    position = rng.below(@size() + 1)
    count = rng.below(if @size() < first_size { 8 } else { 3 })
    runs = @random_runs(edit rng, position, position, count)
    return :insert_tokens(position, runs, pick(edit rng, Side.all))
  }

  start = rng.below(@size())
  end = start + 1 + rng.below(min(@size() - start, pick(edit rng, [3, 8, @size()])))
  count = rng.below(5)
  runs = @random_runs(edit rng, start, end, count)
  :replace_tokens(start, end, runs, remove_emptied: rng.below(2) == 0)
}

// Returns the lengths of `count` runs to go in place of those from `start` up to `end`. The first
// ones are as long as those that they replace, so that a boundary that stays is still on its mark.
fn Recording.random_runs(self, edit rng: Rng, start: Int, end: Int, count: Int) -> List<Int> {
  var runs = List<Int>()
  for at in start..start + count {
    runs.push(if at < end { @marks[at + 1] - @marks[at] } else { random_run(edit rng, @scale) })
  }

  runs
}

fn random_span_edit(edit rng: Rng, model: Model, size: Int) -> Edit {
  names = model.rules.keys()
  if names.is_empty() {
    return :declare("t0", pick(edit rng, [Rule.disjoint, :overlapping]))
  }

  if names.size < 6 and rng.below(6) == 0 {
    parent = pick(edit rng, names)
    rules: List<Rule> = [
      :disjoint,
      :overlapping,
      :within(parent),
      :overlapping_within(parent),
      :divides(parent),
      :divides(parent),
    ]
    return :declare("t{names.size}", pick(edit rng, rules))
  }

  label: Text = if rng.below(4) == 0 { "" } else { "s{rng.below(100)}" }
  if model.spans.is_empty() or rng.below(3) == 0 {
    start = rng.below(size)
    end = start + 1 + rng.below(min(size - start, pick(edit rng, [3, 8, size])))
    return :add(Span { id: new_id, tier: pick(edit rng, names), start, end, label })
  }

  span = pick(edit rng, model.spans)
  other = pick(edit rng, model.on(span.tier))
  (edge, origin) = pick(edit rng, [(Edge.start, span.start), (Edge.end, span.end)])
  target = (origin + rng.below(9) - 4).clamp(0, size)
  match rng.below(14) {
    0..=1 => :remove(span, with_children: rng.below(2) == 0)
    2..=3 if span.end - span.start > 1 =>
      :split(span, span.start + 1 + rng.below(span.end - span.start - 1))
    4..=5 if other != span => :join(span, other)
    6..=8 => :move_boundary(origin, target)
    9..=11 => :move_edge(span, edge, target)
    12 => :move_edge(span, edge, rng.below(size + 1))
    else => :relabel(span, label)
  }
}

type Outcome =
  | done
  | made(SpanId)      // What `add` or `split` returns.
  | lost(List<Span>)  // What a replacement returns, at the model's positions.
  | refused(Refusal)

fn Recording.perform(edit self, step: Edit) -> Outcome {
  match step {
    :declare(name, rule) => @text.declare(name, rule)
    :add(span) =>
      return :made(@text.add(span.tier, @marks[span.start], @marks[span.end], span.label))
    :relabel(span, label) => @text.relabel(span.id, label)
    :remove(span, false) => @text.remove(span.id)
    :remove(span, true) => @text.remove_with_children(span.id)
    :split(span, position) => return :made(@text.split(span.id, @marks[position]))
    :join(first, second) => @text.join(first.id, second.id, "joined")
    :move_boundary(origin, target) => @text.move_boundary(@marks[origin], @marks[target])
    :move_edge(span, edge, position) => @text.move_edge(span.id, edge, @marks[position])
    :insert_tokens(position, runs, side) => {
      @text.insert_tokens(@marks[position], List.filled(runs.sum(), ()), side)
      @replace_marks(position, position, runs)
    }
    :replace_tokens(start, end, runs, remove_emptied) => {
      lost = @all_in_model(
        if runs.is_empty() {
          @text.delete_tokens(@marks[start], @marks[end], remove_emptied)
        } else {
          @text.replace_tokens(
            @marks[start],
            @marks[end],
            List.filled(runs.sum(), ()),
            remove_emptied,
          )
        }
      )

      @replace_marks(start, end, runs)
      return :lost(lost)
    }
  }

  :done
}

// Marks runs of these lengths in place of those from `start` up to `end`.
fn Recording.replace_marks(edit self, start: Int, end: Int, runs: [Int]) {
  var marks = copy @marks[..start + 1]
  for at, length in runs { marks.push(marks[start + at] + length) }
  growth = marks[start + runs.size] - @marks[end]
  @marks = marks + @marks[end + 1..].map(it => it + growth)
}

// What the model makes of an edit, whether or not it's allowed. `lost` has the spans, other than
// blank ones, that it leaves with no tokens.
data Prediction { model: Model, lost: List<Span>, is_allowed: Bool }

fn predict(take model: Model, step: Edit, size: Int) -> Prediction {
  var lost = List<Span>(), may_lose = false
  match step {
    :declare(name, rule) => model.declare(name, rule, size)
    :add(span) => model.add(span, size)
    :relabel(span, label) => for edit other in model.spans {
      if other == span { other.label = label }
    }
    :remove(span, with_children) => model.remove(span.id, with_children)
    :split(span, position) => model.split(span, position)
    :join(first, second) => model.join(first, second, "joined", size)
    :move_boundary(origin, target) => model.move_boundary(origin, target)
    :move_edge(span, edge, position) => model.move_edge(span, edge, position)
    :insert_tokens(position, runs, side) =>
      model.insert_tokens(position, runs.size, side, size + runs.size)
    :replace_tokens(start, end, runs, remove_emptied) => {
      lost = model.replace_tokens(start, end, runs.size)
      may_lose = remove_emptied
    }
  }

  is_allowed = model.obeys_rules() and (may_lose or lost.is_empty())
  Prediction { model, lost, is_allowed }
}

fn Recording.snapshot(self) -> Model {
  Model { rules: Map.of_pairs(@text.tiers()), spans: @all_in_model(all_spans(@text)) }
}

// Hides the ids that are new, and the order, which the model doesn't predict.
fn comparable(spans: [Span], used_ids: Set<SpanId>) -> List<Span> {
  masked = spans.map(it => Span { ..it, id: if used_ids.has(it.id) { it.id } else { new_id } })
  masked.sorted_by(it => (it.tier[..], it.start, it.end, it.label[..], Int(it.id)))
}

// Makes an edit, and holds its outcome to the model, which is how the recording was before.
fn Recording.try_edit(edit self, before: Model, step: Edit, used_ids: Set<SpanId>) -> Outcome {
  expected = predict(before, step, @size())
  outcome = @perform(step) catch refusal { :refused(refusal) }
  after = @snapshot()
  expect @text.tokens.size == @marks[@size()]
  expect (outcome is not :refused(_)) == expected.is_allowed
  if expected.is_allowed {
    expect after.rules == expected.model.rules
    expect comparable(after.spans, used_ids) == comparable(expected.model.spans, used_ids)
  } else {
    expect after == before
  }

  // No two spans have the same id, and one that's gone can't be read.
  expect after.spans.all(it => @get(it.id) == it)
  expect used_ids.all(id => @get(id) == after.spans.first_where(it => it.id == id))

  match outcome {
    :done => {}
    :made(id) => @check_new_id(step, id, used_ids)
    :lost(spans) => expect spans == expected.lost
    :refused(refusal) => @check_refusal(before, step, expected, refusal)
  }

  outcome
}

fn Recording.check_new_id(self, step: Edit, id: SpanId, used_ids: Set<SpanId>) {
  expect used_ids.all(it => Int(it) < Int(id))
  match step {
    :add(span) => expect @get(id) == Span { ..span, id }
    :split(span, position) => expect @get(id) == Span { ..span, id, start: position }
    else => panic("no other edit returns an id")
  }
}

fn Recording.check_refusal(
  self,
  before: Model,
  step: Edit,
  expected: Prediction,
  refusal: Refusal,
) {
  :blocked(obstacle, named) = refusal else {
    expect refusal is :no_parent(tier)
      and step is :add(added)
      and not before.on(tier).any(it => share_a_token(it, added))
    return
  }

  span = @in_model(named)
  expect before.spans.has(span)
  if step.is_on_tokens() {
    expect obstacle == :collapse and expected.lost.first() == span
  } else {
    expect expected.model.is_to_blame(span.id, obstacle)
    expect expected.model.comes_first(span, obstacle)
    expect expected.model.spans.has(span) or may_name_a_changed_span(step, obstacle)
  }
}

fn Edit.is_on_tokens(self) -> Bool {
  self is :insert_tokens(_, _, _) | :replace_tokens(_, _, _, _)
}

// Whether the span in the way may be one that the edit itself changes.
table may_name_a_changed_span(step: Edit, obstacle: Obstacle) -> Bool {
  _                   | :collapse => true
  :move_edge(_, _, _) | :gap      => true
  _                   | _         => false
}

fn Recording.check_queries(self, model: Model, span: Span, tier: Str, limit: Size) {
  all = model.on(tier)
  expect all == all.sorted_by(it => (it.start, it.end, Int(it.id)))
  expect @get(span.id) == span
  expect @text.tokens_of(span.id).size == @marks[span.end] - @marks[span.start]
  expect @all_in_model(@text.spans_in(tier, @marks[span.start], @marks[span.end]))
    == all.filter(it => share_a_token(it, span))

  others = all.filter(it => it != span)
  expect @all_in_model(@text.containing(tier, span.id)) == others.filter(it => holds(it, span))
  expect @all_in_model(@text.inside(tier, span.id)) == others.filter(it => holds(span, it))
  expect @all_in_model(@text.overlapping(tier, span.id))
    == others.filter(it => share_a_token(it, span))

  later = others.filter(it => it.start >= span.end)
  expect @all_in_model(@text.following(tier, span.id)) == later
  expect @all_in_model(@text.following(tier, span.id, limit)) == later.first_items(limit)
}

fn kind_of(refusal: Refusal, step: Edit) -> Text {
  :blocked(obstacle, _) = refusal else return "no_parent"
  if step.is_on_tokens() { return "{obstacle.name} by tokens" }
  if step is :move_edge(_, _, _) { "{obstacle.name} of an edge" } else { obstacle.name }
}

// The sequence that some random edits leave, and the kinds of refusal that they met.
pub data Run { text: Sequence<()>, refusals: Set<Text> }

pub fn run(seed: Int, scale: Int) -> Run {
  var rng = random.new(u64(seed)), used_ids = Set<SpanId>(), refusals = Set<Text>()
  var recording = Recording.new(edit rng, scale), model = recording.snapshot()
  for _ in 0..160 {
    used_ids.extend(model.spans.map(it => it.id))
    step = recording.random_edit(edit rng, model)
    if recording.try_edit(model, step, used_ids) is :refused(refusal) {
      refusals.add(kind_of(refusal, step))
    }

    model = recording.snapshot()
    if rng.choice(model.spans) is some(span) {
      recording.check_queries(model, span, pick(edit rng, model.rules.keys()), rng.below(4))
    }
  }

  Run { text: recording.text, refusals }
}

test "edits, refusals and queries agree with the model" (seed: u32) { _ = run(seed, 0) }

// A token takes a byte. At the largest scale, a span can last for hours at a token a millisecond.
type Scale = Int where 1 <= it <= 6

test "they agree on the long spans of a recording too" (seed: u32, scale: Scale) {
  _ = run(seed, scale)
}

test "random edits meet every kind of obstacle" {
  var seen = Set<Text>()
  for seed in 0..300 { seen.add_all(run(seed, 0).refusals) }
  expect seen.keys().sorted() == [
    "child",
    "child of an edge",
    "collapse",
    "collapse by tokens",
    "collapse of an edge",
    "gap",
    "gap of an edge",
    "no_parent",
    "overlap",
    "overlap of an edge",
    "parent",
    "parent of an edge",
  ]
}
