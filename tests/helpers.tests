// Shorthand and plain models that several test files share. The formats that they survey are in
// formats.tests.

import damagemap { Counts, Damage, DamageMap, Fate, Kind, Outcome, Region, Span, Trial }

pub fn span(start: Size, end: Size) -> Span { Span { start, end } }

pub fn described(regions: [Region]) -> Text {
  regions
    .map(region => match region.worst {
      some(worst) => "{region.span} {worst.outcome.label} {worst.loss}"
      none => "{region.span} untested"
    })
    .join(", ")
}

// Shows each original as intact (=), altered (~) or lost (-).
pub fn marks(fates: [Fate]) -> Text {
  fates
    .map(fate => match fate {
      :intact(_) => "="
      :altered(_) => "~"
      :lost => "-"
    })
    .join("")
}

// Whether `part` is `whole` with some items left out, by trying every way of leaving them out.
pub fn can_be_picked<R: Equal>(part: [R], whole: [R]) -> Bool {
  if part.is_empty() { return true }
  any at in 0..whole.size {
    whole[at] == part[0] and can_be_picked(part[1..], whole[at + 1..])
  }
}

pub const map_size = 12

type Offset = Int where 0 <= it < map_size
type Loss = Int where 0 <= it <= 6

// A made-up trial in a map of `map_size` bytes. Its damage is placed by some of its `edges`.
pub data Made { kind: Kind, edges: [Offset; 4], outcome: Outcome, altered: Loss, lost: Loss }

pub fn Made.damage(self) -> Damage {
  edges = @edges.sorted()
  first = span(edges[0], edges[1] + 1)
  match @kind {
    :flip_bit => :flip_bit(@edges[0], 0)
    :zero_block => :zero_block(first)
    :repeat_block => :repeat_block(first)
    :swap_blocks => :swap_blocks(first, span(edges[2] + 1, edges[3] + 1))
    :cut_tail => :cut_tail(@edges[0])
  }
}

pub fn Made.tests(self, byte: Int) -> Bool {
  match @damage() {
    :flip_bit(offset, _) | :cut_tail(offset) => byte == offset
    :zero_block(block) | :repeat_block(block) => block.start <= byte < block.end
    :swap_blocks(first, second) =>
      first.start <= byte < first.end or second.start <= byte < second.end
  }
}

pub fn Made.loss(self) -> Int { @altered + @lost }

pub fn map_of(made: [Made]) -> DamageMap {
  trials = made.map(one => {
    intact = 12 - one.loss()
    counts = Counts { intact, altered: one.altered, lost: one.lost, invented: 0, moved: 0 }
    Trial { damage: one.damage(), outcome: one.outcome, counts, extra_loss: 0 }
  })

  DamageMap { size: map_size, record_count: 12, has_spans: true, trials, excluded: [] }
}

pub fn worst_outcome_of(made: [Made]) -> Outcome? {
  Outcome.all.last_where(outcome => made.any(one => one.outcome == outcome))
}
