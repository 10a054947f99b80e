// Describes a map as plain text.

import unicode { format_table }
import ./damage { Kind }
import ./map { DamageMap }
import ./outcome { Outcome }

// A table with a row for each kind of damage.
pub fn summary(map: DamageMap) -> Text {
  var rows: List<List<Text>> = [
    ["damage", "trials", "excluded", "worst loss", "caused by", "worst outcome"],
  ]
  for kind in Kind.all { rows.push(summary_row(map, kind)) }

  var text =
    "{map.record_count.with_noun("record", "records")} in {map.size.with_noun("byte", "bytes")}\n"
  if not map.has_spans {
    text.add("No spans were given, so any loss of two or more records is extra.\n")
  }

  "{text}\n{format_table(rows, [:left, :right, :right, :right])}"
}

fn summary_row(map: DamageMap, kind: Kind) -> List<Text> {
  claim result.size == 6 and result[0] == kind.label
  claim result[3] == if map.worst_loss(kind) is some(worst) { "{worst.counts.loss()}" } else { "" }
  claim result[5] == if worst_outcome(map, kind) is some(worst) { worst.label } else { "untested" }

  trials = map.trials_of(kind)
  excluded = map.excluded.count(damage => damage.kind() == kind)
  outcome = worst_outcome(map, kind)?.label else "untested"
  var loss = "", cause = ""
  if map.worst_loss(kind) is some(worst) {
    loss = "{worst.counts.loss()}"
    if worst.counts.loss() > 0 { cause = "{worst.damage}" }
  }

  [kind.label, "{trials.size}", "{excluded}", loss, cause, outcome]
}

// The worst outcome of any trial of this kind, or none if there was no trial.
fn worst_outcome(map: DamageMap, kind: Kind) -> Outcome? {
  claim if result is some(worst) {
    any trial in map.trials { trial.damage.kind() == kind and trial.outcome == worst }
  }

  claim every trial in map.trials {
    if trial.damage.kind() == kind {
      result is some(worst) and worst.rank() >= trial.outcome.rank()
    }
  }

  map.trials_of(kind).max_by(trial => trial.outcome.severity())?.outcome
}

// The summary, and then the regions for each kind of damage.
pub fn full_report(map: DamageMap) -> Text {
  var rows: List<List<Text>> = [["damage", "bytes", "worst outcome", "worst loss"]]
  for kind in Kind.all {
    for index, region in map.regions_of(kind) {
      heading = if index == 0 { kind.label } else { "" }
      rows.push(match region.worst {
        some(worst) => [heading, "{region.span}", worst.outcome.label, "{worst.loss}"]
        none => [heading, "{region.span}", "untested"]
      })
    }
  }

  "{summary(map)}\n{format_table(rows, [:left, :left, :left, :right])}"
}
