// Describes a map as plain text.

import unicode { format_table }
import ./damage { Kind }
import ./map { DamageMap }
import ./numbers { Positive }
import ./regions { Region }

// A table with a row for each kind of damage.
pub fn summary(map: DamageMap) -> Text {
  var rows: List<List<Text>> = [
    ["damage", "trials", "excluded", "worst loss", "caused by", "worst outcome", "shown by"],
  ]
  for kind in Kind.all { rows.push(summary_row(map, kind)) }

  var text =
    "{map.record_count.with_noun("record", "records")} in {map.size.with_noun("byte", "bytes")}\n"
  if not map.has_spans {
    text.add("No spans were given, so any loss of two or more records is extra.\n")
    text.add("No damage was lined up with records.\n")
  }

  "{text}\n{format_table(rows, [:left, :right, :right, :right])}"
}

fn summary_row(map: DamageMap, kind: Kind) -> List<Text> {
  claim result.size == 7 and result[0] == kind.label
  claim result[3] == if map.worst_loss(kind) is some(worst) { "{worst.counts.loss()}" } else { "" }
  claim result[5]
    == if map.worst_outcome(kind) is some(worst) { worst.outcome.label } else { "untested" }
  claim result[6] == if map.worst_outcome(kind) is some(worst) { "{worst.damage}" } else { "" }

  trials = map.trials_of(kind)
  excluded = map.excluded.count(damage => damage.kind() == kind)
  var loss = "", cause = ""
  if map.worst_loss(kind) is some(worst) {
    loss = "{worst.counts.loss()}"
    if worst.counts.loss() > 0 { cause = "{worst.damage}" }
  }

  var outcome = "untested", shown_by = ""
  if map.worst_outcome(kind) is some(worst) {
    outcome = worst.outcome.label
    shown_by = "{worst.damage}"
  }

  [kind.label, "{trials.size}", "{excluded}", loss, cause, outcome, shown_by]
}

// The summary, and then the regions for each kind of damage.
pub fn full_report(map: DamageMap) -> Text {
  "{summary(map)}\n{region_table(kind => map.regions_of(kind))}"
}

// The same, with the regions by sector.
pub fn sector_report(map: DamageMap, sector_size: Positive) -> Text {
  by_sector = region_table(kind => map.sector_regions_of(kind, sector_size))
  "{summary(map)}\nIn sectors of {sector_size.with_noun("byte", "bytes")}\n{by_sector}"
}

fn region_table(regions_of: fn(Kind) -> List<Region>) -> Text {
  var rows: List<List<Text>> = [["damage", "bytes", "worst outcome", "worst loss"]]
  for kind in Kind.all {
    for index, region in regions_of(kind) {
      heading = if index == 0 { kind.label } else { "" }
      rows.push(match region.worst {
        some(worst) => [heading, "{region.span}", worst.outcome.label, "{worst.loss}"]
        none => [heading, "{region.span}", "untested"]
      })
    }
  }

  format_table(rows, [:left, :left, :left, :right])
}
