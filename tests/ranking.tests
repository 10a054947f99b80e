import damagemap { Outcome, Plan, survey }
import sim
import ./formats { raw, read_raw }

const readme: [u8] = embed "../README.md"

test "outcomes are ranked as README.md lists them" {
  listed = readme.utf8_lossy().lines().filter_map(line => {
    (name, _) = (try line.strip_prefix("| `:")).cut('`')
    Outcome.from_name(name)
  })

  expect listed == Outcome.all.sorted_by(outcome => outcome.severity())
}

test "a crash doesn't hide silent corruption of the same byte, whichever comes first" {
  sim.allow_panics(1)
  fatal = u8(1) << each(0, 7)
  map = survey(
    raw("\0"),
    bytes => {
      if bytes[0] == fatal { panic("bad byte") }
      read_raw(bytes)
    },
    Plan { kinds: [:flip_bit] },
  )

  expect map.count(:crashed) == 1
  expect map.regions().map(region => region.worst?.outcome) == [some(Outcome.silent_corruption)]
}
