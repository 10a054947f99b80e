// Work that's canceled says nothing about the damage, however the reader takes it.

import damagemap { Plan, Problem, Reading, examine, survey }
import runtime
import sim
import tasks
import ./formats { raw, read_raw }

const cuts = Plan { kinds: [:cut_tail] }

type Reaction = returning | failing | panicking
data CutShort {}

// Waits if there are `slow_size` bytes, and then reacts to that wait being cut short.
fn read_slowly(bytes: [u8], slow_size: Size, reaction: Reaction) -> Reading<u8> {
  if bytes.size == slow_size {
    _ = tasks.sleep(1h)
    match reaction {
      :returning => {}
      :failing => fail CutShort {}
      :panicking => panic("the wait was cut short")
    }
  }

  read_raw(bytes)
}

test "a canceled survey gives no map, whichever call of the reader it's in" {
  sim.allow_panics(1)
  slow_size = each(0..=3)
  reaction = each(Reaction.all)
  expect tasks.within(
    1s,
    () => survey(raw("abc"), bytes => read_slowly(bytes, slow_size, reaction), cuts),
  ) fails Problem.interrupted
}

test "a canceled examination isn't judged" {
  sim.allow_panics(1)
  slow_size = each(1, 2)
  reaction = each(Reaction.all)
  expect tasks.within(
    1s,
    () => examine(raw("ab"), bytes => read_slowly(bytes, slow_size, reaction), :cut_tail(1)),
  ) fails Problem.interrupted
}

test "a survey that's canceled before it starts doesn't blame the reader" {
  expect tasks.within(1s, () => {
    _ = tasks.sleep(1h)
    survey(raw("abc"), read_raw)
  }) fails Problem.interrupted
}

test "a reader whose task is aborted for a passing reason hasn't crashed" {
  sim.allow_panics(1)
  expect survey(raw("ab"), bytes => {
    if bytes.size == 1 { runtime.abort_task(:transient("busy")) }
    read_raw(bytes)
  }, cuts) fails Problem.interrupted
}
