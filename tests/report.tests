import damagemap { Plan, survey }
import ./formats { checked, raw, read_raw, read_skipping }

test "a report shows the worst losses, the regions and what wasn't tested" {
  map = survey(raw("a\0b"), read_raw, Plan { kinds: [:zero_block, :cut_tail], block_size: 1 })
  expect "{map}" == """
    3 records in 3 bytes
    No spans were given, so any loss of two or more records is extra.

    damage          trials  excluded  worst loss  caused by  worst outcome
    flip a bit           0         0                         untested
    zero a block         2         1           1  zero 0..1  silent corruption
    repeat a block       0         0                         untested
    swap blocks          0         0                         untested
    cut the tail         3         0           3  cut at 0   silent loss

    damage          bytes  worst outcome      worst loss
    flip a bit      0..3   untested
    zero a block    0..1   silent corruption           1
                    1..2   untested
                    2..3   silent corruption           1
    repeat a block  0..3   untested
    swap blocks     0..3   untested
    cut the tail    0..3   silent loss                 3

    """
}

expect survey(checked("a"), read_skipping).summary().starts_with("1 record in 2 bytes\n\ndamage")
