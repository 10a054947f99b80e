import ../tests/helpers { can_be_picked }
import ./alignment { align }

// Each letter is a record, and the originals are "abc". A ? warns about the record after it, a *
// warns about all of them, and a ! is any other error.
fn outcome_of(script: Str, extra_loss: Size = 0) -> Outcome {
  var reading = Reading<u8>()
  for at, letter in script.bytes {
    match letter {
      '?' => {}
      '!' => reading.add_error("skipped")
      '*' => reading.suspect_all("bad file")
      _ if script.get(at - 1) == '?' => reading.add_suspect(letter, "bad record")
      else => reading.add(letter)
    }
  }

  classify("abc".bytes, reading, align("abc".bytes, reading).fates, extra_loss)
}

expect outcome_of("abc") == :harmless
expect outcome_of(each("a!bc", "a?bc", "abc*")) == :recovered
expect outcome_of("a!c") == :noticed
expect outcome_of("a!", extra_loss: 1) == :extra_loss
expect outcome_of(each("", "a", "ac"), each(0, 1)) == :silent_loss
expect outcome_of(each("a?Xc", "*aXc", "aXc*", "?aabc", "a?abc", "?bac")) == :flagged_corruption
expect outcome_of(each("aXc", "abcX", "abbc", "aac", "bac")) == :silent_corruption

test "an error about something else doesn't excuse a wrong record" {
  expect outcome_of(each("aX!", "!Xc", "?aXc", "?XYc")) == :silent_corruption
}

test "nor does a warning about the true record that it equals" {
  expect outcome_of(each("?aac", "b?bc", "?aa", "b?b", "c?b")) == :silent_corruption
  expect outcome_of(each("a?ac", "?bbc", "a?a")) == :flagged_corruption
}

test "corruption is found in every short reading that has it, and in no other" {
  originals: List<u8> = [0, each(0, 1), each(0, 1, 2)]
  size = each(0..=4)

  // Each record is an octal digit: two bits for its value, and one for a warning.
  for digits in 0..(1 << (3 * size)) {
    var reading = Reading<u8>(), trusted = List<u8>()
    for at in 0..size {
      digit = (digits >> (3 * at)) & 7
      if digit >= 4 {
        reading.add_suspect(u8(digit - 4), "bad record")
      } else {
        reading.add(u8(digit))
        trusted.push(u8(digit))
      }
    }

    fates = align(originals, reading).fates
    has_silent_change = any at in 0..size {
      fates.get(at) == :altered(at) and (digits >> (3 * at)) & 4 == 0
    }

    differing =
      List.filled_by(size, at => at).filter(at => originals.get(at) != reading.records[at])
    has_silent_lone_change = size <= originals.size
      and differing is [at]
      and (digits >> (3 * at)) & 4 == 0
      and not can_be_picked(reading.records, originals)

    outcome = classify(originals, reading, fates, 0)
    expect (outcome is :silent_corruption)
      == (has_silent_change or has_silent_lone_change or not can_be_picked(trusted, originals))
    expect (outcome is :silent_corruption | :flagged_corruption)
      == not can_be_picked(reading.records, originals)
  }
}
