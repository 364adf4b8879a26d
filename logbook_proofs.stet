// The lemmas and terms that only the logbook's own proofs need.

part of logbook

// The number that `id` ends in, if it's `first_id` with a number.
spec fn number_in(id: Str, first_id: Str) -> Int {
  digits_at = first_id.size + " #".size
  if id.size < digits_at { 0 } else { parsed_int(id.bytes[digits_at..]) else 0 }
}

// At most this many used numbers are still ahead of the search in `unused_id`.
spec fn count_numbered_from(ids: [Text], first_id: Str, number: Int) -> Int {
  ids.count(id => number_in(id, first_id) >= number)
}

// A withdrawn step becomes its inspection's last, in place of the step that leaves.
proof fn withdrawals_keep_repeats(before: Logbook, after: Logbook, id: Str) {
  require after.is_withdrawn_from(before, id)
  require before.steps[id].sign_off is some(sign_off)
    and if before.steps[id].repeat is not none and not sign_off.is_final {
      any next_id, next in before.steps {
        before.is_next_step(next_id, id) and next.sign_off is none
      }
    }

  claim if before.keeps_each_repeat() { after.keeps_each_repeat() }

  if not before.keeps_each_repeat() { return }
  spec first = before.steps[id].first_id(id)
  prove every first_id: Text {
    every other: Text {
      after.is_last_of(first_id, other)
        == if first_id == first and before.steps[id].repeat is not none {
          other == id
        } else {
          before.is_last_of(first_id, other)
        }
    }
  }
}

// A flight changes nothing that says which step is an inspection's last.
internal proof fn flights_keep_repeats(before: Logbook, after: Logbook) {
  require after.is_advanced_from(before)
  claim if before.keeps_each_repeat() { after.keeps_each_repeat() }

  prove every first_id: Text {
    every id: Text {
      after.is_last_of(first_id, id) == before.is_last_of(first_id, id)
    }
  }
}
