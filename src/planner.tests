import system { FakeDisk }
import ./samples { Damage, FewShards, PairSample, damaged, four_records, input_of }

with Fs, Disk, FileInfo, FileControl = FakeDisk.new()

// The plain version, in which the plain reader only ever starts at the start.
fn plan_from_the_start(first: Input, second: read Input?, shards: ShardCount) -> Plan {
  mates = second else {
    plan = Plan.of(first, shards)
    verify.confirm(first, plan.reads)
    return plan
  }

  plan = Plan.of_pair(first, mates, shards) catch pairing.OutOfStep(problem) {
    verify.refuse_control_byte(first, 0)
    verify.refuse_control_byte(mates, 0)
    fail problem
  }

  verify.confirm_pair(first, plan.reads, mates, plan.mates else panic("it's a pair's plan"))
  plan
}

fn message_of<E: Shown>(plan: fn() -> Plan fails E) -> Text? {
  _ = plan() catch e { return "{e}" }
  none
}

fn expect_refusal_from_the_start(
  first: Input,
  mates: read Input?,
  shards: ShardCount,
  section_size: Size,
) {
  _ = sweep.confirmed_cuts(first, mates, shards, section_size) catch sweep.Stopped(stopped) {
    expect message_of(() => settle_doubt(first, mates, shards, stopped.at))
      == message_of(() => plan_from_the_start(first, mates, shards))
    return
  }
}

test "wherever the sweep stops, the refusal is the one that a read from the start gives" (
  sample: PairSample,
  damage: (Damage?, Damage?),
  shards: FewShards,
  section: u8,
) {
  // The damage comes after some records, and far enough from the end for the search to miss it.
  (first, second) = sample.files()
  (start, end) = (four_records.repeat(3), four_records.repeat(2))
  one = input_of(concat([start, damaged(first.text("/1"), [damage.0]), end]))
  two = input_of(concat([start, damaged(second.text("/2"), [damage.1]), end]), "2.fq")
  expect_refusal_from_the_start(one, none, shards, 8 * Int(section) + 1)
  expect_refusal_from_the_start(one, two, shards, 8 * Int(section) + 1)
}
