// Takes open files to a plan. Each of four functions adds one thing to the next:
// - `plan_files` refuses files that change meanwhile.
// - `unpack_and_plan` turns stored files into text, and makes the refusals that come first.
// - `choose_ranges` decides whether to read every record, which the sweep does.
// - `settle_doubt` has the plain reader decide, if the sweep couldn't.
import ./blank_lines { BlankLines, Tail }
import ./block_walk { open_text }
import ./contents { Contents, Cut }
import ./cuts { ShardCount }
import ./input { Input, unless_changed, was_unchanged }
import ./pairing
import ./plan { Plan }
import ./sweep
import ./verify

pub data Options { shards: ShardCount, verify: Bool }

// Whether the plan has to be confirmed by a read of every record. `choose_ranges` has its own test
// of that, which the claims check.
spec fn must_confirm(options: Options, mates: read Input?) -> Bool {
  options.verify or mates is not none
}

pub fn plan_files(reads: Input, mates: read Input?, options: Options) -> Plan {
  require reads.blocks is none, mates?.blocks is none

  // The plan is right for the files' text, whether or not they're compressed. Paired records go to
  // the same job, whatever the files hold.
  claim every stored: Contents {
    every files: Contents {
      if succeeds and stored.are_in(reads, mates) and files.are_text_of(stored) {
        result.is_right(files, options.shards)
          and if mates is not none { result.keeps_whole(files) }
      }
    }
  }

  claim every stored: Contents {
    if succeeds and stored.are_in(reads, mates) { result.locates_shards(stored) }
  }

  // With --verify or MATES, damage is seen wherever it is.
  claim every stored: Contents {
    every files: Contents {
      if succeeds
          and stored.are_in(reads, mates)
          and files.are_text_of(stored)
          and must_confirm(options, mates) {
        files.are_valid() and not files.have_zero() and not stored.have_bad_block()
      }
    }
  }

  // Cutting a file where a refusal says to loses no part of a record.
  claim if fails BlankLines(found) { found.are_safe_to_cut(reads, mates) }

  // With --verify or MATES, one of the two readers has confirmed the plan.
  claim if succeeds and must_confirm(options, mates) {
    (any Plan.confirmed(_, _, _) returned swept {
      swept.reads == result.reads and swept.mates == result.mates
    })
      or verify.confirm returned _
      or verify.confirm_pair returned _
  }

  // Each file is found unchanged, once the plan has been made.
  claim if succeeds {
    was_unchanged(reads) and if mates is some(second) { was_unchanged(second) }
  }

  claim before Plan.of(_, _) { Input.check_unchanged never called }
  claim before Plan.confirmed(_, _, _) { Input.check_unchanged never called }
  claim before settle_doubt(_, _, _, _) { Input.check_unchanged never called }

  unless_changed(reads, mates, () => unpack_and_plan(reads, mates, options))
}

// Its proof steps are for the claims of `plan_files`.
fn unpack_and_plan(reads: Input, mates: read Input?, options: Options) -> Plan {
  require reads.blocks is none, mates?.blocks is none

  if mates is some(second) { pairing.check_first_names(reads, second) }

  text = open_text(reads)
  mate_text = mates.map(file => open_text(file))
  prove every stored: Contents {
    if stored.are_in(reads, mates) {
      text.has_blocks_of(stored.reads)
        and if stored.mates is some(file) {
          mate_text is some(second) and second.has_blocks_of(file)
        }
    }
  }

  refuse_blank_lines(text, mate_text, options)
  plan = choose_ranges(text, mate_text, options).with_positions(text, mate_text)
  prove every stored: Contents {
    every files: Contents {
      if stored.are_in(reads, mates) and files.are_text_of(stored) { files.are_in(text, mate_text) }
    }
  }

  plan
}

// Blank lines get the blame only if there would be a plan without them. If there wouldn't, this
// fails with whatever else is wrong.
fn refuse_blank_lines(reads: Input, mates: read Input?, options: Options) {
  claim if fails BlankLines(found) { found.are_safe_to_cut(reads, mates) }

  found = BlankLines {
    reads: Tail.of(reads),
    mates: if mates is some(second) { Tail.of(second) } else { none },
  }

  if found.reads is none and found.mates is none { return }

  cut_mates = mates.map(second => without_tail(second, found.mates))
  _ = choose_ranges(without_tail(reads, found.reads), cut_mates, options)
  fail found
}

fn without_tail(input: Input, tail: Tail?) -> Input {
  input.first_bytes(tail?.offset else input.size)
}

// From here on, all the rules are about the files' text, whether or not it's compressed.
fn choose_ranges(reads: Input, mates: read Input?, options: Options) -> Plan {
  claim every files: Contents {
    if succeeds and files.are_in(reads, mates) {
      result.is_right(files, options.shards)
        and if must_confirm(options, mates) { files.are_valid() }
    }
  }

  // Paired records go to the same job, whatever the files hold.
  claim every files: Contents {
    if succeeds and files.are_in(reads, mates) and mates is not none { result.keeps_whole(files) }
  }

  // A failed copy leaves zeros. With --verify or MATES, they're seen wherever they are.
  claim every files: Contents {
    if succeeds and files.are_in(reads, mates) and must_confirm(options, mates) {
      not files.have_zero()
    }
  } by {
    contents.valid_files_have_no_zero(files)
  }

  // A pair is always read in full, since only that can show that no mate is in another shard.
  if mates is none and not options.verify { return Plan.of(reads, options.shards) }

  Plan.confirmed(reads, mates, options.shards) catch sweep.Stopped(stopped) {
    settle_doubt(reads, mates, options.shards, stopped.at)
  }
}

// The plain reader confirms a plan, or says what's wrong. It's slow, so it first looks from
// `swept`, before which the sweep found nothing.
fn settle_doubt(reads: Input, mates: read Input?, shards: ShardCount, swept: Cut) -> Plan {
  claim every files: Contents {
    if succeeds and files.are_in(reads, mates) {
      result.is_right(files, shards) and files.are_valid()
    }
  }

  claim if succeeds {
    (any verify.confirm(_, ranges) returned _ { mates is none and result.reads == ranges })
      or any verify.confirm_pair(_, ranges, _, mate_ranges) returned _ {
        result.reads == ranges and result.mates == mate_ranges
      }
  }

  second = mates else {
    plan = Plan.of(reads, shards)
    verify.refuse_first_flaw(reads, swept.offset)
    verify.confirm(reads, plan.reads)
    return plan
  }

  plan = Plan.of_pair(reads, second, shards) catch pairing.OutOfStep(problem) {
    refuse_if_overwritten(reads, swept.offset)
    refuse_if_overwritten(second, swept.mate)
    fail problem
  }

  verify.refuse_first_flaw_in_pair(reads, second, swept)
  verify.confirm_pair(reads, plan.reads, second, plan.mates else panic("a pair's plan has mates"))
  plan
}

// Zeros in place of line ends put a pair out of step, but the counts don't say which file has them,
// or where. The sweep goes first, since it can clear a valid file much sooner.
fn refuse_if_overwritten(input: Input, start: Size) {
  if sweep.first_doubt(input, start) is some(offset) { verify.refuse_control_byte(input, offset) }
}
