// shardplan -n N [--verify] READS [MATES]
// shardplan --plan PLAN --extract K [--mate] FILE
// shardplan --plan PLAN --extract K READS MATES
//
// Prints byte ranges that divide a FASTQ file among jobs, or the text of one of them.
import cli
import io
import ./bgzf { BadBlock }
import ./blank_lines { BlankLines, Tail }
import ./block_walk { open_text }
import ./contents { Contents, Cut, file_start }
import ./cuts { ShardCount }
import ./extract
import ./input { Input, unless_changed, was_unchanged }
import ./pairing
import ./plan { Plan }
import ./probe
import ./saved_plan { BadPlan }
import ./sweep
import ./verify

// Prints balanced byte ranges that divide a FASTQ file among jobs, without splitting a record.
// MATES is a companion file of paired records, which is cut at the same records as READS.
// Either may be compressed with bgzip.
// With --plan and --extract, it prints the text of one shard, from either of those files.
// Given both, it prints each read and then its mate.
data Arguments {
  reads: cli.File,
  mates: cli.File?,
  shards: ShardCount?,  // how many jobs to divide the file among (required to plan)
  verify: Bool,         // first read every record to confirm the plan, as it does with MATES
  plan: cli.File?,      // a saved plan to extract from
  extract: Int?,        // the number of the shard to print
  mate: Bool,           // the file to extract from is the plan's MATES
}

Arguments is cli.Cli {
  reads as "READS",
  mates as "MATES",
  shards as "-n --shards N",
  plan as "--plan PLAN",
  extract as "--extract K"
}

// How to plan.
data Options { shards: ShardCount, verify: Bool }

// No run changes a file, and one that finds something wrong prints no plan.
claim never uses files except [files.read]

claim never uses Stdout except [
  Plan.print_table,
  extract.write_shard,
  extract.write_pair,
  cli.read,
  cli.report,
]

claim before Plan.print_table(printed) { last plan_files returned made and printed == made }

const exit_bad_data: u8 = 1
const exit_unreadable: u8 = 2
const exit_output_lost: u8 = 3

fn wrong_usage(message: LogLine) -> u8 { cli.report(cli.invalid("shardplan", message)) }

// Zeros in place of line ends put a pair out of step, but the counts don't say which file has them,
// or where. The sweep goes first, since it can clear a valid file much sooner.
fn refuse_if_overwritten(input: Input, start: Size) {
  if sweep.first_doubt(input, start) is some(offset) { verify.refuse_control_byte(input, offset) }
}

// With --verify or MATES, this is only for files that the sweep couldn't confirm. The plain reader
// decides about those, and says what's wrong. It's slow, so it first looks from `swept`, before
// which the sweep found nothing.
fn plan_step_by_step(reads: Input, mates: read Input?, options: Options, swept: Cut) -> Plan {
  claim every files: Contents {
    if succeeds and files.are_in(reads, mates) {
      result.is_right(files, options.shards)
        and if options.verify or mates is not none { files.are_valid() }
    }
  }

  claim if succeeds and (options.verify or mates is not none) {
    (any verify.confirm(_, ranges) returned _ { mates is none and result.reads == ranges })
      or any verify.confirm_pair(_, ranges, _, mate_ranges) returned _ {
        result.reads == ranges and result.mates == mate_ranges
      }
  }

  second = mates else {
    plan = Plan.of(reads, options.shards)
    if options.verify {
      verify.refuse_first_flaw(reads, swept.offset)
      verify.confirm(reads, plan.reads)
    }

    return plan
  }

  plan = Plan.of_pair(reads, second, options.shards) catch pairing.OutOfStep(problem) {
    refuse_if_overwritten(reads, swept.offset)
    refuse_if_overwritten(second, swept.mate)
    fail problem
  }

  verify.refuse_first_flaw_in_pair(reads, second, swept)
  verify.confirm_pair(reads, plan.reads, second, plan.mates else panic("a pair's plan has mates"))
  plan
}

fn plan_records(reads: Input, mates: read Input?, options: Options) -> Plan {
  // Only a read of every name can show that no mate is in another shard.
  must_confirm = options.verify or mates is not none
  if not must_confirm { return plan_step_by_step(reads, mates, options, file_start) }

  Plan.confirmed(reads, mates, options.shards) catch sweep.Stopped(stopped) {
    plan_step_by_step(reads, mates, options, stopped.at)
  }
}

fn without_tail(input: Input, tail: Tail?) -> Input {
  input.first_bytes(tail?.offset else input.size)
}

// Blank lines get the blame only if there would be a plan without them. If there wouldn't, this
// fails with whatever else is wrong.
fn refuse_blank_lines(reads: Input, mates: read Input?, options: Options) {
  found = BlankLines {
    reads: Tail.of(reads),
    mates: if mates is some(second) { Tail.of(second) } else { none },
  }

  if found.reads is none and found.mates is none { return }

  cut_mates = mates.map(second => without_tail(second, found.mates))
  _ = plan_records(without_tail(reads, found.reads), cut_mates, options)
  fail found
}

// All the rules are about the files' text, whether or not it's compressed.
fn plan_text(reads: Input, mates: read Input?, options: Options) -> Plan {
  claim every files: Contents {
    if succeeds and files.are_in(reads, mates) {
      result.is_right(files, options.shards)
        and if options.verify or mates is not none { files.are_valid() }
    }
  }

  // Paired records go to the same job, whatever the files hold.
  claim every files: Contents {
    if succeeds and files.are_in(reads, mates) and mates is not none { result.keeps_whole(files) }
  }

  // A failed copy leaves zeros. With --verify or MATES, they're seen wherever they are.
  claim every files: Contents {
    if succeeds and files.are_in(reads, mates) and (options.verify or mates is not none) {
      not files.have_zero()
    }
  } by {
    contents.valid_files_have_no_zero(files)
  }

  claim every stored: Contents {
    if succeeds
        and reads.has_blocks_of(stored.reads)
        and if stored.mates is some(file) { mates is some(second) and second.has_blocks_of(file) } {
      result.locates_shards(stored)
    }
  }

  // Cutting a file where a refusal says to loses no part of a record.
  claim if fails BlankLines(found) {
    (if found.reads is some(tail) { tail.is_safe_to_cut(reads) })
      and if found.mates is some(tail) { mates is some(second) and tail.is_safe_to_cut(second) }
  }

  refuse_blank_lines(reads, mates, options)
  plan_records(reads, mates, options).with_positions(reads, mates)
}

fn plan_files(reads: Input, mates: read Input?, options: Options) -> Plan {
  require reads.blocks is none, mates?.blocks is none

  // The plan is right for the files' text, whether or not they're compressed. Paired records go to
  // the same job, whatever the files hold.
  claim every stored: Contents {
    every files: Contents {
      if succeeds and stored.are_in(reads, mates) and files.are_text_of(stored) {
        result.is_right(files, options.shards)
          and if mates is not none { result.keeps_whole(files) }
      }
    }
  }

  claim every stored: Contents {
    if succeeds and stored.are_in(reads, mates) { result.locates_shards(stored) }
  }

  // With --verify or MATES, damage is seen wherever it is.
  claim every stored: Contents {
    every files: Contents {
      if succeeds
          and stored.are_in(reads, mates)
          and files.are_text_of(stored)
          and (options.verify or mates is not none) {
        files.are_valid() and not files.have_zero() and not stored.have_bad_block()
      }
    }
  }

  // Cutting a file where a refusal says to loses no part of a record.
  claim if fails BlankLines(found) {
    (if found.reads is some(tail) { tail.is_safe_to_cut(reads) })
      and if found.mates is some(tail) { mates is some(second) and tail.is_safe_to_cut(second) }
  }

  // With --verify or MATES, one of the two readers has confirmed the plan.
  claim if succeeds and (options.verify or mates is not none) {
    (any Plan.confirmed(_, _, _) returned swept {
      swept.reads == result.reads and swept.mates == result.mates
    })
      or verify.confirm returned _
      or verify.confirm_pair returned _
  }

  // Each file is found unchanged, once the plan has been made.
  claim if succeeds {
    was_unchanged(reads) and if mates is some(second) { was_unchanged(second) }
  }

  claim before Plan.confirmed(_, _, _) { Input.check_unchanged never called }
  claim before plan_step_by_step(_, _, _, _) { Input.check_unchanged never called }

  unless_changed(reads, mates, () => {
    if mates is some(second) { pairing.check_first_names(reads, second) }

    text = open_text(reads)
    mate_text = mates.map(file => open_text(file))
    prove every stored: Contents {
      if stored.are_in(reads, mates) {
        text.has_blocks_of(stored.reads)
          and if stored.mates is some(file) {
            mate_text is some(second) and second.has_blocks_of(file)
          }
      }
    }

    made = plan_text(text, mate_text, options)
    prove every stored: Contents {
      every files: Contents {
        if stored.are_in(reads, mates) and files.are_text_of(stored) {
          files.are_in(text, mate_text)
        }
      }
    }

    made
  })
}

fn refuse_same_file(reads: Input, mates: Input) {
  if reads.is_same_file(mates) {
    fail cli.invalid("shardplan", "READS and MATES are the same file")
  }
}

fn make_plan(arguments: Arguments, shards: ShardCount) -> Plan {
  // The plan is for the files and the options that were asked for.
  claim before plan_files(first, second, given) {
    first.name() == arguments.reads.path().display()
      and second?.name() == arguments.mates?.path().display()
      and given.shards == shards
      and given.verify == arguments.verify
  }

  options = Options { shards, verify: arguments.verify }
  reads = Input.open(arguments.reads.path())
  mates_file = arguments.mates else return plan_files(reads, none, options)
  mates = Input.open(mates_file.path())
  refuse_same_file(reads, mates)
  plan_files(reads, mates, options)
}

fn run_planning(arguments: Arguments) -> u8 {
  claim before make_plan(_, given) { given == arguments.shards }

  if arguments.mate { return wrong_usage("--mate needs --plan and --extract") }

  shards = arguments.shards else return wrong_usage("--shards is needed")
  plan = make_plan(arguments, shards) catch e {
    return match e {
      cli.Error(error) => cli.report(error)
      io.Error(error) => io.report(exit_unreadable, "shardplan: {error}")
      BadBlock(problem) => io.report(exit_bad_data, "shardplan: {problem}")
      probe.NoBoundary(problem) => io.report(exit_bad_data, "shardplan: {problem}")
      BlankLines(problem) => io.report(exit_bad_data, "shardplan: {problem}")
      verify.Unconfirmed(problem) => io.report(exit_bad_data, "shardplan: {problem}")
      pairing.OutOfStep(problem) => io.report(exit_bad_data, "shardplan: {problem}")
    }
  }

  plan.print_table() catch e {
    return io.report(exit_output_lost, "shardplan: the plan wasn't written in full: {e}")
  }

  if plan.reads.size < shards {
    Log.line("shardplan: the records fill only {plan.reads.size} of the {shards} shards")
  }

  0
}

fn read_plan<T: Owned>(
  file: cli.File,
  find: fn(Input) -> T fails io.Error | BadBlock | BadPlan,
) -> T {
  plan = Input.open(file.path())
  unless_changed(plan, none, () => find(plan))
}

fn extract_shard(arguments: Arguments, plan_file: cli.File, number: Int) {
  mates_file = arguments.mates else {
    shard = read_plan(plan_file, plan => saved_plan.find_shard(plan, number, arguments.mate))
    return extract.write_shard(Input.open(arguments.reads.path()), shard)
  }

  (shard, mate_shard) = read_plan(plan_file, plan => saved_plan.find_pair(plan, number))
  (reads, mates) = (Input.open(arguments.reads.path()), Input.open(mates_file.path()))
  refuse_same_file(reads, mates)
  extract.write_pair(reads, shard, mates, mate_shard)
}

fn run_extraction(arguments: Arguments) -> u8 {
  plan_file = arguments.plan else return wrong_usage("--extract needs --plan")
  number = arguments.extract else return wrong_usage("--plan needs --extract")
  if arguments.shards is not none or arguments.verify {
    return wrong_usage("--extract takes neither --shards nor --verify")
  }

  if arguments.mate and arguments.mates is not none { return wrong_usage("--mate takes one file") }

  extract_shard(arguments, plan_file, number) catch e {
    return match e {
      cli.Error(error) => cli.report(error)
      io.Error(error) => io.report(exit_unreadable, "shardplan: {error}")
      BadPlan(problem) => io.report(exit_unreadable, "shardplan: {problem}")
      BadBlock(problem) => io.report(exit_bad_data, "shardplan: {problem}")
      extract.Mismatch(problem) => io.report(exit_bad_data, "shardplan: {problem}")
      extract.UnpairedShards(problem) => io.report(exit_bad_data, "shardplan: {problem}")
      extract.OutputLost(lost) =>
        io.report(exit_output_lost, "shardplan: the shard wasn't written in full: {lost.cause}")
    }
  }

  0
}

fn main() -> u8 {
  arguments = cli.read<Arguments>("shardplan") catch e { return cli.report(e) }
  if arguments.plan is none and arguments.extract is none { return run_planning(arguments) }

  run_extraction(arguments)
}
