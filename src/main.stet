// shardplan -n N [--verify] READS [MATES]
// shardplan --plan PLAN --extract K [--mate] FILE
// shardplan --plan PLAN --extract K READS MATES
//
// Prints byte ranges that divide a FASTQ file among jobs, or the text of one of them.
import cli
import io
import ./bgzf { BadBlock }
import ./blank_lines { BlankLines }
import ./cuts { ShardCount }
import ./extract
import ./input { Input, unless_changed }
import ./pairing
import ./plan { Plan }
import ./planner { Options, plan_files }
import ./probe
import ./saved_plan { BadPlan }
import ./verify

// Prints balanced byte ranges that divide a FASTQ file among jobs, without splitting a record.
// MATES is a companion file of paired records, which is cut at the same records as READS.
// Either may be compressed with bgzip.
// With --plan and --extract, it prints the text of one shard, from either of those files.
// Given both, it prints each read and then its mate.
data Arguments {
  reads: cli.File,
  mates: cli.File?,
  shards: ShardCount?,  // how many jobs to divide the file among (required to plan)
  verify: Bool,         // first read every record to confirm the plan, as it does with MATES
  plan: cli.File?,      // a saved plan to extract from
  extract: Int?,        // the number of the shard to print
  mate: Bool,           // the file to extract from is the plan's MATES
}

Arguments is cli.Cli {
  reads as "READS",
  mates as "MATES",
  shards as "-n --shards N",
  plan as "--plan PLAN",
  extract as "--extract K"
}

// No run changes a file, and one that finds something wrong prints no plan.
claim never uses files except [files.read]

claim never uses Stdout except [
  Plan.print_table,
  extract.write_shard,
  extract.write_pair,
  cli.read,
  cli.report,
]

claim before Plan.print_table(printed) { last plan_files returned made and printed == made }

const exit_bad_data: u8 = 1
const exit_unreadable: u8 = 2
const exit_output_lost: u8 = 3

fn wrong_usage(message: LogLine) -> u8 { cli.report(cli.invalid("shardplan", message)) }

fn refuse_same_file(reads: Input, mates: Input) {
  if reads.is_same_file(mates) {
    fail cli.invalid("shardplan", "READS and MATES are the same file")
  }
}

fn open_and_plan(arguments: Arguments, shards: ShardCount) -> Plan {
  // The plan is for the files and the options that were asked for.
  claim before plan_files(first, second, given) {
    first.name() == arguments.reads.path().display()
      and second?.name() == arguments.mates?.path().display()
      and given.shards == shards
      and given.verify == arguments.verify
  }

  options = Options { shards, verify: arguments.verify }
  reads = Input.open(arguments.reads.path())
  mates_file = arguments.mates else return plan_files(reads, none, options)
  mates = Input.open(mates_file.path())
  refuse_same_file(reads, mates)
  plan_files(reads, mates, options)
}

fn run_planning(arguments: Arguments) -> u8 {
  claim before open_and_plan(_, given) { given == arguments.shards }

  if arguments.mate { return wrong_usage("--mate needs --plan and --extract") }

  shards = arguments.shards else return wrong_usage("--shards is needed")
  plan = open_and_plan(arguments, shards) catch e {
    return match e {
      cli.Error(error) => cli.report(error)
      io.Error(error) => io.report(exit_unreadable, "shardplan: {error}")
      BadBlock(problem) => io.report(exit_bad_data, "shardplan: {problem}")
      probe.NoBoundary(problem) => io.report(exit_bad_data, "shardplan: {problem}")
      BlankLines(problem) => io.report(exit_bad_data, "shardplan: {problem}")
      verify.Unconfirmed(problem) => io.report(exit_bad_data, "shardplan: {problem}")
      pairing.OutOfStep(problem) => io.report(exit_bad_data, "shardplan: {problem}")
    }
  }

  plan.print_table() catch e {
    return io.report(exit_output_lost, "shardplan: the plan wasn't written in full: {e}")
  }

  if plan.reads.size < shards {
    Log.line("shardplan: the records fill only {plan.reads.size} of the {shards} shards")
  }

  0
}

fn read_plan<T: Owned>(
  file: cli.File,
  find: fn(Input) -> T fails io.Error | BadBlock | BadPlan,
) -> T {
  plan = Input.open(file.path())
  unless_changed(plan, none, () => find(plan))
}

fn extract_shard(arguments: Arguments, plan_file: cli.File, number: Int) {
  mates_file = arguments.mates else {
    shard = read_plan(plan_file, plan => saved_plan.find_shard(plan, number, arguments.mate))
    return extract.write_shard(Input.open(arguments.reads.path()), shard)
  }

  (shard, mate_shard) = read_plan(plan_file, plan => saved_plan.find_pair(plan, number))
  (reads, mates) = (Input.open(arguments.reads.path()), Input.open(mates_file.path()))
  refuse_same_file(reads, mates)
  extract.write_pair(reads, shard, mates, mate_shard)
}

fn run_extraction(arguments: Arguments) -> u8 {
  plan_file = arguments.plan else return wrong_usage("--extract needs --plan")
  number = arguments.extract else return wrong_usage("--plan needs --extract")
  if arguments.shards is not none or arguments.verify {
    return wrong_usage("--extract takes neither --shards nor --verify")
  }

  if arguments.mate and arguments.mates is not none { return wrong_usage("--mate takes one file") }

  extract_shard(arguments, plan_file, number) catch e {
    return match e {
      cli.Error(error) => cli.report(error)
      io.Error(error) => io.report(exit_unreadable, "shardplan: {error}")
      BadPlan(problem) => io.report(exit_unreadable, "shardplan: {problem}")
      BadBlock(problem) => io.report(exit_bad_data, "shardplan: {problem}")
      extract.Mismatch(problem) => io.report(exit_bad_data, "shardplan: {problem}")
      extract.UnpairedShards(problem) => io.report(exit_bad_data, "shardplan: {problem}")
      extract.OutputLost(lost) =>
        io.report(exit_output_lost, "shardplan: the shard wasn't written in full: {lost.cause}")
    }
  }

  0
}

fn main() -> u8 {
  arguments = cli.read<Arguments>("shardplan") catch e { return cli.report(e) }
  if arguments.plan is none and arguments.extract is none { return run_planning(arguments) }

  run_extraction(arguments)
}
