// shardplan -n N READS [MATES]
//
// Prints byte ranges that divide a FASTQ file among jobs.
import cli
import io
import ./input { Input }
import ./pairing
import ./plan { Plan, ShardCount }
import ./probe

// Prints balanced byte ranges that divide a FASTQ file among jobs, without splitting a record.
// MATES is a companion file of paired records, which is cut at the same records as READS.
data Options {
  reads: cli.File,
  mates: cli.File?,
  shards: ShardCount,  // how many jobs to divide the file among
}

Options is cli.Cli {
  reads as "READS", mates as "MATES", shards as "-n --shards N"
}

const exit_bad_data: u8 = 1
const exit_unreadable: u8 = 2
const exit_output_lost: u8 = 3

fn make_plan(options: Options) -> Plan {
  reads = Input.open(options.reads.path())
  mates = options.mates.map(file => Input.open(file.path()))
  plan = match mates {
    none => Plan.of(reads, options.shards)
    some(same) if same.is_same_file(reads) =>
      fail cli.invalid("shardplan", "READS and MATES are the same file")
    some(companion) => Plan.of_pair(reads, companion, options.shards)
  }

  reads.check_unchanged()
  if mates is some(companion) { companion.check_unchanged() }
  plan
}

fn main() -> u8 {
  options = cli.read<Options>("shardplan") catch e { return cli.report(e) }
  plan = make_plan(options) catch e {
    return match e {
      cli.Error(error) => cli.report(error)
      io.Error(error) => io.report(exit_unreadable, "shardplan: {error}")
      probe.NoBoundary(problem) => io.report(exit_bad_data, "shardplan: {problem}")
      pairing.OutOfStep(problem) => io.report(exit_bad_data, "shardplan: {problem}")
    }
  }

  io.with_stdout(add => add(plan.table_text())) catch e {
    return io.report(exit_output_lost, "shardplan: the plan wasn't written in full: {e}")
  }

  if plan.reads.size < options.shards {
    Log.line("shardplan: the records fill only {plan.reads.size} of the {options.shards} shards")
  }

  0
}
