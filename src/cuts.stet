// Moves each even cut of a file forward to a record boundary, on all cores if there are many.
import cores
import ./input { Input }
import ./probe { Boundary }
import ./window { Window }

pub type ShardCount = Int where it >= 1, "has to be at least 1"

// Of the cuts that would divide `size` bytes evenly, returns the first that's past `offset`.
pub fn next_even_cut(size: Size, shards: ShardCount, offset: Size) -> Size {
  require offset < size
  claim offset < result <= min(size, offset + size.ceil_div(shards))

  index = shards.mul_div(offset + 1, size, :ceiling) else never
  size.mul_div(index, shards, :floor) else never
}

// Returns the boundaries that the even cuts from `start + 1` to `end` lead to.
fn cuts_between(input: Input, shards: ShardCount, start: Size, end: Size) -> List<Boundary> {
  require end <= input.size

  var window = Window(input), cuts = List<Boundary>(), offset = start
  while offset < end {
    proposed = next_even_cut(input.size, shards, offset)
    if proposed > end { break }

    cut = probe.boundary_from(edit window, proposed)
    offset = cut.offset
    cuts.push(cut)
  }

  cuts
}

// Boundaries in order, from the start of a file.
type Rising { cuts: List<Boundary>, file_size: Size }
  claim @cuts.size > 0 and @cuts[0].offset == 0 and @cuts[@cuts.size - 1].offset <= @file_size
  claim every i in 1..@cuts.size { @cuts[i - 1].offset < @cuts[i].offset }

// Cuts in neighboring stretches can lead to the same boundary, which counts once.
fn Rising.add(edit self, cut: Boundary) {
  require cut.offset <= @file_size

  if cut.offset > @cuts[@cuts.size - 1].offset { @cuts.push(cut) }
}

// A record is read again for each stretch that it covers, so there are only enough of them to keep
// the cores busy.
const most_stretches = 32

type StretchCount = Int where 1 <= it <= most_stretches

// Starting the cores takes about as long as reading this much.
const least_work = 2 * 1024 * 1024

// A search reads some four records, and its other costs come to about this many bytes.
const search_overhead = 8 * 1024

fn stretch_count(size: Size, shards: ShardCount, record_size: Size) -> StretchCount {
  searches = min(shards, size / max(record_size, 1))
  work = searches.saturating_mul(4 * record_size + search_overhead)
  min(searches, work / least_work).clamp(1, most_stretches)
}

// Returns the boundaries of at most `shards` shards, including both ends of the file. Each even cut
// moves forward to a boundary, and those that would reach the same one count once. The answer is
// the same for any number of `stretches`.
pub fn find_cuts(
  input: Input,
  shards: ShardCount,
  stretches: StretchCount? = none,
) -> List<Boundary> {
  claim if succeeds {
    result.size > 0
      and result[0].offset == 0
      and result[result.size - 1].offset == input.size
      and every i in 1..result.size { result[i - 1].offset < result[i].offset }
  }

  var window = Window(input)
  first = probe.boundary_from(edit window, 0)
  if input.size == 0 { return [first] }

  count = stretches else stretch_count(input.size, shards, probe.first_record_size(edit window))
  edges = List.filled_by(count + 1, k => k * (input.size - 1) / count)

  // An ordered fold reports the first damage in the file, whichever core finds some first.
  var found = cores.fold(
    List.filled_by(count, k => k),
    :in_order,
    Rising { cuts: [first], file_size: input.size },
    k => cuts_between(input, shards, edges[k], edges[k + 1]),
    (edit rising, take cuts) => {
      for cut in cuts { rising.add(cut) }
    },
  )

  found.add(probe.boundary_from(edit window, input.size))
  found.cuts
}
