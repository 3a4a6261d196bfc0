// Moves each even cut of a file forward to a record boundary, on all cores if there are many.
import cores
import ./balance { even_cut_after, is_next_cut }
import ./fastq { is_valid }
import ./input { Input }
import ./probe { Boundary }
import ./window { Window }

pub type ShardCount = Int where it >= 1, "has to be at least 1"

// Of the cuts that would divide `size` bytes evenly, returns the first that's past `offset`.
pub fn next_even_cut(size: Size, shards: ShardCount, offset: Size) -> Size {
  require offset < size
  claim offset < result <= min(size, offset + size.ceil_div(shards))
  claim result == even_cut_after(size, shards, offset)

  index = shards.mul_div(offset + 1, size, :ceiling) else never
  size.mul_div(index, shards, :floor) else never
}

spec fn are_in(cuts: [Boundary], file: [u8]) -> Bool {
  every cut in cuts { cut.is_in(file) }
}

spec fn are_all_cuts(file: [u8], shards: Int, start: Int, cuts: [Boundary], end: Int) -> Bool {
  balance.are_all_cuts(file, shards, start, cuts.map(cut => Int(cut.offset)), end)
}

// Returns the boundaries that the even cuts from `start + 1` to `end` lead to.
fn cuts_between(input: Input, shards: ShardCount, start: Size, end: Size) -> List<Boundary> {
  require end <= input.size
  claim every file: List<u8> {
    if succeeds and input.holds(file) { are_in(result, file) }
  }

  claim every file: List<u8> {
    if input.holds(file) and is_valid(file) {
      not fails probe.NoBoundary and if succeeds { are_all_cuts(file, shards, start, result, end) }
    }
  }

  var window = Window(input), cuts = List<Boundary>(), offset = start
  while offset < end {
    invariant window.is_on(input) and offset == (cuts.last()?.offset else start)
    invariant every file: List<u8> {
      if input.holds(file) and is_valid(file) { are_all_cuts(file, shards, start, cuts, offset) }
    }

    proposed = next_even_cut(input.size, shards, offset)
    if proposed > end { break }

    cut = probe.boundary_from(edit window, proposed)
    prove every file: List<u8> {
      if input.holds(file) and is_valid(file) { is_next_cut(file, shards, offset, cut.offset) }
    } by {
      probe.no_boundary_is_skipped(cut, file, proposed)
    }

    offset = cut.offset
    cuts.push(cut)
  }

  cuts
}

// Boundaries in order, from the start of a file.
type Rising { cuts: List<Boundary>, file_size: Size }
  claim @cuts.size > 0 and @cuts[0].offset == 0 and @cuts[@cuts.size - 1].offset <= @file_size
  claim every i in 1..@cuts.size { @cuts[i - 1].offset < @cuts[i].offset }

// Whether they're the right cuts, as far as the even cuts up to `end` lead.
spec fn Rising.is_right_to(self, file: [u8], shards: Int, end: Int) -> Bool {
  end < even_cut_after(file.size, shards, @cuts.last()?.offset else 0)
    and every i in 1..@cuts.size {
      is_next_cut(file, shards, @cuts[i - 1].offset, @cuts[i].offset)
    }
}

// Cuts in neighboring stretches can lead to the same boundary, which counts once.
fn Rising.add(edit self, cut: Boundary) {
  require cut.offset <= @file_size

  if cut.offset > @cuts[@cuts.size - 1].offset { @cuts.push(cut) }
}

// Adds what `cuts_between` found from `start` to `end`.
fn Rising.add_stretch(
  edit self,
  cuts: [Boundary],
  shards: ProofOnly<Int>,
  start: ProofOnly<Int>,
  end: ProofOnly<Int>,
) {
  claim every kept in @cuts { (old @cuts).has(kept) or cuts.has(kept) }
  claim every file: List<u8> {
    if (old self).is_right_to(file, shards, start)
        and are_all_cuts(file, shards, start, cuts, end) {
      @is_right_to(file, shards, end)
    }
  }

  for i, cut in cuts {
    invariant every file: List<u8> {
      if (old self).is_right_to(file, shards, start)
          and are_all_cuts(file, shards, start, cuts, end) {
        @is_right_to(file, shards, cuts.get(i - 1)?.offset else start)
      }
    }

    @add(cut)
  }
}

// A record is read again for each stretch that it covers, so there are only enough of them to keep
// the cores busy.
const most_stretches = 32

type StretchCount = Int where 1 <= it <= most_stretches

// Starting the cores takes about as long as reading this much.
const least_work = 2 * 1024 * 1024

// A search reads some four records, and its other costs come to about this many bytes.
const search_overhead = 8 * 1024

fn stretch_count(size: Size, shards: ShardCount, record_size: Size) -> StretchCount {
  searches = min(shards, size / max(record_size, 1))
  work = searches.saturating_mul(4 * record_size + search_overhead)
  min(searches, work / least_work).clamp(1, most_stretches)
}

// Returns the boundaries of at most `shards` shards, including both ends of the file. Each even cut
// moves forward to a boundary, and those that would reach the same one count once. The answer is
// the same for any number of `stretches`.
pub fn find_cuts(
  input: Input,
  shards: ShardCount,
  stretches: StretchCount? = none,
) -> List<Boundary> {
  claim if succeeds {
    result.size > 0
      and result[0].offset == 0
      and result[result.size - 1].offset == input.size
      and every i in 1..result.size { result[i - 1].offset < result[i].offset }
  }

  claim every file: List<u8> {
    if succeeds and input.holds(file) { are_in(result, file) }
  }

  claim every file: List<u8> {
    if succeeds and input.holds(file) and is_valid(file) {
      every i in 1..result.size {
        is_next_cut(file, shards, result[i - 1].offset, result[i].offset)
      }
    }
  }

  var window = Window(input)
  first = probe.boundary_from(edit window, 0)
  if input.size == 0 { return [first] }

  count = stretches else stretch_count(input.size, shards, probe.first_record_size(edit window))
  edges = List.filled_by(count + 1, k => k * (input.size - 1) / count)

  // An ordered fold reports the first damage in the file, whichever core finds some first.
  searched = cores.fold(
    List.filled_by(count, k => k),
    :in_order,
    List<List<Boundary>>(),
    k => cuts_between(input, shards, edges[k], edges[k + 1]),
    (edit all, take cuts) => all.push(cuts),
  )

  prove searched.size == count
  prove every file: List<u8> {
    if input.holds(file) and is_valid(file) {
      every k in 0..count {
        are_all_cuts(file, shards, edges[k], searched[k], edges[k + 1])
      }
    }
  }

  prove every file: List<u8> {
    if input.holds(file) {
      every k in 0..count { are_in(searched[k], file) }
    }
  }

  var found = Rising { cuts: [first], file_size: input.size }
  for k, cuts in searched {
    invariant found.file_size == input.size
    invariant every file: List<u8> {
      if input.holds(file) { are_in(found.cuts, file) }
    }

    invariant every file: List<u8> {
      if input.holds(file) and is_valid(file) { found.is_right_to(file, shards, edges[k]) }
    }

    found.add_stretch(cuts, proof_only(shards), proof_only(edges[k]), proof_only(edges[k + 1]))
  }

  last = probe.boundary_from(edit window, input.size)
  prove edges[count] == input.size - 1
  prove every file: List<u8> {
    if input.holds(file) and is_valid(file) {
      is_next_cut(file, shards, input.size - 1, last.offset)
    }
  }

  found.add(last)
  found.cuts
}
