"""What the scripts about the cost of a refusal share: a pair of any size, which can be damaged."""
import functools
import random
from concurrent.futures import ThreadPoolExecutor

from .bgzf import block_of

# A file is written as a series of chunks, of about 1 MB each.
chunk_records = 3000

rng = random.Random(1)
dna = bytes(rng.choices(b"ACGT", k=1 << 20))
scores = bytes(rng.choices(b"FFFFFFFFFFFF:,#@", k=1 << 20))


def chunk(index, mate, names_repeat=False):
    """Returns its records. If names repeat, mates change size, so a guess at one's place is wrong."""
    size = 151 - (index % 3 * 10 if names_repeat and mate == 2 else 0)
    records = []
    for number in range(index * chunk_records, (index + 1) * chunk_records):
        at = (number * 151 + mate * 500_000) % 1_000_000
        name = b"@A00123:45:1:%d %d:N:0:ACGT" % (number % 3 if names_repeat else number, mate)
        records.append(b"%s\n%s\n+\n%s\n" % (name, dna[at:at + size], scores[at:at + size]))
    return records


def chunk_texts(count, mate, names_repeat=False):
    return [b"".join(chunk(index, mate, names_repeat)) for index in range(count)]


@functools.cache
def blocks_of(text):
    return b"".join(block_of(text[at:at + 65_280]) for at in range(0, len(text), 65_280))


def write(path, texts, is_compressed):
    with open(path, "wb") as file, ThreadPoolExecutor() as pool:
        file.writelines([*pool.map(blocks_of, texts), block_of(b"")] if is_compressed else texts)


def with_digit(records):
    return [records[0], records[1].replace(b"\n+", b"7\n+"), *records[2:]]


def with_neighbors_exchanged(records):
    return [records[0], records[2], records[1], *records[3:]]


def changed(texts, index, records):
    return [*texts[:index], b"".join(records), *texts[index + 1:]]
