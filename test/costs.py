#!/usr/bin/env python3
# Shows that:
# - `put`, `remove`, `get`, a narrow search and renaming a small family take at most twice the work
#   in a map that's twenty times as large
# - a rename takes little more work than finding, removing and putting its keys
# - memory stays in proportion to the keys, as they come and go.

import sys

from stet_eval import evaluate

SMALL, LARGE = 500, 10_000

# A search of the tree is under one and a half times as long in the large map. Anything that reads
# or shifts the whole index is twenty times as long.
MAX_GROWTH = 2

# A rename also looks up each new key, which is one more search of the tree for every thirty or so.
MAX_RENAME_RATIO = 1.2

# A rotation is two 8-byte numbers. The rest is for spare room in the leaves, the tree's branches,
# and the keys and values themselves.
MAX_BYTES_PER_SYMBOL = 48


def like(pattern):
    return f"map.matching(Pattern.parse(\"{pattern}\", '*')).size"


def typed(pattern):
    return f'map.matching(Pattern.typed("{pattern}", byte_marks)).size'


# Each call, and what it returns in both maps.
CALLS = {
    'map.put("part-00042-bronze", 0) is none': "true",
    'map.remove("part-00042-steel") else -1': "42",
    'map.get("part-00042-steel") else -1': "42",
    'map.rename("part-0004", "old-0004")': "10",
    'map.rename("part-0004", "part-0005") catch _ { 0 }': "0",
    'map.rename("zinc-", "part-")': "0",
    'map.starting_with("part-0004").size': "10",
    'map.ending_with("00042-steel").size': "1",
    'map.containing("00042").size': "1",
    # Every key has all of a pattern's pieces but one, which is in each position in turn.
    like("part-00042-steel"): "1",
    like("part-00042*l"): "1",
    like("p*00042*l"): "1",
    like("part-00042*-*t*e*l"): "1",
    like("p*00042*-*t*e*l"): "1",
    like("p*r*-*00042*s*e*l"): "1",
    like("p*a*r*t*00042*l"): "1",
    like("p*a*r*t*00042-steel"): "1",
    like("*a**zinc*e*"): "0",
    typed("????-00042-?????"): "1",
    typed("part-0004[2-5]-*"): "4",
    typed("[!a]*?00042-steel"): "1",
    typed("p?rt*00042?st?el"): "1",
}


def fill_then(size, call):
    """Fills a map and makes the call. The case has the call's result, and the work of both."""
    [case] = evaluate(
        "var map = FragmentMap<u8, Int>.new(); "
        f'for n in 0..{size} {{ map.put("part-{{n.zero_pad(5)}}-steel", n) }}; {call}'
    )
    return case


filling = {size: fill_then(size, "map.size()").work for size in (SMALL, LARGE)}


def work_of_call(size, call):
    case = fill_then(size, call)
    if case.result != CALLS[call]:
        sys.exit(f"{call} returned {case.result} among {size} keys, and not {CALLS[call]}")
    return case.work - filling[size]


for call in CALLS:
    small, large = work_of_call(SMALL, call), work_of_call(LARGE, call)
    print(f"{call}: {small} units of work among {SMALL} keys, and {large} among {LARGE}")
    if not 0 < large <= MAX_GROWTH * small:
        sys.exit(f"{call} costs too much more in the large map")

# A small family, and then every key.
for old, new in (("part-0004", "old-0004"), ("", "old-")):
    renaming = fill_then(SMALL, f'map.rename("{old}", "{new}")').work - filling[SMALL]
    by_hand = fill_then(
        SMALL,
        f'keys = map.starting_with("{old}").map(entry => entry.key.list()); for key in keys {{ '
        'value = map.remove(key) else panic("it was just found"); '
        f'map.put(concat(["{new}", key[{len(old)}..]]), value) }}; map.size()',
    ).work - filling[SMALL]
    print(f'renaming "{old}" takes {renaming} units of work, and {by_hand} by hand')
    if not 0 < renaming <= MAX_RENAME_RATIO * by_hand:
        sys.exit("a rename costs too much more than finding, removing and putting its keys")

# Each map holds 40,000 symbols, and all of its keys are replaced four times.
for key_size in (20, 2000):
    count = 40_000 // key_size
    key = f"(turn * {count} + n).zero_pad(5).repeat({key_size // 5})"
    [case] = evaluate(
        "var map = FragmentMap<u8, Int>.new(); for turn in 0..5 { "
        f"for n in 0..{count} {{ map.put({key}, n) }}; "
        f"for n in 0..{count} {{ map.remove({key}) }} }}; map.size()"
    )
    print(f"{count} keys of {key_size} symbols take {case.peak_bytes} bytes")
    if not 0 < case.peak_bytes <= MAX_BYTES_PER_SYMBOL * count * key_size:
        sys.exit("that's too much memory")
