#!/usr/bin/env python3
# Limits what a long pattern, which may come from a stranger, can cost. It shows that:
# - a run of wildcards costs about what one does, and a range's width costs nothing
# - a longer pattern adds to a search's work, and doesn't multiply the work for each key
# - matching takes linear work, even on repetitive patterns and keys, and with blanks it grows no
#   faster than the two lengths multiplied
# - what a key costs grows no faster than the logarithm of a choice's length
# - making a choice, or reading a repetitive text, takes about linear work.

import itertools
import sys

from stet_eval import evaluate, work_of


def each(choices):
    return f"each({', '.join(choices)})"


def units(alphabet):
    """Returns every word of one to three symbols."""
    return ["".join(unit) for n in (1, 2, 3) for unit in itertools.product(alphabet, repeat=n)]


def stretched_patterns(times):
    """Returns every pattern in which up to three symbols are repeated between two short ends."""
    return [
        f'"{beginning}" + "{unit}".repeat({times}) + "{ending}"'
        for beginning in ("", "*", "a*")
        for unit in units("ab*")
        for ending in ("", "*", "b*", "*a", "*c*")
    ]


PARSED = "Pattern.parse({}, '*')"
TYPED = "Pattern<u8>.typed({}, byte_marks)"


def searches(size, patterns, reader=PARSED):
    """Returns the work of a search for each pattern, among `size` keys of 12 symbols."""
    fill = (
        "var map = FragmentMap<u8, Int>.new(); "
        f'for n in 0..{size} {{ map.put("aaba{{n.zero_pad(4)}}abaa", n) }}'
    )
    [filling] = work_of(f"{fill}; map.size()")
    search = f"map.matching({reader.format(each(patterns))}).size"
    return [work - filling for work in work_of(f"{fill}; {search}")]


def check_a_run_of_wildcards(reader, after):
    one, many = searches(2000, [f'"{after}" + "*".repeat({n})' for n in (1, 1000)], reader)
    print(f'after "{after}", one wildcard takes {one} units, and a run of 1,000 takes {many}')
    if not 0 < many <= 2 * one:
        sys.exit("a run of wildcards costs too much more than one")


def check_long_patterns_among_many_keys():
    """Once a pattern is longer than the keys, more of it only means more searches of the tree."""
    short, long = stretched_patterns(15), stretched_patterns(150)

    def added_work(size):
        return [more - less for less, more in zip(searches(size, short), searches(size, long))]

    for pattern, among_few, among_many in zip(long, added_work(10), added_work(100)):
        if among_many > 2 * among_few:
            sys.exit(f"{pattern} adds {among_few} units among 10 keys, and {among_many} among 100")


def check_a_long_piece_that_nearly_matches():
    short, long = work_of(
        "n = each(20_000, 80_000); "
        'Pattern<u8>.parse("*" + "a".repeat(n / 2) + "b*", \'*\').matches("a".repeat(n))'
    )
    print(f"a near match takes {short} units of work, and {long} at four times the size")
    if not 0 < long <= 5 * short:
        sys.exit("a near match's work grows faster than its size")


def check_repetitive_patterns_on_repetitive_keys():
    """Trying a pattern on a key takes work in proportion to their sizes, however they repeat."""
    shapes = ["*{0}c*", "*c{0}*", "*{0}c{0}*", "*{0}*{0}c*", "{0}*{0}c*{0}", "*{0}c", "*c{0}"]
    for shape in shapes:
        # Words are compared one at a time, so a quadratic search shows at a small size.
        short, long = (
            work_of(
                f"""part = {each(f'"{unit}"' for unit in units("ab"))}.repeat({times}); """
                f'written = "{shape.format("{part}")}".bytes.map(byte => "{{byte}}"); '
                'key = part.repeat(4).bytes.map(byte => "{byte}"); '
                f'Pattern<Text>.parse(written, "{ord("*")}").matches(key)'
            )
            for times in (200, 800)
        )
        for unit, less, more in zip(units("ab"), short, long):
            if not 0 < more <= 5 * less:
                sys.exit(f"{shape} of {unit} takes {less} units, and {more} at four times the size")


def check_blanks_cost_at_most_the_lengths_multiplied():
    """The work for each pair of a pattern's symbol and a key's doesn't rise as both grow."""
    shapes = [
        (unit, ending)
        for unit in ("?", "a?", "*a?", "*?", "[ab]", "*[!b]a", "??*")
        for ending in ("[!a]", "[!a]*", "*[!a]", "*[a]")
    ]

    def tries(times):
        texts = each(f'"*" + "{unit}".repeat({times}) + "{ending}"' for unit, ending in shapes)
        return evaluate(f'{TYPED.format(texts)}.matches("a".repeat({7 * times}))')

    for (unit, ending), short, long in zip(shapes, tries(30), tries(120)):
        if (long.result == "true") != (ending == "*[a]") or not 0 < long.work <= 16 * short.work:
            sys.exit(f"{unit} and {ending} give {short}, and {long} at four times the size")


def check_a_wide_range():
    narrow, wide = work_of(
        "Pattern<Int>.of_parts([:wildcard, :one_of([:range(0, each(1, 1_000_000_000_000))])])"
        ".matches(List.filled(1000, 1))"
    )
    if wide != narrow:
        sys.exit(f"a narrow range takes {narrow} units of work, and a wide one {wide}")


def check_a_long_choice_among_many_codes():
    filling, one, many = evaluate(
        "var map = FragmentMap<u8, Int>.new(); "
        'for n in 0..100_000 { map.put("BLT-M8-{n.zero_pad(5)}-SS", n) }; '
        'text = each("".repeat(1), "*[z]*".repeat(1), "*[" + "z".repeat(10_000) + "]*"); '
        f"map.matching({TYPED.format('text')}).size"
    )
    short, long = one.work - filling.work, many.work - filling.work
    print(f"a choice of one z takes {short} units of work, and one of 10,000 takes {long}")
    if many.result != "0" or not 0 < long <= 2 * short:
        sys.exit("a long choice costs too much more than a short one")


def check_a_choice_is_paid_for_once():
    """Squaring a choice's length doubles its logarithm, so it at most doubles what a key costs."""
    shapes = [
        ":symbol(7)",
        ":symbol(2 * n)",
        ":symbol(20_000 - 2 * n)",
        ":symbol(n * 7919 % 20_011)",
        ":symbol(n % 2 * 9)",
        ":range(4 * n, 4 * n + 1)",
        ":range(-n - 2, -n)",
        ":range(-20_000 - n, -20_000 + n)",
        ":range(2 * n + 1, 2 * n)",
    ]
    for shape in shapes:
        # The last blank allows nothing, so the choice is tried on every symbol of every key.
        work = work_of(
            "(is_outside, length, size, repeats) = "
            "(each(false, true), each(100, 10_000), each(100, 300), each(0, 1)); "
            "var map = FragmentMap<Int, Int>.new(); "
            "for n in 0..size { map.put([n, 50 * n, 100_000 + n], n) }; "
            f"members = List<ChoiceMember<Int>>.filled_by(length, n => {shape}); "
            "choice: PatternPart<Int> = "
            "if is_outside { :outside(members) } else { :one_of(members) }; "
            "wanted = Pattern<Int>.of_parts([:wildcard, choice, :one_of([])]); "
            "var found = 0; for _ in 0..repeats { found += map.matching(wanted).size }; found"
        )
        searching = differences(work)
        for_more_keys = differences(searching)
        for short, long in zip(for_more_keys[::2], for_more_keys[1::2]):
            if not 0 < long <= 2 * short:
                sys.exit(f"200 more keys take {short} units with 100 of {shape}, {long} with 10,000")


def check_a_choice_is_made_quickly():
    """Its members are sorted, which takes a little more than linear work, in whatever order."""
    work = work_of(
        "(step, length) = (each(0, 1, -1, 7919), each(10_000, 40_000)); "
        "Pattern<Int>.of_parts([:one_of("
        "List<ChoiceMember<Int>>.filled_by(length, n => :symbol(n * step % 100_003))"
        ")]).matches([])"
    )
    for less, more in zip(work[::2], work[1::2]):
        if not 0 < more <= 5 * less:
            sys.exit(f"making a choice takes {less} units, and {more} at four times the length")


def differences(numbers):
    """Takes the numbers in pairs, and returns what the second of each adds to the first."""
    return [second - first for first, second in zip(numbers[::2], numbers[1::2])]


def check_reading_is_linear():
    shapes = [("", unit, "") for unit in ("a", "?", "*", "[a-z]", "\\[")]
    shapes += [("[", unit, "]") for unit in ("a", "[", "-", "a-z", "\\]")]

    def readings(times):
        texts = each(f"`{a}` + `{unit}`.repeat({times}) + `{b}`" for a, unit, b in shapes)
        return work_of(f'{TYPED.format(texts)}.matches("")')

    for shape, less, more in zip(shapes, readings(3000), readings(12_000)):
        if not 0 < more <= 5 * less:
            sys.exit(f"reading {shape} takes {less} units, and {more} at four times the size")


check_a_run_of_wildcards(PARSED, after="")
check_a_run_of_wildcards(TYPED, after="?")
check_long_patterns_among_many_keys()
check_a_long_piece_that_nearly_matches()
check_repetitive_patterns_on_repetitive_keys()
check_blanks_cost_at_most_the_lengths_multiplied()
check_a_wide_range()
check_a_long_choice_among_many_codes()
check_a_choice_is_paid_for_once()
check_a_choice_is_made_quickly()
check_reading_is_linear()
