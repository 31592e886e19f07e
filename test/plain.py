"""A plain table for the scripts to compare with. It shares no code with the program."""

ALL_BITS = (1 << 64) - 1
GOLDEN = 0x9E3779B97F4A7C15
ORDERS = ["linear", "quadratic", "double"]


def rotated_right(number, distance):
    return (number >> distance | number << 64 - distance) & ALL_BITS


def murmur(key):
    for factor in 0xFF51AFD7ED558CCD, 0xC4CEB9FE1A85EC53:
        key = (key ^ key >> 33) * factor & ALL_BITS
    return key ^ key >> 33


def home(name, key, bits):
    kind, _, distance = name.rpartition("-")
    n = int(distance) if distance.isdigit() else None
    unmasked = {
        "low-bits": lambda: key,
        "shift": lambda: key >> n,
        "xor-shift": lambda: key ^ key >> n,
        "add-rotate": lambda: key + rotated_right(key, n),
        "multiply-low": lambda: key * GOLDEN,
        "multiply-top": lambda: key * GOLDEN >> 64 - bits,
        "multiply-rotate": lambda: rotated_right(key * 0xF1357AEA2E62A9C5 & ALL_BITS, 64 - 26),
        "multiply-fold": lambda: key * GOLDEN ^ key * GOLDEN >> 64,
        "xor-multiply": lambda: (key ^ key >> 32) * GOLDEN >> 64 - bits,
        "murmur": lambda: murmur(key),
    }[kind if n else name]()
    return unmasked % (1 << bits)


def counts(name, order, bits, keys, misses):
    """Returns the lookups, their probes and the most for any one: for hits, and then for misses."""
    table = {}

    def look_up(key):
        slot, probes = home(name, key, bits), 1
        double_step = (key * 0xD6E8FEB86659FD93 & ALL_BITS) >> 64 - bits | 1
        while table.get(slot, key) != key:
            step = 1 if order == "linear" else probes if order == "quadratic" else double_step
            slot, probes = (slot + step) % (1 << bits), probes + 1
        return slot, probes

    for key in keys:
        table[look_up(key)[0]] = key
    probes = [[look_up(key)[1] for key in wanted] for wanted in (keys, misses)]
    return [number for each in probes for number in (len(each), sum(each), max(each))]


def write_keys(path, keys):
    with open(path, "w") as file:
        file.writelines(f"{key}\n" for key in keys)
