"""A plain table for the scripts to compare with. It shares no code with the program."""

ALL_BITS = (1 << 64) - 1
GOLDEN = 0x9E3779B97F4A7C15
ORDERS = ["linear", "quadratic", "double"]
FOLDS = ["first-8", "last-8", "fx", "times-31", "fnv-1a"]


def rotated_right(number, distance):
    return (number >> distance | number << 64 - distance) & ALL_BITS


def murmur(key):
    for factor in 0xFF51AFD7ED558CCD, 0xC4CEB9FE1A85EC53:
        key = (key ^ key >> 33) * factor & ALL_BITS
    return key ^ key >> 33


def fold(name, text):
    if name in ("first-8", "last-8"):
        return int.from_bytes(text[:8] if name == "first-8" else text[-8:], "little")
    number = 0xCBF29CE484222325 if name == "fnv-1a" else 0
    if name == "fx":
        for at in range(0, len(text), 8):
            word = int.from_bytes(text[at : at + 8], "little")
            number = (rotated_right(number, 64 - 5) ^ word) * 0x517CC1B727220A95 & ALL_BITS
        return number
    for byte in text:
        number = (number * 31 + byte if name == "times-31" else (number ^ byte) * 0x100000001B3) & ALL_BITS
    return number


def home(name, key, bits):
    kind, _, distance = name.rpartition("-")
    n = int(distance) if distance.isdigit() else None
    unmasked = {
        "low-bits": lambda: key,
        "shift": lambda: key >> n,
        "xor-shift": lambda: key ^ key >> n,
        "add-rotate": lambda: key + rotated_right(key, n),
        "multiply-low": lambda: key * GOLDEN,
        "multiply-top": lambda: key * GOLDEN >> 64 - bits,
        "multiply-rotate": lambda: rotated_right(key * 0xF1357AEA2E62A9C5 & ALL_BITS, 64 - 26),
        "multiply-fold": lambda: key * GOLDEN ^ key * GOLDEN >> 64,
        "xor-multiply": lambda: (key ^ key >> 32) * GOLDEN >> 64 - bits,
        "murmur": lambda: murmur(key),
    }[kind if n else name]()
    return unmasked % (1 << bits)


def build(name, order, bits, keys):
    """Returns the key in each full slot, and a function from a key to its home, slot and probes."""
    table = {}
    fold_name, _, hash_name = name.rpartition("+")

    def look_up(key):
        number = fold(fold_name, key) if fold_name else key
        start = slot = home(hash_name, number, bits)
        probes, double_step = 1, (number * 0xD6E8FEB86659FD93 & ALL_BITS) >> 64 - bits | 1
        while table.get(slot, key) != key:
            step = 1 if order == "linear" else probes if order == "quadratic" else double_step
            slot, probes = (slot + step) % (1 << bits), probes + 1
        return start, slot, probes

    for key in keys:
        table[look_up(key)[1]] = key
    return table, look_up


def counts(name, order, bits, keys, misses):
    """Returns the lookups, their probes and the most for any one: for hits, and then for misses."""
    _, look_up = build(name, order, bits, keys)
    probes = [[look_up(key)[2] for key in wanted] for wanted in (keys, misses)]
    return [number for each in probes for number in (len(each), sum(each), max(each))]


def worst_clusters(name, order, bits, keys, misses):
    """Returns each one's first and last slot, and its extra probes in hits and in misses."""
    table, look_up = build(name, order, bits, keys)
    clusters, cluster_at = [], {}
    for start in sorted(slot for slot in table if (slot - 1) % (1 << bits) not in table):
        cluster, slot = [start, start, 0, 0], start
        clusters.append(cluster)
        while slot in table:
            cluster_at[slot], cluster[1] = cluster, slot
            slot = (slot + 1) % (1 << bits)

    for column, wanted in (2, keys), (3, misses):
        for start, _, probes in map(look_up, wanted):
            if probes > 1:
                cluster_at[start][column] += probes - 1
    costly = [cluster for cluster in clusters if cluster[2] + cluster[3] > 0]
    return sorted(costly, key=lambda cluster: -cluster[2] - cluster[3])[:3]
