"""A plain table for the scripts to compare with. It shares no code with the program."""

ALL_BITS = (1 << 64) - 1
GOLDEN = 0x9E3779B97F4A7C15
ORDERS = ["linear", "quadratic", "double"]


def rotated_right(number, distance):
    return (number >> distance | number << 64 - distance) & ALL_BITS


def murmur(key):
    for factor in 0xFF51AFD7ED558CCD, 0xC4CEB9FE1A85EC53:
        key = (key ^ key >> 33) * factor & ALL_BITS
    return key ^ key >> 33


def home(name, key, bits):
    kind, _, distance = name.rpartition("-")
    n = int(distance) if distance.isdigit() else None
    unmasked = {
        "low-bits": lambda: key,
        "shift": lambda: key >> n,
        "xor-shift": lambda: key ^ key >> n,
        "add-rotate": lambda: key + rotated_right(key, n),
        "multiply-low": lambda: key * GOLDEN,
        "multiply-top": lambda: key * GOLDEN >> 64 - bits,
        "multiply-rotate": lambda: rotated_right(key * 0xF1357AEA2E62A9C5 & ALL_BITS, 64 - 26),
        "multiply-fold": lambda: key * GOLDEN ^ key * GOLDEN >> 64,
        "xor-multiply": lambda: (key ^ key >> 32) * GOLDEN >> 64 - bits,
        "murmur": lambda: murmur(key),
    }[kind if n else name]()
    return unmasked % (1 << bits)


def build(name, order, bits, keys):
    """Returns the key in each full slot, and a function from a key to its home, slot and probes."""
    table = {}

    def look_up(key):
        start = slot = home(name, key, bits)
        probes, double_step = 1, (key * 0xD6E8FEB86659FD93 & ALL_BITS) >> 64 - bits | 1
        while table.get(slot, key) != key:
            step = 1 if order == "linear" else probes if order == "quadratic" else double_step
            slot, probes = (slot + step) % (1 << bits), probes + 1
        return start, slot, probes

    for key in keys:
        table[look_up(key)[1]] = key
    return table, look_up


def counts(name, order, bits, keys, misses):
    """Returns the lookups, their probes and the most for any one: for hits, and then for misses."""
    _, look_up = build(name, order, bits, keys)
    probes = [[look_up(key)[2] for key in wanted] for wanted in (keys, misses)]
    return [number for each in probes for number in (len(each), sum(each), max(each))]


def worst_clusters(name, order, bits, keys, misses):
    """Returns each one's first and last slot, and its extra probes in hits and in misses."""
    table, look_up = build(name, order, bits, keys)
    clusters, cluster_at = [], {}
    for start in sorted(slot for slot in table if (slot - 1) % (1 << bits) not in table):
        cluster, slot = [start, start, 0, 0], start
        clusters.append(cluster)
        while slot in table:
            cluster_at[slot], cluster[1] = cluster, slot
            slot = (slot + 1) % (1 << bits)

    for column, wanted in (2, keys), (3, misses):
        for start, _, probes in map(look_up, wanted):
            if probes > 1:
                cluster_at[start][column] += probes - 1
    costly = [cluster for cluster in clusters if cluster[2] + cluster[3] > 0]
    return sorted(costly, key=lambda cluster: -cluster[2] - cluster[3])[:3]


def write_keys(path, keys):
    with open(path, "w") as file:
        file.writelines(f"{key}\n" for key in keys)
