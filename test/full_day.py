# The largest day that the quotas allow, and ways to fill the server's memory with it.
from concurrent.futures import ThreadPoolExecutor

from harness import Client, expect, values

# The look and the balance that take the most digits, and what a shot with both of them shows.
WIDEST_LOOK = values("1e6 1e6 1e6 -1e6 -1e6 -1e6 1e6 1e6 1e6 4")
WIDEST_BALANCE = values("10 10 10 -1 -1 -1 4")
WIDEST_BALANCED_LOOK = values("1e7 1e7 1e7 -2e6 -2e6 -2e6 1e6 1e6 1e6 4")


def long_name(name):
    return name.ljust(64, "_")


# Ten groups of 1,000 shots, all in byte order.
GROUPS = {long_name(f"g{g}"): [long_name(f"s{g}-{s:03}") for s in range(1000)] for g in range(10)}
FIRST_GROUP = next(iter(GROUPS))
SHOTS = [shot for shots in GROUPS.values() for shot in shots]


def add_shots(client, groups, versions={}):
    """Puts these shots in their groups, which have to be at these versions, or else at 0."""
    for group, shots in groups.items():
        expect(client.ask(f"ADD {group} {' '.join(shots)}"), f"OK {versions.get(group, 0)}")


def add_empty_groups(client):
    """Takes all of the quota on groups that GROUPS doesn't need."""
    for g in range(10_000 - len(GROUPS)):
        expect(client.ask(f"ADD {long_name(f'empty{g}')} spare"), "OK 0")
        expect(client.ask("REMOVE spare"), "OK")


def expect_group_shows(client, group, version, look):
    """Checks a GET of the group's shots, and its update. The client stays subscribed."""
    lines = [f"{shot} {group} {version} {look}" for shot in GROUPS[group]]
    expect(client.listing(f"GET {' '.join(GROUPS[group])}"), lines)
    expect(client.ask(f"SUBSCRIBE {group}"), "OK")
    expect(client.lines_after(client.line()), lines)


def send_until_not_saved(client, exchanges):
    """Goes through these pairs of a request and its reply, and returns how many were saved."""
    for saved, (request, expected) in enumerate(exchanges):
        reply = client.ask(request)
        if reply == "ERR not_saved":
            return saved
        expect(reply, expected)
    assert False, "the memory never filled"


def fill_the_log(versions):
    """Trims these groups side by side until each is refused, and returns their last versions."""

    def trim(group, first):
        sets = ((f"SET {group} {seen} {WIDEST_LOOK}", f"OK {seen + 1}") for seen in range(first, 100_000))
        return first + send_until_not_saved(Client(), sets)

    with ThreadPoolExecutor(len(versions)) as pool:
        return dict(zip(versions, pool.map(trim, versions, versions.values())))


def fill_the_day():
    """Adds 10,000 shots, and trims until the log has used its share of the memory."""
    add_shots(Client(), GROUPS)
    fill_the_log(dict.fromkeys(GROUPS, 0))
