#!/usr/bin/env python3
"""Fails if a query is missing from src/privacy.stet, whose proof covers only those that it calls."""
import pathlib
import re

SOURCE = pathlib.Path(__file__).resolve().parent.parent / "src"

# These don't take the State, so the proof can't call them. people.list fetches it, for the names.
LEFT_OUT = {"account.is_admin", "account.is_editor", "people.list", "trays.par_for"}

queries = {
    f"{path.stem}.{name}"
    for path in SOURCE.rglob("*.stet")
    for name in re.findall(r"^export query (\w+)", path.read_text(), re.MULTILINE)
}
proof = (SOURCE / "privacy.stet").read_text()
compared = set(re.findall(r"agree\(db, other, it => (\w+\.\w+)\(", proof))

# teams.mine fetches the State itself. It's covered as long as all it does is to pass that on.
PASSES_ON = "query mine(user: User) -> MyTeam? { own_team(user, database.state(), database.members()) }"
if "teams.own_team" in compared and PASSES_ON in (SOURCE / "teams.stet").read_text():
    compared.add("teams.mine")

assert not queries - compared - LEFT_OUT, f"add to src/privacy.stet: {queries - compared - LEFT_OUT}"
assert not LEFT_OUT - queries, f"these are no longer queries: {LEFT_OUT - queries}"
