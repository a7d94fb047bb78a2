#!/usr/bin/env python3
"""Has a lone client queue more studies than the built server's memory holds.

Each one has to run or be refused with `full`, and the connection has to last.
"""
import json
import sys
import time

sys.dont_write_bytecode = True
from run import Client, corridor, link, run


def client_with(building):
    client = Client()
    client.call("create", scenario="small", building=corridor(1))
    client.call("create", scenario="large", building=building)
    return client


def listed(changes):
    """A thousand cases that each make these changes, as JSON."""
    cases = [{"name": f"case-{i}", "changes": changes} for i in range(1_000)]
    return json.dumps(cases, separators=(",", ":"))


def queue(client, cases, count, pause=None):
    """Sends studies and returns their ids. With no pause, it reads nothing between them."""
    calls = []
    for _ in range(count):
        client.last_id += 1
        calls.append(client.last_id)
        line = f'{{"id":{calls[-1]},"op":"study","scenario":"large","cases":{cases}}}\n'
        client.socket.sendall(line.encode())
        if pause is not None:
            client.call("describe", scenario="small")
            time.sleep(pause)
    return calls


def cancel_and_carry_on(client, calls):
    for call in calls:
        client.send("cancel", solve=call)
    assert client.call("solve", scenario="small")["verdict"] == "passed"
    for call in calls:
        ending = client.ending(call)
        assert ending["type"] == "study" or ending["code"] in ("canceled", "full"), ending


def studies_of_4000_laboratories(pause=0.1):
    building = corridor(4_000)
    building["openings"][0]["coefficient"] = 40_000
    puts = [{"put_fan": link(f"exhaust-{i}", f"lab-{i}", "outside", flow=120.5)}
            for i in range(100, 300)]
    client = client_with(building)
    for count, changes in (10, puts), (30, puts[:50]):
        calls = queue(client, listed(changes), count, pause)
        assert calls[0] not in client.endings
        cancel_and_carry_on(client, calls)


if __name__ == "__main__":
    run([studies_of_4000_laboratories], STET_MEMORY="256M")
