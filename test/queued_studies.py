#!/usr/bin/env python3
"""Has a lone client queue more studies than the built server's memory holds.

Each one has to run or be refused with `full`, and the connection has to last.
"""
import json
import sys
import time
from concurrent.futures import ThreadPoolExecutor

sys.dont_write_bytecode = True
from buildings import corridor, heaviest, link, tower
from harness import Client, fill, run


def client_with(building):
    client = Client()
    client.call("create", scenario="small", building=corridor(1))
    client.call("create", scenario="large", building=building)
    return client


def listed(changes):
    """A thousand cases that each make these changes, as JSON."""
    cases = [{"name": f"case-{i}", "changes": changes} for i in range(1_000)]
    return json.dumps(cases, separators=(",", ":"))


def queue(client, cases, count):
    """Sends studies and then a describe, reads up to its reply, and returns the studies' ids."""
    *calls, last = range(client.last_id + 1, client.last_id + count + 2)

    def send():
        for call in calls:
            line = f'{{"id":{call},"op":"study","scenario":"large","cases":{cases}}}\n'
            client.socket.sendall(line.encode())
        client.last_id = calls[-1]
        client.send("describe", scenario="small")

    with ThreadPoolExecutor(1) as pool:
        sending = pool.submit(send)
        if count == 1:  # Only a client that sends over 32 MiB has to read as it does.
            sending.result()
        assert client.ending(last)["type"] == "scenario"
    return calls


def cancel_and_carry_on(client, calls):
    for call in calls:
        client.send("cancel", solve=call)
    assert client.call("solve", scenario="small")["verdict"] == "passed"
    for call in calls:
        ending = client.ending(call)
        assert ending["type"] == "study" or ending["code"] in ("canceled", "full"), ending


def studies_of_4000_laboratories(pause=0.1):
    building = corridor(4_000)
    building["openings"][0]["coefficient"] = 40_000
    puts = [{"put_fan": link(f"exhaust-{i}", f"lab-{i}", "outside", flow=120.5)}
            for i in range(100, 300)]
    client = client_with(building)
    for count, changes in (10, puts), (30, puts[:50]):
        cases, calls = listed(changes), []
        for _ in range(count):
            calls += queue(client, cases, 1)
            time.sleep(pause)
        assert "code" not in client.endings.get(calls[0], {})
        cancel_and_carry_on(client, calls)


def overload(building, count, changes, is_nearly_full, seconds):
    """Queues studies at once, and then keeps adding the longest while they run."""
    client = client_with(building)
    fillers = range(fill(client, "create", building=tower(10)) if is_nearly_full else 0)
    for i in fillers[:3]:
        client.call("release", scenario=f"{i}")

    stop = {"stop": building["fans"][0]["name"]}
    calls = queue(client, listed([stop] * changes) if changes else "null", count)
    longest = listed([stop]).replace("}]}", "}" + " " * 16_600 + "]}")
    longest_case = '[{"name":"only","changes":[' + " " * 16_700_000 + "]}]"
    end = time.monotonic() + seconds
    while time.monotonic() < end:
        client.call("describe", scenario="large")
        if sum(call not in client.endings for call in calls) <= 91:
            calls += queue(client, longest, 4) + queue(client, longest_case, 4)
            time.sleep(1)  # The cases' replies fill the network's buffers.
            calls += queue(client, longest, 1)
    for i in fillers[3:]:
        client.call("release", scenario=f"{i}")
    cancel_and_carry_on(client, calls)


def the_heaviest_studies_on_a_nearly_full_server():
    overload(heaviest(), count=20, changes=0, is_nearly_full=True, seconds=10)


def studies_with_the_most_changes_and_no_pause():
    building = corridor(300)
    building["fans"][0]["name"] = "f"
    overload(building, count=40, changes=1_000, is_nearly_full=False, seconds=2)


if __name__ == "__main__":
    run([studies_of_4000_laboratories], STET_MEMORY="256M")
    run([the_heaviest_studies_on_a_nearly_full_server], STET_MEMORY="256M")
    run([studies_with_the_most_changes_and_no_pause], STET_MEMORY="1G")
