#!/usr/bin/env python3
"""Drives the built server as an engineer's tool would, at the largest sizes that it allows.

It checks every result from the README's definitions, with none of the server's code.
"""
import json
import re
import socket
import sys
import time
from concurrent.futures import ThreadPoolExecutor
from pathlib import Path

sys.dont_write_bytecode = True
import harness
from buildings import MAX_ROOMS, corridor, link, tangle, tower
from harness import MAX_LINE, MAX_SCENARIOS, Client, fill, run


def check(result, building):
    solution = result["solution"]
    tolerance = solution["tolerance"]
    pressures = {"outside": 0, **{room["name"]: room["pressure"] for room in solution["rooms"]}}
    rates = {flow["name"]: flow["rate"] for flow in solution["flows"]}

    surplus = dict.fromkeys(pressures, 0)
    for each in building["openings"] + building["fans"]:
        surplus[each["from"]] -= rates[each["name"]]
        surplus[each["to"]] += rates[each["name"]]
    assert sum(abs(surplus[room]) for room in building["rooms"]) <= tolerance

    weak = []
    for each in building["openings"]:
        drop = float(pressures[each["from"]]) - float(pressures[each["to"]])
        coefficient, exponent = each["coefficient"], each.get("exponent", 0.5)
        if each.get("is_open"):
            coefficient, exponent = each["open_coefficient"], 0.5
        elif "min_drop" in each:
            needed = float(coefficient) * (0.999 * float(each["min_drop"])) ** float(exponent)
            if rates[each["name"]] - result["imbalance"] < needed:
                weak.append(each["name"])
        expected = float(coefficient) * drop * max(abs(drop), 1e-6) ** (float(exponent) - 1)
        assert abs(float(rates[each["name"]]) - expected) < 1e-8, each

    required = [each["name"] for each in building["openings"] if "required" in each]
    assert result["reversed"] == [name for name in required if rates[name] < -tolerance]
    assert result["stagnant"] == [name for name in required if abs(rates[name]) <= tolerance]
    assert result["weak"] == weak
    assert (result["verdict"] == "passed") == (
        not weak and all(rates[name] > tolerance for name in required))


def sweep(floors):
    client, building = Client(), tower(floors)
    client.call("create", scenario="base", building=building)
    base = client.call("solve", scenario="base")
    check(base, building)
    assert base["verdict"] == "passed"

    # A laboratory that has a supply of its own pushes air out when its exhaust stops.
    calls = {}
    for i in range(1, 11):
        supply = link("lab-supply", "outside", building["rooms"][i], flow=40)
        changes = [{"stop": f"exhaust-0-{i}"}, {"open": f"door-0-{i}"},
                   {"remove_opening": "crack-0"}, {"put_fan": supply}]
        client.call("fork", scenario=f"fork-{i}", parent="base", changes=changes)
        calls[i] = client.send("solve", scenario=f"fork-{i}")
    for i, call in calls.items():
        result = client.ending(call)
        assert (result["started_from"], result["reversed"]) == ("base", [f"door-0-{i}"])
        check(result, client.call("describe", scenario=f"fork-{i}")["building"])
    assert client.call("solve", scenario="base")["solution"] == base["solution"]


def the_example_in_the_readme():
    client, project = Client(), Path(__file__).resolve().parent.parent
    client.socket.sendall((project / "demo.jsonl").read_bytes())
    client.socket.shutdown(socket.SHUT_WR)
    replies = client.lines.read().decode().splitlines()
    shown = re.findall(r'^    (\{"type".*)', (project / "README.md").read_text("utf-8"), re.MULTILINE)
    assert shown
    for line in shown:
        pattern = ".*".join(map(re.escape, line.split("…")))
        assert any(re.fullmatch(pattern, reply) for reply in replies), line


def the_largest_building_and_its_forks():
    sweep(MAX_ROOMS // 50)


def the_largest_building_at_the_finest_tolerance():
    client, building = Client(), tower(MAX_ROOMS // 50)
    client.call("create", scenario="base", building=building)
    check(client.call("solve", scenario="base", tolerance=0.000001), building)


def the_largest_building_with_a_min_drop_on_every_opening():
    client, building = Client(), tower(MAX_ROOMS // 50)
    for opening in building["openings"]:
        opening["required"] = "forward"
    client.call("create", scenario="plain", building=building)
    for i, opening in enumerate(building["openings"]):
        opening["min_drop"] = (2.5, 1000)[i % 2]
    client.call("create", scenario="strict", building=building)
    result = client.call("solve", scenario="strict")
    check(result, building)
    assert result["solution"] == client.call("solve", scenario="plain")["solution"]
    assert "door-0-1" in result["weak"] and "door-0-2" not in result["weak"]

    cases = [{"name": "propped", "changes": [{"open": "door-0-1"}]}]
    study = client.call("study", scenario="strict", cases=cases)
    assert [case["weak"] for case in client.cases[study["id"]]] == [
        result["weak"], [name for name in result["weak"] if name != "door-0-1"]]


def many_clients_at_once():
    with ThreadPoolExecutor(30) as pool:
        list(pool.map(sweep, [2] * 30))


def the_most_changes_and_scenarios():
    client = Client()
    client.call("create", scenario="large", building=tower(MAX_ROOMS // 50))
    client.call("change", scenario="large", changes=[{"open": "door-99-49"}] * 1_000)
    client.call("create", scenario="small", building={"rooms": []})
    for i in range(2, MAX_SCENARIOS):
        client.call("fork", scenario=f"{i}", parent=f"{i - 1}" if i > 2 else "small")
    assert client.ending(client.send("fork", scenario="extra", parent="small"))["code"] == "full"
    assert client.call("solve", scenario=f"{MAX_SCENARIOS - 1}")["verdict"] == "passed"


def a_long_solve_holds_nothing_up_and_can_be_canceled():
    client, building = Client(), tangle()
    client.call("create", scenario="tangle", building=building)
    client.call("create", scenario="small", building=tower(1))
    kept, dropped = (client.send("solve", scenario="tangle") for _ in range(2))
    assert client.call("solve", scenario="small")["verdict"] == "passed"
    client.call("cancel", solve=dropped)
    assert client.ending(dropped)["code"] == "canceled"
    check(client.ending(kept), building)


def eight_solves_run_at_once_and_a_ninth_waits():
    client = Client()
    client.call("create", scenario="tangle", building=tangle())
    client.call("create", scenario="small", building=tower(1))
    slow = {client.send("solve", scenario="tangle") for _ in range(8)}
    ninth, begun = client.send("solve", scenario="small"), set()
    while begun != slow:
        reply = client.read()
        assert reply["type"] == "progress" and reply["id"] in slow, (reply["type"], reply["id"])
        begun.add(reply["id"])
    client.call("cancel", solve=slow.pop())
    assert client.ending(ninth)["verdict"] == "passed"
    for call in slow:
        client.call("cancel", solve=call)


def a_client_that_has_stopped_sending_gets_its_result():
    client = Client()
    client.send("create", scenario="base", building=tower(10))
    call = client.send("solve", scenario="base")
    client.socket.shutdown(socket.SHUT_WR)
    assert client.ending(call)["verdict"] == "passed"
    assert client.lines.readline() == b""


def a_client_that_sends_much_before_it_reads():
    client, building = Client(), tower(MAX_ROOMS // 50)
    calls = []
    for i in range(6):
        client.send("create", scenario=f"{i}", building=building)
        calls += [client.send("describe", scenario=f"{i}"), client.send("solve", scenario=f"{i}")]
    assert [client.ending(call)["type"] for call in calls] == ["scenario", "result"] * 6


def a_study_of_300_laboratories():
    client = Client()
    client.call("create", scenario="base", building=corridor(300))
    study = client.call("study", scenario="base")
    assert [case["number"] for case in client.cases[study["id"]]] == list(range(1, 902))
    assert study["counts"] == {"passed": 601, "failed": 300, "not_converged": 0, "sealed": 0}
    assert client.bytes_read < 1_000_000 and len(study["worst"]) == 300
    for i, worst in enumerate(study["worst"]):
        assert (worst["name"], worst["case"]) == (f"door-{i}", f"stop exhaust-{i}")
        assert abs(worst["rate"] + 100) < 0.01 and abs(worst["drop"] + 100) < 0.01


def a_long_study_holds_nothing_up_and_can_be_canceled():
    client = Client()
    client.call("create", scenario="large", building=corridor(4_000))
    client.call("create", scenario="small", building=corridor(1))
    study = client.send("study", scenario="large")
    assert client.case(study, 1)["total"] == 12_001
    assert client.call("solve", scenario="small")["verdict"] == "passed"
    client.call("cancel", solve=study)
    assert client.ending(study)["code"] == "canceled"
    time.sleep(0.3)
    client.socket.shutdown(socket.SHUT_WR)
    assert client.lines.readline() == b""


def a_study_of_the_largest_building():
    client = Client()
    client.call("create", scenario="base", building=tower(MAX_ROOMS // 50))
    changes = [{"stop": "exhaust-99-49"}] * 1_000
    study = client.call("study", scenario="base", cases=[{"name": "outage", "changes": changes}])
    assert len(study["worst"]) == 4_900 and study["worst"][-1]["case"] == "outage"


def checking_the_most_cases_holds_nobody_up():
    client, other, building = Client(), Client(), tower(MAX_ROOMS // 50)
    building["fans"][-1]["name"] = "f"
    client.call("create", scenario="base", building=building)
    cases = [{"name": f"{i}", "changes": [{"stop": "f"}] * 1_000} for i in range(1_000)]
    study = client.send("study", scenario="base", cases=cases)
    for each in client, other:
        each.call("create", scenario="small", building=corridor(1))
        assert each.call("solve", scenario="small")["verdict"] == "passed"
    client.call("cancel", solve=study)
    assert client.ending(study)["code"] == "canceled" and not client.cases[study]


def the_most_cases_with_the_most_changes():
    client, building = Client(), corridor(1)
    building["fans"][0]["name"] = "f"
    client.call("create", scenario="base", building=building)
    cases = [{"name": f"case-{i}", "changes": [{"stop": "f"}] * 1_000} for i in range(1_000)]
    assert client.call("study", scenario="base", cases=cases)["counts"]["passed"] == 1_001
    cases[-1]["changes"].append({"stop": "f"})
    study = client.send("study", scenario="base", cases=cases)
    refusal = client.ending(study)
    assert refusal["code"] == "too_large" and "case-999" in refusal["message"]
    assert not client.cases[study]


def the_longest_line():
    client, request = Client(), b'{"id":1,"op":"create","scenario":"s","building":{"rooms":[]}}'
    client.socket.sendall(request.ljust(MAX_LINE) + b"\n")
    assert client.read()["type"] == "ok"
    client.socket.sendall(request.ljust(MAX_LINE + 1) + b"\n")
    assert client.read() == {"type": "goodbye", "reason": "too_long"}


def a_shutdown_during_a_solve():
    clients = [Client(), Client()]
    for client in clients:
        client.call("create", scenario="tangle", building=tangle())
        client.send("solve", scenario="tangle")
    clients[1].socket.shutdown(socket.SHUT_WR)
    for client in clients:
        assert client.read()["type"] == "progress"
    harness.server.terminate()
    assert harness.server.wait(10) == 0
    for client in clients:
        while (reply := client.read())["type"] == "progress":
            pass
        assert reply == {"type": "goodbye", "reason": "shutting_down"}


def a_server_short_of_memory_refuses_to_grow_and_keeps_what_it_has():
    client, building = Client(), tower(1)
    count = fill(client, "create", building=building)
    assert client.ending(client.send("describe", scenario=f"{count}"))["code"] == "not_found"
    assert client.ending(client.send("study", scenario="0"))["code"] == "full"
    assert client.call("describe", scenario="0")["building"]["rooms"] == building["rooms"]
    for i in range(1, count):
        client.call("release", scenario=f"{i}")
    assert client.call("solve", scenario="0")["verdict"] == "passed"


def the_largest_building_is_refused_when_memory_is_short():
    assert fill(Client(), "create", building=tower(MAX_ROOMS // 50)) > 0


def however_memory_is_filled_there_is_room_to_serve_the_largest_scenario():
    client, other, building = Client(), Client(), tower(MAX_ROOMS // 50)
    for each in client, other:
        each.call("create", scenario="base", building=building)
    for op, fields in [("create", {"building": tower(1)}), ("create", {"building": building}),
                       ("fork", {"parent": "base", "changes": [{"stop": "supply-0"}]})]:
        count = fill(other, op, **fields)
        assert client.call("describe", scenario="base")["building"]["rooms"] == building["rooms"]
        request = {"id": 0, "op": "create", "scenario": "base", "building": building, "typo": 1}
        client.socket.sendall(json.dumps(request).encode().ljust(MAX_LINE) + b"\n")
        assert client.ending(0)["code"] == "invalid"
        for i in range(count):
            other.call("release", scenario=f"{i}")

        # Solves that were accepted before it filled up still finish.
        calls = [client.send("solve", scenario="base") for _ in range(16)]
        client.call("describe", scenario="base")
        count = fill(other, op, **fields)
        assert [client.ending(call)["verdict"] for call in calls] == ["passed"] * 16
        for i in range(count):
            other.call("release", scenario=f"{i}")


def studies_of_the_largest_building_carry_on_when_memory_fills():
    client, other, building = Client(), Client(), tower(MAX_ROOMS // 50)
    client.call("create", scenario="base", building=building)

    # Scenarios take nearly all that they may before the studies begin.
    count = fill(other, "create", building=tower(1))
    for i in range(count - 100, count):
        other.call("release", scenario=f"{i}")
    cases = [{"name": f"{i}", "changes": [{"stop": f"supply-{i}"}]} for i in range(2)]
    calls = [client.send("study", scenario="base", cases=cases) for _ in range(8)]
    assert [client.ending(call)["type"] for call in calls] == ["study"] * 8


if __name__ == "__main__":
    run([
        the_example_in_the_readme,
        the_largest_building_and_its_forks,
        the_largest_building_at_the_finest_tolerance,
        the_largest_building_with_a_min_drop_on_every_opening,
        many_clients_at_once,
        the_most_changes_and_scenarios,
        a_long_solve_holds_nothing_up_and_can_be_canceled,
        eight_solves_run_at_once_and_a_ninth_waits,
        a_client_that_has_stopped_sending_gets_its_result,
        a_client_that_sends_much_before_it_reads,
        a_study_of_300_laboratories,
        a_long_study_holds_nothing_up_and_can_be_canceled,
        a_study_of_the_largest_building,
        checking_the_most_cases_holds_nobody_up,
        the_longest_line,
        a_shutdown_during_a_solve,
    ])
    run([a_server_short_of_memory_refuses_to_grow_and_keeps_what_it_has], STET_MEMORY="256M")
    run([the_largest_building_is_refused_when_memory_is_short], STET_MEMORY="256M")
    run([however_memory_is_filled_there_is_room_to_serve_the_largest_scenario], STET_MEMORY="256M")
    run([the_most_cases_with_the_most_changes], STET_MEMORY="256M")
    run([studies_of_the_largest_building_carry_on_when_memory_fills], STET_MEMORY="256M")
