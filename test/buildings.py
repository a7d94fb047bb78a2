"""Large buildings, for the scripts in test/ and slow/."""
import random

MAX_ROOMS, MAX_LINKS = 5_000, 20_000


def link(name, start, end, **fields):
    return {"name": name, "from": start, "to": end, **fields}


def corridor(labs):
    rooms, fans = ["corridor"], []
    openings = [link("facade", "outside", "corridor", coefficient=10, exponent=1)]
    for i in range(labs):
        rooms.append(lab := f"lab-{i}")
        openings.append(link(f"door-{i}", "corridor", lab, coefficient=10, open_coefficient=1000,
                             required="forward"))
        fans += [link(f"supply-{i}", "outside", lab, flow=100),
                 link(f"exhaust-{i}", lab, "outside", flow=150)]
    return {"rooms": rooms, "openings": openings, "fans": fans}


def tower(floors):
    """Each floor has a corridor and 49 laboratories. Names are as long as they can be."""
    def room(floor, i):
        return f"room-{floor}-{i}-".ljust(64, "x")

    rooms, openings, fans = [], [], []
    for floor in range(floors):
        corridor = room(floor, 0)
        rooms.append(corridor)
        fans.append(link(f"supply-{floor}", "outside", corridor, flow=49 * 60))
        openings.append(link(f"lobby-{floor}", corridor, "outside", coefficient=300))
        for i in range(1, 50):
            lab = room(floor, i)
            rooms.append(lab)
            fans.append(link(f"exhaust-{floor}-{i}", lab, "outside", flow=60, stall_pressure=400))
            openings.append(link(f"door-{floor}-{i}", corridor, lab, coefficient=15,
                                 open_coefficient=1500, required="forward"))
            for side, other in ("wall", room(floor, i - 1)), ("slab", room(floor - 1, i)):
                end = other if floor > 0 else "outside"
                openings.append(link(f"{side}-{floor}-{i}", lab, end, coefficient=1, exponent=0.65))
    for i in range(floors * 200 - len(openings) - len(fans)):
        openings.append(link(f"crack-{i}", rooms[i], "outside", coefficient=0.001))
    return {"rooms": rooms, "openings": openings, "fans": fans}


def tangle():
    """Rooms that are joined at random, which is the most work for the solver."""
    rng = random.Random(1)
    rooms = [f"room-{i}" for i in range(MAX_ROOMS)]
    ends = list(zip(["outside"] + rooms, rooms))
    ends += [rng.sample(rooms, 2) for _ in range(MAX_LINKS - MAX_ROOMS - 1)]
    return {
        "rooms": rooms,
        "openings": [link(f"gap-{i}", a, b, coefficient=rng.uniform(1, 100), required="forward")
                     for i, (a, b) in enumerate(ends)],
        "fans": [link("fan", "outside", rooms[-1], flow=500)],
    }


def heaviest():
    """As much memory as a case can take: evenly tangled rooms, long names, and every door weak."""
    rng = random.Random(2)
    rooms = [f"room-{i}-".ljust(64, "x") for i in range(MAX_ROOMS)]
    ends = [("outside", rooms[0])]
    for _ in range(MAX_LINKS // MAX_ROOMS):
        path = rng.sample(rooms, MAX_ROOMS)
        ends += zip(path, path[1:])
    doors = [link(f"door-{i}-".ljust(64, "x"), a, b, coefficient=rng.randint(1, 100),
                  open_coefficient=1_000, required="forward", min_drop=1_000)
             for i, (a, b) in enumerate(ends)]
    return {"rooms": rooms, "openings": doors, "fans": [link("f", "outside", rooms[-1], flow=500)]}
