#!/usr/bin/env python3
"""Runs the built program, $PROGRAM, on a site of 200 hosts and 2,002 services with 101 loops."""
import json
import os
import subprocess
import time

PLANTS = 100


def large_site(plants=PLANTS):
    """Each plant has two full hosts and a login loop, and gets its software from the one store."""
    hosts, services = [], []
    for plant in range(plants):
        front, back = f"front{plant}", f"back{plant}"
        login, database = f"login{plant}", f"database{plant}"
        hosts += [{"name": name, "memory": 1000, "disk": []} for name in (front, back)]
        services += [
            {"name": login, "home": front, "memory": 100, "needs": ["names", database],
             "emergency": {"memory": 50, "needs": ["names"], "serves": [database]}},
            {"name": database, "home": back, "memory": 100, "needs": [login]},
        ]
        services += [
            {"name": f"app{plant}-{app}", "home": (front, back)[app % 2], "memory": 100,
             "needs": [login, f"database{(plant + app) % plants}"]}
            for app in range(18)
        ]

    software = ["names"] + [service["name"] for service in services]
    services += [
        {"name": "names", "home": "front0", "memory": 100, "emergency": {"serves": ["store"]}},
        {"name": "store", "home": "back0", "memory": 100, "needs": ["names"], "supplies": software},
    ]
    hosts[0]["memory"] += 100
    hosts[1].update(memory=1100, disk=["store", "names"])
    return {"hosts": hosts, "services": services}


def expect(site, arguments, exit_code, text):
    with open("site.json", "w") as file:
        json.dump(site, file)
    command = [os.environ["PROGRAM"], arguments[0], "site.json", *arguments[1:]]
    done = subprocess.run(command, capture_output=True, text=True)
    assert done.returncode == exit_code, (command, done.returncode, done.stderr)
    assert text in done.stdout, (command, done.stdout[-500:])
    return done.stdout


site = large_site()
faults = ["--crashes", "200", "--crash-within", "300", "--loss", "30"]
expect(site, ["plan"], 0, "The plan brings 2,002 of 2,002 services home.")
expect(site, ["run", *faults], 0, "with 2,002 of 2,002 services home.")
expect(site, ["drill", "--runs", "3", *faults], 0, "3 runs: 3 recovered")

# Every plant might use temporary names, and half of them wake long after it's needed.
site["services"][-2]["emergency"] = {}
late = [f"--wake={side}{plant}=500" for plant in range(50, PLANTS) for side in ("front", "back")]
report = expect(site, ["run", *late], 0, "with 2,002 of 2,002 services home.")
assert report.index("retires temporary names") < report.index("500s"), report[:3000]

site = large_site()
site["hosts"][1]["disk"] = ["store"]
expect(site, ["run"], 1, "Blocked loop: names -> store -> names")

# No host is large enough for a temporary login, and each database needs a temporary copy as well.
site = large_site()
for service in site["services"]:
    if service["name"].startswith("login"):
        service["emergency"]["memory"] = 5000
    if service["name"].startswith("database"):
        service["needs"].append(service["name"])
        service["emergency"] = {"memory": 50, "needs": [], "serves": [service["name"]]}
report = expect(site, ["plan"], 1, "The plan brings 2 of 2,002 services home.")
assert report.count("can spare 5000 MB") == PLANTS, report[:500]

# Either service of a pair has an emergency mode, but their host has room only for the first's.
site = {"hosts": [], "services": []}
for cell in range(300):
    home, login, database = f"cell{cell}", f"login{cell}", f"database{cell}"
    site["hosts"].append({"name": home, "memory": 900, "disk": [login, database]})
    site["services"] += [
        {"name": name, "home": home, "memory": 400, "needs": [need],
         "emergency": {"memory": memory, "needs": []}}
        for name, need, memory in [(login, database, 100), (database, login, 200)]
    ]
expect(site, ["run"], 0, "with 600 of 600 services home.")


def offices(count):
    """Each temporary names stays for good, beside wiki or login. Two more services need login."""
    hosts, services = [], []
    for at in range(count):
        gate, office, floor, names, wiki, login, orders, payroll = (
            f"{name}{at}" for name in "gate office floor names wiki login orders payroll".split())
        hosts += [
            {"name": gate, "memory": 1024},
            {"name": office, "memory": 2048, "disk": [names, wiki, login]},
            {"name": floor, "memory": 1024, "disk": [orders, payroll]},
        ]
        services += [
            {"name": names, "home": gate, "memory": 1024, "emergency": {"memory": 256}},
            {"name": wiki, "home": office, "memory": 1024, "needs": [names]},
            {"name": login, "home": office, "memory": 1024, "needs": [names]},
            {"name": orders, "home": floor, "memory": 512, "needs": [login]},
            {"name": payroll, "home": floor, "memory": 512, "needs": [orders]},
        ]
    return {"hosts": hosts, "services": services}


report = expect(offices(300), ["run"], 1, "with 900 of 1,500 services home.")
assert "cut short" not in report

# Without front0, temporary names stays for good. It serves only the store, so little else starts.
expect(large_site(), ["run", "--dead", "front0", *faults], 1, "names runs on back0 in emergency")

# Every service has an emergency mode that serves all, and a spare host has room for the stand-ins.
site = large_site()
site["hosts"].append({"name": "spare", "memory": 10_000})
for service in site["services"]:
    service.setdefault("emergency", {"memory": 50}).pop("serves", None)
report = expect(site, ["run", "--dead", "front7", "--dead", "back7", *faults], 1, "Settled after")
assert report.count("runs on spare in emergency mode.") == 20, report[-3000:]

report = expect(large_site(), ["risks"], 1, "As it stands: 2,002 home, 0 lost, 0 blocked.")
assert report.splitlines()[1] == "Without back0: 0 home, 11 lost, 1,991 blocked."
assert len(report.splitlines()) == 201

# Fifty hosts with 500 services have to take under ten seconds.
site = large_site(plants=25)
for host in site["hosts"]:
    host["memory"] += 200
    host["disk"] += ["names", "store"]
for service in site["services"]:
    service.setdefault("emergency", {"memory": 50})
began = time.monotonic()
report = expect(site, ["risks"], 1, "As it stands: 502 home, 0 lost, 0 blocked.")
assert time.monotonic() - began < 10 and "Cut short" not in report
