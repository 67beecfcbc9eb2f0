#!/usr/bin/env python3
"""Runs the built program, $PROGRAM, on a site of 200 hosts and 2,002 services with 101 loops."""
import json
import os
import subprocess

PLANTS = 100


def large_site():
    """Each plant has two full hosts and a login loop, and gets its software from the one store."""
    hosts, services = [], []
    for plant in range(PLANTS):
        front, back = f"front{plant}", f"back{plant}"
        login, database = f"login{plant}", f"database{plant}"
        hosts += [{"name": name, "memory": 1000, "disk": []} for name in (front, back)]
        services += [
            {"name": login, "home": front, "memory": 100, "needs": ["names", database],
             "emergency": {"memory": 50, "needs": ["names"], "serves": [database]}},
            {"name": database, "home": back, "memory": 100, "needs": [login]},
        ]
        services += [
            {"name": f"app{plant}-{app}", "home": (front, back)[app % 2], "memory": 100,
             "needs": [login, f"database{(plant + app) % PLANTS}"]}
            for app in range(18)
        ]

    software = ["names"] + [service["name"] for service in services]
    services += [
        {"name": "names", "home": "front0", "memory": 100, "emergency": {"serves": ["store"]}},
        {"name": "store", "home": "back0", "memory": 100, "needs": ["names"], "supplies": software},
    ]
    hosts[0]["memory"] += 100
    hosts[1].update(memory=1100, disk=["store", "names"])
    return {"hosts": hosts, "services": services}


def expect(site, arguments, exit_code, text):
    with open("site.json", "w") as file:
        json.dump(site, file)
    command = [os.environ["PROGRAM"], arguments[0], "site.json", *arguments[1:]]
    done = subprocess.run(command, capture_output=True, text=True)
    assert done.returncode == exit_code, (command, done.returncode, done.stderr)
    assert text in done.stdout, (command, done.stdout[-500:])
    return done.stdout


site = large_site()
faults = ["--crashes", "200", "--crash-within", "300", "--loss", "30"]
expect(site, ["plan"], 0, "The plan brings 2,002 of 2,002 services home.")
expect(site, ["run", *faults], 0, "with 2,002 of 2,002 services home.")
expect(site, ["drill", "--runs", "3", *faults], 0, "3 runs: 3 recovered")

site["hosts"][1]["disk"] = ["store"]
expect(site, ["run"], 1, "Blocked loop: names -> store -> names")

# No host is large enough for a temporary login, and each database needs a temporary copy as well.
site = large_site()
for service in site["services"]:
    if service["name"].startswith("login"):
        service["emergency"]["memory"] = 5000
    if service["name"].startswith("database"):
        service["needs"].append(service["name"])
        service["emergency"] = {"memory": 50, "needs": [], "serves": [service["name"]]}
report = expect(site, ["plan"], 1, "The plan brings 2 of 2,002 services home.")
assert report.count("can spare 5000 MB") == PLANTS, report[:500]

# Either service of a pair has an emergency mode, but their host has room only for the first's.
site = {"hosts": [], "services": []}
for cell in range(300):
    home, login, database = f"cell{cell}", f"login{cell}", f"database{cell}"
    site["hosts"].append({"name": home, "memory": 900, "disk": [login, database]})
    site["services"] += [
        {"name": name, "home": home, "memory": 400, "needs": [need],
         "emergency": {"memory": memory, "needs": []}}
        for name, need, memory in [(login, database, 100), (database, login, 200)]
    ]
expect(site, ["run"], 0, "with 600 of 600 services home.")


def offices(count):
    """Each temporary names stays for good, beside wiki or login. Two more services need login."""
    hosts, services = [], []
    for at in range(count):
        gate, office, floor, names, wiki, login, orders, payroll = (
            f"{name}{at}" for name in "gate office floor names wiki login orders payroll".split())
        hosts += [
            {"name": gate, "memory": 1024},
            {"name": office, "memory": 2048, "disk": [names, wiki, login]},
            {"name": floor, "memory": 1024, "disk": [orders, payroll]},
        ]
        services += [
            {"name": names, "home": gate, "memory": 1024, "emergency": {"memory": 256}},
            {"name": wiki, "home": office, "memory": 1024, "needs": [names]},
            {"name": login, "home": office, "memory": 1024, "needs": [names]},
            {"name": orders, "home": floor, "memory": 512, "needs": [login]},
            {"name": payroll, "home": floor, "memory": 512, "needs": [orders]},
        ]
    return {"hosts": hosts, "services": services}


report = expect(offices(300), ["run"], 1, "with 900 of 1,500 services home.")
assert "cut short" not in report
