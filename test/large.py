#!/usr/bin/env python3
"""Runs the built program on large sites. The main one has 200 hosts, 2,002 services, 101 loops."""
import time

from runner import check, coldstart, expect_text

PLANTS = 100
FAULTS = ["--crashes", "200", "--crash-within", "300", "--loss", "30"]


def large_site(plants=PLANTS):
    """Each plant has two full hosts and a login loop, and gets its software from the one store."""
    hosts, services = [], []
    for plant in range(plants):
        front, back = f"front{plant}", f"back{plant}"
        login, database = f"login{plant}", f"database{plant}"
        hosts += [{"name": name, "memory": 1000, "disk": []} for name in (front, back)]
        services += [
            {"name": login, "home": front, "memory": 100, "needs": ["names", database],
             "emergency": {"memory": 50, "needs": ["names"], "serves": [database]}},
            {"name": database, "home": back, "memory": 100, "needs": [login]},
        ]
        services += [
            {"name": f"app{plant}-{app}", "home": (front, back)[app % 2], "memory": 100,
             "needs": [login, f"database{(plant + app) % plants}"]}
            for app in range(18)
        ]

    software = ["names"] + [service["name"] for service in services]
    services += [
        {"name": "names", "home": "front0", "memory": 100, "emergency": {"serves": ["store"]}},
        {"name": "store", "home": "back0", "memory": 100, "needs": ["names"], "supplies": software},
    ]
    hosts[0]["memory"] += 100
    hosts[1].update(memory=1100, disk=["store", "names"])
    return {"hosts": hosts, "services": services}


def cells(count):
    """Either service of a pair has an emergency mode, but their host has room only for login's."""
    hosts, services = [], []
    for cell in range(count):
        home, login, database = f"cell{cell}", f"login{cell}", f"database{cell}"
        hosts.append({"name": home, "memory": 900, "disk": [login, database]})
        services += [
            {"name": name, "home": home, "memory": 400, "needs": [need],
             "emergency": {"memory": memory, "needs": []}}
            for name, need, memory in [(login, database, 100), (database, login, 200)]
        ]
    return {"hosts": hosts, "services": services}


def offices(count):
    """Each temporary names stays for good, beside wiki or login. Two more services need login."""
    hosts, services = [], []
    for at in range(count):
        gate, office, floor, names, wiki, login, orders, payroll = (
            f"{name}{at}" for name in "gate office floor names wiki login orders payroll".split())
        hosts += [
            {"name": gate, "memory": 1024},
            {"name": office, "memory": 2048, "disk": [names, wiki, login]},
            {"name": floor, "memory": 1024, "disk": [orders, payroll]},
        ]
        services += [
            {"name": names, "home": gate, "memory": 1024, "emergency": {"memory": 256}},
            {"name": wiki, "home": office, "memory": 1024, "needs": [names]},
            {"name": login, "home": office, "memory": 1024, "needs": [names]},
            {"name": orders, "home": floor, "memory": 512, "needs": [login]},
            {"name": payroll, "home": floor, "memory": 512, "needs": [orders]},
        ]
    return {"hosts": hosts, "services": services}


def named(entries, name):
    return next(entry for entry in entries if entry["name"] == name)


@check
def every_service_gets_home_through_crashes():
    report = coldstart("plan", large_site(), exit_code=0)
    expect_text(report, "The plan brings 2,002 of 2,002 services home.")
    report = coldstart("run", large_site(), *FAULTS, exit_code=0)
    expect_text(report, "with 2,002 of 2,002 services home.")
    report = coldstart("drill", large_site(), "--runs", "3", *FAULTS, exit_code=0)
    expect_text(report, "3 runs: 3 recovered")


@check
def a_handover_goes_ahead_without_late_plants():
    """Every plant might use temporary names, and half of them wake long after it's needed."""
    site = large_site()
    named(site["services"], "names")["emergency"] = {}
    late = [f"--wake={side}{at}=500" for at in range(50, PLANTS) for side in ("front", "back")]
    report = coldstart("run", site, *late, exit_code=0)
    expect_text(report, "with 2,002 of 2,002 services home.")
    assert report.index("retires temporary names") < report.index("500s"), report[:3000]


@check
def the_loop_is_named_if_no_disk_has_names():
    site = large_site()
    named(site["hosts"], "back0")["disk"] = ["store"]
    expect_text(coldstart("run", site, exit_code=1), "Blocked loop: names -> store -> names")


@check
def room_is_blamed_in_every_plant():
    """No host is large enough for a temporary login, and each database needs a copy as well."""
    site = large_site()
    for service in site["services"]:
        if service["name"].startswith("login"):
            service["emergency"]["memory"] = 5000
        if service["name"].startswith("database"):
            service["needs"].append(service["name"])
            service["emergency"] = {"memory": 50, "needs": [], "serves": [service["name"]]}
    report = coldstart("plan", site, exit_code=1)
    expect_text(report, "The plan brings 2 of 2,002 services home.")
    assert report.count("can spare 5000 MB") == PLANTS, report[:500]


@check
def many_loops_each_get_the_one_copy_that_fits():
    expect_text(coldstart("run", cells(300), exit_code=0), "with 600 of 600 services home.")


@check
def many_easy_choices_do_not_cut_the_search_short():
    report = coldstart("run", offices(300), exit_code=1)
    expect_text(report, "with 900 of 1,500 services home.")
    assert "cut short" not in report


@check
def temporary_names_stays_if_its_home_is_dead():
    """It serves only the store, so little else starts."""
    report = coldstart("run", large_site(), "--dead", "front0", *FAULTS, exit_code=1)
    expect_text(report, "names runs on back0 in emergency")


@check
def a_spare_host_takes_the_stand_ins_of_a_dead_plant():
    """Every service has an emergency mode that serves all."""
    site = large_site()
    site["hosts"].append({"name": "spare", "memory": 10_000})
    for service in site["services"]:
        service.setdefault("emergency", {"memory": 50}).pop("serves", None)
    report = coldstart("run", site, "--dead", "front7", "--dead", "back7", *FAULTS, exit_code=1)
    expect_text(report, "Settled after")
    assert report.count("runs on spare in emergency mode.") == 20, report[-3000:]


@check
def risks_lists_every_host_with_the_stores_first():
    report = coldstart("risks", large_site(), exit_code=1)
    expect_text(report, "As it stands: 2,002 home, 0 lost, 0 blocked.")
    assert report.splitlines()[1] == "Without back0: 0 home, 11 lost, 1,991 blocked."
    assert len(report.splitlines()) == 201


@check
def risks_takes_under_ten_seconds_on_fifty_hosts():
    site = large_site(plants=25)
    for host in site["hosts"]:
        host["memory"] += 200
        host["disk"] += ["names", "store"]
    for service in site["services"]:
        service.setdefault("emergency", {"memory": 50})
    began = time.monotonic()
    report = coldstart("risks", site, exit_code=1)
    expect_text(report, "As it stands: 502 home, 0 lost, 0 blocked.")
    assert time.monotonic() - began < 10 and "Cut short" not in report
