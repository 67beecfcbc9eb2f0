#!/usr/bin/env python3
"""Times the built program on large blocked sites. Each report has 20 seconds."""
import random

from runner import check, coldstart, expect_text


def plan(site, *options):
    return coldstart("plan", site, *options, exit_code=1, timeout=20)


def workstations(office, each=10):
    """A thousand hosts' apps come from the store, whose temporary names takes 256 MB of office."""
    hosts = [
        {"name": "depot", "memory": 2048, "disk": ["store"]},
        {"name": "gate", "memory": 1024},
        {"name": "office", "memory": office, "disk": ["names"]},
    ]
    hosts += [{"name": f"pc{at}", "memory": 8192} for at in range(1000)]
    apps = [{"name": f"app{at}", "home": f"pc{at % 1000}", "memory": 64, "needs": ["names"],
             "emergency": {"memory": 32}} for at in range(1000 * each)]
    return {"hosts": hosts, "services": [
        {"name": "names", "home": "gate", "memory": 1024, "emergency": {"memory": 256}},
        {"name": "store", "home": "depot", "memory": 2048, "needs": ["names"],
         "supplies": ["names"] + [app["name"] for app in apps]},
        *apps,
    ]}


def apps_of(site):
    return [service for service in site["services"] if service["name"].startswith("app")]


def expect_as_without_emergency_modes(site, *options):
    """The apps' emergency modes can't help, so they change nothing in the report."""
    report = plan(site, *options)
    assert report.endswith("The plan brings 0 of 10,002 services home.\n"), report[-500:]
    for app in apps_of(site):
        del app["emergency"]
    assert report == plan(site, *options)


@check
def apps_are_down_as_temporary_names_has_no_room():
    expect_as_without_emergency_modes(workstations(office=128))


@check
def apps_are_down_as_the_store_is_lost():
    expect_as_without_emergency_modes(workstations(office=256), "--dead", "depot")


@check
def apps_lack_only_their_software():
    site = workstations(office=128)
    for app in apps_of(site):
        del app["needs"]
    expect_as_without_emergency_modes(site)


@check
def the_last_host_has_the_software_of_the_apps():
    """Their temporary copies lack only names, or lack nothing and are of no use."""
    for needs in (["names"], []):
        site = workstations(office=128)
        apps = apps_of(site)
        site["hosts"].append({"name": "attic", "memory": 64, "disk": [app["name"] for app in apps]})
        for app in apps:
            app["emergency"]["needs"] = needs
        expect_as_without_emergency_modes(site)


@check
def apps_are_down_while_another_loop_needs_a_temporary_copy():
    """The planner then has to consider each app's temporary copy as well."""
    site = workstations(office=128, each=5)
    site["hosts"].append({"name": "tower", "memory": 2, "disk": ["clock"]})
    site["services"].append({"name": "clock", "home": "tower", "memory": 1, "needs": ["clock"],
                             "emergency": {"needs": []}})
    assert plan(site).endswith("The plan brings 1 of 5,003 services home.\n")


def works(plants, cores, spares):
    """The spare hosts have room for all but one core loop. Each plant's loop needs them all."""
    core = [f"core{at}" for at in range(cores)]
    hosts, services = [], []

    def loop(name, host, memory, emergency, needs):
        database = name + "-db"
        hosts.append({"name": host, "memory": memory, "disk": [name, database]})
        services.extend([
            {"name": name, "home": host, "memory": 512, "needs": [database],
             "emergency": {"memory": emergency, "needs": [], "serves": [database]}},
            {"name": database, "home": host, "memory": 512, "needs": [name] + needs},
        ])

    for name in core:
        loop(name, name + "-host", 1024, 768, [])
    for at in range(plants):
        loop(f"login{at}", f"plant{at}", 4096, 64, core)
    hosts += [{"name": f"spare{at}", "memory": 768 * (cores - 1) // spares, "disk": core}
              for at in range(spares)]
    return {"hosts": hosts, "services": services}


def expect_one_core_down(site, plants, cores):
    """Only that core service is said to lack room. With 10 of them, no question is left open."""
    report = plan(site)
    expect_text(report, f"The plan brings {2 * cores - 2} of ")
    assert report.count("can spare") == report.count("can spare 768 MB") == 1, report[:5000]
    if cores == 10:
        assert report.count("wouldn't be enough") == plants, report[-500:]
    return report


@check
def many_plants_are_down_for_one_core_service():
    for plants, cores, spares in [(100, 10, 3), (200, 10, 3), (200, 13, 4)]:
        report = expect_one_core_down(works(plants, cores, spares), plants, cores)
        assert cores > 10 or "cut short" not in report, report[-500:]


@check
def plants_that_differ_are_down_for_one_core_service():
    """The plants aren't alike, or in order, and half of them have no memory to spare."""
    rng = random.Random(1)
    for cores, spares in [(10, 3), (13, 4)]:
        site = works(200, cores, spares)
        for at in range(cores, cores + 200):
            login, database = site["services"][2 * at:2 * at + 2]
            login.update(memory=512 + at, startup_seconds=at)
            rng.shuffle(database["needs"])
            site["hosts"][at]["memory"] = 1024 + at + at % 2 * 3072
        rng.shuffle(site["hosts"])
        rng.shuffle(site["services"])
        expect_one_core_down(site, 200, cores)


@check
def two_groups_of_plants_compete_and_the_larger_wins():
    """No search is hopeless here, as either group could recover."""
    site = works(200, 7, 3)
    for at, database in enumerate(site["services"][15::2]):
        database["needs"].remove("core0" if at % 4 else "core1")
    report = plan(site)
    assert report.count("wouldn't be enough") == 50 and "cut short" not in report, report[-500:]
