#!/usr/bin/env python3
# Starts the built server on data that was saved before talks could be cleared away. In it, Ann has
# opened Anyons and Magnons, closed Phonons and drafted Quarks. Bo has reported on Magnons and Phonons.
import pathlib
import subprocess
import tempfile

from built_server import Person, start, wait_until_up

OLD_DATA = pathlib.Path(__file__).with_name("data_before_absences.tar.gz")


def lists(person):
    overview = person.call("talks/overview")
    names = ("mine", "to_report_on", "reported_on")
    return [" ".join(talk["outline"]["title"] for talk in overview[name]) for name in names]


with tempfile.TemporaryDirectory() as folder:
    subprocess.run(["tar", "-xzmf", OLD_DATA, "-C", folder], check=True)
    server = start(folder, DATA_THERE="1")
    try:
        wait_until_up()
        ann, bo, cy = Person("ann"), Person("bo"), Person("cy")
        assert lists(ann) == ["Quarks Phonons Magnons Anyons", "", ""]
        assert lists(bo) == ["", "Anyons", "Phonons Magnons"]
        assert lists(cy) == ["", "Magnons Anyons", ""]

        anyons = bo.call("talks/overview")["to_report_on"][0]["id"]
        bo.call("absences/add", talk_id=anyons, seen={"report": None, "is_open": True})
        assert lists(bo) == ["", "", "Phonons Magnons"]
    finally:
        server.kill()
        server.wait()
