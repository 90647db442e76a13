#!/usr/bin/env python3
# Takes the largest talk through the built server: 40 sections and 180 minutes, with reports that
# each have as many stretches as there's room for. It's given twice, at the two ends of the longest
# series. The script then kills the server, and reads the findings and the comparison from a new one,
# which has no open joining. One listener clears both talks away, and takes back a report on one.
# Every rehearsal comes from a timed run.
import tempfile

from built_server import Person, start, wait_until_up

LISTENERS = 6
SECTIONS = [{"id": n, "title": "ψ" * 160, "minutes": 4 + n % 2} for n in range(40)]
OUTLINE = {"title": "ψ" * 160, "date": "2027-03-01", "sections": SECTIONS}


# Everyone misses each even minute, and says so twenty times over.
def send_report(listener, talk, background):
    stretches = [{"from": minute, "to": minute + 1} for minute in range(0, 180, 2)] * 20
    report = {"background": background, "stretches": stretches}
    saved = listener.call("reports/send", id=talk, sections=SECTIONS, change={"now": report})
    assert len(saved["stretches"]) == 90, saved
    return saved


def give_talk(speaker, talk, listeners):
    speaker.call("stages/open", id=talk)
    for number, listener in enumerate(listeners):
        send_report(listener, talk, ["specialist", "outsider"][number % 2])

    speaker.call("stages/close", seen={"id": talk, "stage": "open", "has_enough_reports": True})


with tempfile.TemporaryDirectory() as folder:
    server = start(folder, OPEN_JOINING="true")
    try:
        wait_until_up()
        speaker = Person("speaker", folder)
        listeners = [Person(f"listener{number}", folder) for number in range(LISTENERS)]
        talk = last = speaker.call("talks/create", outline=OUTLINE, run=299)
        for run in range(299):
            last = speaker.call("talks/rehearse_again", id=last, outline=OUTLINE, run=run)
        absent = Person("absent", folder)
        speaker.call("stages/open", id=talk)
        report = send_report(absent, talk, "outsider")
        absent.call("absences/add", talk_id=talk, seen={"report": report, "is_open": True})
        give_talk(speaker, talk, listeners)
        give_talk(speaker, last, listeners)
        absent.call("absences/add", talk_id=last, seen={"report": None, "is_open": False})
        server.kill()
        server.wait()
        server = start(folder)
        wait_until_up()
        found = speaker.call("results/get", id=talk)
        compared = speaker.call("comparisons/get", id=last, earlier_id=talk)
        for_hints = speaker.call("comparisons/latest_before", id=last)
        listed = speaker.call("talks/overview")["mine"]
        saved_runs = [run for run in range(301) if speaker.call("talks/is_run_saved", run=run)]
        absent.call("absences/undo", talk_id=last)
        cleared = [absent.call("talks/get", id=id)["is_cleared_away"] for id in (talk, last)]
    finally:
        server.kill()
        server.wait()

assert found["everyone"]["following"] == [0, LISTENERS] * 90
assert found["groups"]["outsiders"]["following"] == [0, LISTENERS // 2] * 90

# A section of five minutes has three even ones if it starts on one, as every other one does.
assert [section["minutes_missed"] for section in found["ranking"]] == [3 * LISTENERS] * 10 + [2 * LISTENERS] * 30
assert [section["position"] for section in found["ranking"][:10]] == list(range(1, 40, 4))

assert compared["earlier"] == for_hints == {"number": 1, "outline": OUTLINE, "found": found}
assert compared["later"] == {"number": 300, "outline": OUTLINE, "found": found}
assert [talk["place"] for talk in listed] == [{"number": 300 - n, "count": 300} for n in range(300)]
assert saved_runs == list(range(300))
assert cleared == [True, False]
