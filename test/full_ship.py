#!/usr/bin/env python3
"""Sails a large crew on the built server, in which everyone writes the longest note about everyone."""
import re
from concurrent.futures import ThreadPoolExecutor

from harness import PASSWORD, Client, eventually, running_server, signed_in, start_voyage

TRAINEES = 48


def mailed_codes(count):
    with open("server.log") as log:
        codes = set(re.findall(r"/reset#([\w-]+)", log.read()))
    assert len(codes) == count, f"{len(codes)} invitations were mailed"
    return codes


def correct_every_address(officer, voyage):
    """Returns the codes in the new invitations."""
    first_codes = eventually(lambda: mailed_codes(TRAINEES))
    for trainee in officer.call("crew/list", voyage_id=voyage)["trainees"]:
        change = {"was": trainee["email"], "now": trainee["email"].replace("exmaple", "example")}
        officer.call("crew/correct_address", voyage_id=voyage, id=trainee["id"], change=change)
    return eventually(lambda: mailed_codes(2 * TRAINEES)) - first_codes


def board(officer, voyage):
    for first, watch in enumerate(officer.call("crew/list", voyage_id=voyage)["watches"]):
        lines = [f"Trainee {n}, t{n}@exmaple.com" for n in range(first, TRAINEES, 3)]
        officer.call("crew/add", voyage_id=voyage, watch_id=watch["id"], list="\n".join(lines))
    for code in correct_every_address(officer, voyage):
        Client().call("reset/set_password", code=code, password=PASSWORD)
    return [signed_in(f"t{n}@example.com") for n in range(TRAINEES)]


def follow_every_suggestion(trainee, voyage):
    while suggested := trainee.call("writing/desk", voyage_id=voyage)["suggested"]:
        about = suggested[0]
        change = {"was": None, "now": f"For {about['name']}: ".ljust(1000, "é")}
        trainee.call("writing/send", voyage_id=voyage, about_id=about["id"], change=change)


def pages_left(trainees, voyage):
    return {trainee.call("writing/desk", voyage_id=voyage).get("pages_left") for trainee in trainees}


def empty_a_page(officer, voyage, name):
    for note in officer.call("review/notes", voyage_id=voyage, tray="approved"):
        if note["about"]["name"] == name:
            ids = {"about_id": note["about"]["id"], "writer_id": note["writer"]["id"]}
            lack = officer.call("review/shortfall", voyage_id=voyage, **ids)
            officer.call("review/send_back", voyage_id=voyage, seen=note, advice="é" * 300, agreed=lack)


def sail(officer):
    voyage = start_voyage(officer)
    trainees = board(officer, voyage)
    assert pages_left(trainees, voyage) == {TRAINEES - 1}
    with ThreadPoolExecutor(8) as pool:
        list(pool.map(lambda trainee: follow_every_suggestion(trainee, voyage), trainees))
        notes = officer.call("review/notes", voyage_id=voyage, tray="waiting")
        assert len(notes) == TRAINEES * (TRAINEES - 1)
        assert pages_left(trainees, voyage) == {0}
        list(pool.map(lambda note: officer.call("review/approve", voyage_id=voyage, seen=note), notes))

    assert officer.call("progress/of_book", voyage_id=voyage)["is_ready"]
    officer.call("book/open", voyage_id=voyage)
    assert len(officer.call("pages/all", voyage_id=voyage)) == TRAINEES
    for n, trainee in enumerate(trainees):
        notes = trainee.call("pages/mine", voyage_id=voyage)["notes"]
        assert len(notes) == TRAINEES - 1
        assert all(note["text"].startswith(f"For Trainee {n}: ") for note in notes)

    empty_a_page(officer, voyage, "Trainee 0")
    assert trainees[0].call("pages/mine", voyage_id=voyage)["notes"] == []
    assert pages_left(trainees, voyage) == {None}
    pages = officer.call("progress/of_book", voyage_id=voyage)["pages"]
    assert [page["trainee"]["name"] for page in pages if any(page["gaps"].values())] == ["Trainee 0"]


with running_server(SMTP="log") as admin:
    sail(admin)
