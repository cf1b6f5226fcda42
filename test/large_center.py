#!/usr/bin/env python3
"""Fills the built server with a large center, and checks that its busiest screens stay quick.

There are 20 batches and 12 tests. One subject has the most chapters that are allowed, and each
batch teaches it in its own order, so that there are many swaps to look for. At the end every test
is announced, every batch slips, the holidays change under every plan, one test drops half of
its batches, all of the tests are put off, and a closure is recorded afterward.
"""
import datetime
import http.cookiejar
import json
import os
import random
import subprocess
import time
import urllib.request
import uuid

URL = os.environ["URL"]
SECONDS_ALLOWED = 5
TODAY = datetime.date.today()

browser = urllib.request.build_opener(
    urllib.request.ProxyHandler({}), urllib.request.HTTPCookieProcessor(http.cookiejar.CookieJar())
)


def call(path, **arguments):
    headers = {"content-type": "application/json", "origin": URL, "idempotency-key": uuid.uuid4().hex}
    request = urllib.request.Request(f"{URL}/_calls/{path}", json.dumps(arguments).encode(), headers)
    with browser.open(request, timeout=60) as reply:
        return json.load(reply)


def day(days_from_now):
    return (TODAY + datetime.timedelta(days_from_now)).isoformat()


def class_days(first, last):
    start, end = datetime.date.fromisoformat(first), datetime.date.fromisoformat(last)
    return sum((start + datetime.timedelta(n)).weekday() != 6 for n in range((end - start).days + 1))


def wait_for_server():
    for _ in range(300):
        try:
            return browser.open(f"{URL}/healthz", timeout=5).close()
        except OSError:
            time.sleep(0.1)
    raise SystemExit("the server didn't start")


def add_syllabus():
    for name, count, days in [("Physics", 100, 3), ("Chemistry", 30, 9), ("Maths", 30, 9)]:
        names = "\n".join(f"{name} {number}" for number in range(count))
        subject = call("syllabus/add_subject", name=name)
        call("syllabus/add_chapters", subject_id=subject, names=names, days=days)
    return call("syllabus/list")["subjects"]


def add_plan(batch, subject, teacher, chance):
    chapters = [
        {"chapter": chapter["id"], "days": chapter["details"]["days"] + number % 5 - 2}
        for number, chapter in enumerate(subject["chapters"])
    ]
    for _ in range(2):
        chapters.append(chapters.pop(chance.randrange(len(chapters))))
    course = {"batch_id": batch, "subject_id": subject["id"]}
    call("batches/assign", **course, teacher_id=teacher)
    call("plans/change", **course, seen={"slots": []}, change={"add": [chapters, day(2)]}, reason="")


def add_batch(name, subjects, teacher, chance):
    batch = call("batches/add", name=name)
    for subject in subjects:
        add_plan(batch, subject, teacher, chance)
    return batch


def timed(path, **arguments):
    start = time.monotonic()
    result = call(path, **arguments)
    seconds = time.monotonic() - start
    print(f"{path}: {seconds:.2f} s")
    assert seconds < SECONDS_ALLOWED, f"{path} is too slow"
    return result


def time_screens(batch, subject, exam):
    timed("home/page")
    timed("slips/count")
    assert len(timed("exams/list")["upcoming"]) == 12
    assert timed("exams/page", id=exam)["swaps"], "there should be swaps to find"
    timed("plans/page", batch_id=batch, subject_id=subject)


def announce(exam_id):
    exam = call("announcing/choices", id=exam_id)["exam"]
    chapters = call("exams/qualifying", day=exam["details"]["date"])
    proposal = {"details": exam["details"], "chapters": chapters, "reason": ""}
    call("announcing/announce", seen=exam, proposal=proposal)


def delay_every_batch(batch, subject):
    """Every batch then has announced chapters to rescue, so every plan is searched."""
    for course in call("plans/page", batch_id=batch, subject_id=subject)["courses"]:
        first = course["plan"]["slots"][0]
        delay = {"reschedule": [first["chapter"], first["starts"], day(30)]}
        ids = {"batch_id": course["batch_id"], "subject_id": subject}
        call("plans/change", **ids, seen=course["plan"], change=delay, reason="Floods")
    assert call("slips/count") >= 20


def time_reordering(batch, subject):
    """Drags the last chapter above one that's under way, which delays every other."""
    course = {"batch_id": batch, "subject_id": subject}
    page = call("plans/page", **course)
    plan, today = page["course"]["plan"], page["today"]
    first, last = plan["slots"][0], plan["slots"][-1]
    begun = {"reschedule": [first["chapter"], day(-7), first["ends"]]}
    retyped = first | {"starts": day(-7), "days": class_days(day(-7), first["ends"])}
    plan_after = {"slots": [retyped] + plan["slots"][1:]}
    timed("plans/change", **course, seen=plan, change=begun, reason="", shown=plan_after)

    drag = {"move": [last["chapter"], first["chapter"]]}
    timed("plans/change", **course, seen=plan_after, change=drag, reason="")
    slots = call("plans/page", **course)["course"]["plan"]["slots"]
    assert len(slots) == 100 and slots[0]["chapter"] == last["chapter"]
    assert slots[0]["starts"] >= today, "a chapter that hadn't begun is in the past"


def change_holidays():
    """Some chapters then have days to spare, so that every pair is tried, and others run on."""
    timed("holidays/remove", id=call("holidays/list")[0]["id"])
    for start in range(40, 400, 40):
        timed("holidays/add", name="Floods", first=day(start), last=day(start + 2))


def record_closure():
    """It's over already, and is then made as long as a holiday can be."""
    timed("holidays/add", name="Cold wave", first=day(-60), last=day(-58))
    past = call("holidays/list")[0]
    timed("holidays/set_last_day", id=past["id"], change={"was": past["last"], "now": day(-1)})


def drop_batches(exam_id):
    choices = timed("announcing/choices", id=exam_id)
    exam, batch_ids = choices["exam"], [batch["id"] for batch in choices["batches"]]
    date, kept = exam["details"]["date"], batch_ids[:10]
    assert timed("announcing/late_batches", day=date, batch_ids=batch_ids, chapters=exam["listed"])
    chapters = timed("exams/qualifying", day=date, batch_ids=kept)
    proposal = {"details": exam["details"] | {"batch_ids": kept}, "chapters": chapters, "reason": "Halls"}
    timed("announcing/announce", seen=exam, proposal=proposal)
    page = timed("exams/page", id=exam_id)
    assert len(page["batches"]) == 10 and not page["slips"]


def put_off_tests():
    """Each listed chapter is checked again in every batch, for every test."""
    exams = [summary["exam"] for summary in call("exams/list")["upcoming"]]
    seen = [
        {"id": it["id"], "name": it["details"]["name"], "date": it["details"]["date"], "is_announced": True}
        for it in exams
    ]
    timed("postponing/put_off", opening=1, seen=seen, first_day=day(1), days=60, reason="Heat wave")
    moved = [summary["exam"]["details"]["date"] for summary in call("exams/list")["upcoming"]]
    assert moved == [day(25 * n + 60) for n in range(1, 13)] and call("slips/count") == 0


def check():
    wait_for_server()
    call("account/sign_in", email="head@example.com", password="a-long-password")
    head = call("people/teachers")[0]["id"]
    subjects = add_syllabus()
    call("holidays/add", name="A fair", first=day(280), last=day(284))
    chance = random.Random(1)
    exams = [call("exams/add", details={"name": "Test", "date": day(25 * n)}) for n in range(1, 13)]

    # A lone batch is the only one to hold back every late chapter, which is the longest search.
    first = add_batch("Batch 0", subjects, head, chance)
    time_screens(first, subjects[0]["id"], exams[7])
    for number in range(1, 20):
        add_batch(f"Batch {number}", subjects, head, chance)
    time_screens(first, subjects[0]["id"], exams[7])
    time_reordering(first, subjects[0]["id"])

    for exam in exams:
        announce(exam)
    delay_every_batch(first, subjects[0]["id"])
    time_screens(first, subjects[0]["id"], exams[7])
    change_holidays()
    time_screens(first, subjects[0]["id"], exams[7])
    drop_batches(exams[11])
    put_off_tests()
    record_closure()


settings = {"ADMIN_EMAIL": "head@example.com", "ADMIN_PASSWORD": "a-long-password"}
server = subprocess.Popen([os.environ["PROGRAM"]], env=os.environ | settings, stderr=subprocess.DEVNULL)
try:
    check()
finally:
    server.terminate()
    server.wait()
