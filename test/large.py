#!/usr/bin/env python3
# Settles seasons far larger, and far more awkward, than a real school's, with the built program.
import datetime
import json
import os
import random
import subprocess
import time


def date(day):
    return str(datetime.date(2027, 1, 1) + datetime.timedelta(days=day))


def run(season, output):
    done = subprocess.run([os.environ["PROGRAM"], "--print", output], input=json.dumps(season),
                          stdout=subprocess.PIPE, text=True, check=True, timeout=120)
    return json.loads(done.stdout)


def settle(name, season):
    start = time.monotonic()
    settled = run(season, "json")
    print(f"{name}: {time.monotonic() - start:.1f} s", flush=True)
    return settled


def season_of(modules, courses, make_up_days, students):
    guides = {day["guide"] for course in courses for day in course["days"]}
    guides |= {day["guide"] for day in make_up_days}
    return {
        "as_of": date(9),
        "modules": modules,
        "guides": [{"id": guide, "group_limit": 8} for guide in sorted(guides)],
        "cancellation_policies": [{"cause": "thaw", "offers_make_up": True, "repay_in": "credit"}],
        "courses": courses,
        "make_up_days": make_up_days,
        "students": students,
    }


def make_up(module, day, guide, places):
    return {"id": f"{guide}/{day}", "date": date(day), "guide": guide, "module": module,
            "spare_places": places}


def illness():
    return {"cause": "ill", "offers_make_up": True, "repay_in": "credit", "penalty_percent": 25}


def booking(course):
    return {"course": course, "paid_cents": 50_001}


def made_up_days(settled):
    return sum(day["outcome"]["type"] == "made_up" for program in settled["programs"]
               for booked in program["bookings"] for day in booked["days"])


def transfers(settled):
    return sum(booked["status"] == "transferred" for program in settled["programs"]
               for booked in program["bookings"])


# Every student has lost two modules and has a trip that needs both. There are places for half.
def crowded(student_count):
    rng = random.Random(1)
    modules = [{"id": "anchors"}, {"id": "leading", "requires": ["anchors"]}]
    courses, students = [], []
    for group in range(student_count // 8):
        guide = f"guide{group}"
        courses.append({"id": f"intro{group}", "days": [
            {"date": date(8 + at), "guide": guide, "module": module["id"], "cancelled": "thaw"}
            for at, module in enumerate(modules)]})
        courses.append({"id": f"trip{group}", "requires": ["leading"],
                        "days": [{"date": date(rng.randrange(20, 90)), "guide": guide}]})
        for member in range(8):
            students.append({"id": f"{group}/{member}",
                             "away": [date(rng.randrange(10, 90)) for _ in range(10)],
                             "bookings": [booking(f"intro{group}"), booking(f"trip{group}")]})
    days = [make_up(modules[at % 2]["id"], rng.randrange(10, 80), f"spare{at}", 6)
            for at in range(student_count // 6)]
    return season_of(modules, courses, days, students)


# The same crowd, but every trip is a running of one series, with room for three times its students.
# Of each three runnings, a thaw has cancelled `thawed`.
def crowded_series(student_count, thawed):
    season = crowded(student_count)
    season["cancellation_policies"][0]["offers_transfer"] = True
    for guide in season["guides"]:
        guide["group_limit"] = 24
    for at, trip in enumerate(season["courses"][1::2]):
        trip["series"] = "wall"
        if at % 3 < thawed:
            trip["days"][0]["cancelled"] = "thaw"
    return season


# One student has lost many modules, and each is offered on every date. There's one date too few.
def one_date_short(count):
    modules = [{"id": f"m{at}"} for at in range(count)]
    lost = [{"date": date(at - count), "guide": "mara", "module": module["id"], "cancelled": "thaw"}
            for at, module in enumerate(modules)]
    courses = [{"id": "term", "days": lost},
               {"id": "exam", "requires": [module["id"] for module in modules],
                "days": [{"date": date(200), "guide": "mara"}]}]
    days = [make_up(module["id"], 10 + day, module["id"], 1)
            for module in modules for day in range(count - 1)]
    return season_of(modules, courses, days,
                     [{"id": "ann", "bookings": [booking("term"), booking("exam")]}])


# One student has been ill for each module in many courses, and each course cost more than the last.
def often_missed(module_count, course_count):
    modules = [{"id": f"m{at}"} for at in range(module_count)]
    courses, bookings = [], []
    for course in range(course_count):
        days = [{"date": date((course - course_count) * module_count + at), "guide": "mara",
                 "module": module["id"]} for at, module in enumerate(modules)]
        courses.append({"id": f"c{course}", "days": days})
        bookings.append({"course": f"c{course}", "paid_cents": 1_000 * course,
                         "attendance": [{"date": day["date"], "absent": "ill"} for day in days]})
    days = [make_up(module["id"], 10 + at, "jo", 1) for at, module in enumerate(modules)]
    season = season_of(modules, courses, days, [{"id": "ann", "bookings": bookings}])
    season["absence_policies"] = [illness()]
    return season


# Each student's trip can only be saved by making up their first lesson later. They have more lessons
# that are just as endangered, and each of those is on offer on every one of a run of later dates.
def crowded_week(student_count, lesson_count):
    lessons = [f"lesson{at}" for at in range(lesson_count)]
    modules = [{"id": "anchors"}, {"id": "rappel"}]
    modules += [{"id": lesson, "requires": ["anchors"]} for lesson in lessons]
    courses, days, students = [], [], []
    for group in range(student_count // 8):
        guide = f"guide{group}"
        thawed = [{"date": date(8 + at), "guide": guide, "module": module, "cancelled": "thaw"}
                  for at, module in enumerate(["anchors", "rappel"])]
        booked = [{"date": date(11 + 2 * at), "guide": guide, "module": lesson}
                  for at, lesson in enumerate(lessons)]
        courses.append({"id": f"intro{group}", "days": thawed + booked})
        courses.append({"id": f"trip{group}", "requires": lessons + ["rappel"],
                        "days": [{"date": date(300), "guide": guide}]})
        days += [make_up("anchors", 10, guide, 8), make_up("anchors", 12, guide, 8),
                 make_up("rappel", 10, f"spare{group}", 8)]
        days += [make_up(lesson, 200 + day, f"{lesson}/{group}", 8)
                 for lesson in lessons for day in range(lesson_count)]
        students += [{"id": f"{group}/{member}",
                      "bookings": [booking(f"intro{group}"), booking(f"trip{group}")]}
                     for member in range(8)]
    return season_of(modules, courses, days, students)


def check_crowd():
    season = crowded(10_000)
    settled = settle("10,000 students", season)
    # Students can take both modules or just the first, so no place on that one is left empty.
    places = 6 * sum(day["module"] == "anchors" for day in season["make_up_days"])
    assert places <= made_up_days(settled) <= 6 * len(season["make_up_days"])
    assert any(program["bookings"][1]["status"] == "rescued" for program in settled["programs"])
    assert run(run(season, "season"), "json")["total"] == {
        "cash_cents": 0, "credit_cents": 0, "penalty_cents": 0}


def check_transfers_that_need_make_up_days():
    season = crowded_series(3_000, thawed=2)
    assert transfers(settle("3,000 students who need make-up days to be transferred", season)) > 0
    settled_again = run(run(season, "season"), "json")
    assert transfers(settled_again) == 0 and not any(settled_again["total"].values())


# Here the rescues take every place, so each lost trip is refused by hundreds of runnings.
def check_transfers_with_no_places():
    season = crowded_series(10_000, thawed=1)
    assert transfers(settle("10,000 students with no places for transfers", season)) == 0


def check_transfers_of_students_who_are_ready():
    season = crowded_series(10_000, thawed=1)
    for student in season["students"]:
        student["has"] = ["anchors", "leading"]
    season["guides"].append({"id": "last", "group_limit": 10_000})
    season["courses"].append({"id": "last", "series": "wall",
                              "days": [{"date": date(90), "guide": "last"}]})
    thawed = sum("cancelled" in trip["days"][0] for trip in season["courses"] if "series" in trip)
    settled = settle("10,000 students who are ready to be transferred", season)
    assert transfers(settled) == 8 * thawed


def check_many_missed_modules():
    settled = settle("60 missed modules", one_date_short(60))
    assert made_up_days(settled) == 59
    assert settled["programs"][0]["bookings"][1]["total"]["cash_cents"] == 50_001


def check_modules_that_are_often_missed():
    settled = settle("20 modules missed in each of 100 courses", often_missed(20, 100))
    assert made_up_days(settled) == 20
    assert settled["programs"][0]["bookings"][-1]["status"] == "made_up"


# A minimum makes the second course's days the dearest to miss.
def check_modules_that_are_often_missed_with_a_minimum():
    season = often_missed(20, 100)
    season["students"][0]["bookings"][1]["paid_cents"] = 60_000
    season["courses"][1]["minimum_penalty_cents"] = 2_000
    settled = settle("20 modules missed in each of 100 courses, one with a minimum", season)
    assert settled["programs"][0]["bookings"][1]["status"] == "made_up"


# Everyone was ill for the two modules, and each course has a minimum.
def check_crowd_with_minimums():
    season = crowded(10_000)
    season["absence_policies"] = [illness()]
    for course in season["courses"]:
        course["minimum_penalty_cents"] = 15_000
        for day in course["days"]:
            day.pop("cancelled", None)
    for student in season["students"]:
        student["bookings"][0]["attendance"] = [
            {"date": date(day), "absent": "ill"} for day in (8, 9)]
    settled = settle("10,000 students with minimums", season)
    rescued = sum(program["bookings"][1]["status"] == "rescued" for program in settled["programs"])
    repaid_days = 30_000 - made_up_days(settled) - rescued
    assert settled["total"]["penalty_cents"] == 15_000 * repaid_days > 0
    assert not any(run(run(season, "season"), "json")["total"].values())


def check_postponing(student_count, lesson_count):
    season = crowded_week(student_count, lesson_count)
    name = f"{student_count:,} students who postpone one lesson of {lesson_count}"
    settled = settle(name, season)
    assert made_up_days(settled) == 3 * student_count and not any(settled["total"].values())


def check_postponing_in_vain(student_count, lesson_count):
    season = crowded_week(student_count, lesson_count)
    season["make_up_days"] = [day for day in season["make_up_days"] if day["module"] != "lesson0"]
    name = f"{student_count:,} students who can't postpone one lesson of {lesson_count}"
    assert made_up_days(settle(name, season)) == student_count


# Each check builds its own season, so any of them can be run alone.
check_crowd()
check_transfers_that_need_make_up_days()
check_transfers_with_no_places()
check_transfers_of_students_who_are_ready()
check_many_missed_modules()
check_modules_that_are_often_missed()
check_modules_that_are_often_missed_with_a_minimum()
check_crowd_with_minimums()
check_postponing(2_000, 1)
check_postponing_in_vain(2_000, 1)
check_postponing(8, 30)
check_postponing_in_vain(8, 30)
