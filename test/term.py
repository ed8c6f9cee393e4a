#!/usr/bin/env python3
"""Plays whole terms through the built program, $PROGRAM, and checks the rules on what it prints."""
import collections
import os
import random
import re
import subprocess


class Term:
    def __init__(self, folder, student_count):
        self.folder = folder
        self.rng = random.Random(folder)
        self.students = [f"Student {i}" for i in range(student_count)]
        self.painter, self.merit = {}, {}
        self.questions, self.answered = {}, {}
        self.votes, self.losses = collections.Counter(), collections.Counter()
        self.late = []
        self.away = set()
        self.run("join", *self.students)

    def run(self, *arguments, allowed=(0,)):
        done = subprocess.run(
            [os.environ["PROGRAM"], "--folder", self.folder, *arguments],
            capture_output=True, text=True,
        )
        assert done.returncode in allowed, (arguments[0], done.returncode, done.stderr)
        return done

    def enter(self, student, count):
        titles = [f"Study {len(self.painter) + i}" for i in range(count)]
        for number in re.findall(r"No\. (\d+)", self.run("enter", student, *titles).stdout):
            self.painter[int(number)] = student
            self.merit[int(number)] = self.rng.gauss(0, 1.5)

    def reassign(self, number, student):
        theirs = [ballot for ballot, (judge, *pair) in sorted(self.questions.items())
                  if judge == student and number in pair]
        voted = [ballot for ballot in theirs if self.questions[ballot] in self.answered]
        if voted:
            refusal = self.run("reassign", str(number), student, allowed=(1,)).stderr
            assert re.findall(r"ballot (\d+)", refusal) == list(map(str, voted)), refusal
        for ballot in voted:
            self.run("erase", str(ballot))
            winner, loser = self.answered.pop(self.questions[ballot])
            self.votes.subtract([winner, loser])
            self.losses[loser] -= 1

        printed = self.run("reassign", str(number), student).stdout
        assert printed == f"Reassigned No. {number}: Study {number - 1}, by {student}\n", printed
        self.painter[number] = student
        for ballot in theirs:
            self.run("record", f"{ballot}={number}", allowed=(1,))
        self.late = [ballot for ballot in self.late if ballot not in theirs]

    def reassign_to_a_judge(self):
        judge, *pair = self.rng.choice(list(self.questions.values()))
        self.reassign(self.rng.choice(pair), judge)

    def take_home(self, share):
        numbers = self.rng.sample(sorted(self.painter), int(share * len(self.painter)))
        self.run("away", *map(str, numbers))
        self.away.update(numbers)

    def bring(self, each):
        notice = self.run("bring", "--each", str(each)).stdout
        numbers = re.findall(r"please bring No\. (\d+)", notice)
        assert set(map(int, numbers)) <= self.away
        self.run("back", *numbers)
        self.away -= set(map(int, numbers))

    def print_sheet(self, each, named):
        """Checks a sheet, and returns the numbers of its ballots."""
        ballots = []
        sheet = self.run("ballots", "--each", str(each), *named).stdout
        shown = sorted(set(map(int, re.findall(r"No\. (\d+)", sheet))))
        assert self.away.isdisjoint(shown)
        rows = [", ".join(map(str, shown[at:at + 10])) for at in range(0, len(shown), 10)]
        assert sheet.startswith("".join(f"Set out: {row}\n" for row in rows) + "- - -")
        for line in sheet.splitlines():
            if heading := re.match(r"For (.*): which", line):
                judge = heading[1]
            elif "Ballot" in line:
                ballot, a, b = map(int, re.findall(r"\d+", line))
                question = (judge, min(a, b), max(a, b))
                assert judge not in (self.painter[a], self.painter[b]), line
                assert question not in self.answered, line
                assert self.questions.setdefault(ballot, question) == question, line
                ballots.append(ballot)
        return ballots

    def week(self, each, one_at_a_time=False):
        """Prints ballots. One in ten is lost, and one in ten comes back a week late."""
        returned, self.late = self.late, []
        for named in [[student] for student in self.students] if one_at_a_time else [[]]:
            for ballot in self.print_sheet(each, named):
                luck = self.rng.random()
                if luck >= 0.1:
                    (self.late if luck < 0.2 else returned).append(ballot)

        choices = []
        for ballot in returned:
            question = self.questions[ballot]
            if question not in self.answered:
                loser, winner = sorted(question[1:], key=lambda n: self.rng.gauss(self.merit[n], 1))
                self.answered[question] = winner, loser
                self.votes.update([winner, loser])
                self.losses[loser] += 1
                choices.append(f"{ballot}={winner}")
        assert len(set(self.questions.values())) == len(self.questions)
        self.run("record", *choices)
        assert self.run("record", *choices).stdout.startswith("Recorded 0 choices")

    def finish(self):
        lines = self.run("select").stdout.splitlines()[2:]
        hung = [int(re.match(r"No\. (\d+)", line)[1]) for line in lines]
        assert len(hung) == 20 and hung == sorted(set(hung)), hung
        assert lines == [f"No. {n}: Study {n - 1}, by {self.painter[n]}" for n in hung], lines
        entrants = set(self.painter.values())
        assert len({self.painter[n] for n in hung}) == min(20, len(entrants)), hung
        for number in self.painter.keys() - hung:
            assert self.votes[number] >= 4 and self.losses[number] >= 1, number
        entries = collections.Counter(self.painter.values())
        for number in hung:
            is_owed = entries[self.painter[number]] == 1 and len(entrants) <= 20
            assert self.votes[number] >= 4 or is_owed, number


def twelve_weeks(folder, one_at_a_time=False, after_week=lambda term, is_entering: None):
    """Plays a term of 14 students, who enter six paintings in each of the first nine weeks."""
    term = Term(folder, 14)
    for week in range(12):
        is_entering = week < 9
        for _ in range(6 if is_entering else 0):
            term.enter(term.rng.choice(term.students), 1)
        term.week(3, one_at_a_time)
        after_week(term, is_entering)
    term.finish()
    return term


def ordinary_term():
    term = twelve_weeks("ordinary")

    # More newcomers than there are places can't all hang, so the selection has to wait for them.
    term.enter(term.students[0], 21)
    waiting = term.run("select", allowed=(1,))
    assert waiting.stdout == "" and "paintings need more votes" in waiting.stderr
    for _ in range(5):
        term.week(3)
    term.finish()


def term_with_paintings_at_home():
    def take_all_home(term, _is_entering):
        term.take_home(1)
        term.bring(3)

    twelve_weeks("at home", after_week=take_all_home)


def term_with_wrong_names():
    def correct_three(term, is_entering):
        for _ in range(3 if is_entering else 0):
            term.reassign_to_a_judge()

    twelve_weeks("wrong names", after_week=correct_three)


def term_with_slips_on_arrival():
    twelve_weeks("on arrival", one_at_a_time=True)


def whole_school():
    """Far more than a class: 100 students, 1,000 paintings and about 10,000 ballots."""
    term = Term("school", 100)
    for student in term.students:
        term.enter(student, 10)
    for _ in range(10):
        term.week(10)
    term.finish()

    term.take_home(0.5)
    term.finish()
    term.reassign_to_a_judge()
    term.week(10)
    term.bring(10)
    assert len(term.print_sheet(10, term.students[:1])) == 10


def unanimous_class():
    """The slowest kind of estimate: everyone judges every pair, and they all agree."""
    term = Term("unanimous", 40)
    for student in term.students:
        term.enter(student, 1)
    sheet = term.run("ballots", "--each", "1000").stdout
    ballots = re.findall(r"Ballot (\d+): +No\. (\d+) +or +No\. (\d+)", sheet)
    assert len(ballots) == 40 * 39 * 38 // 2
    term.run("record", *(f"{ballot}={max(int(a), int(b))}" for ballot, a, b in ballots))
    assert re.findall(r"No\. (\d+)", term.run("select").stdout) == list(map(str, range(21, 41)))


ordinary_term()
term_with_paintings_at_home()
term_with_wrong_names()
term_with_slips_on_arrival()
whole_school()
unanimous_class()
