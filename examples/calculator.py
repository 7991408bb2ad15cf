#!/usr/bin/env python3
"""A sample accrual calculator. With --legacy, it has three classic bugs for the referee to find."""
import calendar
import sys
from datetime import date

LEGACY = "--legacy" in sys.argv


def year_length(year):
    is_leap = year % 4 == 0 if LEGACY else calendar.isleap(year)  # Bug: 2100 isn't a leap year.
    return 366 if is_leap else 365


def ends_february(day):
    return day.month == 2 and day.day == calendar.monthrange(day.year, 2)[1]


def actual(basis):
    return lambda start, end: ((end - start).days, (end - start).days / basis)


def actual_isda(start, end):
    def position(day):
        return (day - date(day.year, 1, 1)).days / year_length(day.year)

    return (end - start).days, end.year - start.year + position(end) - position(start)


def thirty(start, end, first, last):
    days = 360 * (end.year - start.year) + 30 * (end.month - start.month) + last - first
    return days, days / 360


def thirty_us(start, end):
    first, last = min(start.day, 30), end.day
    if ends_february(start) and not LEGACY:  # Bug: the rules for February are missing.
        first = 30
        if ends_february(end):
            last = 30
    if last == 31 and first == 30:
        last = 30
    return thirty(start, end, first, last)


def thirty_european(start, end):
    if LEGACY and start.day < 30:  # Bug: this exception belongs to the US rule.
        return thirty(start, end, start.day, end.day)
    return thirty(start, end, min(start.day, 30), min(end.day, 30))


CONVENTIONS = {
    "ACT/360": actual(360),
    "ACT/365F": actual(365),
    "ACT/ACT-ISDA": actual_isda,
    "30/360-US": thirty_us,
    "30E/360": thirty_european,
}

for line in sys.stdin:
    number, convention, start, end = line.split()
    if convention in CONVENTIONS:
        days, years = CONVENTIONS[convention](date.fromisoformat(start), date.fromisoformat(end))
        print(number, days, years, flush=True)
    else:
        print(number, "error unknown convention", flush=True)
