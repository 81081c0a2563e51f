"""The Python side of python_calendar.stet."""
from __future__ import annotations

import calendar
from datetime import MAXYEAR, MINYEAR, date

from stet import MonthEnd


def days_in_month(year: int, month: int) -> int:
    return calendar.monthrange(year, month)[1]


def add_months(start: date, months: int, rule: MonthEnd) -> date | None:
    year, month_index = divmod(start.year * 12 + start.month - 1 + months, 12)
    if not MINYEAR <= year <= MAXYEAR:
        return None

    month = month_index + 1
    length = days_in_month(year, month)
    if rule == MonthEnd.last_day and start.day == days_in_month(start.year, start.month):
        return date(year, month, length)
    return date(year, month, min(start.day, length))
