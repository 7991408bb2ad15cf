# Day Count Referee
Runs several accrual calculators side by side on generated pairs of dates, and shrinks each disagreement to a minimal pair.
