# Pension from an earnings record

A library that builds a monthly pension from lifetime earnings and explains it year by year, and a
small command that drives it.
