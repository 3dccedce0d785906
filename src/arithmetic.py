"""Answers the Arithmetic port of arithmetic.stet with the fractions module."""
import fractions
import sys

import stet

# Python otherwise refuses to read or write a number of more than 4,300 digits.
sys.set_int_max_str_digits(0)


def from_stet(number):
    return fractions.Fraction(number.text)


def to_stet(number):
    return stet.Fraction(str(number))


def read_decimal(decimal):
    return to_stet(fractions.Fraction(decimal))


def add(left, right):
    return to_stet(from_stet(left) + from_stet(right))


def subtract(left, right):
    return to_stet(from_stet(left) - from_stet(right))


def multiply(left, right):
    return to_stet(from_stet(left) * from_stet(right))


def divide(dividend, divisor):
    return to_stet(from_stet(dividend) / from_stet(divisor))


def power(base, exponent):
    return to_stet(from_stet(base) ** exponent)


def is_less(left, right):
    return from_stet(left) < from_stet(right)
