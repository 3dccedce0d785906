"""Answers the Arithmetic port of arithmetic.stet with the fractions module."""
import fractions
import math
import numbers
import sys

import stet

# Python otherwise refuses to read or write a number of more than 4,300 digits.
sys.set_int_max_str_digits(0)


@numbers.Rational.register
class LowestTerms:
    """Fraction copies a Rational's terms, where it would spend time reducing two integers."""

    def __init__(self, numerator, denominator):
        self.numerator = numerator
        self.denominator = denominator


def from_stet(number):
    numerator, _, denominator = number.hex.partition("/")
    return fractions.Fraction(LowestTerms(int(numerator, 16), int(denominator or "1", 16)))


def to_stet(number):
    if number.denominator == 1:
        return stet.Fraction(f"{number.numerator:x}")
    return stet.Fraction(f"{number.numerator:x}/{number.denominator:x}")


def read_decimal(decimal):
    return to_stet(fractions.Fraction(decimal))


def write(number):
    return str(from_stet(number))


def add(left, right):
    return to_stet(from_stet(left) + from_stet(right))


def subtract(left, right):
    return to_stet(from_stet(left) - from_stet(right))


def multiply(left, right):
    return to_stet(from_stet(left) * from_stet(right))


def divide(dividend, divisor):
    return to_stet(from_stet(dividend) / from_stet(divisor))


def power(base, exponent):
    return to_stet(from_stet(base) ** exponent)


def is_less(left, right):
    return from_stet(left) < from_stet(right)


def round_to_nearest(number):
    return to_stet(round(from_stet(number)))


def round_up(number):
    return to_stet(math.ceil(from_stet(number)))


def round_down(number):
    return to_stet(math.floor(from_stet(number)))


def first_place(number):
    size = abs(from_stet(number))
    place = len(str(size.numerator)) - len(str(size.denominator))
    return place if size >= fractions.Fraction(10) ** place else place - 1


def decimal_places(number):
    denominator = from_stet(number).denominator
    twos = (denominator & -denominator).bit_length() - 1
    rest = denominator >> twos
    # The logarithm only proposes a power of five. The comparison is exact.
    fives = round(math.log(rest, 5))
    return max(twos, fives) if 5**fives == rest else None
