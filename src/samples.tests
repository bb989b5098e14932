// Shorthands for the other tests.
import time { Date }
import ./accounts { Account }
import ./dials { Face }

pub fn shown(digits: Str) -> Face { Face.parse(digits) else panic("those aren't digits") }

pub fn day(text: Str) -> Date { Date.parse(text) else panic("that isn't a date") }

pub fn account_at(digits: Str) -> Account { Account("M1", shown(digits), day("2020-01-01")) }
