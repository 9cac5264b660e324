fn kind_of(values: [Text]) -> Kind { infer_kind(values.map(value => [value]), 0, ["?"]) }

test "a column holds numbers only if every known value is one" {
  expect kind_of(["1", "-2.5", "", "?", "1e3"]) == :number
  expect kind_of(["1", "two"]) == :category
  expect kind_of(["1", each("nan", "inf", "1e999", "NA")]) == :category
}

test "cells take their column's kind" {
  expect parse_cell("07", :number, []) == :number(7.0)
  expect parse_cell("07", :category, []) == :category("07")
  expect parse_cell("seven", :number, []) is none
  expect parse_cell(each("", "?", "NA"), each(Kind.all), default_missing_words) == :missing
  expect parse_cell("NA", :category, []) == :category("NA")
}

test "zero has one sign" {
  expect parse_cell("-0", :number, []) is some(:number(zero)) and zero.bits() == 0
}
