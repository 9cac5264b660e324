fn kind_of(values: [Text]) -> Kind { infer_kind(values.map(value => [value]), 0, ["?"]) }

test "a column holds numbers only if every known value is one" {
  expect kind_of(["1", "-2.5", "", "?", "1e3"]) == :number
  expect kind_of(["1", "two"]) == :category
  expect kind_of(["1", each("nan", "inf", "1e999", "NA")]) == :category
}

test "cells take their column's kind" {
  expect parse_cell("07", :number, Missing([])) == :number(7.0)
  expect parse_cell("07", :category, Missing([])) == :category("07")
  expect parse_cell("seven", :number, Missing([])) is none
  expect parse_cell(each("", "?", "NA"), each(Kind.all), Missing(default_missing_words)) == :missing
  expect parse_cell("NA", :category, Missing([])) == :category("NA")
}

test "a missing word matches numbers of equal value, and no others" {
  expect parse_cell(each("-0", "+0.0", "00", "0e5"), :number, Missing(["?", each("0", "-0.0")]))
    == :missing
  expect parse_cell(each("999", "-999.0000001", "-9990"), :number, Missing(["-999"]))
    is some(:number(_))
  expect parse_cell("-999.0", :category, Missing(["-999"])) == :category("-999.0")
  expect parse_cell("seven", :number, Missing(["none"])) is none
}

test "zero has one sign" {
  expect parse_cell("-0", :number, Missing([])) is some(:number(zero)) and zero.bits() == 0
}
