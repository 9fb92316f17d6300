test "division rounds down, and numbers don't overflow" {
  expect binary(:divide, of_int(-7), of_int(2)) == of_int(-4)
  expect binary(:remainder, of_int(-7), of_int(2)) == of_int(1)
  expect binary(:multiply, of_int(Int.max_value()), of_int(-10)).json() == "-92233720368547758070"
}

test "a record's JSON doesn't depend on the order of its fields" {
  fields: List<(Text, Value)> = [("b", of_list([:nothing, :bool(true)])), ("a", :text("\"x\""))]
  record = of_record(Map.of_pairs(each(fields, fields.reversed())))
  expect record.json() == `{"a": "\"x\"", "b": [null, true]}`
}
