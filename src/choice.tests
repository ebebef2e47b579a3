test "one name or two are read in order, in either case" {
  expect parse("crow")?.picks == [:crow] and parse("OMAHA")?.picks == [:omaha]
  expect parse("Omaha,hawaiian")?.picks == [:omaha, :hawaiian]
}

test "an unknown or empty name, a repeat and a third name are refused" {
  expect parse(each("inuit", "crow,inuit", "", ",", "crow,", ",crow", "crow,,omaha")) is none
  expect parse(each("crow,crow", "crow,CROW", "crow,omaha,crow", "crow,omaha,eskimo")) is none
}
