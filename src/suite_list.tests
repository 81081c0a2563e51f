import ./helpers { mistake_from }

fn mistake(text: Str) -> Text { mistake_from(() => SuiteList.read(text)) }

test "a suite list is read like the other files, and its names match as theirs do" {
  list = SuiteList.read("\u{feff}Area, Suite \r\n900, 500 \r\n,\r\n750,Floor 4-A;\r\n")
  expect list.names() == ["500", "Floor 4-A"]
  expect list.has("floor  4\u{2011}a") and not list.has(each("Suite 500", "0500", "Floor 4A"))
}

test "a row that repeats a suite, or doesn't name just one, is refused" {
  expect mistake("suite\n4A\n410\n4a\n") == "4: another row has the suite 4a"
  cell = each("400;410", "400, 410", "400；410", "400;400", ";")
  expect mistake("suite\n\"{cell}\"\n") == "2: name one suite in each row, not {cell}"
  expect mistake("suite,area\n,900\n")
    == "2: suite: can't be blank, or have a line break or a control character"
  expect mistake("400\n410\n") == "1: there's no column named suite"
}
