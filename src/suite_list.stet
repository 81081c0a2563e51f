// The building's own list of its suites, which tells a misspelled suite from a real one.
import ./mistakes { refusal }
import ./sheets { Row, SuiteRow }
import ./spelling

// Holds each suite's name as the list spells it, under that name's key.
pub type SuiteList { spellings: Map<Text, Text> }
  claim every key, name in @spellings { spelling.key(name) == key }

pub fn SuiteList.read(text: Str) -> SuiteList { SuiteList.of_rows(sheets.read_suites(text)) }

fn SuiteList.of_rows(rows: [Row<SuiteRow>]) -> SuiteList {
  // Each row names one suite, which is on the list. No row repeats another's, and there are no
  // others.
  claim if succeeds {
    (every row in rows {
      spelling.split_list(row.cells.suite) is [name] and result.has(name)
    })
      and result.spellings.size == rows.size
      and every _, name in result.spellings {
        any row in rows { spelling.split_list(row.cells.suite) == [name] }
      }
  }

  var spellings = Map<Text, Text>()
  for row in rows {
    name = sheets.only_suite(row.cells.suite) catch e { fail e.at(row.place) }
    key = spelling.key(name)
    if spellings.has(key) {
      fail refusal("another row has the suite {name}").at(row.place)
    }

    spellings[key] = name
  }

  SuiteList { spellings }
}

pub fn SuiteList.has(self, name: Str) -> Bool {
  claim result == any _, listed in @spellings { spelling.key(listed) == spelling.key(name) }

  @spellings.has(spelling.key(name))
}

// Returns the suites' names, in the list's order.
pub fn SuiteList.names(self) -> List<Text> {
  claim every name in result { @has(name) }

  @spellings.values()
}
