// What it means for a book to have a row's promise, in the words of README.md.
part of book

spec fn Names.lookup(self, name: Str) -> Size? { @numbers.get(sheets.key(name)) }

spec fn Book.position(self, id: Str) -> Size? { @positions.get(sheets.key(id)) }

// The list has every suite that the cell names, and no other.
spec fn Names.are_listed(self, suites: [SuiteId], cell: Str) -> Bool {
  names = sheets.split_list(cell)
  (every name in names {
    any suite in suites { @lookup(name) == Int(suite) }
  })
    and every suite in suites {
      any name in names { @lookup(name) == Int(suite) }
    }
}

// **A lease is as its row says.**
pub spec fn Book.has_lease(self, row: LeaseRow) -> Bool {
  at = @position(row.id) else return false
  lease = @promises.get(at) else return false
  lease.id == row.id
    and @tenants.lookup(row.tenant) == Int(lease.tenant)
    and @suites.are_listed(lease.suites, row.suites)
    and days.to_date(lease.term.first) == row.start
    and days.to_date(lease.term.last) == row.end
    and days.to_date(lease.granted) == row.signed
    and lease.option is none
}

// Reading more rows changes nothing that has been read.
spec fn Book.extends(self, earlier: Book) -> Bool {
  earlier.promises.is_prefix_of(@promises)
    and @suites.extends(earlier.suites)
    and @tenants.extends(earlier.tenants)
    and every key, at in earlier.positions { @positions.get(key) == at }
}

spec fn Names.extends(self, earlier: Names) -> Bool {
  earlier.spellings.size <= @spellings.size
    and every key, number in earlier.numbers { @numbers.get(key) == number }
}
