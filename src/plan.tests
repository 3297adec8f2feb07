import ./samples { advance, ask, reject, two_readers }

test "a plan that asks nobody treats every book alike" {
  kind = each(Kind.all)
  expect reject().chance_to(:reject, two_readers(), kind).text() == "100%"
  expect reject().chance_to(:advance, two_readers(), kind).text() == "0%"
}

test "needing both readers loses more strong books, and advances fewer weak ones" {
  both = ask(0, ask(1, advance(), reject()), reject())
  expect both.chance_to(:reject, two_readers(), :strong).text() == "28%"
  expect both.chance_to(:advance, two_readers(), :weak).text() == "3%"

  either = ask(0, advance(), ask(1, advance(), reject()))
  expect either.chance_to(:reject, two_readers(), :strong).text() == "2%"
  expect either.chance_to(:advance, two_readers(), :weak).text() == "37%"
}
