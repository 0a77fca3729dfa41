import ./made_up { logbook_of, steady_run }
import ./run { Lock }

fn numbers(book: Logbook) -> List<Int> { book.runs.map(kept => kept.number) }

test "the latest five runs that reached 0:50 are kept, and no number is used twice" {
  var book = logbook_of([61, 62, 63, 64, 65].map(seconds => steady_run(seconds)))
  book.keep(steady_run(49))
  expect numbers(book) == [1, 2, 3, 4, 5]
  book.keep(steady_run(50))
  expect numbers(book) == [2, 3, 4, 5, 6]

  book.forget(3)
  book.forget(6)
  book = json.decode<Logbook>(json.encode(book))
  book.keep(steady_run(70))
  expect numbers(book) == [2, 4, 5, 7]
    and book.runs.map(kept => kept.run.seconds) == [62, 64, 65, 70]
}

test "a logbook reads back as it was saved, but not if it has been damaged" {
  book = logbook_of([steady_run(60, locks: [Lock { place: :foundry, at: 45 }], changed_at: 52)])
  saved = json.encode(book)
  expect json.try_decode<Logbook>(saved) == book

  (good, bad) = each(
    (`"wanted":900`, `"wanted":901`),
    (`"seconds":60`, `"seconds":70`),
    (`"next_number":2`, `"next_number":1`),
  )
  expect json.try_decode<Logbook>(saved.replace(good, bad)) is none
}
