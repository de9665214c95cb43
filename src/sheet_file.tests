import system { FakeDisk }
import ./entry
import ./sample

with Fs, Disk = FakeDisk.new()

test "a sheet that has both Rose and Roses still opens" {
  saved = `{"flowers":[{"name":"Rose","bunch_size":1,"price":5},{"name":"Roses","bunch_size":1,"price":5}]}`
  expect decode(saved).flowers.size == 2
}

test "so does one with Gladiolus and Gladioli, and an order gets the one that it spells" {
  saved = `{"flowers":[{"name":"Gladiolus","bunch_size":1,"price":5},{"name":"Gladioli","bunch_size":1,"price":5}]}`
  expect entry.needs(decode(saved), "1 gladioli or gladiolus")[0].choices == [1, 0]
}

test "a save that failed after it reached the file isn't taken for another program's" {
  run_as_written()
  var (file, _) = open("day.json")
  morning = sample.morning()

  // The new file is synced and renamed into place, and then its folder's sync fails.
  Fs.syncs_before_failure = 1
  expect file.save("day.json", morning) fails _
  expect read("day.json") == morning

  Fs.syncs_before_failure = none
  var later = copy morning
  later.buying = :cheapest
  file.save("day.json", later)
  expect read("day.json") == later
}
