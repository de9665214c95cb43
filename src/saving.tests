// These tests run the real main on a simulated machine, which can fail.
import extra/tui
import server/scenarios {
  HostProcess, becomes_true, main_host, read_file, run_command, start_command, wait, write_file,
}
import sim
import ./main
import ./model
import ./sample
import ./sheet_file

fn shows(app: HostProcess, text: Str) -> Bool {
  becomes_true(5s, () => {
    var pane = tui.Pane.new(80, 24, 0)
    _ = pane.push(app.terminal_output().bytes)
    pane.frame(0).text().contains(text)
  })
}

fn start() -> HostProcess {
  app = start_command("day.json", has_terminal: true)
  expect shows(app, "Spent")
  app
}

fn on_sample_morning(story: fn()) {
  saved = sheet_file.encode(sample.morning())
  scenarios.run(main.main, autostart: false, files: [("day.json", saved.bytes)], story)
}

fn printed_spending() -> Text {
  printed = run_command("day.json --print")
  expect printed.exit_code == 0
  line =
    printed.stdout.lines().first_where(text => text.contains("Spent")) else panic("it's printed")
  line.words().last() else panic("it has an amount")
}

test "a change survives a kill a moment later" with scenarios {
  on_sample_morning(() => {
    app = start()
    app.type_text("++")
    expect shows(app, "Spent 48.00")
    wait(200ms)
    app.signal(:kill)
    expect shows(start(), "Spent 48.00") and printed_spending() == "-48.00"
  })
}

fn buy_two_and_quit() -> Int? {
  app = start_command("day.json", has_terminal: true)
  for key in ["+", "+", "q"] {
    wait(3s)
    app.type_text(key)
  }

  app.wait_for_exit(2m)
}

test "whatever fails, the file is a sheet that she had" with scenarios {
  on_sample_morning(() => {
    code = simulate(buy_two_and_quit)
    expect ["0.00", "-24.00", "-48.00"].has(printed_spending())
    if code == 0 { expect printed_spending() == "-48.00" }
  })
}

test "a panic while saving doesn't lose the key" with scenarios {
  on_sample_morning(() => {
    code =
      simulate(replay: "cut_short(file_write, 1), task_panic(Disk.unlink, 1)", buy_two_and_quit)
    expect code == 0 and printed_spending() == "-48.00"
  })
}

test "a second window can't overwrite the first one's work" with scenarios {
  on_sample_morning(() => {
    (first, second) = (start(), start())
    first.type_text("+")
    second.type_text("\x1b[B+")
    wait(1s)
    first.type_text("q")
    second.type_text("q")

    codes = (first.wait_for_exit(5s), second.wait_for_exit(5s))
    expect (codes, printed_spending()) is ((0, 1), "-24.00") | ((1, 0), "-16.00")
  })
}

test "a file that isn't a sheet is refused and left alone" with scenarios {
  good = sheet_file.encode(sample.morning())
  bad = each(
    "",
    "shopping list",
    `{"notes":[]}`,
    `{"orders":[{"name":"A","price":1,"needs":[{"stems":1,"choices":[0]}]}]}`,
    good.replace("Peony", "tulip"),
    good.replace(`"bunch_size": 5`, `"bunch_size": 0`),
  )

  on_sample_morning(() => {
    write_file("day.json", bad)
    app = start_command("day.json", has_terminal: true)
    expect app.wait_for_exit(5s) == 1 and read_file("day.json") == bad
  })
}

test "there's no bench list for a file that's missing" with scenarios {
  on_sample_morning(() => { expect run_command("other.json --print").exit_code == 1 })
}

test "a change is on the disk within 30 ms of its key" with scenarios {
  sim.set_max_delay(0ms)  // The fake disk's own delays aren't the program's.
  on_sample_morning(() => {
    app = start()
    app.type_text("+")
    wait(30ms)
    app.signal(:kill)
    expect printed_spending() == "-24.00"
  })
}

test "a change is saved even if she quits with the next key" with scenarios {
  (key, code) = each(("q", 0), ("\x03", 130))
  on_sample_morning(() => {
    app = start()
    app.type_text("+{key}")
    expect app.wait_for_exit(5s) == code and printed_spending() == "-24.00"
  })
}

test "a save that failed is tried again without another key" with scenarios {
  on_sample_morning(() => {
    app = start()
    main_host().edit_disk(disk => disk.free_bytes = 0)
    app.type_text("+")
    expect shows(app, "NOT SAVED") and printed_spending() == "0.00"

    main_host().edit_disk(disk => disk.free_bytes = 1_000_000)
    wait(3s)
    expect printed_spending() == "-24.00" and not shows(app, "NOT SAVED")
  })
}

test "a file that's spoiled while the sheet is open is left alone" with scenarios {
  on_sample_morning(() => {
    app = start()
    write_file("day.json", "shopping list")
    app.type_text("+")
    expect shows(app, "NOT SAVED: another program has changed the file")

    app.type_text("q")
    expect app.wait_for_exit(5s) == 1 and read_file("day.json") == "shopping list"
  })
}

test "the list that she's following is the same when it's printed or opened again" with scenarios {
  on_sample_morning(() => {
    write_file("day.json", sheet_file.encode(model.lobby_morning()))
    first = start()
    first.type_text("\x1b[B q")
    expect first.wait_for_exit(5s) == 0
    expect run_command("day.json --print").stdout.ends_with("BUY\n1 bunch of Iris: 10.00\n")

    second = start()
    second.type_text("\x1b[B\x1b[B ")
    expect shows(second, "Bought 1 bunch of Iris at 10.00. To buy: Iris 1→0.")
  })
}

test "what's thrown out is the same when the sheet is printed or opened again" with scenarios {
  on_sample_morning(() => {
    write_file(
      "day.json",
      """
        \{"flowers": [\{"name": "Tulip", "bunch_size": 10, "price": 8, "cooler": 14}],
        "bouquets": [\{"name": "Jam jar", "price": 9, "needs": [\{"stems": 3, "choices": [0]}]}]}
        """,
    )
    first = start()
    first.type_text("x6\rq")
    expect first.wait_for_exit(5s) == 0

    printed = run_command("day.json --print").stdout
    expect printed.contains("2 × Jam jar")
    expect printed.contains("LEFT OVER\n    2 Tulip\n\nTHROWN OUT\n    6 Tulip\n\nMONEY")

    second = start()
    second.type_text("4")
    expect shows(second, "2 × Jam jar") and shows(second, "THROWN OUT")
  })
}
