// Archives that are switched under a command, and links among an archive's files.
import file_details
import io
import sim
import server/scenarios { CommandResult, run_command, write_file }
import ./damage { days_at, garbled, spoil }
import ./helpers { files_in, rain, readings, record_series, rows_of, with_archive }

const new_year = "--from 2025-12-31 --to 2026-01-02"
const most_file_operations = 120

// The two archives differ in their stations, their readings, their years and what needs a repair.
fn with_two_archives(scene: fn()) {
  with_archive(() => {
    record_series("Lonavala", "2026-01-01", "0 0")
    spoil([:second], days_at(:lonavala, "2026-01-01"), garbled)
    write_file("archive/stations.second", "rot")
    _ = run_command("other register", input: "station,district\nLonavala,Raigad\nKarad,Bidar\n")
    _ = run_command("other record", input: readings([
      "Lonavala,2025-12-31,40", "Lonavala,2026-01-01,40", "Karad,2026-01-02,40",
    ]))
    scene()
  })
}

type Switch = of_link | of_folder

fn Switch.carry_out(self) {
  match self {
    :of_link => {
      io.remove("live")
      file_details.make_symlink("other", "live")
    }
    :of_folder => {
      io.rename("archive", "retired")
      io.rename("other", "archive")
    }
  }
}

fn state_of(folder: Str) -> Text {
  var state = ""
  for command in ["stations", "show {new_year}", "check"] {
    result = run_command("{folder} {command}")
    state += result.stdout + result.stderr
  }

  state
}

test "wherever archives are switched, a command runs wholly in one and leaves the other alone"
    with scenarios {
  (command, input) = each(
    ("register", "station,district\nWai,Satara\n"),
    ("record", "station,date,mm\nKarad,2026-01-02,5\n"),
    ("repair", ""),
    ("check", ""),
    ("stations", ""),
    ("totals {new_year}", ""),
  )
  (switch, operation) = (each(Switch.all), each(1..=most_file_operations))
  with_two_archives(() => {
    host = scenarios.main_host()
    before = [files_in("archive"), files_in("other")]

    // Copies of the two show what the command does when nothing is switched.
    var expected = List<(CommandResult, Text)>()
    for at, files in before {
      for name, bytes in files { write_file("copy{at}/{name}", bytes) }
      expected.push((run_command("copy{at} {command}", input: input), state_of("copy{at}")))
    }

    host.run_function(() => file_details.make_symlink("archive", "live"))
    path = if switch is :of_link { "live" } else { "archive" }
    (result, switched) = sim.pause_at_file_operation(
      operation,
      1m,
      () => run_command("{path} {command}", input: input),
      _ => host.run_function(() => switch.carry_out()),
    )
    if operation == most_file_operations { expect switched is none }  // So none was left out.

    is_moved = switch is :of_folder and switched is not none
    folders = if is_moved { ["retired", "archive"] } else { ["archive", "other"] }
    expect [0, 1].any(used => {
      (result, state_of(folders[used])) == expected[used]
        and files_in(folders[1 - used]) == before[1 - used]
    })
  })
}

fn link_to_moved(folder: Path, name: Str, suffix: Str = "moved") {
  scenarios.main_host().run_function(() => {
    files = io.Folder.open_to_edit(folder)
    files.rename(name, "{name}.{suffix}")
    file_details.make_symlink_below(files, name, "{name}.{suffix}")
  })
}

test "an archive's files may be links to others in its folder" with scenarios {
  name = each("2026.first", "stations.second", "revision")
  with_archive(() => {
    record_series("Karad", "2026-01-01", "40")
    link_to_moved("archive", name)
    record_series("Karad", "2026-01-02", "0")
    expect rows_of("totals --district Satara {new_year}") == ["Satara,1,40.0,at_least,2,0,1,0"]
    expect rain("repair") == "nothing to repair\n"
    expect files_in("archive").has("{name}.moved") and not files_in("archive").has(name)
  })
}

test "a link isn't looked up in an archive that's switched in while a command waits"
    with scenarios {
  with_two_archives(() => {
    link_to_moved("other", "2026.first", "aside")
    link_to_moved("archive", "2026.first")
    host = scenarios.main_host()
    waiting = host.run_function(() => {
      _lock = io.lock("archive/")
      process = scenarios.start_command("archive totals {new_year}")
      scenarios.wait(1s)
      Switch.of_folder.carry_out()
      process
    })

    expect waiting.wait_for_exit(1m) == 2 and waiting.stdout() == ""
  })
}
