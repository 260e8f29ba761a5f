// Runs that share an output folder, and folders that are moved during a run.
import io
import sim
import tasks
import server/scenarios {
  CommandResult, check_concurrent, main_host, run_command, start_command, write_file,
}
import ./machine { Saving, expect_fresh_frames, files_in, make_link, refused, with_no_files }
import ./shots { render_shot, script_text, with_shot, write_still_shot }

table Concurrent | arguments: Str {
  update         | "update shot/a.comp --out out"
  dry_run        | "update shot/a.comp --out out --dry-run"
  other_script   | "render shot/b.comp --out out"
  other_step     | "render shot/a.comp --out out --step slid"
}

test "two runs on one folder act as if one ran after the other" with scenarios {
  set_time_limit(120s)
  with_shot(() => {
    render_shot()
    write_file("shot/b.comp", "{script_text}\nsoft = blur out by 1")
    write_file("shot/dot1.pgm", "P2 1 1 255 50")
    check_concurrent(each(Concurrent.all).arguments, each(Concurrent.all).arguments)
  })
}

test "a run that waits its turn renders the files as they are when its turn comes" with scenarios {
  with_shot(() => {
    render_shot()
    (waiting, _) = tasks.all(
      () => {
        process = start_command("{each("render", "update")} shot/a.comp --out out")
        scenarios.wait(1s)
        expect process.exit_code() is none
        write_file("shot/a.comp", "{script_text}\nsoft = blur out by 1")
        write_file("shot/dot1.pgm", "P2 1 1 255 50")
        process
      },
      () => main_host().run_function(() => {
        _lock = io.lock("out/")
        _ = tasks.sleep(5s)
      }),
    )

    expect waiting.wait_for_exit(5s) == 0
    expect_fresh_frames()
  })
}

const max_file_operations = 120

test "a slower run never undoes an edit that an update has rendered" with scenarios {
  set_time_limit(120s)
  with_shot(() => {
    render_shot()
    command = each("render", "update")
    operation = each(1..=max_file_operations)
    (slower, updated) = sim.pause_at_file_operation(
      operation,
      2s,
      () => run_command("{command} shot/a.comp --out out"),
      _ => {
        write_file("shot/a.comp", "{script_text}\nsoft = blur out by 1")
        write_file("shot/dot1.pgm", "P2 1 1 255 50")
        run_command("update shot/a.comp --out out").exit_code
      },
    )

    // The last run ends before its pause, so no operation was left out.
    expect updated is none or (operation < max_file_operations and updated == 0)
    expect slower.exit_code == 0
    expect_fresh_frames()
  })
}

// The ways in which the name job/out can stop leading to the folder that it did.
type Displacement = moved | deleted | parent_moved | relinked

fn Displacement.apply(self) {
  main_host().run_function(() => {
    match self {
      :moved => io.rename("job/out", "aside")
      :deleted => io.remove_tree("job/out")
      :parent_moved => io.rename("job", "aside")
      :relinked => {
        io.remove("job/out")
        io.make_folders("job/second")
      }
    }
  })

  if self == :relinked { make_link("job/out", "second") }
}

fn displaced(folder: Str) -> CommandResult {
  refused(1, "the output folder \"{folder}\" was moved, deleted or replaced during this run")
}

test "a run puts nothing in whatever takes its folder's name, whenever that happens"
    with scenarios {
  set_time_limit(120s)
  with_no_files(() => {
    write_still_shot("1-2")
    displacement = each(Displacement.all)
    if displacement == :relinked {
      write_file("job/first/notes", "")
      make_link("job/out", "first")
    }

    expect run_command("render s.comp --out job/out").exit_code == 0
    write_file("a.pgm", "P2 2 1 255 30 40")
    command = each("render", "update")
    operation = each(1..=max_file_operations)
    (slower, updated) = sim.pause_at_file_operation(
      operation,
      2s,
      () => run_command("{command} s.comp --out job/out"),
      _ => {
        write_file("a.pgm", "P2 2 1 255 50 60")
        displacement.apply()
        run_command("update s.comp --out job/out").exit_code
      },
    )

    // The last run ends before its pause, so no operation was left out.
    if updated is none { return }
    expect operation < max_file_operations and updated == 0
    expect run_command("render s.comp --out fresh").exit_code == 0
    expect files_in("job/out") == files_in("fresh")
    expect slower.exit_code == 0 or slower == displaced("job/out")
  })
}

test "a run whose folder is moved while it waits saves nothing, even if that now holds its sources"
    with scenarios {
  with_shot(() => {
    render_shot()
    plates = files_in("out")
    command = "{each(Saving.all).arguments} shot/a.comp --out out"
    (_, result, _) = tasks.all(
      () => main_host().run_function(() => {
        _lock = io.lock("out/")
        _ = tasks.sleep(5s)
      }),
      () => {
        scenarios.wait(1s)
        run_command(command)
      },
      () => {
        scenarios.wait(2s)
        main_host().run_function(() => io.rename("out", "shot/plates"))
        write_file("out/notes", "")
        write_file("shot/a.comp", script_text.replace("sky.pgm", "plates/####.ppm"))
      },
    )

    expect files_in("out").keys() == ["notes"] and files_in("shot/plates") == plates
    expect result == displaced("out")
  })
}
