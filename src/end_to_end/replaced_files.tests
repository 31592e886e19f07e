// A file that another takes the place of during a run.
import io
import sim
import server/scenarios { run_command }
import ../main { with_tool }
import ../reading { piece_bytes }

// A file of these keys, with a comment of this many bytes after each.
fn padded(keys: [Int], padding: Int) -> Text {
  keys.map(key => "{key} #{"-".repeat(padding)}\n").join("")
}

test "a long file that's replaced by a longer one isn't cut to the old one's size" with scenarios {
  with_tool(() => {
    scenarios.write_file("keys", padded([1, 2, 3], piece_bytes / 2))
    (result, _) = sim.pause_at_file_operation(
      each(1..=4),
      1m,
      () => run_command("keys --hash murmur"),
      _ => io.save("keys", padded([5, 6, 7, 8, 9], piece_bytes / 2)),
    )

    expect result.stdout.contains("from 1 to 3") or result.stdout.contains("from 5 to 9")
  })
}

// Files on both sides of `piece_bytes` are read in different ways.
test "whenever a file is replaced, the run is for the whole of the old one or the new one"
    with scenarios {
  with_tool(() => {
    command = "keys --misses absent --hash murmur --probing linear --slots 16 --csv"
    name = each("keys", "absent")
    sizes = [0, piece_bytes / 2, piece_bytes]
    files = [padded([1, 2, 3], each(sizes)), padded([5, 6, 7, 8], each(sizes))]
    undisturbed = files.map(file => {
      scenarios.write_file(name, file)
      run_command(command)
    })

    expect undisturbed[0] != undisturbed[1]
    var operation = 1
    loop {
      scenarios.write_file(name, files[0])
      (result, replacement) = sim.pause_at_file_operation(
        operation,
        1m,
        () => run_command(command),
        _ => io.save("./{name}", files[1]),
      )

      expect undisturbed.has(result)
      if replacement is none { break }
      operation += 1
    }
  })
}
