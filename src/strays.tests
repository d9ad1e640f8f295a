import sim
import system { FakeDisk }

with Fs, Disk, FileInfo, FileControl = FakeDisk.new(),
  Process = unix.FakeProcess.new(),
  Machine = unix.FakeMachine.new()

// What /proc shows of process 7. The addresses are those of its code and of its variables.
fn show_process(variables: Str, memory_size: Int, code_start: Int, env_start: Int, env_end: Int) {
  var fields = List.filled(52, Text("0"))
  for (number, value) in [(23, memory_size), (26, code_start), (50, env_start), (51, env_end)] {
    fields[number - 1] = "{value}"
  }

  Machine.processes[7] = unix.ProcessInfo { name: "sh", parent: 1, memory: 0, start_time: 5 }
  Fs.write_file("/proc/7/stat", "7 (a) b) {fields[2..].join(" ")}\n")
  Fs.write_file("/proc/7/environ", variables)
}

test "a process is found at any moment of an exec" {
  (code_start, env_start, env_end) = each((0, 0, 0), (0, 900, 900), (100, 900, 906))
  show_process("", 4096, code_start, env_start, env_end)
  (found, _) = tasks.all(
    () => find("MARK=a"),
    () => {
      _ = tasks.sleep(each(1ms, 500ms))
      show_process("MARK=a", 4096, 100, 900, 906)
    },
  )

  expect found == [Stray { pid: 7, start_time: 5 }]
}

test "a search doesn't wait for a kernel thread, or a process that has no variables" {
  sim.set_max_delay(0ms)
  (memory_size, code_start, env_start) = each((0, 0, 0), (4096, 100, 900))
  show_process("", memory_size, code_start, env_start, env_start)
  began = Clock.monotonic()
  expect find("MARK=a").is_empty() and Clock.monotonic() == began
}
