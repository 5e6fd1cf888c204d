// Saves the program and the trace. Each file is saved whole or not at all, even if a signal comes.
import file_changes
import io
import sockets
import tasks
import ./design { max_taps }
import ./firmware { Firmware }
import ./scene { Scene }
import ./sweep { Sweep }
import ./traced_sweep { Canceled, traced_sweep }

pub type SameFile {}

pub fn refuse_same_file(program_path: Path?, trace_path: Path?) {
  (some(a), some(b)) = (program_path, trace_path) else return

  // `is_same_file` needs the file to exist, and `is_within` doesn't.
  if io.is_same_file(a, b) or (io.is_within(a, b) and io.is_within(b, a)) { fail SameFile {} }
}

pub fn save_program(path: Path, listing: Str) { save_unless_stopped(() => io.save(path, listing)) }

// A trace can be too large for memory, so it's saved as the sweep runs.
pub fn sweep_and_save_trace(path: Path, built: Firmware, scene: Scene, samples: Size) -> Sweep {
  proved require 1 <= built.coefficients.size <= max_taps

  if is_device(path) {
    // A Writer can't go to a device. This save takes /dev/null, and fails for any other.
    io.save_with(path, _ => {})
    return sweep.sweep(built, scene, samples)
  }

  var swept: Sweep? = none
  save_unless_stopped(() => file_changes.save_by_writer(path, (edit out) => {
    swept = traced_sweep(built, scene, samples, edit out) catch Canceled(_) {
      fail io.error(path, :canceled)
    }
  }))

  swept else panic("a save that succeeds has called its closure")
}

fn is_device(path: Path) -> Bool {
  // If the path can't be looked at, the save will fail too, and say why.
  found = io.stat(path) catch _ { return false }
  found?.kind == :char_device
}

// A signal ends the run at once, which would leave a save's hidden file behind. So during a save,
// it first cancels that, and ends the run when the file has been removed.
inline fn save_unless_stopped(save: fn() fails io.Error) {
  (failure, received) = sockets.until_signal([:int, :term, :hup, :quit], 5s, () => {
    save() catch e { return some(e) }
    none
  })

  if received is some(signal) {
    Signals.exit_with_signal(signal)
    tasks.quit(signal.exit_code())
  }

  if failure is some(e) { fail e }
}
