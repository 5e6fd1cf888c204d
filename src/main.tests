// These tests run the real main on a simulated machine.
import file_details
import server/scenarios {
  CommandResult, main_host, read_file, run_command, set_disk_fault, start_command, wait, write_file,
}
import unix { SignalKind }

const low_pass = "--keep 0-400 --suppress 1200-2000:30 --search-steps 500 --samples 5000"

fn with_tool(scene: fn()) { scenarios.run(main, autostart: false, scene) }

fn refusal(exit_code: Int, message: Str) -> CommandResult {
  CommandResult { exit_code, stderr: "shiftadd: {message}\n" }
}

test "a request that's met exits with 0" with scenarios {
  with_tool(() => {
    result = run_command(low_pass)
    expect result.exit_code == 0 and result.stdout.contains("Response: meets the request\n")
    expect result.stdout.contains("Sweep: 5,000 samples of coins in 50 Hz hum\n")
  })
}

test "a shortfall is reported, and exits with 1" with scenarios {
  with_tool(() => {
    result = run_command("{low_pass} --taps 3")
    expect result.exit_code == 1 and result.stdout.contains("Response: FALLS SHORT")
  })
}

test "a filter that's too wide is refused, with 3" with scenarios {
  with_tool(() => {
    expect run_command("--keep 0-2000 --search-steps 0 --samples 9 --word-bits 11")
      == refusal(3, "refused: the filter needs 12 bits, and the processor has 11")
    expect run_command("--keep 0-2000 --search-steps 0 --samples 9 --word-bits 12").exit_code == 0
  })
}

test "a refusal names the narrowest word for the words that were given" with scenarios {
  with_tool(() => {
    command = "--keep 0-2000 --search-steps 0 --samples 9 --words 5 --program p --trace t"
    expect run_command("{command} --word-bits 2")
      == refusal(3, "refused: the filter needs 3 bits in each of 5 words, and the processor has 2")
    expect read_file("p") is none and read_file("t") is none
    expect run_command("{command} --word-bits 3").exit_code == 0
  })
}

test "--words is from 1 to 8, and 1 if it's left out" with scenarios {
  with_tool(() => {
    for words in ["0", "9", "-1", "1.5", "two"] {
      result = run_command("--keep 0-400 --words={words}")
      expect result.exit_code == 2 and result.stdout == "" and result.stderr.contains("--words")
    }

    expect run_command("{low_pass} --taps 7 --words 1") == run_command("{low_pass} --taps 7")
  })
}

test "--memory is a whole number from 0 to 1000000" with scenarios {
  with_tool(() => {
    for memory in ["-1", "1000001", "1.5", "1,000", "1e3", "2k", ""] {
      result = run_command("--keep 0-400 --memory={memory}")
      expect result.exit_code == 2 and result.stdout == "" and result.stderr.contains("--memory")
    }

    for memory in [0, 1_000_000] {
      result = run_command("--keep 0-2000 --search-steps 0 --samples 0 --memory {memory}")
      expect result.stdout.contains(
        "\n\nMemory: 0 words, and the processor has {memory}\n\nSweep: "
      )
    }
  })
}

test "a filter that needs too much memory is refused, with 3 and no files" with scenarios {
  with_tool(() => {
    command = "--keep 0 --suppress 2000 --taps 2 --search-steps 0 --samples 9 --program p --trace t"
    expect run_command("{command} --memory 0")
      == refusal(3, "refused: the filter needs 1 word of memory, and the processor has 0")
    expect run_command("{command} --memory 2 --word-bits 4 --words 4")
      == refusal(3, "refused: the filter needs 3 words of memory, and the processor has 2")
    expect read_file("p") is none and read_file("t") is none

    result = run_command("{command} --memory 1")
    expect result.exit_code == 0
    expect result.stdout.contains("\nMemory: 1 word, and the processor has 1\n")
  })
}

test "a filter that's too wide is still refused, and only a word that would do is named"
    with scenarios {
  with_tool(() => {
    command = "--keep 0 --suppress 2000 --taps 2 --search-steps 0 --word-bits 3 --words 4"
    expect run_command("{command} --memory 3")
      == refusal(3, "refused: the filter needs 4 bits in each of 4 words, and the processor has 3")
    expect run_command("{command} --memory 2")
      == refusal(3, "refused: the filter needs 6 bits in each of 4 words, and the processor has 3")

    both = "a word wider than 3 bits and at least 1 word of memory"
    expect run_command("{command} --memory 0")
      == refusal(3, "refused: the filter needs {both}, and the processor has 0")
  })
}

test "enough memory changes neither the listing nor the trace" with scenarios {
  with_tool(() => {
    command = "{low_pass} --taps 9 --word-bits 8 --words 3"
    expect run_command("{command} --program p --trace t").exit_code == 0
    expect run_command("{command} --program q --trace u --memory 24").exit_code == 0
    expect read_file("p") == read_file("q") and read_file("t") == read_file("u")
  })
}

test "the trace is the same in one word or in several" with scenarios {
  with_tool(() => {
    command = "--keep 0-400 --suppress 1200-2000:30 --taps 9 --search-steps 0 --samples 17000"
    expect run_command("{command} --trace one").exit_code == 0
    expect run_command("{command} --trace several --word-bits 3 --words 8").exit_code == 0
    expect read_file("one") == read_file("several")
  })
}

test "a bad request exits with 2" with scenarios {
  with_tool(() => {
    expect run_command("") == refusal(2, "give at least one band to --keep")
    expect run_command("--keep 10-90 --suppress 50")
      == refusal(2, "can't both keep 10-90 Hz and suppress 50 Hz")
    expect run_command("--keep 600 --rate 1000")
      == refusal(2, "--keep 600: a band goes upward, between 0 and 500 Hz (half the rate)")
    for option in [
      "--taps 0", "--taps 513", "--word-bits 33", "--rate 0", "--mains 55", "--input-min 2047",
    ] {
      expect run_command("{low_pass} {option}").exit_code == 2
    }
  })
}

test "the program and the trace are saved" with scenarios {
  with_tool(() => {
    command = "--keep 0-2000 --search-steps 0 --samples 2 --input-min 0 --input-max 1"
    expect run_command("{command} --program p --trace t").exit_code == 0
    expect read_file("t") == "input,output\n1,1\n1,1\n"
    expect read_file("p") == """
      ; Runs once for each sample. The output is r0, scaled by 2^0.
      ; coefficients: 1
      r0 = input  ; 2 bits, 0 to 1

      """
  })
}

test "a trace of several legs has every line in order, and changes nothing else" with scenarios {
  with_tool(() => {
    command = "--keep 0-400 --suppress 1200-2000:30 --search-steps 0 --samples 40000"
    expect run_command("{command} --trace t") == run_command(command)
    lines = (read_file("t") else "").lines().map(line => "{line}")
    expect lines.size == 40_001

    scene = Scene { rate: 4000, mains: 50, input: InputRange { low: -2048, high: 2047 } }
    for at, sample in List.filled_by(10, pass => scene.pass(pass)).flatten()[..40_000] {
      expect lines[at + 1].starts_with("{sample},")
    }
  })
}

test "a refused filter leaves no files" with scenarios {
  with_tool(() => {
    expect run_command("{low_pass} --word-bits 12 --program p --trace t").exit_code == 3
    expect read_file("p") is none and read_file("t") is none
  })
}

test "a file that can't be saved is an error" with scenarios {
  with_tool(() => {
    expect run_command("{low_pass} --program missing/p")
      == refusal(4, `"missing/p": no such file or folder`)
    expect run_command("{low_pass} --trace missing/t").exit_code == 4
    expect run_command("{low_pass} --program p --trace ./p")
      == refusal(2, "--program and --trace are the same file")
  })
}

test "a disk that fills up during a trace is an error, and leaves the earlier one" with scenarios {
  with_tool(() => {
    write_file("out/t", "earlier")
    main_host().edit_disk(disk => { disk.free_bytes = 100_000 })
    result = run_command("--keep 0-2000 --search-steps 0 --samples 70000 --trace out/t")
    expect result == refusal(4, `"out/t": the disk is full`)
    expect files_in("out/") == ["out/t"] and read_file("out/t") == "earlier"
  })
}

fn files_in(folder: Str) -> List<Text> {
  var names = List<Text>()
  main_host().edit_disk(disk => {
    names = disk.files.keys().filter(name => name.contains(folder))
  })

  names.sorted()
}

test "a signal during any save ends the run, and leaves whole files and no others" with scenarios {
  (signal, moment) = (each(SignalKind.int, :term, :hup, :quit), each(50ms, 150ms, 250ms, 350ms))
  with_tool(() => {
    command = "--keep 0-2000 --search-steps 0 --samples 2"
    expect run_command("{command} --program p --trace t").exit_code == 0
    for name in ["p", "t"] { write_file("out/{name}", "earlier") }

    // Each of the two saves has two syncs.
    set_disk_fault(:slow(100ms))
    running = start_command("{command} --program out/p --trace out/t")
    wait(moment)
    running.signal(signal)
    expect running.wait_for_exit(1s) == Int(signal.exit_code())
    expect files_in("out/") == ["out/p", "out/t"]
    for name in ["p", "t"] {
      expect read_file("out/{name}") == "earlier" or read_file("out/{name}") == read_file(name)
    }
  })
}

test "giving one file for both outputs leaves it as it was" with scenarios {
  with_tool(() => {
    write_file("p", "yesterday's program")
    expect run_command("{low_pass} --program p --trace p").exit_code == 2
    expect read_file("p") == "yesterday's program"
  })
}

test "two names for one file are refused, and nothing is written over" with scenarios {
  (program, trace_name) = (each("p", "./p", "link"), each("p", "folder/../p", "link"))
  before: Text? = each(none, "yesterday's program")
  with_tool(() => {
    write_file("folder/other", "")
    main_host().edit_disk(disk => {
      with Fs, Disk, FileInfo, FileControl = edit disk { file_details.make_symlink("p", "link") }
    })

    if before is some(text) { write_file("p", text) }
    expect run_command("{low_pass} --program {program} --trace {trace_name}")
      == refusal(2, "--program and --trace are the same file")
    if before is none and (program == "link") != (trace_name == "link") {
      // Only saving the trace shows where a link to nothing leads.
      expect (read_file("p") else "").starts_with("input,output\n")
    } else {
      expect read_file("p") == before
    }
  })
}

test "a deep band just below half the rate is met at an even length" with scenarios {
  (bands, taps) = each(
    ("--keep 1000 --suppress 1999.999999:200", 8),
    ("--keep 0-400 --suppress 1999.999999-2000:200", 4),
  )
  with_tool(() => {
    command = "{bands} --search-steps 500 --samples 0"
    result = run_command("{command} --taps {taps}")
    expect result.exit_code == 0 and result == run_command("{command} --taps {taps - 1}")
  })
}

test "a deep band a hair from a kept one falls short" with scenarios {
  command = each(
    "--suppress 992.4306661710157868583337404:180 --keep 992.430666171022721755434759:0.0001 --taps 8",
    "--suppress 1999.9999995018763:190 --keep 2000:0.0001 --taps 32",
  )
  with_tool(() => {
    result = run_command("{command} --search-steps 500 --samples 0 --words 8")
    expect result.exit_code == 1 and result.stdout.contains("Response: FALLS SHORT")
  })
}
