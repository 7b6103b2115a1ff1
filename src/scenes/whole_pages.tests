// Whole pages of one scale, on the model printer.
import sim
import tasks
import server/scenarios
import ../main { with_server }
import ../model_printer
import ../page { Kind, Page }
import ../printer { Printer }
import ../samples { report, small }
import ./on_model { borderline_job, expect_good_print, expect_right_answer }

test "a page that's larger than the memory prints in time" with scenarios {
  with_server(() => {
    printout = model_printer.print("a", small, small, report)
    expect_good_print(printout, small, report)
    expect printout.scale == 1 and 1 < printout.lead < 50
  })
}

test "a printer that's faster than it said is never late" with scenarios {
  with_server(() => {
    faster = each(
      Printer { ..small, link: 1_000_000 },
      Printer { ..small, round_trip_ns: 0 },
      Printer { ..small, setup_ns: 0, read_ns: 0, runs_ns: 0, changes_ns: 0 },
    )
    expect_good_print(model_printer.print("a", small, faster, report), small, report)
  })
}

test "a printer that's slower than it said is late, but never overflows" with scenarios {
  with_server(() => {
    slower = each(Printer { ..small, link: 16_000 }, Printer { ..small, setup_ns: 9_000_000 })
    printout = model_printer.print("a", small, slower, report)
    expect printout.late_bands > 0
    expect printout.peak_memory <= small.memory
    expect printout.dots() == report.draw().dots
  })
}

test "printers that call at once each get their own page" with scenarios {
  with_server(() => {
    simulate(only: [], () => {
      // The model would take a longer delay for silence.
      sim.set_max_delay(model_printer.answer_time / 10)
      _ = tasks.map_index(3, caller => {
        printer = Printer { ..small, link: 30_000 >> (2 * caller), memory: 1200 }
        page = Page { kind: :photo, width: 200, height: 64, seed: caller }
        expect_good_print(model_printer.print("{caller}", printer, printer, page), printer, page)
      })
    })
  })
}

test "any printer gets the best print that keeps up, or a refusal" (seed: Int, kind: Kind)
    with scenarios {
  (page, printer) = borderline_job(seed, kind)
  with_server(() => { _ = expect_right_answer("a", page, printer) })
}

test "borderline printers get every kind of answer, and each gets the right one" with scenarios {
  set_time_limit(120s)
  var answers = Set<Text>()
  with_server(() => {
    for seed in 0..300 {
      (page, printer) = borderline_job(seed, Kind.all[seed % 5])
      answers.add(expect_right_answer("a", page, printer) else "sheet")
    }

    answers.add(expect_right_answer("a", report, Printer { ..small, setup_ns: 9_000_000 }) else "")
  })

  expect answers.has("sheet")
  for scale in [2, 4, 8] { expect answers.any(line => line.contains("scale={scale}")) }
  for reason in ["memory", "decoding", "link"] {
    expect answers.has("notice reduced scale=2 reason={reason}")
    expect answers.has("refused reason={reason}")
  }
}
