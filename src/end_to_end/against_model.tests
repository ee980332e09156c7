// Compares all that a run prints and draws with the model in ../model.tests.
import random
import server/scenarios { read_file, run_command, write_file }
import ../cut_lists
import ../drawings
import ../main { old_picture, picture, with_plan }
import ../model { Job, Sketch, SketchRound, SketchStrip, Tick }
import ../sketches { any_job, auto_job, plan_text, symmetric_job }

fn check_run(job: Job) {
  with_plan(plan_text(job.sketch), () => {
    write_file("out/board.svg", old_picture)
    run = run_command("plan out")
    saved =
      List.filled_by(5, at => at).filter(stage => read_file("out/stage-{stage}.svg") is not none)
    if job.ending is :mistake {
      expect (run.exit_code, run.stdout) == (2, "")
      expect saved.is_empty() and picture("board") == old_picture
      return
    }

    expect run.exit_code == if job.ending is :board { 0 } else { 1 }
    expect saved == List.filled_by(job.stages.size, at => at)
    expect (read_file("out/board.svg") is not none) == (job.ending is :board)
    cut_lists.check(job, run.stdout)
    cut_lists.check_complaint(job, run.stderr)
    for stage in saved {
      drawings.check_stage(job, run.stdout, stage, picture("stage-{stage}"))
    }

    if job.ending is :board { drawings.check_board(job, run.stdout, picture("board")) }
  })
}

test "a random plan prints, draws and exits as the model says" (seed: u32) with scenarios {
  var rng = random.new(seed)
  check_run(any_job(edit rng))
}

test "a random plan with an automatic length goes on as if the model's length were written" (
  seed: u32,
) with scenarios {
  var rng = random.new(seed)
  check_run(auto_job(edit rng))
}

test "a random plan whose best flips tie gets the ones that the model prefers" (seed: u32)
    with scenarios {
  var rng = random.new(seed)
  check_run(symmetric_job(edit rng))
}

// Its stripes repeat, as a random plan's seldom do, so that many ways of lying nearly tie.
test "a plan for diamonds gets the best flips in both its rounds" with scenarios {
  strips = List.filled_by(18, at => {
    SketchStrip { wood: ["wenge", "ash", "oak"][at % 3], width: [12, 12, 8][at % 3] }
  })

  rounds: List<SketchRound> = [
    SketchRound { width: 32, is_along: false, degrees: 45, into: 7 },
    SketchRound { width: 43, is_along: false, degrees: 0 },
  ]

  tick = Tick { above: 1, below: 16 }
  job = Sketch { is_in_inches: true, tick, kerf: 2, length: 34 * 16, strips, rounds }.follow()
  expect job.ending is :board
  check_run(job)
}

// Sixty spots that were centered in equal shares of its length would all fall on its joints.
test "a board of 120 equal stripes is drawn as the model says" with scenarios {
  strips = ["ash", "oak"].map(wood => SketchStrip { wood, width: 50 })
  rounds = [1, 40].map(width => SketchRound { width, is_along: false, degrees: 0 })
  tick = Tick { above: 1, below: 1 }
  job = Sketch { is_in_inches: false, tick, kerf: 1, length: 239, strips, rounds }.follow()
  expect job.ending is :board and job.stages[1].slices.size == 120
  check_run(job)
}
