import ./samples
import ./study { Report }

fn job(seed: Int, design: Design = samples.snug_singlet()) -> Job {
  Job { call_id: seed, study: Study.new(samples.mixed_plan(seed, design), 6, 2) }
}

fn Session.turns(edit self, count: Size) -> List<Int> {
  var numbers = List<Int>()
  for _ in 0..count {
    numbers.push((@next_turn() else panic("nothing is running")).0)
  }

  numbers
}

test "studies take turns, whichever come and go" {
  var session = Session.new()
  for seed in 0..3 { _ = session.start(job(seed)) }
  expect session.turns(4) == [1, 2, 3, 1]

  _ = session.cancel(1)
  _ = session.start(job(3))
  expect session.turns(4) == [2, 3, 4, 2]
}

test "the batch of a canceled study is dropped, even if another has started since" {
  var session = Session.new()
  _ = session.start(job(1))
  (number, running) = session.next_turn() else panic("nothing is running")
  _ = session.cancel(number)
  newer = session.start(job(2))

  expect session.end_turn(number, running.study.advanced(1000)) is none
  expect session.jobs.keys() == [newer] and session.jobs[newer].study.tried == 0
}

type Small = Int where 0 <= it <= 4
type Step = create | release(Small) | start(Small) | cancel(Small) | batch(Small)

// Runs one study to its end, with these steps in the middle of its batches, and returns its
// replies.
fn replies_amid(steps: [Step]) -> List<Reply> {
  var session = Session.new(), replies = List<Reply>(), left = steps
  handle = session.create(samples.snug_singlet())
  ours = session.start(job(7, session.design(handle)))
  while session.next_turn() is some((number, running)) {
    var work = 1000
    while left.first() is some(step) {
      left = left[1..]
      match step {
        :create => _ = session.create(samples.triplet()) catch _ {}
        :release(other) => session.release(other) catch _ {}
        :start(seed) => _ = session.start(job(seed)) catch _ {}
        :cancel(other) => _ = session.cancel(ours + 1 + other) catch _ {}
        :batch(trials) => {
          work = 80 * trials
          break
        }
      }
    }

    reply = session.end_turn(number, running.study.advanced(work)) else continue
    if number == ours { replies.push(reply) }
  }

  replies
}

test "a study's replies are the same whatever else happens" (steps: List<Step>) {
  alone = replies_amid([])
  expect alone is [:ranking(_), :progress(_), :progress(_), :finished(Report { tried: 6, .. })]
  expect replies_amid(steps) == alone
}

test "a connection runs 16 studies, and a cancel makes room" {
  var session = Session.new()
  for seed in 0..16 { _ = session.start(job(seed)) }
  expect session.start(job(0)) fails Refusal { code: :too_many_studies, .. }
  _ = session.cancel(3)
  expect session.start(job(0)) == 17
}
