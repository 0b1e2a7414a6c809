// Plays a room for one bar.
import ./charge { Account, Charges, is_grounding_of, shuffle, shuffles_alike }
import ./room { Drum, Phase, Room, Step, lane_count, locks_alike, steps_per_bar }

// What every drummer holds after this step.
fn after_step(room: Room, phase: Phase, step: Step, charges: Charges) -> Charges {
  claim every drum: Drum {
    result[Int(drum)] == shuffle(room, phase, step, charges, drum).stored
  }

  var after = charges
  for drum in Drum.all {
    after[Int(drum)] = shuffle(room, phase, step, charges, drum).stored
  }

  after
}

// What every drummer holds after the first `count` steps of a bar.
pub spec fn after_steps(room: Room, phase: Phase, start: Charges, count: Int) -> Charges {
  if count <= 0 or count > steps_per_bar { return start }
  after_step(room, phase, count - 1, after_steps(room, phase, start, count - 1))
}

// The phase matters to a bar only through its locks.
pub proof fn steps_alike(room: Room, one: Phase, other: Phase, start: Charges, count: Int) {
  require locks_alike(room, one, other)
  claim after_steps(room, one, start, count) == after_steps(room, other, start, count)

  if count <= 0 or count > steps_per_bar { return }
  steps_alike(room, one, other, start, count - 1)
  shuffles_alike(room, one, other, count - 1, after_steps(room, one, start, count - 1))
}

// What every drummer carries into the next bar, unless this one is grounded.
pub fn leftovers(room: Room, phase: Phase, start: Charges) -> Charges {
  claim result == after_steps(room, phase, start, steps_per_bar)

  var charges = start
  for step in 0..steps_per_bar { charges = after_step(room, phase, step, charges) }

  charges
}

// A Bool for each step of each lane.
pub type Marks = [[Bool; steps_per_bar]; lane_count]

pub fn mark_knobs(room: Room) -> Marks {
  claim every lane in 0..lane_count {
    every step in 0..steps_per_bar {
      result[lane][step] == (room.lanes[lane][step].knob is not none)
    }
  }

  var marks: Marks = [[false; steps_per_bar]; lane_count]
  for lane in 0..lane_count {
    var row = [false; steps_per_bar]
    for step in 0..steps_per_bar { row[step] = room.lanes[lane][step].knob is not none }
    marks[lane] = row
  }

  marks
}

// Rubs out the marks on the knobs that fire in this bar.
pub fn unmark_fired(edit marks: Marks, room: Room, phase: Phase, start: Charges) {
  claim every drum: Drum {
    every step in 0..steps_per_bar {
      marks[Int(drum)][step]
        == ((old marks)[Int(drum)][step] and not fires(room, phase, start, drum, step))
    }
  }

  var charges = start
  for step in 0..steps_per_bar {
    invariant charges == after_steps(room, phase, start, step)
    invariant every drum: Drum {
      every at in 0..steps_per_bar {
        marks[Int(drum)][at]
          == ((old marks)[Int(drum)][at]
            and not (at < step and fires(room, phase, start, drum, at)))
      }
    }

    spec before = marks
    for done, drum in Drum.all {
      invariant every other: Drum {
        every at in 0..steps_per_bar {
          marks[Int(other)][at]
            == (before[Int(other)][at]
              and not (at == step and Int(other) < done and fires(room, phase, start, other, at)))
        }
      }

      if marks[Int(drum)][step] and shuffle(room, phase, step, charges, drum).sparked > 0 {
        marks[Int(drum)][step] = false
      }
    }

    charges = after_step(room, phase, step, charges)
  }
}

pub spec fn fires(room: Room, phase: Phase, start: Charges, drum: Drum, step: Step) -> Bool {
  shuffle(room, phase, step, after_steps(room, phase, start, step), drum).sparked > 0
}

// One drummer's bar, with an account for each step and one for all of them together.
pub type Walk { pub readonly steps: List<Account>, pub readonly total: Account }
  claim @steps.size == steps_per_bar
  claim @total.carried_in == @steps[0].carried_in
  claim every step in 1..steps_per_bar { @steps[step].carried_in == @steps[step - 1].stored }
  claim @total.stored == @steps[steps_per_bar - 1].stored
  claim @total.gathered == @steps.sum(account => account.gathered)
  claim @total.wired_in == @steps.sum(account => account.wired_in)
  claim @total.sparked == @steps.sum(account => account.sparked)
  claim @total.drained == @steps.sum(account => account.drained)

// A bar that's grounded plays as any other, until the wires of its last step have acted.
pub fn walk(
  room: Room,
  phase: Phase,
  start: Charges,
  drum: Drum,
  is_grounded: Bool = false,
) -> Walk {
  claim every step in 0..steps_per_bar {
    account = shuffle(room, phase, step, after_steps(room, phase, start, step), drum)
    if is_grounded and step == 15 {
      is_grounding_of(account, result.steps[step])
    } else {
      result.steps[step] == account
    }
  }

  claim result.total.carried_in == start[Int(drum)]
  spec left = leftovers(room, phase, start)[Int(drum)]
  claim (result.total.stored, result.total.grounded)
    == if is_grounded { (0, left) } else { (left, 0) }

  var charges = start, steps = List<Account>(), total = Account(start[Int(drum)])
  for step in 0..steps_per_bar {
    invariant charges == after_steps(room, phase, start, step)
    invariant total.stored + total.grounded == charges[Int(drum)]
    invariant if is_grounded and step == steps_per_bar {
      total.stored == 0
    } else {
      total.grounded == 0
    }

    var account = shuffle(room, phase, step, charges, drum)
    if is_grounded and step == steps_per_bar - 1 { account = account.then_grounded() }
    total = total.followed_by(account)
    steps.push(account)
    charges = after_step(room, phase, step, charges)
  }

  Walk { steps, total }
}

// The steps on which the drummer sparks.
pub fn Walk.hits(self) -> List<Int> {
  claim result == range_list(0, steps_per_bar).filter(step => @steps[step].sparked > 0)

  var hits = List<Int>()
  for step, account in @steps {
    if account.sparked > 0 { hits.push(step) }
  }

  hits
}
