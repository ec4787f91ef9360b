// The lemmas and the loops' invariants behind the look-ahead's claims.
part of lookahead

spec fn can_end_with(columns: [Column], last: Voicing, level: Level) -> Bool {
  any answer: List<Column> { ends_with(answer, columns, last, level) }
}

spec fn ends_with(answer: [Column], columns: [Column], last: Voicing, level: Level) -> Bool {
  finishes(answer, columns, level) and answer.size > 0 and answer[answer.size - 1].voicing == last
}

// Whether this is a legal move into the chord at `at`.
spec fn can_move(columns: [Column], at: Size, from: Voicing, to: Voicing, level: Level) -> Bool {
  0 < at < columns.size
    and is_good_move(columns[at - 1].progression_to(columns[at]), from, to, level)
}

// A legal move from a voicing that was reached makes a solution one chord longer.
proof fn reach(columns: [Column], at: Size, reached: [Voicing], to: Voicing, level: Level) {
  require at < columns.size <= 1 << 48, fills(to, columns[at], level)
  require every from in reached { can_end_with(columns[..at], from, level) }
  require at == 0 or any from in reached { can_move(columns, at, from, to, level) }

  claim can_end_with(columns[..at + 1], to, level)

  if at == 0 {
    extend(columns, at, [], to, level)
  } else if reached.first_where(from => can_move(columns, at, from, to, level)) is some(from) {
    // Whichever answer ends with `from`, adding `to` to it gives the longer one.
    prove every answer: List<Column> {
      if ends_with(answer, columns[..at], from, level) {
        can_end_with(columns[..at + 1], to, level)
      }
    } by {
      // This builds the longer answer.
      extend(columns, at, answer, to, level)
    }
  }
}

proof fn extend(columns: [Column], at: Size, answer: [Column], to: Voicing, level: Level) {
  require at < columns.size <= 1 << 48,
    fills(to, columns[at], level),
    finishes(answer, columns[..at], level)
  require at == 0 or can_move(columns, at, answer[at - 1].voicing, to, level)

  claim can_end_with(columns[..at + 1], to, level)

  prove ends_with(
    answer + [Column { chord: columns[at].chord, voicing: to }],
    columns[..at + 1],
    to,
    level,
  )
}

// Of the first `done` upper notes in the order of typing, only the needed ones are left.
spec fn is_sifted(columns: [Column], original: [Column], needed: [Place], done: Int) -> Bool {
  rulebook.is_same_exercise(columns, original)
    and (every place in needed {
      3 * place.at + Int(place.voice) - 1 < done and is_written(original, place)
    })
    and every at in 0..columns.size {
      every upper: Upper {
        columns[at].voicing.note(upper.voice)
          == if 3 * at + Int(upper) >= done or needed.has(Place { at, voice: upper.voice }) {
            original[at].voicing.note(upper.voice)
          } else {
            none
          }
      }
    }
}

// The columns are blocked, and each of these notes is needed for that.
spec fn is_blocked_by(columns: [Column], needed: [Place], level: Level) -> Bool {
  not can_be_finished(columns, level)
    and every place in needed { can_be_finished(erasing(columns, place), level) }
}

proof fn erasing_keeps_a_way(more: [Column], fewer: [Column], level: Level) {
  require can_be_finished(more, level), more.size == fewer.size
  require every at in 0..more.size {
    more[at].chord == fewer[at].chord and has_notes_of(more[at].voicing, fewer[at].voicing)
  }

  claim can_be_finished(fewer, level)
}

// `needed` counts chords from the start of the passage, and `causes` from that of the exercise.
proof fn same_passage(
  columns: [Column],
  first: Size,
  last: Size,
  needed: [Place],
  causes: [Place],
  level: Level,
) {
  require first <= last < columns.size <= 1 << 48
  require every place in needed { is_written(unblamed(columns, level)[first..=last], place) }
  require causes.size == needed.size
  require every index in 0..needed.size {
    causes[index].voice == needed[index].voice and causes[index].at == first + needed[index].at
  }

  claim keeping(columns, causes)[first..=last]
    == keeping(unblamed(columns, level)[first..=last], needed)
  claim every index in 0..needed.size {
    erasing(keeping(columns, causes), causes[index])[first..=last]
      == erasing(keeping(unblamed(columns, level)[first..=last], needed), needed[index])
  }
}
